// Makes a million made-up edits to each of two documents. It times them on the heap alone, and then
// repeats them beside a plain list of lines, to check what the heap holds.

import lineheap { LineHeap, Offset }
import random

const edit_count = 1_000_000
const time_limit = 5s

// A splice cuts up to `cut` bytes, and puts the text in their place. A replace frees the line, and
// adds another that has the text.
type Action = splice | replace
data Edit { action: Action, row: Int, column: Int, cut: Int, text: [u8] }

type Document { heap: LineHeap, lines: List<Offset> }

data Mismatch { what: Text }

fn made_up_edit(edit rng: random.Rng, noise: [u8], line_count: Int, longest: Int) -> Edit {
  (action, cut, size) = match rng.below(100) {
    0..=49 => (Action.splice, 0, 1)
    50..=74 => (Action.splice, 1, 0)
    75..=82 => (Action.splice, 0, rng.below(40))
    83..=89 => (Action.splice, rng.below(80), 0)
    else => (Action.replace, 0, rng.below(longest))
  }

  from = rng.below(noise.size - size)
  text = noise[from..from + size]
  Edit { action, row: rng.below(line_count), column: rng.below(1000), cut, text }
}

// The bytes that a splice replaces, in a line of this size.
fn Edit.range(self, size: Int) -> (Int, Int) {
  from = @column * (size + 1) / 1000
  (from, min(from + @cut, size))
}

fn Document.new(line_count: Int) -> Document {
  var heap = LineHeap.new()
  lines = List.filled_by(line_count, _ => heap.add(""))
  Document { heap, lines }
}

// Returns false if the edit is refused.
fn Document.apply(edit self, change: Edit) -> Bool {
  match change.action {
    :splice => {
      (from, to) = change.range(@heap.text(@lines[change.row]).size)
      @heap.splice(edit @lines[change.row], from, to, change.text) catch _ { return false }
    }
    :replace => {
      line = @heap.add(change.text) catch _ { return false }
      @heap.free(replace(edit @lines[change.row], line))
    }
  }

  true
}

fn edited(line: [u8], change: Edit) -> List<u8> {
  if change.action == :replace { return copy change.text }
  (from, to) = change.range(line.size)
  concat([line[..from], change.text, line[to..]])
}

fn check(edits: [Edit], line_count: Int) {
  var document = Document.new(line_count), plain = List.filled(line_count, List<u8>())
  for i, change in edits {
    wanted = edited(plain[change.row], change)
    if document.apply(change) {
      plain[change.row] = wanted
    } else if document.heap.usage().longest_fit is some(size) and size >= wanted.size {
      fail Mismatch { what: "edit {i} was refused, though it fits" }
    }

    if document.heap.text(document.lines[change.row]) != plain[change.row] {
      fail Mismatch { what: "the line of edit {i} reads back wrong" }
    }

    if i % 100 == 99 { check_whole(document, plain) }
  }
}

fn check_whole(document: Document, plain: [List<u8>]) {
  for row, line in document.lines {
    if document.heap.text(line) != plain[row] { fail Mismatch { what: "line {row} has changed" } }
  }

  blocks = document.heap.blocks()
  if blocks.sum(block => block.size) != 65_536 or blocks.count(b => b.kind == :line) != plain.size {
    fail Mismatch { what: "the blocks don't add up" }
  }

  for i in 1..blocks.size {
    if blocks[i - 1].kind == :free and blocks[i].kind == :free {
      fail Mismatch { what: "two free blocks meet at {blocks[i].offset}" }
    }
  }
}

fn run(line_count: Int, longest: Int) {
  var rng = random.new(1)
  noise = rng.bytes(4096)
  var edits = List<Edit>()
  for _ in 0..edit_count {
    edits.push(made_up_edit(edit rng, noise, line_count, longest))
  }

  var document = Document.new(line_count), refused = 0
  start = Clock.monotonic()
  for change in edits { refused += Int(not document.apply(change)) }
  elapsed = Clock.monotonic() - start

  text_bytes = document.heap.usage().text_bytes
  Console.print("{line_count} lines, {text_bytes} bytes of text: {elapsed}, {refused} refused")
  if elapsed > time_limit { fail Mismatch { what: "that's more than {time_limit}" } }
  check(edits, line_count)
}

fn main() {
  run(500, 120)
  run(800, 170)  // This one would be larger than the heap, so it stays full and in pieces.
}
