// The helpers that the test files share, and then examples of adding, freeing and editing lines.
// The other tests are arranged by subject:
//
//     free_queue.tests   searches
//     line_index.tests   good and bad offsets
//     splitting.tests    splits
//     compaction.tests   compactions
//     comparison.tests   every kind of edit, beside a plain heap

import bytes as memory
import random
import sim
import tasks

// Heaps and texts to start from.

const room = capacity - own_block_size

fn letters(line_number: Int, count: Int) -> List<u8> { List.filled(count, u8(97 + line_number)) }

// Bytes that vary along the line, so that a misplaced one shows.
fn noise(size: Int) -> List<u8> {
  var rng = random.new(1)
  rng.bytes(size)
}

// A full heap: lines whose blocks have these sizes, and one more that takes the rest. Each of the
// first ones is filled with a letter of its own, from 'a' on.
fn packed(block_sizes: [Int]) -> (LineHeap, List<Offset>) {
  var heap = LineHeap.new(), lines = List<Offset>()
  for i, size in block_sizes { lines.push(heap.add(letters(i, size - 4))) }
  lines.push(heap.allocate(max_line_size - block_sizes.sum()))
  (heap, lines)
}

// Lines A to E, of 20 bytes each, at 264, 288, 312, 336 and 360. B and D have been freed.
fn three_of_five() -> LineHeap {
  var heap = LineHeap.new()
  lines = List.filled_by(5, i => heap.add(letters(i, 20)))
  for i in [1, 3] { heap.free(lines[i]) }
  heap
}

// Ways to look at a heap.

// The size and kind of each block after the heap's own.
fn LineHeap.shape(self) -> List<(Int, BlockKind)> { @blocks()[1..].map(b => (b.size, b.kind)) }

// The size and offset of each free block, which the tests and proofs call a gap.
fn LineHeap.gaps(self) -> List<(Int, Int)> {
  @blocks().filter(block => block.kind == :free).map(block => (block.size, Int(block.offset)))
}

// Every offset at which `has` says that a line starts.
pub fn accepted_offsets(heap: LineHeap) -> List<Int> {
  var accepted = List<Int>()
  for at in 0..capacity {
    if heap.has(Offset(u16(at))) { accepted.push(at) }
  }

  accepted
}

// comparison.tests is outside this module, and reaches inside a heap only through these two.
pub fn array_of(heap: LineHeap) -> [u8; capacity] { heap.arena.bytes }
pub fn choose_large_blocks(edit heap: LineHeap) { heap.arena.choose_large_blocks() }

// Calls that read every line back.

// Every line but these has the offset, text and block that it had before.
fn LineHeap.read_other_lines(self, before: LineHeap, changed: [Offset]) {
  for block in before.blocks() {
    if block.kind == :line and not changed.has(block.offset) {
      expect @text(block.offset) == before.text(block.offset) and @blocks().has(block)
    }
  }
}

// Returns the list as the compaction leaves it.
fn LineHeap.compacted(edit self, listed: [Offset], growing: Int? = none) -> List<Offset> {
  before = copy self
  var lines = copy listed
  @compact(edit lines, growing)
  for i, line in listed {
    if line != 0 { expect @text(lines[i]) == before.text(line) }
  }

  @read_other_lines(before, listed)
  expect @usage().lines == before.usage().lines
  lines
}

// Returns the new line.
fn LineHeap.split_and_read(edit self, line: Offset, column: Int) -> Offset {
  before = copy self
  rest = @split(line, column)
  expect @text(line) == before.text(line)[..column] and @text(rest) == before.text(line)[column..]
  @read_other_lines(before, [line])
  rest
}

// A new heap.

test "a new heap is its own block and one free one" {
  heap = LineHeap.new()
  expect heap.blocks()[0] == Block { offset: 0, size: own_block_size, kind: :bookkeeping }
  expect heap.shape() == [(room, :free)]
}

test "a heap is an array of 64 kilobytes, and a byte for each of its three proof-only fields" {
  var heap = LineHeap.new()
  _ = heap.add("a line")
  expect heap.arena.bytes.size == 65_536

  // A box is rounded up to whole pages. With its last page filled, one byte more would show.
  padded = Box.of((heap, [u8(0); 4096 - 3]))
  expect memory.memory_size(padded) == memory.memory_size(Box.of([u8(0); 65_536 + 4096]))
}

// Adding lines.

test "a line reads back at its exact length, and costs four bytes and its padding" {
  var heap = LineHeap.new()
  texts = ["", "abcd", "abcde", "abcdefgh"]
  lines = texts.map(text => heap.add(text))
  for i, line in lines { expect heap.text(line) == texts[i].bytes }
  expect heap.shape() == [(8, :line), (8, :line), (12, :line), (12, :line), (room - 40, :free)]
}

test "an allocated line is zeros, and can be written in place" {
  var heap = LineHeap.new()
  line = heap.allocate(3)
  expect heap.text(line) == [0, 0, 0]
  heap.text(line).copy_from("cat")
  heap.text(line)[0] = 'b'
  expect heap.text(line) == "bat".bytes
}

test "a remainder is freed only if it's large enough to be a block" {
  var heap = LineHeap.new()
  unused = each(0..=8)
  line = heap.allocate(max_line_size - unused)
  expect heap.text(line).size == max_line_size - unused
  expect heap.shape() == if unused == 8 { [(room - 8, :line), (8, :free)] } else { [(room, :line)] }
}

test "a line that's too long is refused" {
  var heap = LineHeap.new()
  size = each(max_line_size + 1, capacity, capacity + 8, 1 << 56)
  expect heap.allocate(size) fails NoRoom { .. }
  expect heap.arena.bytes == LineHeap.new().arena.bytes
}

test "a full heap refuses even an empty line" {
  var heap = LineHeap.new()
  for _ in 0..room / 8 { _ = heap.add("full") }
  expect heap.add("") fails NoRoom { size: 0 }
  expect "{NoRoom { size: 0 }}" == "no room for a line of 0 bytes"
}

test "a request is refused if the free space is enough but in pieces" {
  (full, lines) = packed([40, 8, 40])
  var heap = copy full
  for i in [0, 2] { heap.free(lines[i]) }

  before = heap.arena.bytes
  expect heap.allocate(37) fails NoRoom { size: 37 }
  expect heap.arena.bytes == before
  expect heap.allocate(36) == lines[0]
}

// Freeing lines.

test "a freed block merges with the neighbor before it, after it, both or neither" {
  (full, lines) = packed([8, 12, 16])
  var heap = copy full
  (before, after) = (each(false, true), each(false, true))
  if before { heap.free(lines[0]) }
  if after { heap.free(lines[2]) }
  heap.free(lines[1])

  merged = 12 + (if before { 8 } else { 0 }) + (if after { 16 } else { 0 })
  expect heap.blocks().filter(block => block.kind == :free)
    == [Block { offset: lines[if before { 0 } else { 1 }], size: merged, kind: :free }]
}

test "freeing every line, in any order, leaves room for the longest line" {
  (full, lines) = packed([8, 12])
  var heap = copy full
  for i in each([0, 1, 2], [0, 2, 1], [1, 0, 2], [1, 2, 0], [2, 0, 1], [2, 1, 0]) {
    heap.free(lines[i])
  }

  line = heap.allocate(max_line_size)
  expect heap.text(line).all(byte => byte == 0)
}

// Resizing lines.

test "a line grows in place, up to the last byte of the free space after it" {
  (full, lines) = packed([40, 12, 40])
  var heap = copy full, line = lines[1]
  for i in [0, 2] { heap.free(lines[i]) }

  for size in 9..=48 {
    heap.resize(edit line, size)
    expect line == lines[1] and heap.text(line) == letters(1, 8) + List.filled(size - 8, u8(0))
  }
}

test "a line slides back if only the space on both sides together is enough" {
  (full, lines) = packed([8, 40, 8])
  var heap = copy full, line = lines[1]
  for i in [0, 2] { heap.free(lines[i]) }

  heap.resize(edit line, 52)
  expect line == lines[0] and heap.text(line) == letters(1, 36) + List.filled(16, u8(0))
}

test "a line that's hemmed in moves, and its old block is freed" {
  (full, lines) = packed([12, 8, 16])
  var heap = copy full, line = lines[0]
  heap.free(lines[2])

  heap.resize(edit line, 9)
  expect line == lines[2] and heap.text(line) == letters(0, 8) + [0]
  expect heap.shape()[..3] == [(12, :free), (8, :line), (16, :line)]
}

test "a shortened line stays put, and what it gives up joins the free space after it" {
  (full, lines) = packed([40, 8])
  var heap = copy full, line = lines[0]
  heap.free(lines[1])

  heap.resize(edit line, 32)
  expect line == lines[0] and heap.text(line) == letters(0, 32)
  expect heap.shape()[..2] == [(36, :line), (12, :free)]
}

test "a line that can't grow is left as it was" {
  (full, lines) = packed([8, 12, 8])
  var heap = copy full, line = lines[1]
  for i in [0, 2] { heap.free(lines[i]) }

  before = heap.arena.bytes
  expect heap.resize(edit line, each(25, 1 << 56)) fails NoRoom { .. }
  expect line == lines[1] and heap.arena.bytes == before
}

test "one line can grow to fill the array, and shrink to nothing" {
  var heap = LineHeap.new()
  var line = heap.add("a")
  heap.resize(edit line, max_line_size)
  expect heap.shape() == [(room, :line)] and heap.text(line)[0] == 'a'
  heap.resize(edit line, 0)
  expect heap.shape() == [(8, :line), (room - 8, :free)]
}

// Splicing text.

test "splice replaces any range of a line, whether or not the line has to move" {
  var heap = LineHeap.new()
  original = "a line of text"
  var line = heap.add(original)
  neighbor = heap.add("below")

  from = each(0..=original.size)
  to = each(from..=original.size)
  text = each("", "X", "SOMETHING LONGER")
  heap.splice(edit line, from, to, text)
  expect heap.text(line) == concat([original[..from], text, original[to..]])
  expect heap.text(neighbor) == "below".bytes
}

test "in a full heap, a splice can delete but not insert" {
  (full, lines) = packed([12])
  var heap = copy full, line = lines[0]
  expect heap.splice(edit line, 1, 3, "XYZ") fails NoRoom { size: 9 }
  expect line == lines[0] and heap.arena.bytes == full.arena.bytes
  heap.splice(edit line, 1, 7, "X")
  expect heap.text(line) == "aXa".bytes
}

test "a line can be joined to another, or to itself" {
  var heap = LineHeap.new()
  var line = heap.add("tick")
  below = heap.add("tock")
  heap.splice(edit line, 4, 4, copy heap.text(below))
  heap.splice(edit line, 0, 0, copy heap.text(line))
  expect heap.text(line) == "ticktockticktock".bytes
}

test "joining two lines needs room for the second twice over, unless it's freed first" {
  var heap = LineHeap.new()
  var line = heap.add(noise(60_000))
  expect heap.split_and_read(line, 10_000) == 10_268
  rest = copy heap.text(10_268)

  before = heap.arena.bytes
  expect heap.splice(edit line, 10_000, 10_000, rest) fails NoRoom { size: 60_000 }
  expect line == 264 and heap.arena.bytes == before

  heap.free(10_268)
  heap.splice(edit line, 10_000, 10_000, rest)
  expect line == 264 and heap.text(line) == noise(60_000)
  expect heap.gaps() == [(5268, 60_268)]
}

test "a splice panics at a range that isn't inside its line" {
  sim.allow_panics(1)
  (from, to) = each((-1, 0), (2, 1), (0, 4), (4, 4))
  expect tasks.isolated(() => {
    var heap = LineHeap.new()
    var line = heap.add("abc")
    heap.splice(edit line, from, to, "longer text")
  }) fails tasks.StopReport { .. }
}

// The heap as a whole.

test "usage counts the lines and the free space, and says what would still fit" {
  (full, lines) = packed([40, 8, 16])
  expect full.usage() == Usage { lines: 4, text_bytes: room - 16, free_bytes: 0, longest_fit: none }

  var heap = copy full, line = lines[1]
  for i in [0, 2] { heap.free(lines[i]) }
  heap.resize(edit line, 1)
  expect heap.usage() == Usage { lines: 2, text_bytes: room - 67, free_bytes: 56, longest_fit: 36 }
}

test "a copy of a heap doesn't see later edits" {
  var heap = LineHeap.new()
  var line = heap.add("Hello world")
  earlier = copy heap

  heap.splice(edit line, 5, 5, ",")
  expect heap.split(line, 6) == 276
  expect heap.text(264) == "Hello,".bytes and heap.text(276) == " world".bytes
  expect earlier.text(264) == "Hello world".bytes and not earlier.has(276)
}
