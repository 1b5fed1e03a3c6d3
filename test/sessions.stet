// Times long editing sessions of a million edits each. It plays as many as its argument says, or
// else eight. The edits are made up beforehand, so the time is that of the heap and a thin editor.
//
// Everything that the heap answers goes into a digest, which has to be the one that the first,
// untuned heap gave.

import lineheap { LineHeap, Offset, capacity }
import random

const edit_count = 1_000_000
const edits_per_screen = 200
const screen_rows = 40
const max_lines = 900
const min_lines = 400

// The sessions are played in turn. Each has the lines that it loads, how much of the heap it aims
// to fill, and its digest.
data Plan { line_count: Int, percent_full: Int, digest: u64 }

const plans: List<Plan> = [
  Plan { line_count: 480, percent_full: 50, digest: 0x08508c9c2eff154e },
  Plan { line_count: 620, percent_full: 58, digest: 0xa8d00d3eb6f8cfb4 },
  Plan { line_count: 700, percent_full: 66, digest: 0x408d35c68b36785f },
  Plan { line_count: 900, percent_full: 85, digest: 0x0c401f0ec8608f9f },
  Plan { line_count: 540, percent_full: 52, digest: 0xa05c8df5456b1692 },
  Plan { line_count: 600, percent_full: 60, digest: 0x16f43c6f9a5a8fea },
  Plan { line_count: 740, percent_full: 65, digest: 0xd40548415226d018 },
  Plan { line_count: 850, percent_full: 88, digest: 0x9cb24b48609befe4 },
]

const noise: List<u8> = List.filled_by(2048, i => u8(32 + i * i % 8191 % 95))

type Action = key | backspace | split | join | paste | resize | add | delete
data Edit { action: Action, row: u16, column: u16, size: u16 }
data Session { first_sizes: List<Int>, edits: List<Edit> }

data Mismatch { what: Text }

type Editor {
  heap: LineHeap = LineHeap.new(),
  lines: List<Offset> = [],
  clipboard: List<u8> = [],
  refusals: Int = 0,
  digest: u64 = 0,
}

fn Editor.load(edit self, sizes: [Int]) {
  for row, size in sizes { @lines.push(@heap.add(noise[row..row + size])) }
}

// Makes an edit, and reads its line back.
fn Editor.apply(edit self, change: Edit) {
  @change(change) catch _ { @refusals += 1 }
  @show(Int(change.row))
}

fn Editor.change(edit self, change: Edit) {
  (row, column, size) = (Int(change.row), Int(change.column), Int(change.size))
  match change.action {
    :key => @heap.splice(edit @lines[row], column, column, noise[column..column + 1])
    :backspace => @heap.splice(edit @lines[row], column - 1, column, "")
    :paste => @heap.splice(edit @lines[row], column, column, noise[row..row + size])
    :resize => @heap.resize(edit @lines[row], size)
    :add => @lines.insert(row, @heap.add(noise[row..row + size]))
    :delete => @heap.free(@lines.remove(row))
    :split => {
      @clip(row, column)
      @lines.insert(row + 1, @heap.add(@clipboard))
      @heap.splice(edit @lines[row], column, column + @clipboard.size, "")
    }
    :join => {
      @clip(row + 1, 0)
      @heap.splice(edit @lines[row], column, column, @clipboard)
      @heap.free(@lines.remove(row + 1))
    }
  }
}

fn Editor.clip(edit self, row: Int, column: Int) {
  @clipboard.clear()
  @clipboard.extend(@heap.text(@lines[row])[column..])
}

// Hashing every byte would take longer than the edit, so this samples one. `close` hashes them all.
fn Editor.show(edit self, row: Int) {
  line = @lines[row]
  text = @heap.text(line)
  @note(Int(line) + text.size + Int(text.get(text.size / 2) else 0))
}

fn Editor.show_screen(edit self, row: Int) {
  top = (row - screen_rows / 2).clamp(0, @lines.size - screen_rows)
  for shown in top..top + screen_rows { @show(shown) }

  usage = @heap.usage()
  for figure in [usage.lines, usage.text_bytes, usage.free_bytes, usage.longest_fit else 0] {
    @note(figure)
  }
}

fn Editor.close(edit self) {
  for row in 0..@lines.size {
    for byte in copy @heap.text(@lines[row]) { @note(Int(byte)) }
    @heap.free(@lines[row])
  }

  @note(@heap.usage().free_bytes + @refusals)
}

fn Editor.note(edit self, answer: Int) { @digest = @digest *% 5 +% u64(answer) }

fn play(session: Session) -> Editor {
  var editor = Editor {}
  editor.load(session.first_sizes)
  for edits in session.edits.chunks(edits_per_screen) {
    for change in edits { editor.apply(change) }
    editor.show_screen(Int(edits[0].row))
  }

  editor.close()
  editor
}

// Makes up a session. It edits a document as it goes, so that each edit suits the line that it's
// on.
type Typist {
  plan: Plan,
  rng: random.Rng,
  editor: Editor = Editor {},
  edits: List<Edit> = [],
  row: Int = 0,
  column: Int = 0,
  is_over_aim: Bool = false,
}

fn made_up_session(plan: Plan) -> Session {
  var typist = Typist { plan, rng: random.new(plan.line_count) }, first_sizes = List<Int>()
  for _ in 0..plan.line_count { first_sizes.push(typist.any_size()) }
  typist.editor.load(first_sizes)

  while typist.edits.size < edit_count {
    if typist.rng.chance(0.6) { typist.move_cursor() }
    if typist.rng.chance(0.55) { typist.press_keys() } else { typist.edit_lines() }
  }

  typist.edits.truncate(edit_count)
  Session { first_sizes, edits: typist.edits }
}

fn Typist.any_size(edit self) -> Int {
  match @rng.below(70) {
    0..=9 => 0
    10..=11 => @rng.between(91, 400)
    else => @rng.between(20, 90)
  }
}

fn Typist.line_size(self, row: Int) -> Int { @editor.heap.text(@editor.lines[row]).size }

fn Typist.move_cursor(edit self) {
  last = @editor.lines.size - 3
  if @rng.chance(0.05) {
    @row = @rng.below(last)
    used = capacity - @editor.heap.usage().free_bytes
    @is_over_aim = used * 100 > capacity * @plan.percent_full
  } else {
    @row = (@row + @rng.between(-3, 3)).clamp(0, last)
  }

  size = @line_size(@row)
  @column = if @rng.chance(0.3) { size } else { @rng.between(0, size) }
}

fn Typist.press_keys(edit self) {
  size = @line_size(@row)
  if size == 0 and @rng.chance(0.85) { return }
  aim = if @is_over_aim { 35 } else { 80 }
  is_typing = @rng.chance(if size < aim { 0.8 } else { 0.25 })
  for _ in 0..@rng.between(1, 16) {
    if not is_typing and @column == 0 { return }
    before = @line_size(@row)
    @make(if is_typing { :key } else { :backspace }, 0)
    @column += @line_size(@row) - before
  }
}

fn Typist.edit_lines(edit self) {
  count = @editor.lines.size
  size = @line_size(@row)
  can_add = count < min(@plan.line_count + 40, max_lines)
  can_remove = count > max(@plan.line_count - 40, min_lines) and @row + 2 < count
  match @rng.below(6) {
    0 if can_add and (size > 60 or @column == size) => @make(:split, 0)
    1 if can_remove and size + @line_size(@row + 1) <= 100 => {
      @column = size
      @make(:join, 0)
    }
    2 if size < 60 => @make(:paste, @rng.between(2, 40))
    3 => @make(:resize, @any_size())
    4 if can_add => @make(:add, @any_size())
    5 if can_remove => @make(:delete, 0)
    else => {}
  }

  @column = min(@column, @line_size(@row))
}

fn Typist.make(edit self, action: Action, size: Int) {
  change = Edit { action, row: u16(@row), column: u16(@column), size: u16(size) }
  @editor.apply(change)
  @edits.push(change)
}

fn main() {
  count = Env.args().first()?.to_int() else plans.size
  var total = 0s
  for i, plan in plans.first_items(count) {
    session = made_up_session(plan)
    var best = 1h, refusals = 0
    for _ in i..count by plans.size {
      start = Clock.monotonic()
      editor = play(session)
      elapsed = Clock.monotonic() - start
      (total, best, refusals) = (total + elapsed, min(best, elapsed), editor.refusals)
      if editor.digest != plan.digest { fail Mismatch { what: "plan {i} got other answers" } }
    }

    Log.line(
      "{plan.line_count} lines, {plan.percent_full}% full: {best} at best, {refusals} refused"
    )
  }

  Log.line("{count} sessions: {total}")
}
