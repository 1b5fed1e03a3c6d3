import bytes as memory
import sim
import tasks

// The size and kind of each block after the heap's own.
fn LineHeap.shape(self) -> List<(Int, BlockKind)> { @blocks()[1..].map(b => (b.size, b.kind)) }

const room = capacity - own_block_size

// Every offset at which `has` says that a line starts.
pub fn accepted_offsets(heap: LineHeap) -> List<Int> {
  var accepted = List<Int>()
  for at in 0..capacity {
    if heap.has(Offset(u16(at))) { accepted.push(at) }
  }

  accepted
}

// comparison.tests is outside this module, and reaches inside a heap only through these two.
pub fn array_of(heap: LineHeap) -> [u8; capacity] { heap.arena.bytes }
pub fn choose_large_blocks(edit heap: LineHeap) { heap.arena.choose_large_blocks() }

test "a new heap is its own block and one free one" {
  heap = LineHeap.new()
  expect heap.blocks()[0] == Block { offset: 0, size: own_block_size, kind: :bookkeeping }
  expect heap.shape() == [(room, :free)]
}

test "a heap is an array of 64 kilobytes, and a byte for each of its three proof-only fields" {
  var heap = LineHeap.new()
  _ = heap.add("a line")
  expect heap.arena.bytes.size == 65_536

  // A box is rounded up to whole pages. With its last page filled, one byte more would show.
  padded = Box.of((heap, [u8(0); 4096 - 3]))
  expect memory.memory_size(padded) == memory.memory_size(Box.of([u8(0); 65_536 + 4096]))
}

test "a line reads back at its exact length, and costs four bytes and its padding" {
  var heap = LineHeap.new()
  texts = ["", "abcd", "abcde", "abcdefgh"]
  lines = texts.map(text => heap.add(text))
  for i, line in lines { expect heap.text(line) == texts[i].bytes }
  expect heap.shape() == [(8, :line), (8, :line), (12, :line), (12, :line), (room - 40, :free)]
}

test "an allocated line is zeros, and can be written in place" {
  var heap = LineHeap.new()
  line = heap.allocate(3)
  expect heap.text(line) == [0, 0, 0]
  heap.text(line).copy_from("cat")
  heap.text(line)[0] = 'b'
  expect heap.text(line) == "bat".bytes
}

test "a remainder is split off only if it's large enough to be a block" {
  var heap = LineHeap.new()
  spare = each(0..=8)
  line = heap.allocate(max_line_size - spare)
  expect heap.text(line).size == max_line_size - spare
  expect heap.shape() == if spare == 8 { [(room - 8, :line), (8, :free)] } else { [(room, :line)] }
}

test "a line that's too long is refused" {
  var heap = LineHeap.new()
  size = each(max_line_size + 1, capacity, capacity + 8, 1 << 56)
  expect heap.allocate(size) fails NoRoom { .. }
  expect heap.arena.bytes == LineHeap.new().arena.bytes
}

test "a full heap refuses even an empty line" {
  var heap = LineHeap.new()
  for _ in 0..room / 8 { _ = heap.add("full") }
  expect heap.add("") fails NoRoom { size: 0 }
  expect "{NoRoom { size: 0 }}" == "no room for a line of 0 bytes"
}

// A full heap: lines whose blocks have these sizes, and one more that takes the rest. Each of the
// first ones is filled with a letter of its own, from 'a' on.
fn packed(block_sizes: [Int]) -> (LineHeap, List<Offset>) {
  var heap = LineHeap.new(), lines = List<Offset>()
  for i, size in block_sizes { lines.push(heap.add(letters(i, size - 4))) }
  lines.push(heap.allocate(max_line_size - block_sizes.sum()))
  (heap, lines)
}

fn letters(line_number: Int, count: Int) -> List<u8> { List.filled(count, u8(97 + line_number)) }

test "a freed block merges with the neighbor before it, after it, both or neither" {
  (full, lines) = packed([8, 12, 16])
  var heap = copy full
  (before, after) = (each(false, true), each(false, true))
  if before { heap.free(lines[0]) }
  if after { heap.free(lines[2]) }
  heap.free(lines[1])

  merged = 12 + (if before { 8 } else { 0 }) + (if after { 16 } else { 0 })
  expect heap.blocks().filter(block => block.kind == :free)
    == [Block { offset: lines[if before { 0 } else { 1 }], size: merged, kind: :free }]
}

test "freeing every line, in any order, leaves room for the longest line" {
  (full, lines) = packed([8, 12])
  var heap = copy full
  for i in each([0, 1, 2], [0, 2, 1], [1, 0, 2], [1, 2, 0], [2, 0, 1], [2, 1, 0]) {
    heap.free(lines[i])
  }

  line = heap.allocate(max_line_size)
  expect heap.text(line).all(byte => byte == 0)
}

test "a search resumes where the last one stopped, and comes round to what it passed" {
  (full, lines) = packed([8, 8, 40, 8, 8, 8])
  var heap = copy full
  for i in [0, 2, 4] { heap.free(lines[i]) }

  expect heap.allocate(20) == lines[2]  // This passes the first hole, which is too small.
  expect heap.allocate(4) == lines[2] + 24
  expect heap.allocate(4) == lines[2] + 32
  expect heap.allocate(4) == lines[4]
  expect heap.allocate(4) == lines[0]
}

test "a search resumes at the merged block, if the one where it stopped has been merged" {
  (full, lines) = packed([8, 8, 8, 8, 8])
  var heap = copy full
  for i in [3, 0, each(2, 4)] { heap.free(lines[i]) }
  expect heap.allocate(4) >= lines[2]
}

test "a request is refused if the free space is enough but in pieces" {
  (full, lines) = packed([40, 8, 40])
  var heap = copy full
  for i in [0, 2] { heap.free(lines[i]) }

  before = heap.arena.bytes
  expect heap.allocate(37) fails NoRoom { size: 37 }
  expect heap.arena.bytes == before
  expect heap.allocate(36) == lines[0]
}

test "a line grows in place, up to the last byte of the free space after it" {
  (full, lines) = packed([40, 12, 40])
  var heap = copy full, line = lines[1]
  for i in [0, 2] { heap.free(lines[i]) }

  for size in 9..=48 {
    heap.resize(edit line, size)
    expect line == lines[1] and heap.text(line) == letters(1, 8) + List.filled(size - 8, u8(0))
  }
}

test "a line slides back if only the space on both sides together is enough" {
  (full, lines) = packed([8, 40, 8])
  var heap = copy full, line = lines[1]
  for i in [0, 2] { heap.free(lines[i]) }

  heap.resize(edit line, 52)
  expect line == lines[0] and heap.text(line) == letters(1, 36) + List.filled(16, u8(0))
}

test "a line that's hemmed in moves, and its old block is freed" {
  (full, lines) = packed([12, 8, 16])
  var heap = copy full, line = lines[0]
  heap.free(lines[2])

  heap.resize(edit line, 9)
  expect line == lines[2] and heap.text(line) == letters(0, 8) + [0]
  expect heap.shape()[..3] == [(12, :free), (8, :line), (16, :line)]
}

test "a shortened line stays put, and what it gives up joins the free space after it" {
  (full, lines) = packed([40, 8])
  var heap = copy full, line = lines[0]
  heap.free(lines[1])

  heap.resize(edit line, 32)
  expect line == lines[0] and heap.text(line) == letters(0, 32)
  expect heap.shape()[..2] == [(36, :line), (12, :free)]
}

test "a line that can't grow is left as it was" {
  (full, lines) = packed([8, 12, 8])
  var heap = copy full, line = lines[1]
  for i in [0, 2] { heap.free(lines[i]) }

  before = heap.arena.bytes
  expect heap.resize(edit line, each(25, 1 << 56)) fails NoRoom { .. }
  expect line == lines[1] and heap.arena.bytes == before
}

test "one line can grow to fill the array, and shrink to nothing" {
  var heap = LineHeap.new()
  var line = heap.add("a")
  heap.resize(edit line, max_line_size)
  expect heap.shape() == [(room, :line)] and heap.text(line)[0] == 'a'
  heap.resize(edit line, 0)
  expect heap.shape() == [(8, :line), (room - 8, :free)]
}

test "splice replaces any range of a line, whether or not the line has to move" {
  var heap = LineHeap.new()
  original = "a line of text"
  var line = heap.add(original)
  neighbor = heap.add("below")

  from = each(0..=original.size)
  to = each(from..=original.size)
  text = each("", "X", "SOMETHING LONGER")
  heap.splice(edit line, from, to, text)
  expect heap.text(line) == concat([original[..from], text, original[to..]])
  expect heap.text(neighbor) == "below".bytes
}

test "in a full heap, a splice can delete but not insert" {
  (full, lines) = packed([12])
  var heap = copy full, line = lines[0]
  expect heap.splice(edit line, 1, 3, "XYZ") fails NoRoom { size: 9 }
  expect line == lines[0] and heap.arena.bytes == full.arena.bytes
  heap.splice(edit line, 1, 7, "X")
  expect heap.text(line) == "aXa".bytes
}

test "a line can be joined to another, or to itself" {
  var heap = LineHeap.new()
  var line = heap.add("tick")
  below = heap.add("tock")
  heap.splice(edit line, 4, 4, copy heap.text(below))
  heap.splice(edit line, 0, 0, copy heap.text(line))
  expect heap.text(line) == "ticktockticktock".bytes
}

test "usage counts the lines and the free space, and says what would still fit" {
  (full, lines) = packed([40, 8, 16])
  expect full.usage() == Usage { lines: 4, text_bytes: room - 16, free_bytes: 0, longest_fit: none }

  var heap = copy full, line = lines[1]
  for i in [0, 2] { heap.free(lines[i]) }
  heap.resize(edit line, 1)
  expect heap.usage() == Usage { lines: 2, text_bytes: room - 67, free_bytes: 56, longest_fit: 36 }
}

test "text that looks like a block isn't taken for a line" {
  var heap = LineHeap.new()
  line = heap.add([0, 0, 9, 0, 'f', 'a', 'k', 'e', 9, 0])
  expect heap.arena.tag(Int(line) + 4) == Tag.used(8, false)
  expect accepted_offsets(heap) == [Int(line)]
}

test "in a heap of the smallest blocks, every line is found and nothing else is" {
  var heap = LineHeap.new(), lines = List<Int>()
  for _ in 0..room / 8 { lines.push(Int(heap.add([9, 0, 9, 0]))) }
  expect accepted_offsets(heap) == lines
}

test "a walk gets to the last of as many blocks as there can be" {
  var heap = LineHeap.new()
  scraps = List.filled_by(room / 8 - 1, _ => heap.add(""))
  for i in 0..scraps.size - 2 by 2 { heap.free(scraps[i]) }
  expect heap.add("") == scraps[scraps.size - 1] + 8 and heap.blocks().size == 1 + room / 8

  // The only hole that's larger than the rest is at the back of the queue.
  for line in scraps.last_items(2) { heap.free(line) }
  expect heap.usage().longest_fit == 12
  expect heap.allocate(12) == scraps[scraps.size - 2]
}

test "the heap's own fields end before its index starts" { expect latest_at + 4 <= index_at }

type Call = text | resize | splice | split | free

fn make_call(start: LineHeap, call: Call, offset: Offset) {
  var heap = copy start, line = offset
  match call {
    :text => { _ = heap.text(line) }
    :resize => heap.resize(edit line, 1)
    :splice => heap.splice(edit line, 0, 0, "")
    :split => { _ = heap.split(line, 0) }
    :free => heap.free(line)
  }
}

test "every call panics at an offset that was freed, merged away or never a line's" {
  sim.allow_panics(1)
  (full, lines) = packed([8, 8, 16])
  var heap = copy full
  for i in [0, 1] { heap.free(lines[i]) }

  call = each(Call.all)
  expect tasks.isolated(() => make_call(heap, call, lines[2])) succeeds
  wrong = each(lines[0], lines[1], lines[2] + 4, Offset(0), Offset(65_535))
  expect tasks.isolated(() => make_call(heap, call, wrong)) fails tasks.StopReport { .. }
}

test "the line that was edited last isn't taken for a line once it has been freed or has moved" {
  sim.allow_panics(1)
  var heap = LineHeap.new()
  stale = heap.add("abc")
  _ = heap.add("below")
  var line = stale
  heap.resize(edit line, 4)
  if each(true, false) { heap.free(line) } else { heap.resize(edit line, 100) }

  call = each(Call.all)
  expect tasks.isolated(() => make_call(heap, call, stale)) fails tasks.StopReport { .. }
}

test "a new heap has no line at offset 0" {
  sim.allow_panics(1)
  call = each(Call.all)
  expect tasks.isolated(() => make_call(LineHeap.new(), call, 0)) fails tasks.StopReport { .. }
}

test "a splice panics at a range that isn't inside its line" {
  sim.allow_panics(1)
  (from, to) = each((-1, 0), (2, 1), (0, 4), (4, 4))
  expect tasks.isolated(() => {
    var heap = LineHeap.new()
    var line = heap.add("abc")
    heap.splice(edit line, from, to, "longer text")
  }) fails tasks.StopReport { .. }
}

// Lines A to E, of 20 bytes each, at 264, 288, 312, 336 and 360. B and D have been freed.
fn three_of_five() -> LineHeap {
  var heap = LineHeap.new()
  lines = List.filled_by(5, i => heap.add(letters(i, 20)))
  for i in [1, 3] { heap.free(lines[i]) }
  heap
}

// Returns the list as the compaction leaves it, having read every line back.
fn LineHeap.compacted(edit self, listed: [Offset], growing: Int? = none) -> List<Offset> {
  before = copy self
  var lines = copy listed
  @compact(edit lines, growing)
  for i, line in listed {
    if line != 0 { expect @text(lines[i]) == before.text(line) }
  }

  for block in before.blocks() {
    if block.kind == :line and not listed.has(block.offset) {
      expect @text(block.offset) == before.text(block.offset) and @blocks().has(block)
    }
  }

  expect @usage().lines == before.usage().lines
  lines
}

// The size and offset of each free block.
fn LineHeap.holes(self) -> List<(Int, Int)> {
  @blocks().filter(block => block.kind == :free).map(block => (block.size, Int(block.offset)))
}

test "the line that was edited last isn't taken for a line once a compaction has moved it" {
  sim.allow_panics(1)
  var heap = three_of_five(), stale = Offset(360)
  heap.resize(edit stale, 19)
  _ = heap.compacted([264, 312, 360])

  call = each(Call.all)
  expect tasks.isolated(() => make_call(heap, call, stale)) fails tasks.StopReport { .. }
}

test "the large blocks are the largest few, and each has room for its links" {
  (holes, largest, large_size) =
    each((23, 40, none_are_large), (24, 40, 12), (24, 8, 12), (48, 12, 12))
  (full, lines) = packed(List.filled(2 * holes - 2, 8) + [largest, 8])
  var heap = copy full
  for i in 0..holes { heap.free(lines[2 * i]) }

  heap.arena.choose_large_blocks()
  expect heap.arena.word(large_size_at) == large_size
  expect heap.usage().longest_fit == largest - 4
  expect heap.allocate(largest - 3) fails NoRoom { .. }
  expect heap.allocate(largest - 4) == lines[if largest == 8 { 0 } else { 2 * holes - 2 }]
}
