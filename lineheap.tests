// The size and kind of each block after the heap's own.
fn LineHeap.shape(self) -> List<(Int, BlockKind)> { @blocks()[1..].map(b => (b.size, b.kind)) }

const room = capacity - own_block_size

test "a new heap is its own block and one free one" {
  heap = LineHeap.new()
  expect heap.blocks()[0] == Block { offset: 0, size: own_block_size, kind: :bookkeeping }
  expect heap.shape() == [(room, :free)]
}

test "a line reads back at its exact length, and costs four bytes and its padding" {
  var heap = LineHeap.new()
  texts = ["", "abcd", "abcde", "abcdefgh"]
  lines = texts.map(text => heap.add(text))
  for i, line in lines { expect heap.text(line) == texts[i].bytes }
  expect heap.shape() == [(8, :line), (8, :line), (12, :line), (12, :line), (room - 40, :free)]
}

test "an allocated line is zeros, and can be written in place" {
  var heap = LineHeap.new()
  line = heap.allocate(3)
  expect heap.text(line) == [0, 0, 0]
  heap.text(line).copy_from("cat")
  heap.text(line)[0] = 'b'
  expect heap.text(line) == "bat".bytes
}

test "a remainder is split off only if it's large enough to be a block" {
  var heap = LineHeap.new()
  spare = each(0..=8)
  line = heap.allocate(max_line_size - spare)
  expect heap.text(line).size == max_line_size - spare
  expect heap.shape() == if spare == 8 { [(room - 8, :line), (8, :free)] } else { [(room, :line)] }
}

test "a line that's too long is refused" {
  var heap = LineHeap.new()
  size = each(max_line_size + 1, capacity, capacity + 8, 1 << 56)
  expect heap.allocate(size) fails NoRoom { .. }
  expect heap.bytes == LineHeap.new().bytes
}

test "a full heap refuses even an empty line" {
  var heap = LineHeap.new()
  for _ in 0..room / 8 { _ = heap.add("full") }
  expect heap.add("") fails NoRoom { size: 0 }
  expect "{NoRoom { size: 0 }}" == "no room for a line of 0 bytes"
}

// A full heap: lines whose blocks have these sizes, and one more that takes the rest. Each of the
// first ones is filled with a letter of its own, from 'a' on.
fn packed(block_sizes: [Int]) -> (LineHeap, List<Offset>) {
  var heap = LineHeap.new(), lines = List<Offset>()
  for i, size in block_sizes { lines.push(heap.add(letters(i, size - 4))) }
  lines.push(heap.allocate(max_line_size - block_sizes.sum()))
  (heap, lines)
}

fn letters(line_number: Int, count: Int) -> List<u8> { List.filled(count, u8(97 + line_number)) }

test "a freed block merges with the neighbor before it, after it, both or neither" {
  (full, lines) = packed([8, 12, 16])
  var heap = copy full
  (before, after) = (each(false, true), each(false, true))
  if before { heap.free(lines[0]) }
  if after { heap.free(lines[2]) }
  heap.free(lines[1])

  merged = 12 + (if before { 8 } else { 0 }) + (if after { 16 } else { 0 })
  expect heap.blocks().filter(block => block.kind == :free)
    == [Block { offset: lines[if before { 0 } else { 1 }], size: merged, kind: :free }]
}

test "freeing every line, in any order, leaves room for the longest line" {
  (full, lines) = packed([8, 12])
  var heap = copy full
  for i in each([0, 1, 2], [0, 2, 1], [1, 0, 2], [1, 2, 0], [2, 0, 1], [2, 1, 0]) {
    heap.free(lines[i])
  }

  line = heap.allocate(max_line_size)
  expect heap.text(line).all(byte => byte == 0)
}

test "a search resumes where the last one stopped, and comes round to what it passed" {
  (full, lines) = packed([8, 8, 40, 8, 8, 8])
  var heap = copy full
  for i in [0, 2, 4] { heap.free(lines[i]) }

  expect heap.allocate(20) == lines[2]  // This passes the first hole, which is too small.
  expect heap.allocate(4) == lines[2] + 24
  expect heap.allocate(4) == lines[2] + 32
  expect heap.allocate(4) == lines[4]
  expect heap.allocate(4) == lines[0]
}

test "a search resumes at the merged block, if the one where it stopped has been merged" {
  (full, lines) = packed([8, 8, 8, 8, 8])
  var heap = copy full
  for i in [3, 0, each(2, 4)] { heap.free(lines[i]) }
  expect heap.allocate(4) >= lines[2]
}

test "a request is refused if the free space is enough but in pieces" {
  (full, lines) = packed([40, 8, 40])
  var heap = copy full
  for i in [0, 2] { heap.free(lines[i]) }

  before = heap.bytes
  expect heap.allocate(37) fails NoRoom { size: 37 }
  expect heap.bytes == before
  expect heap.allocate(36) == lines[0]
}
