// The size and kind of each block after the heap's own.
fn LineHeap.shape(self) -> List<(Int, BlockKind)> { @blocks()[1..].map(b => (b.size, b.kind)) }

const room = capacity - own_block_size

test "a new heap is its own block and one free one" {
  heap = LineHeap.new()
  expect heap.blocks()[0] == Block { offset: 0, size: own_block_size, kind: :bookkeeping }
  expect heap.shape() == [(room, :free)]
}

test "a line reads back at its exact length, and costs four bytes and its padding" {
  var heap = LineHeap.new()
  texts = ["", "abcd", "abcde", "abcdefgh"]
  lines = texts.map(text => heap.add(text))
  for i, line in lines { expect heap.text(line) == texts[i].bytes }
  expect heap.shape() == [(8, :line), (8, :line), (12, :line), (12, :line), (room - 40, :free)]
}

test "an allocated line is zeros, and can be written in place" {
  var heap = LineHeap.new()
  line = heap.allocate(3)
  expect heap.text(line) == [0, 0, 0]
  heap.text(line).copy_from("cat")
  heap.text(line)[0] = 'b'
  expect heap.text(line) == "bat".bytes
}

test "a remainder is split off only if it's large enough to be a block" {
  var heap = LineHeap.new()
  spare = each(0..=8)
  line = heap.allocate(max_line_size - spare)
  expect heap.text(line).size == max_line_size - spare
  expect heap.shape() == if spare == 8 { [(room - 8, :line), (8, :free)] } else { [(room, :line)] }
}

test "a line that's too long is refused" {
  var heap = LineHeap.new()
  size = each(max_line_size + 1, capacity, capacity + 8, 1 << 56)
  expect heap.allocate(size) fails NoRoom { .. }
  expect heap.bytes == LineHeap.new().bytes
}

test "a full heap refuses even an empty line" {
  var heap = LineHeap.new()
  for _ in 0..room / 8 { _ = heap.add("full") }
  expect heap.add("") fails NoRoom { size: 0 }
  expect "{NoRoom { size: 0 }}" == "no room for a line of 0 bytes"
}
