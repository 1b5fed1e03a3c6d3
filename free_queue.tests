// Examples of the search for a free block.

test "a search resumes where the last one stopped, and comes round to what it passed" {
  (full, lines) = packed([8, 8, 40, 8, 8, 8])
  var heap = copy full
  for i in [0, 2, 4] { heap.free(lines[i]) }

  expect heap.allocate(20) == lines[2]  // This passes the first gap, which is too small.
  expect heap.allocate(4) == lines[2] + 24
  expect heap.allocate(4) == lines[2] + 32
  expect heap.allocate(4) == lines[4]
  expect heap.allocate(4) == lines[0]
}

test "a search resumes at the merged block, if the one where it stopped has been merged" {
  (full, lines) = packed([8, 8, 8, 8, 8])
  var heap = copy full
  for i in [3, 0, each(2, 4)] { heap.free(lines[i]) }
  expect heap.allocate(4) >= lines[2]
}

test "a walk gets to the last of as many blocks as there can be" {
  var heap = LineHeap.new()
  scraps = List.filled_by(room / 8 - 1, _ => heap.add(""))
  for i in 0..scraps.size - 2 by 2 { heap.free(scraps[i]) }
  expect heap.add("") == scraps[scraps.size - 1] + 8 and heap.blocks().size == 1 + room / 8

  // The only gap that's larger than the rest is at the back of the queue.
  for line in scraps.last_items(2) { heap.free(line) }
  expect heap.usage().longest_fit == 12
  expect heap.allocate(12) == scraps[scraps.size - 2]
}

test "the large blocks are the largest few, and each has room for its links" {
  (gaps, largest, large_size) =
    each((23, 40, none_are_large), (24, 40, 12), (24, 8, 12), (48, 12, 12))
  (full, lines) = packed(List.filled(2 * gaps - 2, 8) + [largest, 8])
  var heap = copy full
  for i in 0..gaps { heap.free(lines[2 * i]) }

  heap.arena.choose_large_blocks()
  expect heap.arena.word(large_size_at) == large_size
  expect heap.usage().longest_fit == largest - 4
  expect heap.allocate(largest - 3) fails NoRoom { .. }
  expect heap.allocate(largest - 4) == lines[if largest == 8 { 0 } else { 2 * gaps - 2 }]
}
