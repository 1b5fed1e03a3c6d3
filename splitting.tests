// Examples of splitting a line.

import sim
import tasks

test "a split keeps the bytes before the column, and makes a line of the rest" {
  var heap = LineHeap.new()
  expect heap.add("Hello world") == 264
  expect heap.split(264, 5) == 276
  expect heap.text(264) == "Hello".bytes and heap.text(276) == " world".bytes
  expect heap.shape() == [(12, :line), (12, :line), (65_248, :free)]
  expect heap.usage() == Usage { lines: 2, text_bytes: 11, free_bytes: 65_248, longest_fit: 65_244 }
}

test "either part of a split line may be empty" {
  var heap = LineHeap.new()
  line = heap.add("Hello world")
  (column, rest) = each((0, 272), (11, 280))
  expect Int(heap.split_and_read(line, column)) == rest
}

test "a column counts bytes, even inside a character" {
  var heap = LineHeap.new()
  expect heap.add("é") == 264
  expect heap.split(264, 1) == 272
  expect heap.text(264) == [195] and heap.text(272) == [169]
}

test "the rest goes where the search finds room first, even if it would fit where it was" {
  var heap = LineHeap.new()
  var line = heap.add(noise(20))
  _ = heap.add(letters(1, 20))
  heap.resize(edit line, 16)
  expect heap.split_and_read(line, 8) == 312
  expect heap.gaps() == [(12, 276), (65_212, 324)]
}

test "the rest can go below its line" {
  var heap = three_of_five()
  heap.text(360).copy_from(noise(20))
  _ = heap.compacted([])
  expect heap.split_and_read(360, 10) == 288
  expect heap.gaps() == [(8, 304), (24, 336), (65_160, 376)]
}

test "a split needs no room for a second copy of the rest" {
  var heap = LineHeap.new()
  line = heap.add(noise(60_000))
  expect heap.split_and_read(line, 10_000) == 10_268
  expect heap.gaps() == [(5264, 60_272)]
}

test "a line can be split with nothing free, if its own block holds both parts" {
  var heap = LineHeap.new()
  line = heap.add(noise(65_264))
  expect heap.gaps() == []
  expect heap.split_and_read(line, 32_000) == 32_268
  expect heap.gaps() == []
}

test "a split that's refused doesn't cut the line" {
  var heap = LineHeap.new()
  line = heap.add(noise(max_line_size))
  before = heap.arena.bytes
  column = each(0, 1, 32_000, max_line_size)
  _ = heap.split(line, column) catch e {
    expect e.size == max_line_size - column and heap.arena.bytes == before
    return
  }

  expect false
}

test "a split can't use the free space just before its line until a compaction has moved the line" {
  var heap = LineHeap.new()
  expect heap.add(noise(5264)) == 264
  expect heap.add(noise(60_000)) == 5532
  heap.free(264)

  before = heap.arena.bytes
  expect heap.split(5532, 10_000) fails NoRoom { size: 50_000 }
  expect heap.arena.bytes == before and heap.usage().free_bytes == 5268
  expect heap.text(5532) == noise(60_000)

  expect heap.compacted([5532], growing: 0) == [264]
  expect heap.split_and_read(264, 10_000) == 10_268
  expect heap.gaps() == [(5264, 60_272)]
}

test "a split panics at a column outside its line, or an offset that isn't a line's" {
  sim.allow_panics(1)
  (line, column): (Offset, Int) = each((264, 12), (264, -1), (0, 0), (268, 0), (280, 0))
  expect tasks.isolated(() => {
    var heap = LineHeap.new()
    _ = heap.add("Hello world")
    heap.split(line, column)
  }) fails tasks.StopReport { .. }
}
