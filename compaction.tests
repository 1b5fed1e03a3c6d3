// Examples of compacting a heap.

import sim
import tasks

// This is the retry from README.md's example.
type Document { heap: LineHeap, lines: List<Offset> }

fn Document.insert(edit self, row: Int, column: Int, text: Str) {
  @heap.splice(edit @lines[row], column, column, text) catch _ {
    @heap.compact(edit @lines, growing: row)
    @heap.splice(edit @lines[row], column, column, text)
  }
}

test "compacting every line leaves one free block, after them" {
  var heap = three_of_five()
  expect heap.compacted([360, 264, 312]) == [312, 264, 288]
  expect heap.gaps() == [(65_200, 336)] and not heap.has(360)
  expect heap.usage() == Usage { lines: 3, text_bytes: 60, free_bytes: 65_200, longest_fit: 65_196 }
}

test "the named line can grow into all the free space" {
  var heap = three_of_five()
  expect heap.compacted([360, 264, 312], growing: 2) == [65_512, 264, 288]
  expect heap.gaps() == [(65_200, 312)]

  var line = Offset(288)
  expect heap.resize(edit line, 65_221) fails NoRoom { .. }
  heap.resize(edit line, 65_220)
  expect line == 288 and heap.text(line)[..20] == letters(2, 20)
  expect heap.text(264) == letters(0, 20) and heap.text(65_512) == letters(4, 20)
}

test "the lines after the named one pack against the end of a later stretch too" {
  var heap = three_of_five()
  expect heap.compacted([264, 360], growing: 0) == [264, 65_512]
  expect heap.gaps() == [(24, 288), (65_176, 336)]
}

test "a compaction updates every copy, and leaves a 0 and an unlisted line alone" {
  var heap = three_of_five()
  expect heap.compacted([360, 0, 264, 360]) == [336, 0, 264, 336]
  expect heap.gaps() == [(24, 288), (65_176, 360)]
  expect heap.allocate(20) == 288
}

test "after a compaction, an old copy of an offset means whichever line is there now" {
  var heap = LineHeap.new()
  lines = ["aaaa", "bbbb", "cccc"].map(text => heap.add(text))
  expect lines == [264, 272, 280]
  heap.free(264)

  expect heap.compacted([272, 280]) == [264, 272]
  expect heap.text(264) == "bbbb".bytes and heap.text(272) == "cccc".bytes
  expect not heap.has(280)
}

test "a compaction that moves nothing still has the next search start with the lowest block" {
  var heap = three_of_five(), untouched = three_of_five()
  expect heap.compacted([]) == []
  expect heap.blocks() == untouched.blocks()
  expect heap.allocate(20) == 288 and untouched.allocate(20) == 384
}

test "a compaction takes back a remainder, unless that's all the free space in its stretch" {
  var heap = LineHeap.new()
  var first = heap.add(letters(0, 20))
  _ = heap.add(letters(1, 20))
  heap.resize(edit first, 16)

  expect heap.compacted([264]) == [264]
  expect heap.shape() == [(24, :line), (24, :line), (65_224, :free)]
  expect heap.compacted([264, 288]) == [264, 284]
  expect heap.shape() == [(20, :line), (24, :line), (65_228, :free)]
}

test "two remainders make a free block, even in a full heap" {
  (full, lines) = packed([12, 12])
  var heap = copy full, listed = copy lines
  for i in [0, 1] { heap.resize(edit listed[i], 1) }
  expect heap.gaps() == []
  expect heap.compacted(listed) == [264, 272, 280]
  expect heap.gaps() == [(8, 65_528)]
}

test "a compaction joins thousands of scraps, listed from the highest to the lowest" {
  var heap = LineHeap.new(), kept = List<Offset>()
  lines = List.filled_by(8159, _ => heap.add(""))
  for i, line in lines {
    if i % 2 == 0 { heap.free(line) } else { kept.push(line) }
  }

  expect heap.allocate(5) fails NoRoom { .. }
  expect heap.usage().free_bytes == 32_640
  expect heap.compacted(kept.reversed()) == List.filled_by(4079, i => Offset(u16(32_888 - 8 * i)))
  expect heap.allocate(32_636) == 32_896
}

test "a keystroke can be refused just after a compaction that didn't name its line" {
  var heap = LineHeap.new()
  var line = heap.add(noise(40_000))
  expect heap.add(noise(100)) == 40_268
  expect heap.add("end") == 40_372
  heap.free(40_268)
  expect heap.compacted([264, 40_372]) == [264, 40_268]

  before = heap.arena.bytes
  expect heap.splice(edit line, 0, 0, "x") fails NoRoom { size: 40_001 }
  expect line == 264 and heap.arena.bytes == before and heap.usage().free_bytes == 25_260

  expect heap.compacted([264, 40_268], growing: 0) == [264, 65_528]
  heap.splice(edit line, 0, 0, "x")
  expect line == 264 and heap.gaps() == [(25_256, 40_272)]
  expect heap.text(line) == concat(["x", noise(40_000)]) and heap.text(65_528) == "end".bytes
}

test "an editor that compacts and tries again is only refused when its stretch is full" {
  (full, lines) = packed([40, 8, 8, 8, 40])
  var heap = copy full
  for i in [0, 4] { heap.free(lines[i]) }

  // The line above the one that grows is either listed, or held elsewhere.
  (above, most) = each((lines[1], 80), (Offset(0), 40))
  var document = Document { heap, lines: [above, lines[2], lines[3], lines[5]] }
  for _ in 0..most { document.insert(1, 4, "x") }
  expect document.insert(1, 4, "x") fails NoRoom { .. }
  expect document.heap.text(document.lines[1]) == letters(2, 4) + List.filled(most, u8('x'))
}

test "a compaction panics at an entry that's free or inside a line" {
  sim.allow_panics(1)
  listed: List<Offset> = each([264, 288], [360, 316], [264, 268], [4], [65_535])
  expect tasks.isolated(() => {
    var heap = three_of_five(), lines = copy listed
    heap.compact(edit lines)
  }) fails tasks.StopReport { .. }
}

test "a compaction panics at a named place that's outside the list or holds 0" {
  sim.allow_panics(1)
  (listed, place): (List<Offset>, Int) =
    each(([264, 312], 2), ([264, 312], -1), ([264, 0], 1), ([], 0))
  expect tasks.isolated(() => {
    var heap = three_of_five(), lines = copy listed
    heap.compact(edit lines, place)
  }) fails tasks.StopReport { .. }
}
