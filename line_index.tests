// Examples of telling a line's offset from any other number.

import sim
import tasks

type Call = text | resize | splice | split | free

fn make_call(start: LineHeap, call: Call, offset: Offset) {
  var heap = copy start, line = offset
  match call {
    :text => { _ = heap.text(line) }
    :resize => heap.resize(edit line, 1)
    :splice => heap.splice(edit line, 0, 0, "")
    :split => { _ = heap.split(line, 0) }
    :free => heap.free(line)
  }
}

test "the heap's own fields end before its index starts" { expect latest_at + 4 <= index_at }

test "text that looks like a block isn't taken for a line" {
  var heap = LineHeap.new()
  line = heap.add([0, 0, 9, 0, 'f', 'a', 'k', 'e', 9, 0])
  expect heap.arena.tag(Int(line) + 4) == Tag.used(8, false)
  expect accepted_offsets(heap) == [Int(line)]
}

test "in a heap of the smallest blocks, every line is found and nothing else is" {
  var heap = LineHeap.new(), lines = List<Int>()
  for _ in 0..room / 8 { lines.push(Int(heap.add([9, 0, 9, 0]))) }
  expect accepted_offsets(heap) == lines
}

test "every call panics at an offset that was freed, merged away or never a line's" {
  sim.allow_panics(1)
  (full, lines) = packed([8, 8, 16])
  var heap = copy full
  for i in [0, 1] { heap.free(lines[i]) }

  call = each(Call.all)
  expect tasks.isolated(() => make_call(heap, call, lines[2])) succeeds
  wrong = each(lines[0], lines[1], lines[2] + 4, Offset(0), Offset(65_535))
  expect tasks.isolated(() => make_call(heap, call, wrong)) fails tasks.StopReport { .. }
}

test "the line that was edited last isn't taken for a line once it has been freed or has moved" {
  sim.allow_panics(1)
  var heap = LineHeap.new()
  stale = heap.add("abc")
  _ = heap.add("below")
  var line = stale
  heap.resize(edit line, 4)
  if each(true, false) { heap.free(line) } else { heap.resize(edit line, 100) }

  call = each(Call.all)
  expect tasks.isolated(() => make_call(heap, call, stale)) fails tasks.StopReport { .. }
}

test "the line that was edited last isn't taken for a line once a compaction has moved it" {
  sim.allow_panics(1)
  var heap = three_of_five(), stale = Offset(360)
  heap.resize(edit stale, 19)
  _ = heap.compacted([264, 312, 360])

  call = each(Call.all)
  expect tasks.isolated(() => make_call(heap, call, stale)) fails tasks.StopReport { .. }
}

test "a new heap has no line at offset 0" {
  sim.allow_panics(1)
  call = each(Call.all)
  expect tasks.isolated(() => make_call(LineHeap.new(), call, 0)) fails tasks.StopReport { .. }
}
