// Times loads that are nothing like an editing session, so that tuning for those doesn't slow
// these.

import lineheap { LineHeap, Offset, max_line_size }

data Mismatch { what: Text }

// Each load returns a count of what it got back, which is checked.
fn time(name: Str, expected: Int, load: fn() -> Int fails lineheap.NoRoom) {
  start = Clock.monotonic()
  count = load()
  Console.print("{name}: {Clock.monotonic() - start}")
  if count != expected {
    fail Mismatch { what: "{name} counted {count}, and not {expected}" }
  }
}

fn tiny_heaps() -> Int {
  var count = 0
  for i in 0..20_000 {
    var heap = LineHeap.new()
    var line = heap.allocate(i % 2)
    heap.splice(edit line, 0, 0, "word")
    count += heap.usage().text_bytes
  }

  count
}

fn one_line_added_and_freed(edit heap: LineHeap, size: Int) -> Int {
  var count = 0
  for _ in 0..1_000_000 {
    line = heap.allocate(size)
    count += heap.text(line).size
    heap.free(line)
  }

  count
}

// A full heap of lines of one size, with every other one freed.
fn sieve(size: Int) -> LineHeap {
  var heap = LineHeap.new(), lines = List<Offset>()
  loop {
    lines.push(heap.allocate(size) catch _ { break })
  }

  for i in 0..lines.size - 1 by 2 { heap.free(lines[i]) }
  heap
}

fn refusals(edit heap: LineHeap, size: Int) -> Int {
  var count = 0
  for _ in 0..2000 {
    _ = heap.allocate(size) catch _ { count += 1 }
  }

  count
}

fn typing_in_the_longest_line() -> Int {
  var heap = LineHeap.new()
  var line = heap.add("")
  for _ in 0..max_line_size { heap.splice(edit line, 0, 0, "x") }
  heap.text(line).size
}

fn main() {
  var empty = LineHeap.new(), scraps = sieve(4), gaps = sieve(8)
  time("20,000 tiny heaps", 90_000, () => tiny_heaps())
  time("a million lines, one at a time", 50_000_000, () => one_line_added_and_freed(edit empty, 50))
  time("the same among 4,000 scraps", 4_000_000, () => one_line_added_and_freed(edit scraps, 4))
  time("2,000 refusals among equal gaps", 2000, () => refusals(edit gaps, 9))
  time("typing at the start of the longest line", max_line_size, () => typing_in_the_longest_line())
}
