// Times the compaction of a thousand lines and of a full heap, with the list in several orders.
// Each is the best of a few runs, so that a busy machine doesn't fail it.

import lineheap { LineHeap, Offset }
import random

const runs = 20

type Order = rising | falling | shuffled

type Document { heap: LineHeap, lines: List<Offset> }

data Mismatch { what: Text }

// Fills a heap with lines of one size, and then frees the first and every `step`th after it.
fn with_gaps(size: Int, step: Int) -> Document {
  var heap = LineHeap.new(), added = List<Offset>(), lines = List<Offset>()
  var rng = random.new(size)
  loop {
    added.push(heap.add(rng.bytes(size)) catch _ { break })
  }

  for i, line in added {
    if i % step == 0 { heap.free(line) } else { lines.push(line) }
  }

  Document { heap, lines }
}

fn Document.listed(self, order: Order) -> List<Offset> {
  var lines = copy @lines, rng = random.new(1)
  match order {
    :rising => {}
    :falling => lines.reverse()
    :shuffled => rng.shuffle(edit lines)
  }

  lines
}

fn best_time(before: LineHeap, listed: [Offset], growing: Int?) -> Duration {
  var best = 1h
  for _ in 0..runs {
    var heap = copy before, lines = copy listed
    start = Clock.monotonic()
    heap.compact(edit lines, growing)
    best = min(best, Clock.monotonic() - start)

    for i, line in listed {
      if heap.text(lines[i]) != before.text(line) { fail Mismatch { what: "entry {i} is wrong" } }
    }
  }

  best
}

fn time(name: Str, document: Document, limit: Duration) {
  var worst = 0s
  for order in Order.all {
    listed = document.listed(order)
    for growing in [none, listed.find_min_by(line => line)] {
      worst = max(worst, best_time(document.heap, listed, growing))
    }
  }

  Console.print("{document.lines.size} {name}: {worst} in the slowest order")
  if worst > limit { fail Mismatch { what: "that's more than {limit}" } }
}

fn main() {
  time("lines among gaps", with_gaps(36, 3), 1ms)
  time("lines among scraps", with_gaps(4, 2), 10ms)
  time("lines that all move", with_gaps(4, lineheap.capacity), 10ms)

  var parted = with_gaps(4, 3)
  parted.lines = List.filled_by(parted.lines.size / 2, i => parted.lines[2 * i])
  time("lines that each have their own stretch", parted, 10ms)
}
