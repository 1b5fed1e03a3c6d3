// From what the proofs know at the end of a compaction to what `compact` claims.

part of lineheap

// The lines have moved as Moves says, and the list has followed them.
spec fn LineHeap.is_tracked(
  self,
  before: LineHeap,
  moves: Moves,
  was: [Offset],
  now: [Offset],
) -> Bool {
  layout = before.arena.layout
  @arena.is_compacting(moves)
    and identical(moves.outset, Outset {
      layout,
      bytes: before.arena.bytes,
      listed: listed_in(was),
    })
    and layout.has_lines(was)
    and was.size == now.size
    and every i in 0..was.size { Int(now[i]) == moves.slot(Int(was[i])) }
}

proof fn follow_entry(
  before: LineHeap,
  after: LineHeap,
  moves: Moves,
  was: [Offset],
  now: [Offset],
  i: Int,
) {
  require after.is_tracked(before, moves, was, now), 0 <= i < was.size
  claim if was[i] == 0 {
    now[i] == 0
  } else {
    before.is_line(was[i])
      and moves.outset.listed[Int(was[i])]
      and Int(now[i]) == moves.now(Int(was[i]))
      and moves.origins.of[Int(now[i])] == Int(was[i])
      and now[i] != 0
      and after.is_line(now[i])
      and after.text_of(now[i]) == before.text_of(was[i])
  }
}

// A line that isn't in the new list is one that wasn't in the old.
proof fn trace_line(
  before: LineHeap,
  after: LineHeap,
  moves: Moves,
  was: [Offset],
  now: [Offset],
  line: Offset,
) {
  require after.is_tracked(before, moves, was, now), after.is_line(line)

  spec origin = moves.origins.of[Int(line)]
  claim 0 < origin < capacity
    and before.arena.layout.lines[origin] > 0
    and moves.now(origin) == Int(line)
  claim if moves.outset.listed[origin] { now.has(line) }
}

proof fn reading_back(
  before: LineHeap,
  after: LineHeap,
  moves: Moves,
  was: [Offset],
  now: [Offset],
) {
  require after.is_tracked(before, moves, was, now)
  claim after.has_moved(before, was, now) and after.keeps_unlisted(before, was, now)

  prove every i in 0..was.size {
    if was[i] == 0 {
      now[i] == 0
    } else {
      after.is_line(now[i]) and after.text_of(now[i]) == before.text_of(was[i])
    }
  }

  prove every i in 0..was.size {
    every j in 0..was.size { (now[i] < now[j]) == (was[i] < was[j]) }
  } by {
    follow_entry(before, after, moves, was, now, i)
    follow_entry(before, after, moves, was, now, j)
  }

  prove every line: Offset {
    if after.is_line(line) and not now.has(line) { before.is_line(line) and not was.has(line) }
  } by {
    trace_line(before, after, moves, was, now, line)
  }
}

proof fn closing_up(
  before: LineHeap,
  after: LineHeap,
  moves: Moves,
  was: [Offset],
  now: [Offset],
  growing: Int?,
) {
  require after.is_tracked(before, moves, was, now), is_good_place(was, growing)
  require after.arena.is_compacted_below(
    moves,
    before.arena.layout.pivot_for(was, growing),
    capacity,
  )
  claim after.has_closed_up(before, was, now, growing) and after.searches_in_address_order()

  pivot = before.arena.layout.pivot_for(was, growing)
  prove every i in 0..was.size {
    if was[i] != 0 {
      after.arena.layout.is_packed_at(moves.outset, pivot, Int(was[i]), Int(now[i]))
        and (Int(was[i]) >= pivot) == (growing is some(place) and was[i] > was[place])
    }
  } by {
    if growing is some(place) { step_over(before.arena.layout, Int(was[place])) }
  }
}

// With every line listed, a gap can only lie between those that pack down and those that pack up.
proof fn look_beside_gap(
  before: LineHeap,
  after: LineHeap,
  was: [Offset],
  now: [Offset],
  growing: Int?,
  gap: Int,
) {
  spec layout = after.arena.layout

  require after.is_all_in(now), before.accepts(was, growing), after.has_moved(before, was, now)
  require after.has_closed_up(before, was, now, growing), 0 <= gap < capacity, layout.gaps[gap] > 0

  claim if growing is some(place) {
    gap == Int(now[place]) + layout.lines[Int(now[place])]
  } else {
    gap + layout.gaps[gap] == capacity
  }

  blocks = after.arena.layout
  end = gap + blocks.gaps[gap]
  step_over(blocks, gap)

  // A line just after the gap has packed up, so it's after the named one.
  if end < capacity {
    prove after.is_line(Offset(u16(end))) and blocks.is_free(end - 1)
    prove now.has(Offset(u16(end)))
    prove growing is some(place) and Int(now[place]) < end
  }

  // The line just before the gap has packed down, so it isn't.
  if growing is some(place) {
    named = Int(now[place])
    prove blocks.lines[named] > 0
    step_over(blocks, named)
    prove named < gap
    look_back(blocks, gap)
    last = blocks.owners[gap - 1]
    prove after.is_line(Offset(u16(last))) and blocks.is_free(last + blocks.lines[last])
    prove now.has(Offset(u16(last)))
    prove last <= named
  }
}

proof fn having_one_item(items: [Int], only: Int) {
  require every at in 0..items.size { at == only or items[at] == 0 }
  decreases items.size
  claim items.sum() == (items.get(only) else 0)
    and items.count(item => item > 0) <= Int(0 <= only < items.size)

  if items.size > 0 { having_one_item(items[..items.size - 1], only) }
}

proof fn pooling(before: LineHeap, after: LineHeap, was: [Offset], now: [Offset], growing: Int?) {
  require before.is_all_in(was), before.accepts(was, growing), after.has_moved(before, was, now)
  require after.keeps_unlisted(before, was, now), after.has_closed_up(before, was, now, growing)
  claim after.has_pooled_free_space(now, growing)

  layout = after.arena.layout
  only = if growing is some(place) {
    Int(now[place]) + layout.lines[Int(now[place])]
  } else {
    layout.owners[capacity - 1]
  }

  prove every gap in 0..capacity { gap == only or layout.gaps[gap] == 0 } by {
    if layout.gaps[gap] > 0 {
      look_beside_gap(before, after, was, now, growing, gap)
      look_at(layout, gap)
    }
  }

  having_one_item(layout.gaps, only)
}
