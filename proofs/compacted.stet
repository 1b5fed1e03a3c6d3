// From what the proofs know at the end of a compaction to what `compact` claims.

part of lineheap

// The lines have moved as Moves says, and the list has followed them.
spec fn LineHeap.is_tracked(
  self,
  before: LineHeap,
  moves: Moves,
  was: [Offset],
  now: [Offset],
) -> Bool {
  layout = before.arena.layout
  @arena.is_compacting(moves)
    and identical(moves.outset, Outset {
      layout,
      bytes: before.arena.bytes,
      listed: listed_in(was),
    })
    and layout.has_lines(was)
    and was.size == now.size
    and every i in 0..was.size { Int(now[i]) == moves.slot(Int(was[i])) }
}

// Where a line of the outset is now, and what's there.
proof fn follow_line(before: LineHeap, after: LineHeap, moves: Moves, line: Offset) {
  require after.arena.is_compacting(moves), before.is_line(line)
  require identical(moves.outset.layout, before.arena.layout),
    identical(moves.outset.bytes, before.arena.bytes)

  spec block = moves.now(Int(line))
  claim own_block_size <= block < capacity and after.arena.layout.lines[block] > 0
  claim moves.origins.of[block] == Int(line)
  claim after.text_of(Offset(u16(block))) == before.text_of(line)

  at = moves.now(Int(line))
  size = before.arena.layout.texts[Int(line)]
  prove 0 <= at < capacity
    and after.arena.layout.lines[at] > 0
    and moves.origins.of[at] == Int(line)
  prove after.arena.layout.texts[at] == size
  look_at(before.arena.layout, Int(line))
  look_at(after.arena.layout, at)
  prove every k in 0..size {
    after.arena.bytes[at + 2 + k] == before.arena.bytes[Int(line) + 2 + k]
  }
}

proof fn keeping_order(arena: Arena, moves: Moves, a: Int, b: Int) {
  spec was = moves.outset.layout

  require arena.is_compacting(moves), 0 <= a < capacity, 0 <= b < capacity
  require was.lines[a] > 0, was.lines[b] > 0

  claim (moves.now(a) < moves.now(b)) == (a < b) and (moves.now(a) == moves.now(b)) == (a == b)
}

proof fn follow_entry(
  before: LineHeap,
  after: LineHeap,
  moves: Moves,
  was: [Offset],
  now: [Offset],
  i: Int,
) {
  require after.is_tracked(before, moves, was, now), 0 <= i < was.size
  claim if was[i] == 0 {
    now[i] == 0
  } else {
    before.is_line(was[i])
      and moves.outset.listed[Int(was[i])]
      and Int(now[i]) == moves.now(Int(was[i]))
      and moves.origins.of[Int(now[i])] == Int(was[i])
      and now[i] != 0
      and after.is_line(now[i])
      and after.text_of(now[i]) == before.text_of(was[i])
  }

  if was[i] != 0 {
    prove moves.outset.listed[Int(was[i])]
    follow_line(before, after, moves, was[i])
  }
}

// A line that isn't in the new list is one that wasn't in the old.
proof fn trace_line(
  before: LineHeap,
  after: LineHeap,
  moves: Moves,
  was: [Offset],
  now: [Offset],
  line: Offset,
) {
  require after.is_tracked(before, moves, was, now), after.is_line(line)

  spec origin = moves.origins.of[Int(line)]
  claim 0 < origin < capacity
    and before.arena.layout.lines[origin] > 0
    and moves.now(origin) == Int(line)
  claim if moves.outset.listed[origin] { now.has(line) }

  from = moves.origins.of[Int(line)]
  prove 0 <= from < capacity
    and before.arena.layout.lines[from] > 0
    and moves.now(from) == Int(line)
  look_at(before.arena.layout, from)
  if was.find_where(entry => Int(entry) == from) is some(i) {
    follow_entry(before, after, moves, was, now, i)
    prove now[i] == line
  }
}

proof fn staying_put(
  before: LineHeap,
  after: LineHeap,
  moves: Moves,
  was: [Offset],
  now: [Offset],
  line: Offset,
) {
  require after.is_tracked(before, moves, was, now), before.is_line(line), not was.has(line)
  claim after.is_line(line) and after.text_of(line) == before.text_of(line)
  claim after.arena.layout.lines[Int(line)] == before.arena.layout.lines[Int(line)]
  claim every i in 0..was.size { now[i] != line and (now[i] < line) == (was[i] < line) }

  prove not moves.outset.listed[Int(line)]

  follow_line(before, after, moves, line)
  look_at_fixed(after.arena, moves, Int(line))
  prove every i in 0..was.size { now[i] != line and (now[i] < line) == (was[i] < line) } by {
    follow_entry(before, after, moves, was, now, i)
    if was[i] != 0 { keeping_order(after.arena, moves, Int(was[i]), Int(line)) }
  }
}

proof fn reading_back(
  before: LineHeap,
  after: LineHeap,
  moves: Moves,
  was: [Offset],
  now: [Offset],
) {
  require after.is_tracked(before, moves, was, now)
  claim after.has_moved(before, was, now) and after.keeps_unlisted(before, was, now)

  prove every i in 0..was.size {
    if was[i] == 0 {
      now[i] == 0
    } else {
      after.is_line(now[i]) and after.text_of(now[i]) == before.text_of(was[i])
    }
  } by {
    follow_entry(before, after, moves, was, now, i)
  }

  prove every i in 0..was.size {
    every j in 0..was.size { (now[i] < now[j]) == (was[i] < was[j]) }
  } by {
    follow_entry(before, after, moves, was, now, i)
    follow_entry(before, after, moves, was, now, j)
    if was[i] != 0 and was[j] != 0 { keeping_order(after.arena, moves, Int(was[i]), Int(was[j])) }
  }

  prove every line: Offset {
    if after.is_line(line) and not now.has(line) { before.is_line(line) and not was.has(line) }
  } by {
    trace_line(before, after, moves, was, now, line)
  }

  prove every line: Offset {
    if before.is_line(line) and not was.has(line) {
      after.is_line(line)
        and not now.has(line)
        and after.text_of(line) == before.text_of(line)
        and after.arena.layout.lines[Int(line)] == before.arena.layout.lines[Int(line)]
        and every i in 0..was.size { (now[i] < line) == (was[i] < line) }
    }
  } by {
    staying_put(before, after, moves, was, now, line)
  }
}

proof fn closing_up(
  before: LineHeap,
  after: LineHeap,
  moves: Moves,
  was: [Offset],
  now: [Offset],
  growing: Int?,
) {
  require after.is_tracked(before, moves, was, now), is_good_place(was, growing)
  require after.arena.is_compacted_below(
    moves,
    before.arena.layout.split_for(was, growing),
    capacity,
  )
  claim after.has_closed_up(before, was, now, growing) and after.searches_in_address_order()

  split = before.arena.layout.split_for(was, growing)
  prove every i in 0..was.size {
    if was[i] != 0 {
      after.arena.layout.is_packed_at(moves.outset, split, Int(was[i]), Int(now[i]))
        and (Int(was[i]) >= split) == (growing is some(place) and was[i] > was[place])
    }
  } by {
    follow_entry(before, after, moves, was, now, i)
    if growing is some(place) { step_over(before.arena.layout, Int(was[place])) }
  }
}

// With every line listed, a gap can only lie between those that pack down and those that pack up.
proof fn look_beside_gap(
  before: LineHeap,
  after: LineHeap,
  was: [Offset],
  now: [Offset],
  growing: Int?,
  gap: Int,
) {
  spec layout = after.arena.layout

  require after.is_all_in(now), before.accepts(was, growing), after.has_moved(before, was, now)
  require after.has_closed_up(before, was, now, growing), 0 <= gap < capacity, layout.gaps[gap] > 0

  claim if growing is some(place) {
    gap == Int(now[place]) + layout.lines[Int(now[place])]
  } else {
    gap + layout.gaps[gap] == capacity
  }

  blocks = after.arena.layout
  end = gap + blocks.gaps[gap]
  look_at(blocks, gap)
  step_over(blocks, gap)
  if end < capacity {
    prove after.is_line(Offset(u16(end))) and blocks.is_free(end - 1)
    prove now.has(Offset(u16(end)))
    prove growing is some(place) and Int(now[place]) < end
  }

  if growing is some(place) {
    named = Int(now[place])
    prove blocks.lines[named] > 0
    step_over(blocks, named)
    prove named < gap
    look_back(blocks, gap)
    last = blocks.owners[gap - 1]
    prove after.is_line(Offset(u16(last))) and blocks.is_free(last + blocks.lines[last])
    prove now.has(Offset(u16(last)))
    prove last <= named
  }
}

proof fn having_one_item(items: [Int], only: Int) {
  require every at in 0..items.size { at == only or items[at] == 0 }
  decreases items.size
  claim items.sum() == (items.get(only) else 0)
    and items.count(item => item > 0) <= Int(0 <= only < items.size)

  if items.size > 0 { having_one_item(items[..items.size - 1], only) }
}

proof fn pooling(before: LineHeap, after: LineHeap, was: [Offset], now: [Offset], growing: Int?) {
  require before.is_all_in(was), before.accepts(was, growing), after.has_moved(before, was, now)
  require after.keeps_unlisted(before, was, now), after.has_closed_up(before, was, now, growing)
  claim after.has_pooled_free_space(now, growing)

  layout = after.arena.layout
  only = if growing is some(place) {
    Int(now[place]) + layout.lines[Int(now[place])]
  } else {
    layout.owners[capacity - 1]
  }

  prove after.is_all_in(now)
  prove every gap in 0..capacity { gap == only or layout.gaps[gap] == 0 } by {
    if layout.gaps[gap] > 0 {
      look_beside_gap(before, after, was, now, growing, gap)
      look_at(layout, gap)
    }
  }

  having_one_item(layout.gaps, only)
}
