// Where a compaction puts the lines and the gaps.

part of lineheap

// How many bytes of the block that starts here no line needs.
spec fn Layout.spare_at(self, block: Int) -> Int {
  require 0 <= block < capacity

  if @lines[block] > 0 { @lines[block] - least_block_size(@texts[block]) } else { @gaps[block] }
}

spec fn Layout.spare_below(self, limit: Int) -> Int {
  opaque
  if 0 < limit <= capacity { @spare_below(limit - 1) + @spare_at(limit - 1) } else { 0 }
}

spec fn Layout.spare_in(self, start: Int, end: Int) -> Int {
  @spare_below(end) - @spare_below(start)
}

// One block ends here, and the next starts, if there is one.
spec fn Layout.is_boundary(self, at: Int) -> Bool {
  own_block_size <= at <= capacity and at % 4 == 0 and (at == capacity or @size(at) > 0)
}

// What a walk learns of the block that starts here.
proof fn pass_block(layout: Layout, block: Int) {
  require layout.is_consistent(), layout.is_covered(), 0 <= block < capacity, layout.size(block) > 0

  spec end = block + layout.size(block)
  claim is_block(block, end) and layout.is_boundary(end)
  claim every at in block + 1..end { layout.lines[at] == 0 and layout.gaps[at] == 0 }
  claim layout.spare_in(block, end) == layout.spare_at(block)
  claim layout.spare_at(block) >= 0 and layout.spare_at(block) % 4 == 0

  step_over(layout, block)
}

// The block before a boundary ends there.
proof fn look_back(layout: Layout, end: Int) {
  require layout.is_consistent(), layout.is_covered(), layout.is_boundary(end), end > own_block_size

  spec block = layout.owners[end - 1]
  claim own_block_size <= block < end and block + layout.size(block) == end
}

spec fn Outset.is_fixed(self, block: Int) -> Bool {
  0 <= block < capacity and @layout.lines[block] > 0 and not @listed[block]
}

spec fn Outset.starts_stretch(self, at: Int) -> Bool {
  @layout.is_boundary(at) and (at == own_block_size or @is_fixed(@layout.owners[at - 1]))
}

// These are whole blocks, and every line among them is listed.
spec fn Outset.is_movable(self, start: Int, end: Int) -> Bool {
  start <= end
    and @layout.is_boundary(start)
    and @layout.is_boundary(end)
    and every at in start..end { not @is_fixed(at) }
}

spec fn Outset.is_stretch(self, start: Int, end: Int) -> Bool {
  @starts_stretch(start) and @is_movable(start, end) and (end == capacity or @is_fixed(end))
}

// This line's stretch would have just 4 bytes free.
spec fn Outset.is_cramped(self, block: Int) -> Bool {
  opaque
  any start in 0..=block {
    any end in block + 1..=capacity {
      @is_stretch(start, end) and @layout.spare_in(start, end) == 4
    }
  }
}

// A block is only in one stretch.
proof fn having_room(outset: Outset, start: Int, end: Int) {
  require outset.layout.is_consistent(), outset.layout.is_covered()
  require outset.is_stretch(start, end), outset.layout.spare_in(start, end) != 4
  claim every block in start..end { not outset.is_cramped(block) }
}

spec fn Layout.agrees_at(self, other: Layout, at: Int) -> Bool {
  require 0 <= at < capacity

  @lines[at] == other.lines[at]
    and @texts[at] == other.texts[at]
    and @gaps[at] == other.gaps[at]
    and @owners[at] == other.owners[at]
}

// The blocks, and where their lines came from.
spec data Stage { layout: Layout, origins: Origins }

spec fn Arena.stage(self, moves: Moves) -> Stage {
  Stage { layout: @layout, origins: moves.origins }
}

spec fn Stage.is_untouched(self, outset: Outset, start: Int, end: Int) -> Bool {
  every at in 0..capacity {
    if start <= at < end {
      @layout.agrees_at(outset.layout, at) and @origins.of[at] == at
    }
  }
}

// The lines of start..end now fill from..to, in their smallest blocks, and the rest of it is in no
// block. Nothing else has changed.
spec fn Stage.has_packed(self, before: Stage, start: Int, end: Int, from: Int, to: Int) -> Bool {
  opaque
  every at in 0..capacity {
    if not start <= at < end {
      @layout.agrees_at(before.layout, at) and @origins.of[at] == before.origins.of[at]
    } else if not from <= at < to {
      @layout.owners[at] == 0 and @layout.lines[at] == 0 and @layout.gaps[at] == 0
    } else {
      from <= @layout.owners[at] < to
        and @layout.gaps[at] == 0
        and if @layout.lines[at] > 0 {
          @layout.lines[at] == least_block_size(@layout.texts[at])
            and at + @layout.lines[at] <= to
            and start <= @origins.of[at] < end
        }
    }
  }
}

// What a step of the packing does to the block that starts here.
spec fn Stage.has_taken(self, before: Stage, block: Int, to: Int) -> Bool {
  require 0 <= block < capacity

  if before.layout.gaps[block] > 0 {
    identical(@layout, before.layout.without_gap(block)) and identical(@origins, before.origins)
  } else {
    0 <= to < capacity
      and identical(@layout, before.layout.with_line_moved(block, to))
      and identical(@origins.of, before.origins.of.with_item_at(to, block))
  }
}

// The packing hasn't reached this block, and its line can go to the end of those that it has.
proof fn reaching_down(outset: Outset, first: Stage, now: Stage, start: Int, at: Int, low: Int) {
  spec was = outset.layout

  require own_block_size <= start <= low <= at < capacity, low % 4 == 0
  require now.layout.is_consistent(), was.size(at) > 0, at + was.size(at) <= capacity
  require first.is_untouched(outset, at, at + was.size(at))
  require now.has_packed(first, start, at, start, low)

  claim now.layout.agrees_at(was, at) and now.origins.of[at] == at
  claim if was.lines[at] > 0 { now.layout.can_move(at, low) }
}

proof fn packing_down(first: Stage, before: Stage, after: Stage, start: Int, at: Int, low: Int) {
  require own_block_size <= start <= low <= at < capacity
  require before.layout.is_consistent(), before.layout.size(at) > 0
  require before.has_packed(first, start, at, start, low), after.has_taken(before, at, low)

  spec size = before.layout.size(at)
  claim after.has_packed(first, start, at + size, start, low + size - before.layout.spare_at(at))
}

proof fn reaching_up(outset: Outset, first: Stage, now: Stage, end: Int, at: Int, high: Int) {
  spec was = outset.layout

  require own_block_size <= at < capacity, was.size(at) > 0
  require at + was.size(at) <= high <= end <= capacity, high % 4 == 0
  require now.layout.is_consistent(), first.is_untouched(outset, at, at + was.size(at))
  require now.has_packed(first, at + was.size(at), end, high, end)

  claim now.layout.agrees_at(was, at) and now.origins.of[at] == at
  claim if was.lines[at] > 0 {
    now.layout.can_move(at, high - least_block_size(was.texts[at]))
  }
}

proof fn packing_up(first: Stage, before: Stage, after: Stage, end: Int, at: Int, high: Int) {
  require own_block_size <= at < capacity

  spec size = before.layout.size(at)
  spec to = high - size + before.layout.spare_at(at)

  require before.layout.is_consistent(), size > 0, at + size <= high <= end <= capacity
  require before.has_packed(first, at + size, end, high, end), after.has_taken(before, at, to)

  claim after.has_packed(first, at, end, to, end)
}

// The lines from here on pack against the ends of their stretches.
spec fn Layout.pivot_for(self, lines: [Offset], growing: Int?) -> Int {
  if growing is some(place) and 0 <= place < lines.size {
    Int(lines[place]) + @lines[Int(lines[place])]
  } else {
    capacity
  }
}

// A listed line has its smallest block, unless its stretch has been left as it was.
spec fn Layout.has_compacted_size(self, outset: Outset, origin: Int, block: Int) -> Bool {
  require 0 <= block < capacity

  if outset.is_cramped(origin) {
    block == origin and @lines[block] == outset.layout.lines[block]
  } else {
    @lines[block] == least_block_size(@texts[block])
  }
}

// This listed line has no gap on the side that it packs toward.
spec fn Layout.is_packed_at(self, outset: Outset, pivot: Int, origin: Int, block: Int) -> Bool {
  require 0 <= block < capacity

  not @is_free(if origin < pivot { block - 1 } else { block + @lines[block] })
    and @has_compacted_size(outset, origin, block)
}

spec fn Stage.is_packed_below(self, outset: Outset, pivot: Int, limit: Int) -> Bool {
  opaque
  every block in 0..capacity {
    origin = @origins.of[block]
    if block < limit and @layout.lines[block] > 0 and not outset.is_fixed(origin) {
      @layout.is_packed_at(outset, pivot, origin, block)
    }
  }
}

// The gaps below this offset are the last in the queue, and are in address order.
spec fn Ring.is_sorted_below(self, limit: Int) -> Bool {
  opaque
  every a in 0..capacity {
    every b in 0..capacity {
      if @has(a) and @has(b) and b < limit and (a < b or a >= limit) { @places[a] < @places[b] }
    }
  }
}

// The compaction has finished with the blocks below this offset, and hasn't touched the rest.
spec fn Arena.is_compacted_below(self, moves: Moves, pivot: Int, limit: Int) -> Bool {
  @is_compacting(moves)
    and @layout.is_covered()
    and @stage(moves).is_packed_below(moves.outset, pivot, limit)
    and @stage(moves).is_untouched(moves.outset, limit, capacity)
    and @queues.all.is_sorted_below(limit)
}

// There's no gap just before this stretch, and no listed line either.
spec fn Stage.is_walled_at(self, outset: Outset, start: Int) -> Bool {
  not @layout.is_free(start - 1) and every block in 0..capacity {
    if block < start and @layout.size(block) > 0 {
      block + @layout.size(block) < start
        or (block + @layout.size(block) == start and outset.is_fixed(@origins.of[block]))
    }
  }
}

proof fn look_at_wall(arena: Arena, moves: Moves, start: Int) {
  require arena.is_compacting(moves), moves.outset.starts_stretch(start)
  claim arena.stage(moves).is_walled_at(moves.outset, start)

  if start > own_block_size {
    wall = moves.outset.layout.owners[start - 1]
    look_at(arena.layout, wall)
  }
}

// A stretch with no room for a gap is already as packed as it can be.
proof fn leaving_a_stretch(arena: Arena, moves: Moves, pivot: Int, start: Int, end: Int) {
  spec outset = moves.outset
  spec spare = outset.layout.spare_in(start, end)

  require arena.is_compacted_below(moves, pivot, start), outset.is_stretch(start, end)
  require spare == 0 or spare == 4
  require every at in start..end { outset.layout.spare_at(at) <= spare }

  claim arena.is_compacted_below(moves, pivot, end)

  layout = arena.layout
  look_at_wall(arena, moves, start)
  prove every at in start..end { layout.gaps[at] == 0 }

  if end < capacity { look_at(layout, end) }
  prove every at in start - 1..=end { not layout.is_free(at) }
}

// The lines of a stretch have gone to its two ends, which leaves low..high for its gap.
spec fn Stage.has_parted(
  self,
  before: Stage,
  pivot: Int,
  start: Int,
  low: Int,
  high: Int,
  end: Int,
) -> Bool {
  opaque
  every at in 0..capacity {
    if not start <= at < end {
      @layout.agrees_at(before.layout, at) and @origins.of[at] == before.origins.of[at]
    } else if low <= at < high {
      @layout.owners[at] == 0 and @layout.lines[at] == 0 and @layout.gaps[at] == 0
    } else {
      start <= @layout.owners[at] < end
        and not low <= @layout.owners[at] < high
        and @layout.gaps[at] == 0
        and if @layout.lines[at] > 0 {
          @layout.lines[at] == least_block_size(@layout.texts[at])
            and at + @layout.lines[at] <= end
            and start <= @origins.of[at] < end
            and (@origins.of[at] < pivot) == (at < low)
        }
    }
  }
}

proof fn parting(
  first: Stage,
  between: Stage,
  last: Stage,
  pivot: Int,
  start: Int,
  low: Int,
  high: Int,
  end: Int,
) {
  spec middle = max(start, min(pivot, end))

  require own_block_size <= start <= low <= middle <= high <= end <= capacity
  require between.has_packed(first, start, middle, start, low)
  require last.has_packed(between, middle, end, high, end)

  claim last.has_parted(first, pivot, start, low, high, end)
}

proof fn filling_a_stretch(
  outset: Outset,
  before: Stage,
  parted: Stage,
  pivot: Int,
  start: Int,
  low: Int,
  high: Int,
  end: Int,
) {
  require own_block_size <= start <= low, is_block(low, high), high <= end <= capacity
  require before.layout.is_consistent(), before.layout.is_covered(), parted.layout.is_consistent()
  require before.is_packed_below(outset, pivot, start), before.is_walled_at(outset, start)
  require before.is_untouched(outset, start, capacity), end == capacity or outset.is_fixed(end)
  require parted.has_parted(before, pivot, start, low, high, end)
  require every block in start..end { not outset.is_cramped(block) }

  spec after = Stage { ..parted, layout: parted.layout.with_gap(low, high) }
  claim parted.layout.can_be_gap(low, high) and after.layout.is_covered()
  claim after.is_packed_below(outset, pivot, end) and after.is_untouched(outset, end, capacity)

  layout = parted.layout.with_gap(low, high)
  prove every at in start..=end { layout.is_free(at) == (low <= at < high) }
}

// A stretch's gaps have left the queue, and one has joined its back.
proof fn queuing_a_stretch(before: Arena, parted: Arena, start: Int, low: Int, end: Int) {
  spec all = parted.queues.all

  require before.is_sound(), parted.is_sound(), 0 <= start <= low < end <= capacity
  require before.queues.all.is_sorted_below(start)
  require all.keeps_order_outside(before.queues.all, start, end)
  require every at in 0..capacity {
    parted.layout.gaps[at] == if start <= at < end { 0 } else { before.layout.gaps[at] }
  }

  claim all.with_block(low, all.place_for(false)).is_sorted_below(end)
}

proof fn passing_a_fixed_line(arena: Arena, moves: Moves, pivot: Int, block: Int) {
  require arena.is_compacted_below(moves, pivot, block), moves.outset.is_fixed(block)

  spec end = block + arena.layout.size(block)
  claim is_block(block, end) and moves.outset.starts_stretch(end)
  claim arena.is_compacted_below(moves, pivot, end)

  pass_block(moves.outset.layout, block)
  prove every at in block..block + arena.layout.size(block) { not arena.queues.all.has(at) }
}
