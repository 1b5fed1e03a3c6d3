// What each change to the blocks does to the lines and the gaps.

part of lineheap

// The size of the gap that starts here, or 0.
spec fn Layout.gap_at(self, at: Int) -> Int {
  if 0 <= at < capacity { @gaps[at] } else { 0 }
}

// Where a line's block would end if it took any gap just after it.
spec fn Layout.end_of_room(self, block: Int) -> Int {
  require 0 <= block < capacity

  block + @lines[block] + @gap_at(block + @lines[block])
}

// Where it would start if it took any gap just before it.
spec fn Layout.start_of_room(self, block: Int) -> Int {
  if @is_free(block - 1) { @owners[block - 1] } else { block }
}

spec fn Layout.fits_in_place(self, block: Int, text_size: Int) -> Bool {
  require 0 <= block < capacity

  text_size + 4 <= @end_of_room(block) - block
}

// A line of this size would fit in this one's room, or in some gap.
spec fn Layout.fits_anywhere(self, block: Int, text_size: Int) -> Bool {
  require 0 <= block < capacity

  text_size + 4 <= @end_of_room(block) - @start_of_room(block) or not @has_gaps_below(text_size + 4)
}

// Apart from any at these two offsets, there are the same lines, with the same bytes.
spec fn Arena.keeps_lines(self, before: Arena, gone: Int, made: Int) -> Bool {
  (every block in 0..capacity {
    block == gone
      or block == made
      or (@layout.lines[block] == before.layout.lines[block]
        and @layout.texts[block] == before.layout.texts[block])
  })
    and (every at in 0..capacity {
      owner = before.layout.owners[at]
      if 0 < owner < capacity and owner != gone and before.layout.lines[owner] > 0 {
        @layout.owners[at] == owner and @bytes[at] == before.bytes[at]
      }
    })
}

// The totals of lines and text are as they were written, whatever has become of the lines.
spec fn Arena.keeps_totals(self, before: Arena) -> Bool {
  word_at(@bytes, line_count_at) == word_at(before.bytes, line_count_at)
    and word_at(@bytes, text_bytes_at) == word_at(before.bytes, text_bytes_at)
}

spec fn Layout.has_grown(self, before: Layout, lines: Int, text_bytes: Int) -> Bool {
  @line_count() == before.line_count() + lines and @text_bytes() == before.text_bytes() + text_bytes
}

// The line at `made` starts with the bytes that the one at `gone` did.
spec fn Arena.keeps_text(self, before: Arena, gone: Int, made: Int, size: Int) -> Bool {
  0 <= size
    and 0 <= gone <= capacity - 2 - size
    and 0 <= made <= capacity - 2 - size
    and @bytes[made + 2..made + 2 + size] == before.bytes[gone + 2..gone + 2 + size]
}

// A line's room is the line and its free neighbors, and other lines bound it.
proof fn look_around(layout: Layout, block: Int) {
  require layout.is_consistent(),
    layout.is_covered(),
    0 <= block < capacity,
    layout.lines[block] > 0

  spec start = layout.start_of_room(block)
  spec block_end = block + layout.lines[block]
  spec end = layout.end_of_room(block)
  claim is_block(block, block_end) and is_block(start, end) and start <= block and block_end <= end
  claim layout.has_line(block, layout.texts[block]) and layout.gaps[block] == 0
  claim every at in 0..capacity { (layout.owners[at] == block) == (block <= at < block_end) }
  claim start == block or layout.gaps[start] == block - start
  claim not layout.is_free(start - 1) and not layout.is_free(end)
  claim block_end == capacity or layout.size(block_end) > 0
  claim end == capacity or layout.lines[end] > 0
  claim every other in start..end { other == block or layout.lines[other] == 0 }
}

// The tag just before a line is that of the block before it.
proof fn read_tag_before(arena: Arena, block: Int) {
  require arena.is_intact(),
    arena.layout.is_covered(),
    0 <= block < capacity,
    arena.layout.lines[block] > 0

  spec bits = word_at(arena.bytes, block - 2)
  claim block >= own_block_size
  claim if arena.layout.is_free(block - 1) {
    bits % 4 == 0 and arena.layout.start_of_room(block) == block - bits
  } else {
    bits % 2 == 1
  }
}

// Vacant bytes that have a line's tags can be taken for one.
proof fn tagging_a_line(arena: Arena, start: Int, end: Int, text_size: Int) {
  require arena.is_sound(), is_block(start, end), arena.layout.is_vacant(start, end)
  require suits(end - start, text_size), has_line_tags(arena.bytes, start, end - start, text_size)

  spec layout = arena.layout.with_line(start, end, text_size)
  claim Arena { ..arena, layout }.is_sound()
  claim layout.has_grown(arena.layout, 1, text_size)
    and layout.free_bytes() == arena.layout.free_bytes()

  adding_a_line(arena.layout, start, end, text_size)
  prove every block in 0..capacity { layout.is_tagged_at(arena.bytes, block) }
}

proof fn dropping_a_line(arena: Arena, line: Int) {
  require arena.is_sound(), 0 <= line < capacity, arena.layout.lines[line] > 0

  spec layout = arena.layout.without_line(line)
  claim Arena { ..arena, layout }.is_sound()
  claim layout.has_grown(arena.layout, -1, -arena.layout.texts[line])
    and layout.free_bytes() == arena.layout.free_bytes()

  removing_a_line(arena.layout, line)
  prove every block in 0..capacity { layout.is_tagged_at(arena.bytes, block) }
}

// All the blocks in start..end are gone, and the others are as they were.
spec fn Layout.has_cleared(self, before: Layout, start: Int, end: Int) -> Bool {
  every at in 0..capacity {
    if start <= at < end {
      @owners[at] == 0 and @lines[at] == 0 and @gaps[at] == 0 and @texts[at] == 0
    } else {
      @owners[at] == before.owners[at]
        and @lines[at] == before.lines[at]
        and @gaps[at] == before.gaps[at]
        and @texts[at] == before.texts[at]
    }
  }
}

// There's a new line at the start of the first gap in the queue that it fitted.
spec fn Arena.has_placed(self, before: Arena, block: Int, text_size: Int) -> Bool {
  before.layout.is_first_fit(before.queues.all, block, text_size + 4)
    and before.layout.lines[block] == 0
    and @layout.has_line(block, text_size)
    and @keeps_lines(before, 0, block)
    and @has_resumed(before, block)
}

// The queue once a block of this size has been taken from this gap. It starts with what's left of
// the gap, if anything is. Then come the gaps that were after it, and last those before it.
spec fn Arena.queue_after_taking(self, gap: Int, size: Int) -> Ring {
  require 0 <= gap < capacity

  others = @queues.all.turned_to(gap).without(gap)
  rest = gap + size
  if 0 <= rest < min(gap + @layout.gaps[gap], capacity) {
    others.with_block(rest, 1)
  } else {
    others
  }
}

// The next search goes on from the gap that this new line was put in.
spec fn Arena.has_resumed(self, before: Arena, block: Int) -> Bool {
  require 0 <= block < capacity

  identical(@queues.all, before.queue_after_taking(block, @layout.lines[block]))
}

// The line at `gone` is now at `made`, with as much of its text as fits its new size.
spec fn Arena.has_refitted(self, before: Arena, gone: Int, made: Int, text_size: Int) -> Bool {
  require 0 <= gone < capacity

  @layout.has_line(made, text_size)
    and @keeps_lines(before, gone, made)
    and (made == gone or (before.layout.lines[made] == 0 and @layout.lines[gone] == 0))
    and @keeps_text(before, gone, made, min(text_size, before.layout.texts[gone]))
    and before.layout.fits_anywhere(gone, text_size)
    and @has_requeued_for(before, gone, made, text_size)
    and if made == gone {
      @keeps_front(before)
    } else {
      before.would_move_to(gone, made, text_size)
    }
}

// The same, before the total of text and the latest line are brought up to date.
spec fn Arena.has_resized(self, before: Arena, gone: Int, made: Int, text_size: Int) -> Bool {
  require 0 <= gone < capacity

  @is_whole()
    and @has_refitted(before, gone, made, text_size)
    and @keeps_totals(before)
    and @layout.has_grown(before.layout, 0, text_size - before.layout.texts[gone])
}

// This line is gone, and its whole room is one gap.
spec fn Arena.has_released(self, before: Arena, block: Int) -> Bool {
  require 0 <= block < capacity

  start = before.layout.start_of_room(block)
  @layout.lines[block] == 0
    and @keeps_lines(before, block, block)
    and @layout.gap_at(start) == before.layout.end_of_room(block) - start
    and @keeps_front(before)
    and @has_requeued_gap(before.queues.all, block)
}

// A line that was resized in place has left what it doesn't need of its room as a gap, if that's
// enough for one. The other gaps are as they were.
spec fn Layout.has_freed_remainder(self, before: Layout, block: Int, text_size: Int) -> Bool {
  opaque

  require 0 <= block < capacity

  start = block + least_block_size(text_size)
  end = before.end_of_room(block)
  every gap in 0..capacity {
    @gaps[gap]
      == if not block <= gap < end {
        before.gaps[gap]
      } else if gap == start and end - start >= min_block_size {
        end - start
      } else {
        0
      }
  }
}

// Any text that was cut from this line is still in the array, apart from its first few bytes.
spec fn Arena.keeps_cut_text(self, before: Arena, block: Int, text_size: Int) -> Bool {
  opaque

  require 0 <= block < capacity

  every at in 0..capacity {
    if text_size + max_overwritten <= at - block - 2 < before.layout.texts[block] {
      @bytes[at] == before.bytes[at]
    }
  }
}

// Placing this line wrote only to gaps' tags and links, and to its own gap beyond its text. The
// other bytes in gaps are the loose ones, among which a split keeps the rest of its line.
spec fn Arena.keeps_loose_bytes(self, before: Arena, block: Int, text_size: Int) -> Bool {
  opaque

  every at in own_block_size..capacity {
    @bytes[at] == before.bytes[at]
      or before.layout.is_gap_edge(at)
      or (before.layout.owners[at] == block and at >= block + 2 + text_size)
  }
}

// Whatever is written to a line's text, nothing else changes.
proof fn writing_text(before: Arena, bytes: [u8; capacity], line: Int) {
  require before.is_whole(), 0 <= line < capacity, before.layout.lines[line] > 0
  require differ_within(before.bytes, bytes, line + 2, line + 2 + before.layout.texts[line])

  spec after = Arena { ..before, bytes }
  claim after.is_whole() and after.keeps_lines(before, line, line)
  claim if before.is_valid() { after.is_valid() }
  claim after.keeps_totals(before)

  writing_unstructured_bytes(before, bytes)
}

// `text` lends a line's bytes to its caller, and so has no place for a step after the write. The
// `about` line has the prover apply this there.
proof fn lending_text(before: Arena, after: Arena, line: Int) {
  about before.is_valid(), after.is_valid(), before.layout.lines[line]

  require before.is_valid(), 0 <= line < capacity, before.layout.lines[line] > 0
  require identical(after.layout, before.layout),
    identical(after.queues, before.queues),
    identical(after.indexed, before.indexed)
  require differ_within(before.bytes, after.bytes, line + 2, line + 2 + before.layout.texts[line])

  claim after.is_valid()

  writing_text(before, after.bytes, line)
}

proof fn keeping_other_lines(before: LineHeap, after: Arena, gone: Offset, made: Offset) {
  require after.is_valid(), after.keeps_lines(before.arena, Int(gone), Int(made))
  require gone == made or before.arena.layout.lines[Int(made)] == 0
  claim LineHeap { arena: after }.keeps_other_lines(before, gone, made)

  heap = LineHeap { arena: after }
  prove every other: Offset {
    if other != gone and other != made { heap.text_of(other) == before.text_of(other) }
  } by {
    if before.is_line(other) { look_at(before.arena.layout, Int(other)) }
  }
}

// With no line to part two gaps, there can only be one.
proof fn having_no_lines(layout: Layout) {
  require layout.is_consistent(), layout.is_covered(), layout.line_count() == 0
  claim layout.gaps[own_block_size] == capacity - own_block_size
  claim layout.has_gaps_below(capacity - own_block_size + 1)

  step_over(layout, own_block_size)
}

// The next search starts with the same gap, or with what that has merged into or shrunk to. A gap
// is followed by its last byte, since a line that grows takes from its start.
spec fn Arena.keeps_front(self, before: Arena) -> Bool {
  every gap in 0..capacity {
    last = gap + before.layout.gaps[gap] - 1
    if before.queues.all.places[gap] == 1 and @layout.is_free(last) {
      @queues.all.places[@layout.owners[last]] == 1
    }
  }
}

// A line that can't grow where it is slides back if it can, or else takes the first gap that fits.
spec fn Arena.would_move_to(self, block: Int, moved: Int, text_size: Int) -> Bool {
  require 0 <= block < capacity

  start = @layout.start_of_room(block)
  if text_size + 4 <= @layout.end_of_room(block) - start {
    moved == start
  } else {
    @layout.is_first_fit(@queues.all, moved, text_size + 4)
  }
}

// The blocks that are gone from the queue are those in start..end, and this says whether the one at
// its front was among them. If not, it's still there.
spec fn Ring.keeps_front_outside(
  self,
  before: Ring,
  start: Int,
  end: Int,
  was_inside: Bool,
) -> Bool {
  every gap in 0..capacity {
    if before.places[gap] == 1 {
      was_inside == (start <= gap < end) and (was_inside or @places[gap] == 1)
    }
  }
}

// The block at the front starts in start..end.
spec fn Ring.has_front_in(self, start: Int, end: Int) -> Bool {
  any gap in 0..capacity { start <= gap < end and @places[gap] == 1 }
}

// Any two blocks that were queued outside start..end are still in the same order.
spec fn Ring.keeps_order_outside(self, before: Ring, start: Int, end: Int) -> Bool {
  every a in 0..capacity {
    every b in 0..capacity {
      if not start <= a < end and not start <= b < end and 0 < before.places[a] < before.places[b] {
        0 < @places[a] < @places[b]
      }
    }
  }
}

// The gaps in start..end have given way to one at gap..end, unless that's empty. It's at the front
// if one of them was, or else at the back. No other has changed places.
spec fn Ring.has_requeued(self, before: Ring, start: Int, gap: Int, end: Int) -> Bool {
  opaque
  @keeps_order_outside(before, start, end)
    and if gap < end {
      @has(gap) and @places[gap] == if before.has_front_in(start, end) { 1 } else { @size }
    }
}

// This offset is now in a gap, which has been requeued in place of any that it merged with.
spec fn Arena.has_requeued_gap(self, before: Ring, at: Int) -> Bool {
  require 0 <= at < capacity

  gap = @layout.owners[at]
  @layout.is_free(at) and @queues.all.has_requeued(before, gap, gap, gap + @layout.gaps[gap])
}

// What resizing a line does to the queue. If it left its room, that's as if it had been added anew
// and then freed. If its block is the same, so is the queue. Or else what's left of its room is
// requeued.
spec fn Arena.has_requeued_for(self, before: Arena, gone: Int, made: Int, text_size: Int) -> Bool {
  require 0 <= gone < capacity, 0 <= made < capacity

  size = @layout.lines[made]
  room_end = before.layout.end_of_room(gone)
  if text_size + 4 > room_end - before.layout.start_of_room(gone) {
    @has_requeued_gap(before.queue_after_taking(made, size), gone)
  } else if made == gone and size == before.layout.lines[gone] {
    identical(@queues.all, before.queues.all)
  } else {
    @queues.all.has_requeued(before.queues.all, made, made + size, room_end)
  }
}

proof fn requeuing(before: Ring, vacated: Arena, start: Int, gap: Int, end: Int) {
  spec all = vacated.queues.all

  require vacated.is_sound(), 0 <= start <= gap <= end <= capacity
  require all.keeps_order_outside(before, start, end)

  spec place = all.place_for(before.has_front_in(start, end))
  spec after = if gap < end { all.with_block(gap, place) } else { all }
  claim after.has_requeued(before, start, gap, end)
}

// The run start..end was vacated, and all of it from `gap` on is free again.
proof fn refilling(
  before: Arena,
  vacated: Arena,
  after: Arena,
  start: Int,
  gap: Int,
  end: Int,
  was_at_front: Bool,
) {
  spec all = vacated.queues.all

  require before.is_sound(), vacated.is_sound(), after.layout.is_consistent()
  require own_block_size <= start <= gap <= end <= capacity,
    vacated.layout.has_cleared(before.layout, start, end)
  require all.keeps_front_outside(before.queues.all, start, end, was_at_front)
  require every at in 0..capacity {
    after.layout.owners[at]
      == if not start <= at < end {
        vacated.layout.owners[at]
      } else if at < gap {
        start
      } else {
        gap
      }
  }

  require gap == start or after.layout.lines[start] > 0
  require identical(
    after.queues.all,
    if gap < end { all.with_block(gap, all.place_for(was_at_front)) } else { all },
  )

  claim after.keeps_front(before)

  front = next_in(before.bytes, all_blocks, head)
  follow_links(before.queues.all, before.bytes, all_blocks, head)

  if front != head {
    look_at(before.layout, front)
    if not was_at_front { look_at(vacated.layout, front) }
  }
}
