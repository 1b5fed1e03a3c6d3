// Why the rest of a split line finds room, and is still there to be copied when it has.

part of lineheap

// Once this line has been cut at a column, some gap could hold a line of this size.
spec fn Layout.fits_after_cut(self, block: Int, column: Int, text_size: Int) -> Bool {
  require 0 <= block < capacity

  block + least_block_size(column) + least_block_size(text_size) <= @end_of_room(block)
    or not @has_gaps_below(text_size + 4)
}

proof fn cutting(before: Layout, after: Layout, block: Int, column: Int, text_size: Int) {
  require before.is_consistent(), before.is_covered(), before.has_line(block, column + text_size)
  require column >= 0, text_size >= 0, after.has_freed_remainder(before, block, column)
  claim before.fits_after_cut(block, column, text_size) != after.has_gaps_below(text_size + 4)

  start = block + least_block_size(column)
  end = before.end_of_room(block)
  prove if end - start >= 8 { after.gaps[start] == end - start }
}

// What the cut left alone is in the middle of a gap. If the new line takes that gap, its text ends
// after the old text did, so its padding and tag land beyond that.
proof fn keeping_the_rest(
  before: Arena,
  cut: Arena,
  placed: Arena,
  block: Int,
  column: Int,
  rest: Int,
) {
  require before.is_whole(), 0 <= block < capacity, before.layout.lines[block] > 0

  spec size = before.layout.texts[block]

  require 0 <= column <= size, cut.layout.is_consistent()
  require cut.layout.has_freed_remainder(before.layout, block, column)
  require cut.keeps_cut_text(before, block, column),
    placed.keeps_loose_bytes(cut, rest, size - column)

  claim placed.keeps_cut_text(before, block, column)

  if size - column > max_overwritten {
    gap = block + least_block_size(column)
    prove cut.layout.gaps[gap] == before.layout.end_of_room(block) - gap
  }
}

// The line's text is now in two lines, just as if it had been cut and the rest added.
spec fn Arena.has_split(self, before: Arena, block: Start, column: Int, rest: Start) -> Bool {
  require @is_valid(), before.is_valid()

  LineHeap { arena: self }.has_cut_and_added(
    LineHeap { arena: before },
    Offset(u16(block)),
    column,
    Offset(u16(rest)),
  )
    and before.layout.lines[rest] == 0
    and @keeps_lines(before, block, rest)
}

proof fn finishing_a_split(
  before: Arena,
  cut: Arena,
  placed: Arena,
  bytes: [u8; capacity],
  block: Start,
  column: Int,
  rest: Start,
) {
  spec rest_size = before.layout.texts[block] - column
  spec after = Arena { ..placed, bytes }

  require before.is_valid(), before.layout.lines[block] > 0
  require cut.is_valid(), cut.has_refitted(before, block, block, column)
  require placed.is_valid(), placed.has_placed(cut, rest, rest_size)
  require differ_within(placed.bytes, bytes, rest + 2, rest + 2 + rest_size)
  require after.keeps_text(before, block + column, rest, rest_size)

  claim after.is_valid() and after.has_split(before, block, column, rest)

  look_around(before.layout, block)
  writing_text(placed, bytes, rest)
  (whole, short, heap) =
    (LineHeap { arena: before }, LineHeap { arena: cut }, LineHeap { arena: after })
  (line, added) = (Offset(u16(block)), Offset(u16(rest)))
  keeping_other_lines(whole, cut, line, line)
  keeping_other_lines(short, after, added, added)

  // `short` is the heap between the cut and the add.
  prove short.has_rewritten(whole, line, line, whole.text_of(line)[..column])

  // Adding the rest to it gives the heap that the split leaves.
  prove heap.has_added(short, added, whole.text_of(line)[column..])
}
