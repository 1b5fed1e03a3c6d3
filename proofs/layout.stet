// What the proofs know of the blocks: where each one is, with no tags or links. None of it is
// compiled.

part of lineheap

// Each list has an item for every offset in the array, which is 0 where there's nothing to say.
// A free block is called a gap here. The heap's own block is left out.
spec data Layout {
  lines: List<Int>,   // The size of the line's block that starts here.
  texts: List<Int>,   // The size of that line's text.
  gaps: List<Int>,    // The size of the gap that starts here.
  owners: List<Int>,  // Where the block starts that this byte is in.
}
  where lines.size == capacity
    and texts.size == capacity
    and gaps.size == capacity
    and owners.size == capacity

spec fn Layout.size(self, block: Int) -> Int {
  require 0 <= block < capacity

  @lines[block] + @gaps[block]
}

spec fn is_block(start: Int, end: Int) -> Bool {
  own_block_size <= start and start + 8 <= end <= capacity and start % 4 == 0 and end % 4 == 0
}

// A line's block has its text, two tags and at most 8 bytes of padding.
spec fn suits(block_size: Int, text_size: Int) -> Bool {
  text_size >= 0 and 0 <= block_size - 4 - text_size <= 8
}

spec fn Layout.has_good_sizes(self) -> Bool {
  (every block in 0..capacity {
    @gaps[block] == 0 or (@lines[block] == 0 and is_block(block, block + @gaps[block]))
  })
    and (every block in 0..capacity {
      if @lines[block] == 0 {
        @texts[block] == 0
      } else {
        is_block(block, block + @lines[block]) and suits(@lines[block], @texts[block])
      }
    })
}

// A byte has one owner, so no two blocks overlap.
spec fn Layout.has_good_owners(self) -> Bool {
  (every at in 0..capacity {
    owner = @owners[at]
    owner == 0 or (own_block_size <= owner <= at and at < owner + @size(owner))
  })
    and (every block in 0..capacity {
      every at in 0..capacity {
        if block <= at < block + @size(block) { @owners[at] == block }
      }
    })
}

// No two blocks overlap, and no two gaps even touch.
spec fn Layout.has_blocks_apart(self) -> Bool {
  every first in 0..capacity {
    every second in 0..capacity {
      if first < second and @size(first) > 0 and @size(second) > 0 {
        first + @size(first) <= second and (@gaps[second] == 0 or first + @gaps[first] < second)
      }
    }
  }
}

// This holds even partway through a change, when some bytes are in no block.
spec fn Layout.is_consistent(self) -> Bool {
  opaque
  @has_good_sizes() and @has_good_owners() and @has_blocks_apart()
}

// No block has any of these bytes.
spec fn Layout.is_vacant(self, start: Int, end: Int) -> Bool {
  every at in 0..capacity {
    if start <= at < end { @owners[at] == 0 }
  }
}

// Every byte is in some block, apart from these.
spec fn Layout.is_covered_except(self, start: Int, end: Int) -> Bool {
  every at in own_block_size..capacity { (@owners[at] == 0) == (start <= at < end) }
}

spec fn Layout.is_covered(self) -> Bool { @is_covered_except(0, 0) }

// Whether this byte is part of a gap.
spec fn Layout.is_free(self, at: Int) -> Bool {
  0 <= at < capacity and 0 < @owners[at] < capacity and @gaps[@owners[at]] > 0
}

spec fn Layout.can_be_gap(self, start: Int, end: Int) -> Bool {
  is_block(start, end) and @is_vacant(start, end) and not @is_free(start - 1) and not @is_free(end)
}

spec fn Layout.has_line(self, block: Int, text_size: Int) -> Bool {
  0 <= block < capacity
    and is_block(block, block + @lines[block])
    and @texts[block] == text_size
    and suits(@lines[block], text_size)
}

spec fn Layout.has_gaps_below(self, size: Int) -> Bool {
  every gap in 0..capacity { @gaps[gap] < size }
}

spec fn Layout.line_count(self) -> Int {
  opaque
  @lines.count(size => size > 0)
}

spec fn Layout.gap_count(self) -> Int {
  opaque
  @gaps.count(size => size > 0)
}

spec fn Layout.text_bytes(self) -> Int {
  opaque
  @texts.sum()
}

spec fn Layout.free_bytes(self) -> Int {
  opaque
  @gaps.sum()
}

spec fn filled(items: [Int], start: Int, end: Int, item: Int) -> [Int] {
  opaque

  claim result.size == items.size
  claim every at in 0..items.size {
    result[at] == if start <= at < end { item } else { items[at] }
  }

  range_list(0, items.size).map(at => if start <= at < end { item } else { items[at] })
}

spec fn Layout.empty() -> Layout {
  opaque

  claim result.is_consistent() and result.is_vacant(0, capacity)
  claim every block in 0..capacity { result.lines[block] == 0 and result.gaps[block] == 0 }
  claim result.line_count() == 0 and result.gap_count() == 0
  claim result.text_bytes() == 0 and result.free_bytes() == 0

  zeros = range_list(0, capacity).map(_ => 0)
  Layout { lines: zeros, texts: zeros, gaps: zeros, owners: zeros }
}

spec fn Layout.with_line(self, start: Int, end: Int, text_size: Int) -> Layout {
  require 0 <= start < capacity

  Layout {
    ..self,
    lines: @lines.with_item_at(start, end - start),
    texts: @texts.with_item_at(start, text_size),
    owners: filled(@owners, start, end, start),
  }
}

spec fn Layout.with_gap(self, start: Int, end: Int) -> Layout {
  require 0 <= start < capacity

  Layout {
    ..self,
    gaps: @gaps.with_item_at(start, end - start),
    owners: filled(@owners, start, end, start),
  }
}

spec fn Layout.without_line(self, block: Int) -> Layout {
  require 0 <= block < capacity

  Layout {
    ..self,
    lines: @lines.with_item_at(block, 0),
    texts: @texts.with_item_at(block, 0),
    owners: filled(@owners, block, block + @lines[block], 0),
  }
}

spec fn Layout.without_gap(self, block: Int) -> Layout {
  require 0 <= block < capacity

  Layout {
    ..self,
    gaps: @gaps.with_item_at(block, 0),
    owners: filled(@owners, block, block + @gaps[block], 0),
  }
}

proof fn vacant_has_no_block(layout: Layout, start: Int, end: Int) {
  require layout.is_consistent(), is_block(start, end), layout.is_vacant(start, end)
  claim every block in 0..capacity {
    if layout.size(block) > 0 { block + layout.size(block) <= start or end <= block }
  }

  claim layout.lines[start] == 0 and layout.gaps[start] == 0 and layout.texts[start] == 0
}

proof fn adding_a_line(before: Layout, start: Int, end: Int, text_size: Int) {
  require before.is_consistent(), is_block(start, end), before.is_vacant(start, end)
  require suits(end - start, text_size)

  spec after = before.with_line(start, end, text_size)
  claim after.is_consistent()
  claim after.line_count() == before.line_count() + 1
  claim after.text_bytes() == before.text_bytes() + text_size
  claim after.gap_count() == before.gap_count() and after.free_bytes() == before.free_bytes()

  vacant_has_no_block(before, start, end)
}

proof fn adding_a_gap(before: Layout, start: Int, end: Int) {
  require before.is_consistent(), before.can_be_gap(start, end)

  spec after = before.with_gap(start, end)
  claim after.is_consistent()
  claim after.gap_count() == before.gap_count() + 1
  claim after.free_bytes() == before.free_bytes() + end - start
  claim after.line_count() == before.line_count() and after.text_bytes() == before.text_bytes()

  vacant_has_no_block(before, start, end)
}

proof fn removing_a_line(before: Layout, block: Int) {
  require before.is_consistent(), 0 <= block < capacity, before.lines[block] > 0

  spec after = before.without_line(block)
  claim after.is_consistent()
  claim after.line_count() == before.line_count() - 1
  claim after.text_bytes() == before.text_bytes() - before.texts[block]
  claim after.gap_count() == before.gap_count() and after.free_bytes() == before.free_bytes()
}

proof fn removing_a_gap(before: Layout, block: Int) {
  require before.is_consistent(), 0 <= block < capacity, before.gaps[block] > 0

  spec after = before.without_gap(block)
  claim after.is_consistent()
  claim after.gap_count() == before.gap_count() - 1
  claim after.free_bytes() == before.free_bytes() - before.gaps[block]
  claim after.line_count() == before.line_count() and after.text_bytes() == before.text_bytes()
}

// The blocks that start below an offset take no more room than there is up to the end of the last.
proof fn sizes_fit_below(layout: Layout, limit: Int, end: Int) {
  require layout.is_consistent(), 0 <= limit <= capacity, end >= own_block_size
  require every block in 0..limit {
    if layout.size(block) > 0 { block + layout.size(block) <= end }
  }

  decreases limit
  claim layout.lines[..limit].sum() + layout.gaps[..limit].sum() <= end - own_block_size

  if limit > 0 {
    last = limit - 1
    sizes_fit_below(layout, last, if layout.size(last) > 0 { last } else { end })
  }
}

// So each total fits in two bytes.
proof fn totals_fit(layout: Layout) {
  require layout.is_consistent()

  spec room = capacity - own_block_size
  claim 0 <= layout.line_count() <= room and 0 <= layout.text_bytes() <= room
  claim 0 <= 8 * layout.gap_count() <= layout.free_bytes() <= room

  sizes_fit_below(layout, capacity, capacity)
  prove 0 <= layout.texts.sum() <= layout.lines.sum()
}
