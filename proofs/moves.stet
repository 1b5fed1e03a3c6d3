// What stays true while a compaction moves lines: each is still there with its text, in the same
// order, and Moves knows where.

part of lineheap

// For each offset, whether it's in the editor's list. 0 never is.
spec fn listed_in(lines: [Offset]) -> [Bool] {
  opaque

  claim result.size == capacity
  claim every at in 0..capacity {
    result[at] == (at > 0 and any line in lines { Int(line) == at })
  }

  range_list(0, capacity).map(at => at > 0 and lines.any(line => Int(line) == at))
}

// The heap as it was when the compaction began, and which of its lines may move.
spec data Outset { layout: Layout, bytes: [u8; capacity], listed: List<Bool> }
  where listed.size == capacity

// For each offset at which a line starts, where that line was at the outset.
spec data Origins { of: List<Int> } where of.size == capacity

spec fn Moves.slot(self, block: Int) -> Int {
  require 0 <= block < capacity

  Int(@slots[block / min_block_size])
}

// Where the line that was here at the outset is now.
spec fn Moves.now(self, block: Int) -> Int {
  require 0 <= block < capacity

  if @outset.listed[block] { @slot(block) } else { block }
}

// The lines of the outset and these lines pair off in order, and an unlisted one has its old block.
spec fn Moves.tracks(self, lines: [Int], texts: [Int]) -> Bool {
  opaque

  require lines.size == capacity, texts.size == capacity

  was = @outset.layout
  @slots[0] == 0
    and (every block in 0..capacity {
      if was.lines[block] > 0 {
        (@slot(block) != 0) == @outset.listed[block]
          and lines[@now(block)] > 0
          and @origins.of[@now(block)] == block
      }
    })
    and (every block in 0..capacity {
      origin = @origins.of[block]
      if lines[block] > 0 {
        0 <= origin < capacity
          and was.lines[origin] > 0
          and @now(origin) == block
          and texts[block] == was.texts[origin]
          and (@outset.listed[origin] or lines[block] == was.lines[origin])
      }
    })
    and (every a in 0..capacity {
      every b in 0..capacity {
        if a < b and lines[a] > 0 and lines[b] > 0 { @origins.of[a] < @origins.of[b] }
      }
    })
}

// Each line's text is what was at its origin.
spec fn Moves.has_texts(self, texts: [Int], bytes: [u8; capacity]) -> Bool {
  opaque

  require texts.size == capacity

  every block in 0..capacity {
    every at in 0..capacity {
      from = at - block + @origins.of[block]
      if block + 2 <= at < block + 2 + texts[block] {
        0 <= from < capacity and bytes[at] == @outset.bytes[from]
      }
    }
  }
}

spec fn Arena.has_totals_of(self, outset: Layout) -> Bool {
  word_at(@bytes, free_bytes_at) == @layout.free_bytes()
    and word_at(@bytes, line_count_at) == @layout.line_count()
    and word_at(@bytes, text_bytes_at) == @layout.text_bytes()
    and @layout.has_grown(outset, 0, 0)
}

// This holds between any two steps of a compaction. The index and the latest line may be stale.
spec fn Arena.is_compacting(self, moves: Moves) -> Bool {
  @is_sound()
    and moves.outset.layout.is_consistent()
    and moves.outset.layout.is_covered()
    and moves.tracks(@layout.lines, @layout.texts)
    and moves.has_texts(@layout.texts, @bytes)
    and @has_totals_of(moves.outset.layout)
}

spec fn Layout.with_line_moved(self, block: Int, to: Int) -> Layout {
  require 0 <= block < capacity, 0 <= to < capacity

  @without_line(block).with_line(to, to + least_block_size(@texts[block]), @texts[block])
}

// No other block is where this line would go, or on its way there.
spec fn Layout.can_move(self, block: Int, to: Int) -> Bool {
  require 0 <= block < capacity

  end = to + least_block_size(@texts[block])
  is_block(to, end) and every at in 0..capacity {
    if min(to, block) <= at < max(end, block) { @owners[at] == 0 or @owners[at] == block }
  }
}

proof fn keeping_texts(
  moves: Moves,
  layout: Layout,
  before: [u8; capacity],
  after: [u8; capacity],
) {
  require layout.is_consistent(), moves.has_texts(layout.texts, before)
  require every at in own_block_size..capacity {
    after[at] == before[at] or layout.owners[at] == 0 or layout.is_free(at)
  }

  claim moves.has_texts(layout.texts, after)
}

// The line at `block` has left its origin for `to`.
spec fn Moves.has_noted(self, before: Moves, block: Int, to: Int) -> Bool {
  require 0 <= to < capacity

  identical(@outset, before.outset)
    and identical(@origins.of, before.origins.of.with_item_at(to, block))
    and every slot in 0..max_blocks {
      @slots[slot] == if slot == block / min_block_size { to } else { before.slots[slot] }
    }
}

proof fn tracking_a_move(before: Moves, after: Moves, layout: Layout, block: Int, to: Int) {
  require 0 <= block < capacity, 0 <= to < capacity
  require layout.is_consistent(), before.outset.layout.is_consistent()
  require before.tracks(layout.lines, layout.texts), layout.lines[block] > 0
  require before.origins.of[block] == block, before.outset.listed[block]
  require layout.can_move(block, to), after.has_noted(before, block, to)

  spec moved = layout.with_line_moved(block, to)
  claim after.tracks(moved.lines, moved.texts)

  was = before.outset.layout
  prove was.lines[block] > 0
  look_at(was, block)
  look_at(layout, block)
  prove every other in 0..capacity {
    if other != block and was.lines[other] > 0 { after.slot(other) == before.slot(other) }
  }

  prove every other in 0..capacity {
    if other != block and layout.lines[other] > 0 {
      other < min(block, to) or other > max(block, to)
    }
  }
}

proof fn carrying_text(
  before: Moves,
  after: Moves,
  arena: Arena,
  bytes: [u8; capacity],
  block: Int,
  to: Int,
) {
  spec layout = arena.layout

  require 0 <= block < capacity, 0 <= to < capacity
  require layout.is_consistent(), before.has_texts(layout.texts, arena.bytes)
  require layout.lines[block] > 0, before.origins.of[block] == block
  require layout.can_move(block, to), after.has_noted(before, block, to)
  require every at in 0..capacity {
    if to + 2 <= at < to + 2 + layout.texts[block] {
      0 <= at - to + block < capacity and bytes[at] == arena.bytes[at - to + block]
    }
  }

  require differ_within(arena.bytes, bytes, to, to + least_block_size(layout.texts[block]))

  claim after.has_texts(layout.with_line_moved(block, to).texts, bytes)
}

// A line that's still at its origin has a slot just if it's listed.
proof fn look_up_slot(arena: Arena, moves: Moves, block: Int) {
  require arena.is_compacting(moves), 0 <= block < capacity
  claim if moves.outset.layout.lines[block] > 0 {
    (moves.slot(block) != 0) == moves.outset.listed[block]
  }
}

// Every entry is 0 or a line's offset.
spec fn Layout.has_lines(self, lines: [Offset]) -> Bool {
  every line in lines { line == 0 or @lines[Int(line)] > 0 }
}

spec fn is_good_place(lines: [Offset], growing: Int?) -> Bool {
  if growing is some(place) { 0 <= place < lines.size and lines[place] != 0 }
}

// Nothing has moved yet.
spec fn Arena.is_at_outset(self, moves: Moves) -> Bool {
  @is_compacting(moves)
    and identical(@layout, moves.outset.layout)
    and every at in 0..capacity { moves.origins.of[at] == at }
}

proof fn having_own_slots(layout: Layout) {
  require layout.is_consistent()
  claim every a in 0..capacity {
    if layout.lines[a] > 0 { is_block(a, a + layout.lines[a]) }
  }

  claim every a in 0..capacity {
    every b in 0..capacity {
      if layout.lines[a] > 0 and layout.lines[b] > 0 and a / min_block_size == b / min_block_size {
        a == b
      }
    }
  }
}
