// The terms that the claims in lineheap.stet are written in, by subject. A user's own claims can
// use them too. None of them is compiled.

part of lineheap

// Lines and their text.

pub spec fn LineHeap.is_line(self, offset: Offset) -> Bool { @arena.layout.lines[Int(offset)] > 0 }

// The bytes that `text` returns.
pub spec fn LineHeap.text_of(self, line: Offset) -> [u8] {
  start = Int(line) + tag_size
  end = start + @arena.layout.texts[Int(line)]
  if start <= end <= capacity { @arena.bytes[start..end] } else { [] }
}

// Apart from these two offsets, the same ones are lines, and have the same text.
pub spec fn LineHeap.keeps_other_lines(self, before: LineHeap, gone: Offset, made: Offset) -> Bool {
  every other: Offset {
    if other != gone and other != made {
      @is_line(other) == before.is_line(other) and @text_of(other) == before.text_of(other)
    }
  }
}

pub spec fn zeros(count: Int) -> [u8] { repeated_byte(0, count) }

// Adding a line.

// The size of the smallest block that holds this much text. It's kept apart from `block_size_for`
// and from `cost` in plain.tests, since they check each other.
pub spec fn least_block_size(text_size: Int) -> Int { max(8, (text_size + 7) / 4 * 4) }

// Whether some free block could hold a line of this size, with its tags.
pub spec fn LineHeap.has_room_for(self, size: Int) -> Bool {
  any gap in 0..capacity { @arena.layout.gaps[gap] >= size + 4 }
}

// There's one more line. It took the first free block in the queue that it fitted, and the next
// search starts from there.
pub spec fn LineHeap.has_added(self, before: LineHeap, line: Offset, text: [u8]) -> Bool {
  not before.is_line(line)
    and @is_line(line)
    and @text_of(line) == text
    and @keeps_other_lines(before, line, line)
    and before.arena.layout.is_first_fit(before.arena.queues.all, Int(line), text.size + 4)
    and @arena.has_resumed(before.arena, Int(line))
}

// Resizing and splicing.

// The longest that a line could be in its own block and any free one just after it.
pub spec fn LineHeap.room_in_place(self, line: Offset) -> Int {
  @arena.layout.end_of_room(Int(line)) - Int(line) - 4
}

// The same, with any free block just before it too.
pub spec fn LineHeap.room_around(self, line: Offset) -> Int {
  @arena.layout.end_of_room(Int(line)) - @arena.layout.start_of_room(Int(line)) - 4
}

pub spec fn LineHeap.has_room_to_resize(self, line: Offset, size: Int) -> Bool {
  @is_line(line) and (size <= @room_around(line) or @has_room_for(size))
}

// The line that was at `gone` is at `made`, with this text. It moved only if it had to, and not
// onto another line.
pub spec fn LineHeap.has_rewritten(
  self,
  before: LineHeap,
  gone: Offset,
  made: Offset,
  text: [u8],
) -> Bool {
  before.is_line(gone)
    and @is_line(made)
    and @text_of(made) == text
    and @keeps_other_lines(before, gone, made)
    and (made == gone) == (text.size <= before.room_in_place(gone))
    and @arena.has_requeued_for(before.arena, Int(gone), Int(made), text.size)
    and if made == gone {
      @arena.keeps_front(before.arena)
    } else {
      not @is_line(gone)
        and not before.is_line(made)
        and before.arena.would_move_to(Int(gone), Int(made), text.size)
    }
}

// Splitting.

// The rest would fit in what the cut leaves free after the line, or in some other free block.
pub spec fn LineHeap.has_room_to_split(self, line: Offset, column: Int) -> Bool {
  rest_size = @text_of(line).size - column
  least_block_size(column) + least_block_size(rest_size) <= @room_in_place(line) + 4
    or @has_room_for(rest_size)
}

// The line was rewritten as `resize` would cut it, and then the rest was placed as `add` would.
pub spec fn LineHeap.has_cut_and_added(
  self,
  before: LineHeap,
  line: Offset,
  column: Int,
  rest: Offset,
) -> Bool {
  was = before.text_of(line)
  0 <= column <= was.size and any cut: LineHeap {
    cut.has_rewritten(before, line, line, was[..column]) and @has_added(cut, rest, was[column..])
  }
}

// Compacting.

// Every entry is 0 or a line's offset, and a place that's named has a line.
pub spec fn LineHeap.accepts(self, lines: [Offset], growing: Int?) -> Bool {
  @arena.layout.has_lines(lines) and is_good_place(lines, growing)
}

// Each entry leads to the text that it did, or is still 0, and they're in the same order.
pub spec fn LineHeap.has_moved(self, before: LineHeap, was: [Offset], now: [Offset]) -> Bool {
  was.size == now.size
    and (every i in 0..was.size {
      if was[i] == 0 {
        now[i] == 0
      } else {
        @is_line(now[i]) and @text_of(now[i]) == before.text_of(was[i])
      }
    })
    and (every i in 0..was.size {
      every j in 0..was.size { (now[i] < now[j]) == (was[i] < was[j]) }
    })
}

// Apart from those in the lists, there are the same lines, with the same text and blocks. No listed
// line has passed one.
pub spec fn LineHeap.keeps_unlisted(self, before: LineHeap, was: [Offset], now: [Offset]) -> Bool {
  was.size == now.size and every other: Offset {
    is_unlisted = before.is_line(other) and not was.has(other)
    is_unlisted == (@is_line(other) and not now.has(other))
      and if is_unlisted {
        @text_of(other) == before.text_of(other)
          and @arena.layout.lines[Int(other)] == before.arena.layout.lines[Int(other)]
          and every i in 0..was.size { (now[i] < other) == (was[i] < other) }
      }
  }
}

// No listed line has a free block before it, or if it's after the named one, after it. Each has the
// smallest block for its text, unless its stretch would have had just 4 bytes free.
pub spec fn LineHeap.has_closed_up(
  self,
  before: LineHeap,
  was: [Offset],
  now: [Offset],
  growing: Int?,
) -> Bool {
  outset = Outset { layout: before.arena.layout, bytes: before.arena.bytes, listed: listed_in(was) }
  layout = @arena.layout
  was.size == now.size and every i in 0..was.size {
    block = Int(now[i])
    is_after_named = growing is some(place) and 0 <= place < was.size and was[i] > was[place]
    was[i] == 0
      or (not layout.is_free(if is_after_named { block + layout.lines[block] } else { block - 1 })
        and layout.has_compacted_size(outset, Int(was[i]), block))
  }
}

pub spec fn LineHeap.searches_in_address_order(self) -> Bool {
  every a in 0..capacity {
    every b in 0..capacity {
      if a < b and @arena.layout.gaps[a] > 0 and @arena.layout.gaps[b] > 0 {
        @arena.queues.all.places[a] < @arena.queues.all.places[b]
      }
    }
  }
}

pub spec fn LineHeap.is_all_in(self, lines: [Offset]) -> Bool {
  every line: Offset {
    if @is_line(line) { lines.has(line) }
  }
}

// There's at most one free block, and a line that's named can grow into all of it where it is.
pub spec fn LineHeap.has_pooled_free_space(self, lines: [Offset], growing: Int?) -> Bool {
  layout = @arena.layout
  layout.gaps.count(size => size > 0) <= 1
    and if growing is some(place) {
      0 <= place < lines.size
        and @room_in_place(lines[place]) == layout.lines[Int(lines[place])] + layout.gaps.sum() - 4
    }
}

// Listing the blocks.

// Whether this is a line's block or a free one, as it says, and of the size that it says.
pub spec fn LineHeap.has_block(self, block: Block) -> Bool {
  block.size >= 8 and match block.kind {
    :line => @arena.layout.lines[Int(block.offset)] == block.size
    :free => @arena.layout.gaps[Int(block.offset)] == block.size
    :bookkeeping => false
  }
}

pub spec fn Block.end(self) -> Int { Int(@offset) + @size }

// It starts where the other ends, and they aren't both free.
pub spec fn Block.follows(self, other: Block) -> Bool {
  Int(@offset) == other.end() and not (@kind == :free and other.kind == :free)
}
