// A heap for a text editor's lines, all in one array of 64 kilobytes. This file has the calls that
// an editor makes, each with what it promises. terms.stet defines the words in those claims,
// arena.stet has the blocks behind the calls, and proofs/ says why the claims hold.

pub module

must only panic explicitly
must terminate

part terms
part arena
part free_queue
part line_index
part compaction
part splitting
part proofs/layout
part proofs/ring
part proofs/index
part proofs/soundness
part proofs/changes
part proofs/moves
part proofs/packing
part proofs/compacted
part proofs/cuts

import ./tag { BlockSize, Tag, alignment, block_size_for, min_block_size, tag_size }

// The size of the array, bookkeeping included.
pub const capacity = 1 << 16

// The longest line that fits, in a heap that holds nothing else.
pub const max_line_size: Int = capacity - own_block_size - 2 * tag_size

// Where a line's block starts in the array. It has its own type so that it can't be mixed up with a
// line number or a column.
pub type Offset = distinct u16

pub type LineHeap { arena: Arena }
  // The blocks cover the array, no two free ones sit side by side, and all the bookkeeping agrees
  // with them (proofs/soundness.stet).
  claim @arena.is_valid()

// No free space could hold a line of this size. The call has changed nothing.
pub data NoRoom { size: Size }

NoRoom is Shown {
  fn text(self) -> Text { "no room for a line of {@size} bytes" }
}

pub type BlockKind = bookkeeping | line | free

// The size includes the block's tags and padding.
pub data Block { offset: Offset, size: Int, kind: BlockKind }

// longest_fit is the longest line that could be added now, or none if not even an empty one could.
pub data Usage { lines: Int, text_bytes: Int, free_bytes: Int, longest_fit: Int? }

// Makes a heap that has no lines.
pub fn LineHeap.new() -> LineHeap {
  claim every offset: Offset { not result.is_line(offset) }
  claim result.has_room_for(max_line_size)
  claim never panics
  claim never allocates

  LineHeap { arena: Arena.new() }
}

// Stores a copy of the text as a new line.
pub fn LineHeap.add(edit self, text: [u8]) -> Offset fails NoRoom {
  claim succeeds == (old self).has_room_for(text.size)
  claim if succeeds { @has_added(old self, result, text) }
  claim if fails { identical(self, old self) }
  claim if fails NoRoom(refused) { refused.size == text.size }
  claim never panics
  claim never allocates

  block = @arena.new_line(text.size) else fail NoRoom { size: text.size }
  spec placed = @arena
  @arena.text_at(block, text.size).copy_from(text)
  proof writing_text(placed, @arena.bytes, block)
  proof keeping_other_lines(old self, @arena, Offset(u16(block)), Offset(u16(block)))
  Offset(u16(block))
}

// Makes a new line of zeros.
pub fn LineHeap.allocate(edit self, size: Size) -> Offset fails NoRoom {
  claim succeeds == (old self).has_room_for(size)
  claim if succeeds { @has_added(old self, result, zeros(size)) }
  claim if fails { identical(self, old self) }
  claim if fails NoRoom(refused) { refused.size == size }
  claim never panics
  claim never allocates

  block = @arena.new_line(size) else fail NoRoom { size }
  spec placed = @arena
  @arena.text_at(block, size).fill(0)
  proof writing_text(placed, @arena.bytes, block)
  proof keeping_other_lines(old self, @arena, Offset(u16(block)), Offset(u16(block)))
  Offset(u16(block))
}

// Returns a line's bytes, and not a copy. If the heap can be edited, then so can they.
pub inline fn LineHeap.text(self, line: Offset) -> edit [u8] {
  @arena.text_at(Int(line), @arena.checked_size(line))
}

// Whether a line starts at this offset. That's never so of offset 0.
pub inline fn LineHeap.has(self, line: Offset) -> Bool {
  claim result == @is_line(line)
  claim never panics
  claim never allocates

  @arena.has(line)
}

// Cuts a line short, or lengthens it with zeros. If it has to move, `line` is set to its new
// offset.
pub fn LineHeap.resize(edit self, edit line: Offset, size: Size) fails NoRoom {
  spec was = (old self).text_of(old line)
  spec now = if size <= was.size { was[..size] } else { was + zeros(size - was.size) }
  claim (old self).is_line(old line)
  claim succeeds == (old self).has_room_to_resize(old line, size)
  claim if succeeds { @has_rewritten(old self, old line, line, now) }
  claim if size <= was.size { succeeds and line == old line }

  // A cut leaves room for the rest just when a split would find it. That's how `cut_then_add` in
  // proved.stet shows that the two are refused in the same cases.
  claim if size <= was.size {
    @has_room_for(was.size - size) == (old self).has_room_to_split(old line, size)
  }

  claim if fails { identical(self, old self) and line == old line }
  claim if fails NoRoom(refused) { refused.size == size }
  claim before stop_at_bad_offset { not (old self).is_line(old line) }
  claim never panics except [stop_at_bad_offset]
  claim never allocates

  old_block = Int(line)
  old_size = @arena.checked_size(line)
  block = @arena.refit(old_block, old_size, size) else fail NoRoom { size }
  proof if size <= old_size {
    cutting(old @arena.layout, @arena.layout, block, size, old_size - size)
  }

  spec refitted = @arena
  if size > old_size { @arena.text_at(block, size)[old_size..].fill(0) }
  proof writing_text(refitted, @arena.bytes, block)

  line = Offset(u16(block))
  proof keeping_other_lines(old self, @arena, old line, line)
}

// Replaces a line's bytes from..to with other text, which is how to type, delete or paste. If the
// line has to move, `line` is set to its new offset.
pub inline fn LineHeap.splice(edit self, edit line: Offset, from: Int, to: Int, text: [u8])
    fails NoRoom {
  spec was = (old self).text_of(old line)
  spec new_size = was.size - (to - from) + text.size
  claim (old self).is_line(old line) and 0 <= from <= to <= was.size
  claim succeeds == (old self).has_room_to_resize(old line, new_size)
  claim if succeeds {
    0 <= from <= to <= was.size
      and @has_rewritten(old self, old line, line, was[..from] + text + was[to..])
  }

  claim if new_size <= was.size { succeeds and line == old line }
  claim if fails { identical(self, old self) and line == old line }
  claim if fails NoRoom(refused) { refused.size == new_size }
  claim before stop_at_bad_offset { not (old self).is_line(old line) }
  claim before stop_at_bad_range { not 0 <= from <= to <= was.size }
  claim never panics except [stop_at_bad_offset, stop_at_bad_range]
  claim never allocates

  old_block = Int(line)
  old_size = @arena.checked_size(line)
  if not 0 <= from <= to <= old_size { stop_at_bad_range() }

  tail_size = old_size - to
  tail_to = from + text.size
  size = tail_to + tail_size

  // The tail has to move while the line is at its longer size. Only growth can be refused.
  if tail_to < to {
    @arena.text_at(old_block, old_size).copy_items(to, tail_to, tail_size)
  }

  proof writing_text(old @arena, @arena.bytes, old_block)
  block = @arena.refit(old_block, old_size, size) else fail NoRoom { size }
  spec refitted = @arena
  edit bytes = @arena.text_at(block, size)
  if tail_to > to { bytes.copy_items(to, tail_to, tail_size) }
  bytes[from..tail_to].copy_from(text)
  proof writing_text(refitted, @arena.bytes, block)
  line = Offset(u16(block))
  proof keeping_other_lines(old self, @arena, old line, line)
}

// Cuts a line at a column, and returns a new line that has the rest. That's placed as `add` would
// place it after the cut. If there would be no room for it, the line isn't cut.
pub fn LineHeap.split(edit self, line: Offset, column: Int) -> Offset fails NoRoom {
  spec was = (old self).text_of(line)
  claim (old self).is_line(line) and 0 <= column <= was.size
  claim succeeds == (old self).has_room_to_split(line, column)
  claim if succeeds { @has_cut_and_added(old self, line, column, result) }

  // No text is lost, and no other line is touched.
  claim if succeeds {
    @is_line(line) and @is_line(result) and @text_of(line) + @text_of(result) == was
  }

  claim if succeeds {
    not (old self).is_line(result) and @keeps_other_lines(old self, line, result)
  }

  claim if fails { identical(self, old self) }
  claim if fails NoRoom(refused) { refused.size == was.size - column }
  claim before stop_at_bad_offset { not (old self).is_line(line) }
  claim before stop_at_bad_column { not 0 <= column <= was.size }
  claim never panics except [stop_at_bad_offset, stop_at_bad_column]
  claim never allocates

  size = @arena.checked_size(line)
  if not 0 <= column <= size { stop_at_bad_column() }

  rest_size = size - column
  if not @arena.can_split(Int(line), column, rest_size) { fail NoRoom { size: rest_size } }
  Offset(u16(@arena.split(Int(line), column, rest_size)))
}

// Frees a line, and merges its block with any free neighbor.
pub fn LineHeap.free(edit self, line: Offset) {
  claim (old self).is_line(line) and not @is_line(line)
  claim @keeps_other_lines(old self, line, line)
  claim @has_room_for((old self).room_around(line))
  claim @arena.keeps_front(old @arena)
  claim @arena.has_requeued_gap(old @arena.queues.all, Int(line))
  claim before stop_at_bad_offset { not (old self).is_line(line) }
  claim never panics except [stop_at_bad_offset]
  claim never allocates

  size = @arena.checked_size(line)
  @arena.free_line(Int(line), size)
}

// Closes up the listed lines, and sets each entry to its line's new offset. An entry of 0 stays 0.
// A line that isn't listed stays put, and no other passes it. `growing` is the place in the list of
// a line that should have the free space just after it.
pub fn LineHeap.compact(edit self, edit lines: [Offset], growing: Int? = none) {
  claim (old self).accepts(old lines, growing)
  claim @has_moved(old self, old lines, lines) and @keeps_unlisted(old self, old lines, lines)
  claim @arena.layout.has_grown(old @arena.layout, 0, 0)
  claim @has_closed_up(old self, old lines, lines, growing)
  claim @searches_in_address_order()
  claim if (old self).is_all_in(old lines) { @has_pooled_free_space(lines, growing) }
  claim before stop_at_bad_offset { not (old @arena.layout).has_lines(old lines) }
  claim before stop_at_bad_place { not is_good_place(old lines, growing) }
  claim never panics except [stop_at_bad_offset, stop_at_bad_place]
  claim never allocates

  // Only these two change anything, so a panic comes first.
  claim before Arena.compact { (old self).accepts(old lines, growing) }
  claim before Moves.update { (old self).accepts(old lines, growing) }

  var moves = @arena.checked_moves(lines)
  pivot = @arena.checked_pivot(lines, growing)
  @arena.compact(edit moves, pivot)
  moves.update(edit lines)
  proof {
    reading_back(old self, self, moves, old lines, lines)
    closing_up(old self, self, moves, old lines, lines, growing)
    if (old self).is_all_in(old lines) { pooling(old self, self, old lines, lines, growing) }
  }
}

// Lists every block, in order of offset.
pub fn LineHeap.blocks(self) -> List<Block> {
  claim result.size > 1
    and result[0] == Block { offset: 0, size: own_block_size, kind: :bookkeeping }
  claim result[result.size - 1].end() == capacity
  claim every i in 1..result.size { @has_block(result[i]) and result[i].follows(result[i - 1]) }
  claim never panics

  var blocks = List<Block>(), at = 0
  for passed in 0..max_blocks {
    invariant passed * min_block_size <= at
    invariant if blocks.is_empty() {
      at == 0
    } else {
      own_block_size <= at <= capacity
        and (at == capacity or @arena.layout.size(at) > 0)
        and blocks[0] == Block { offset: 0, size: own_block_size, kind: :bookkeeping }
        and blocks[blocks.size - 1].end() == at
    }

    invariant every i in 1..blocks.size {
      @has_block(blocks[i]) and blocks[i].follows(blocks[i - 1])
    }

    if at >= capacity { break }
    proof if at == 0 {
      read_own_tags(@arena)
    } else {
      read_tags(@arena, at)
      step_over(@arena.layout, at)
    }

    found = @arena.tag(at)
    kind: BlockKind = if at == 0 { :bookkeeping } else if found.is_free() { :free } else { :line }
    blocks.push(Block { offset: Offset(u16(at)), size: found.size(), kind })
    at += found.size()
  }

  blocks
}

// Says what's in the heap, from running totals and a look at the free blocks.
pub fn LineHeap.usage(self) -> Usage {
  spec layout = @arena.layout
  claim result.lines == layout.lines.count(size => size > 0)
  claim result.text_bytes == layout.texts.sum() and result.free_bytes == layout.gaps.sum()
  claim every size: Size {
    @has_room_for(size) == (size <= (result.longest_fit else -1))
  }

  // No space is ever lost.
  claim if result.lines == 0 { result.longest_fit == max_line_size }
  claim never panics
  claim never allocates

  proof if @arena.layout.line_count() == 0 { having_no_lines(@arena.layout) }
  Usage {
    lines: @arena.word(line_count_at),
    text_bytes: @arena.word(text_bytes_at),
    free_bytes: @arena.word(free_bytes_at),
    longest_fit: @arena.largest_free().map(size => size - 2 * tag_size),
  }
}

fn stop_at_bad_range() -> never { panic("a splice's range isn't inside its line") }

fn stop_at_bad_column() -> never { panic("a split's column is outside its line") }
