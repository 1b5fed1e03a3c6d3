// A heap for a text editor's lines, all in one array of 64 kilobytes.
//
// The array is a row of blocks, each with a tag at both ends (tag.stet). The first block is the
// heap's own, and is never freed. It holds the rest of the bookkeeping:
//
//     | tag | queues (free_queue.stet) | totals | latest line, page index (line_index.stet) | tag |

pub module

part free_queue, line_index

import ./tag { BlockSize, Tag, alignment, block_size_for, min_block_size, tag_size }

pub const capacity = 1 << 16

const large_size_at = large_blocks + links_size
const searches_left_at = large_size_at + 2
const line_count_at = searches_left_at + 2
const text_bytes_at = line_count_at + 2
const free_bytes_at = text_bytes_at + 2
const latest_at = free_bytes_at + 2
const index_at = own_block_size - tag_size - page_count

// Callers can see this size, in their offsets and in the longest line.
const own_block_size = 264

// The longest line that fits, in a heap that holds nothing else.
pub const max_line_size: Int = capacity - own_block_size - 2 * tag_size

// These ranges spare the sums and indexes inside the heap most of their checks.
type Start = Int where 0 <= it <= capacity - min_block_size
type End = Int where 0 <= it <= capacity
type TextSize = Int where 0 <= it <= max_line_size

// Where a line's block starts in the array. It has its own type so that it can't be mixed up with a
// line number or a column.
pub type Offset = distinct u16

pub type LineHeap { bytes: [u8; capacity] }

// No free space could hold a line of this size. The call has changed nothing.
pub data NoRoom { size: Size }

NoRoom is Shown {
  fn text(self) -> Text { "no room for a line of {@size} bytes" }
}

pub type BlockKind = bookkeeping | line | free

// The size includes the block's tags and padding.
pub data Block { offset: Offset, size: Int, kind: BlockKind }

// longest_fit is the longest line that could be added now, or none if not even an empty one could.
pub data Usage { lines: Int, text_bytes: Int, free_bytes: Int, longest_fit: Int? }

pub fn LineHeap.new() -> LineHeap {
  var heap = LineHeap { bytes: [0; capacity] }
  heap.set_tags(0, own_block_size, Tag.used(own_block_size, false))
  heap.bytes[index_at..index_at + page_count].fill(no_line)
  heap.forget_latest()
  heap.choose_large_blocks()
  heap.make_free(own_block_size, capacity, true)
  heap.add_to(free_bytes_at, capacity - own_block_size)
  heap
}

// Stores a copy of the text as a new line.
pub fn LineHeap.add(edit self, text: [u8]) -> Offset fails NoRoom {
  claim if fails { @bytes == old @bytes }
  claim never allocates

  block = @new_line(text.size) else fail NoRoom { size: text.size }
  @text_at(block, text.size).copy_from(text)
  Offset(u16(block))
}

// Makes a new line of zeros.
pub fn LineHeap.allocate(edit self, size: Size) -> Offset fails NoRoom {
  claim if fails { @bytes == old @bytes }
  claim never allocates

  block = @new_line(size) else fail NoRoom { size }
  @text_at(block, size).fill(0)
  Offset(u16(block))
}

// Returns a line's bytes, and not a copy. If the heap can be edited, then so can they.
pub inline fn LineHeap.text(self, line: Offset) -> edit [u8] {
  @text_at(Int(line), @checked_size(line))
}

// Cuts a line short, or lengthens it with zeros. If it has to move, `line` is set to its new
// offset.
pub fn LineHeap.resize(edit self, edit line: Offset, size: Size) fails NoRoom {
  claim if fails { @bytes == old @bytes and line == old line }
  claim never allocates

  old_block = Int(line)
  old_size = @checked_size(line)
  block = @refit(old_block, old_size, size) else fail NoRoom { size }
  if size > old_size { @text_at(block, size)[old_size..].fill(0) }

  line = Offset(u16(block))
}

// Replaces a line's bytes from..to with other text, which is how to type, delete or paste. If the
// line has to move, `line` is set to its new offset.
pub inline fn LineHeap.splice(edit self, edit line: Offset, from: Int, to: Int, text: [u8])
    fails NoRoom {
  claim if fails { @bytes == old @bytes and line == old line }
  claim never allocates

  old_block = Int(line)
  old_size = @checked_size(line)
  if not 0 <= from <= to <= old_size { panic("a splice's range isn't inside its line") }

  tail_size = old_size - to
  tail_to = from + text.size
  size = tail_to + tail_size

  // The tail has to move while the line is at its longer size. Only growth can be refused.
  if tail_to < to {
    @text_at(old_block, old_size).copy_items(to, tail_to, tail_size)
  }

  block = @refit(old_block, old_size, size) else fail NoRoom { size }
  edit bytes = @text_at(block, size)
  if tail_to > to { bytes.copy_items(to, tail_to, tail_size) }
  bytes[from..tail_to].copy_from(text)
  line = Offset(u16(block))
}

// Frees a line, and merges its block with any free neighbor.
pub fn LineHeap.free(edit self, line: Offset) {
  claim never allocates

  @add_to(text_bytes_at, -@checked_size(line))
  @add_to(line_count_at, -1)
  @release(Int(line))
  @forget_latest()
}

// Lists every block, in order of offset.
pub fn LineHeap.blocks(self) -> List<Block> {
  var blocks = List<Block>(), at = 0
  while at < capacity {
    found = @tag(at)
    kind: BlockKind = if at == 0 { :bookkeeping } else if found.is_free() { :free } else { :line }
    blocks.push(Block { offset: Offset(u16(at)), size: found.size(), kind })
    at += found.size()
  }

  blocks
}

// Says what's in the heap, from running totals and a look at the free blocks.
pub fn LineHeap.usage(self) -> Usage {
  claim never allocates

  Usage {
    lines: @word(line_count_at),
    text_bytes: @word(text_bytes_at),
    free_bytes: @word(free_bytes_at),
    longest_fit: @largest_free().map(size => size - 2 * tag_size),
  }
}

// Makes a line, whose text is left for the caller to write.
inline fn LineHeap.new_line(edit self, text_size: Size) -> Start? {
  if text_size > max_line_size { return none }

  block = try @place(text_size)
  @add_to(line_count_at, 1)
  @add_to(text_bytes_at, text_size)
  @set_latest(block, u16(text_size))
  block
}

// Searches for a free block, and puts a line's tags at its start.
fn LineHeap.place(edit self, text_size: TextSize) -> Start? {
  block = try @search(block_size_for(text_size))
  size = @tag(block).size()
  _ = @dequeue(block, size)
  @add_to(free_bytes_at, -@make_line(block, block + size, text_size, true))
  @index_line(block)
  block
}

// Gives a line a new size, and returns where it now is. Any new bytes are left for the caller to
// write.
inline fn LineHeap.refit(edit self, block: Start, old_size: TextSize, text_size: Size) -> Start? {
  claim if result is none { @bytes == old @bytes and text_size > old_size }

  if text_size > max_line_size { return none }

  // Most keystrokes only change the padding.
  var start: Start = block
  block_size = @tag(block).size()
  if 0 <= block_size - 2 * tag_size - text_size < alignment {
    @tag_line(block, block_size, text_size)
  } else if not @resize_in_place(block, text_size) {
    start = try @relocate(block, old_size, text_size)
  }

  @add_to(text_bytes_at, text_size - old_size)
  @set_latest(start, u16(text_size))
  start
}

// Moves the boundary between a line and any free space after it. Returns false if there's too
// little.
fn LineHeap.resize_in_place(edit self, block: Start, text_size: TextSize) -> Bool {
  claim result or @bytes == old @bytes

  size = @tag(block).size()
  needed = block_size_for(text_size)
  after = if needed == size { 0 } else { @free_size_after(block + size) }
  if needed > size + after { return false }

  was_at_front = after > 0 and @dequeue(block + size, after)
  @add_to(free_bytes_at, size - @make_line(block, block + size + after, text_size, was_at_front))
  true
}

// Moves a line that can't grow where it is, and returns where it now is.
fn LineHeap.relocate(edit self, block: Start, old_size: TextSize, text_size: TextSize) -> Start? {
  require text_size > old_size  // All of the old text is copied.
  claim if result is none { @bytes == old @bytes }

  // Sliding back needs no search, and works even if no free block could hold the line by itself.
  // The text may land on the links of the block before it, so that leaves the queue first.
  size = @tag(block).size()
  start: Start = block - @free_size_before(block)
  end: End = block + size + @free_size_after(block + size)
  if start + block_size_for(text_size) <= end {
    was_at_front = @dequeue_neighbors(start, block, block + size, end)
    @bytes.copy_items(block + tag_size, start + tag_size, old_size)
    @add_to(free_bytes_at, size - @make_line(start, end, text_size, was_at_front))
    @unindex_line(block, end)
    @index_line(start)
    return start
  }

  moved = try @place(text_size)
  @bytes.copy_items(block + tag_size, moved + tag_size, old_size)
  @release(block)
  moved
}

fn LineHeap.release(edit self, block: Start) {
  size = @tag(block).size()
  start: Start = block - @free_size_before(block)
  end: End = block + size + @free_size_after(block + size)
  @make_free(start, end, @dequeue_neighbors(start, block, block + size, end))
  @add_to(free_bytes_at, size)
  @unindex_line(block, end)
}

// Puts a line's tags at the start of a run of space that's not in the queue, and frees what's left
// if that's enough for a block. What's left isn't merged, so no free block may follow it. Returns
// the size of the line's block.
inline fn LineHeap.make_line(
  edit self,
  start: Start,
  end: End,
  text_size: TextSize,
  at_front: Bool,
) -> Int {
  var size = block_size_for(text_size)
  if end - start - size >= min_block_size {
    @make_free(start + size, end, at_front)
  } else {
    size = end - start
  }

  @tag_line(start, size, text_size)
  size
}

inline fn LineHeap.tag_line(edit self, block: Start, block_size: BlockSize, text_size: TextSize) {
  padding = block_size - 2 * tag_size - text_size
  is_padded = padding > 0

  // With no padding, the count goes where the tag is about to, which saves a branch.
  @bytes[block + block_size - tag_size - Int(is_padded)] = u8(padding)
  @set_tags(block, block_size, Tag.used(block_size, is_padded))
}

inline fn LineHeap.make_free(edit self, start: Start, end: End, at_front: Bool) {
  @set_tags(start, end - start, Tag.free(end - start))
  @enqueue(start, end - start, at_front)
}

// Every line has some block before it, since the heap's own comes first.
inline fn LineHeap.free_size_before(self, block: Start) -> Int {
  @tag(block - tag_size).free_size()
}

inline fn LineHeap.free_size_after(self, end: End) -> Int {
  if end == capacity { 0 } else { @tag(end).free_size() }
}

// Takes the free blocks at start..block and block_end..end out of the queue, where they aren't
// empty, and returns whether one was at its front.
inline fn LineHeap.dequeue_neighbors(
  edit self,
  start: Start,
  block: Start,
  block_end: End,
  end: End,
) -> Bool {
  was_before = start < block and @dequeue(start, block - start)
  was_after = block_end < end and @dequeue(block_end, end - block_end)
  was_before | was_after
}

inline fn LineHeap.text_at(self, block: End, size: TextSize) -> edit [u8] {
  @bytes[block + tag_size..block + tag_size + size]
}

inline fn LineHeap.text_size(self, block: Start) -> TextSize {
  found = @tag(block)
  padding = Int(@bytes[block + found.size() - tag_size - 1]) * Int(found.is_padded())
  found.size() - 2 * tag_size - padding
}

inline fn LineHeap.tag(self, at: Int) -> Tag { Tag.from_bits(@bytes.load_le16(at)) }

inline fn LineHeap.set_tags(edit self, block: Start, size: BlockSize, both: Tag) {
  @bytes.store_le16(block, both.bits)
  @bytes.store_le16(block + size - tag_size, both.bits)
}

// The links and totals are two bytes each.
inline fn LineHeap.word(self, at: Int) -> Int { Int(@bytes.load_le16(at)) }

inline fn LineHeap.set_word(edit self, at: Int, value: Int) { @bytes.store_le16(at, u16(value)) }

inline fn LineHeap.add_to(edit self, at: Int, change: Int) { @set_word(at, @word(at) + change) }
