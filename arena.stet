// The array is a row of blocks, each with a tag at both ends (tag.stet). The first block is the
// heap's own, and is never freed. It holds the rest of the bookkeeping:
//
//     | tag | queues (free_queue.stet) | totals | latest line, page index (line_index.stet) | tag |
//
// Some claims here are about the bytes inside free blocks. Those matter only to a split, which
// leaves the rest of its line in free space until it has a new line for it (splitting.stet).

part of lineheap

const large_size_at = large_blocks + links_size
const searches_left_at = large_size_at + 2
const line_count_at = searches_left_at + 2
const text_bytes_at = line_count_at + 2
const free_bytes_at = text_bytes_at + 2
const latest_at = free_bytes_at + 2
const index_at = own_block_size - tag_size - page_count

// Callers can see this size, in their offsets and in the longest line.
const own_block_size = 264

// No walk passes this many blocks, as the proofs show. Each one still counts up to it, since a
// user's `must terminate` can't use those proofs, and would reject a `while`.
const max_blocks = capacity / min_block_size

// These ranges spare the sums and indexes inside the heap most of their checks.
type Start = Int where 0 <= it <= capacity - min_block_size
type End = Int where 0 <= it <= capacity
type TextSize = Int where 0 <= it <= max_line_size

// Unlike a LineHeap, an Arena may be partway through a change. Its last three fields say what the
// bytes stand for. Only proofs read them, and a build keeps just an unused byte for each.
type Arena {
  bytes: [u8; capacity],
  layout: ProofOnly<Layout>,
  queues: ProofOnly<Queues>,
  indexed: ProofOnly<List<Bool>>,
}

fn Arena.new() -> Arena {
  claim result.is_valid() and result.layout.gaps[own_block_size] == capacity - own_block_size
  claim every block in 0..capacity { result.layout.lines[block] == 0 }

  var arena = Arena {
    bytes: [0; capacity],
    layout: proof_only(Layout.empty()),
    queues: proof_only(Queues { all: Ring.empty(), large: Ring.empty() }),
    indexed: proof_only(range_list(0, capacity).map(_ => false)),
  }

  arena.set_tags(0, own_block_size, Tag.used(own_block_size, false))
  arena.bytes[index_at..index_at + page_count].fill(no_line)
  arena.forget_latest()
  arena.choose_large_blocks()
  arena.make_free(own_block_size, capacity, true)
  arena.add_to(free_bytes_at, capacity - own_block_size)
  arena
}

// Makes a line, whose text is left for the caller to write.
inline fn Arena.new_line(edit self, text_size: Size) -> Start? {
  proved require @is_valid()
  claim if result is some(block) {
    @is_valid() and @has_placed(old self, block, text_size)
  } else {
    identical(self, old self) and @layout.has_gaps_below(text_size + 4)
  }

  // A split has yet to copy this line's text out of free space.
  claim if result is some(block) { @keeps_loose_bytes(old self, block, text_size) }

  if text_size > max_line_size { return none }

  block = try @place(text_size)
  proof totals_fit(@layout)

  @add_to(line_count_at, 1)
  @add_to(text_bytes_at, text_size)
  @set_latest(block, u16(text_size))
  block
}

// Searches for a free block, and puts a line's tags at its start.
fn Arena.place(edit self, text_size: TextSize) -> Start? {
  proved require @is_whole()
  claim if result is some(block) {
    @is_whole()
      and @has_placed(old self, block, text_size)
      and @keeps_totals(old self)
      and @layout.has_grown(old @layout, 1, text_size)
  } else {
    identical(self, old self) and @layout.has_gaps_below(text_size + 4)
  }

  // The rest of a split line may be lying in a free block, even the one that's taken.
  claim if result is some(block) { @keeps_loose_bytes(old self, block, text_size) }

  block = try @search(block_size_for(text_size))
  size = @block_size(block)
  proof {
    look_at(@layout, block)
    step_over(@layout, block)
    removing_a_gap(@layout, block)
  }

  _ = @dequeue(block, size)
  taken = @make_line(block, block + size, text_size, true)
  proof totals_fit(@layout)
  @add_to(free_bytes_at, -taken)
  @index_line(block)
  block
}

// Gives a line a new size, and returns where it now is. Any new bytes are left for the caller to
// write.
inline fn Arena.refit(edit self, block: Start, old_size: TextSize, text_size: Size) -> Start? {
  spec layout = old @layout
  proved require @is_valid(), @layout.has_line(block, old_size)
  claim if result is some(start) {
    @is_valid()
      and @has_refitted(old self, block, start, text_size)
      and (start == block) == layout.fits_in_place(block, text_size)
  } else {
    identical(self, old self)
      and text_size > old_size
      and not layout.fits_anywhere(block, text_size)
  }

  // A split cuts its line with this. It has to know beforehand what that will free, to tell whether
  // the rest will find room, and it reads the rest afterward from where it was.
  claim if result == block {
    @layout.has_freed_remainder(layout, block, text_size)
      and @keeps_cut_text(old self, block, text_size)
  }

  proof look_around(@layout, block)
  if text_size > max_line_size { return none }

  // Most keystrokes only change the padding.
  var start: Start = block
  block_size = @block_size(block)
  if 0 <= block_size - 2 * tag_size - text_size < alignment {
    @repad(block, block_size, text_size)
  } else if not @resize_in_place(block, text_size) {
    start = try @relocate(block, old_size, text_size)
  }

  proof totals_fit(@layout)
  @add_to(text_bytes_at, text_size - old_size)
  @set_latest(start, u16(text_size))
  start
}

// Changes the size of a line's text, and not of its block.
inline fn Arena.repad(edit self, block: Start, block_size: BlockSize, text_size: TextSize) {
  proved require @is_whole(), @layout.lines[block] == block_size, suits(block_size, text_size)
  claim @has_resized(old self, block, block, text_size)

  // A split's cut may only change the padding. It then frees nothing, and the rest is so short that
  // the split has saved all of it.
  claim if block_size == least_block_size(text_size) {
    @layout.has_freed_remainder(old @layout, block, text_size)
  }

  proof {
    look_around(@layout, block)
    dropping_a_line(self, block)
  }

  @layout = proof_only(@layout.without_line(block))
  @tag_line(block, block_size, text_size)
}

// Moves the boundary between a line and any free space after it. Returns false if there's too
// little.
fn Arena.resize_in_place(edit self, block: Start, text_size: TextSize) -> Bool {
  proved require @is_whole(), @layout.lines[block] > 0
  claim result == (old @layout).fits_in_place(block, text_size)
  claim if result {
    @has_resized(old self, block, block, text_size)
  } else {
    identical(self, old self)
  }

  // If this is a split's cut, the rest is left in the space that's freed, and may need that room.
  claim if result {
    @layout.has_freed_remainder(old @layout, block, text_size)
      and @keeps_cut_text(old self, block, text_size)
  }

  proof look_around(@layout, block)
  size = @block_size(block)
  needed = block_size_for(text_size)
  after = if needed == size { 0 } else { @free_size_after(block + size) }
  if needed > size + after { return false }

  was_at_front = @vacate(block, block, block + size, block + size + after)
  spec vacated = self
  taken = @make_line(block, block + size + after, text_size, was_at_front)
  proof refilling(old self, vacated, self, block, block + taken, block + size + after, was_at_front)
  proof requeuing(old @queues.all, vacated, block, block + taken, block + size + after)
  proof totals_fit(@layout)
  @add_to(free_bytes_at, size - taken)
  true
}

// Moves a line that can't grow where it is, and returns where it now is.
fn Arena.relocate(edit self, block: Start, old_size: TextSize, text_size: TextSize) -> Start? {
  proved require @is_whole(),
    @layout.has_line(block, old_size),
    not @layout.fits_in_place(block, text_size)
  claim if result is some(moved) {
    moved != block and @has_resized(old self, block, moved, text_size)
  } else {
    identical(self, old self) and not @layout.fits_anywhere(block, text_size)
  }

  // Sliding back needs no search, and works even if no free block could hold the line by itself.
  proof look_around(@layout, block)
  size = @block_size(block)
  start: Start = block - @free_size_before(block)
  end: End = block + size + @free_size_after(block + size)
  if start + block_size_for(text_size) <= end {
    @slide_back(start, block, size, end, old_size, text_size)
    return start
  }

  moved = try @place(text_size)
  spec placed = self
  proof look_at(@layout, moved)
  @bytes.copy_items(block + tag_size, moved + tag_size, old_size)
  proof writing_text(placed, @bytes, moved)
  @release(block)
  moved
}

// Moves a line to the start of the free block before it.
inline fn Arena.slide_back(
  edit self,
  start: Start,
  block: Start,
  size: Int,
  end: End,
  old_size: TextSize,
  text_size: TextSize,
) {
  proved require @is_whole(), @layout.has_line(block, old_size), size == @layout.lines[block]
  proved require start == @layout.start_of_room(block), end == @layout.end_of_room(block)
  proved require start < block, old_size < text_size <= end - start - 4
  claim @has_resized(old self, block, start, text_size)

  // The text may land on the links of the block before it, so that leaves the queue first.
  proof look_around(@layout, block)
  was_at_front = @vacate(start, block, block + size, end)
  @unindex_line(block, end)
  spec vacated = self
  @bytes.copy_items(block + tag_size, start + tag_size, old_size)
  proof writing_unstructured_bytes(vacated, @bytes)
  prove @keeps_lines(old self, block, block)
  taken = @make_line(start, end, text_size, was_at_front)
  prove @keeps_text(old self, block, start, old_size)
  prove @keeps_lines(old self, block, start)
  proof requeuing(old @queues.all, vacated, start, start + taken, end)
  proof totals_fit(@layout)
  @add_to(free_bytes_at, size - taken)
  @index_line(start)
}

// Frees a line, and takes it out of the totals.
inline fn Arena.free_line(edit self, block: Start, text_size: TextSize) {
  proved require @is_valid(), @layout.has_line(block, text_size)
  claim @is_valid() and @has_released(old self, block)

  @release(block)
  proof totals_fit(@layout)

  @add_to(text_bytes_at, -text_size)
  @add_to(line_count_at, -1)
  @forget_latest()
}

// Turns a line's block into free space, merged with any free neighbor.
fn Arena.release(edit self, block: Start) {
  proved require @is_whole(), @layout.lines[block] > 0
  claim @is_whole() and @has_released(old self, block) and @keeps_totals(old self)
  claim @layout.has_grown(old @layout, -1, -(old @layout).texts[block])

  proof look_around(@layout, block)
  size = @block_size(block)
  start: Start = block - @free_size_before(block)
  end: End = block + size + @free_size_after(block + size)
  was_at_front = @vacate(start, block, block + size, end)
  spec vacated = self
  @make_free(start, end, was_at_front)
  proof refilling(old self, vacated, self, start, start, end, was_at_front)
  proof requeuing(old @queues.all, vacated, start, start, end)
  proof totals_fit(@layout)
  @add_to(free_bytes_at, size)
  @unindex_line(block, end)
}

// Puts a line's tags at the start of a run of space that's not in the queue, and frees what's left
// if that's enough for a block. What's left isn't merged, so no free block may follow it. Returns
// the size of the line's block.
inline fn Arena.make_line(
  edit self,
  start: Start,
  end: End,
  text_size: TextSize,
  at_front: Bool,
) -> Int {
  spec all = old @queues.all
  spec least = least_block_size(text_size)
  proved require @is_sound(),
    is_block(start, end),
    @layout.is_covered_except(start, end),
    text_size + 4 <= end - start
  proved require end - start == block_size_for(text_size) or not @layout.is_free(end)

  // There's one more line, and the others are as they were.
  claim @is_sound() and @keeps_lines(old self, 0, start)
  claim @layout.has_line(start, text_size) and @layout.lines[start] == result

  // The caller has to bring the totals up to date with these.
  claim @layout.has_grown(old @layout, 1, text_size)
  claim @layout.free_bytes() == (old @layout).free_bytes() + end - start - result

  // The line and any remainder fill the run, and the remainder joins the queue. From these, a
  // caller knows where the next search starts.
  claim every at in 0..capacity {
    @layout.owners[at]
      == if not start <= at < end {
        (old @layout).owners[at]
      } else if at < start + result {
        start
      } else {
        start + result
      }
  }

  claim identical(
    @queues.all,
    if start + result < end {
      all.with_block(start + result, all.place_for(at_front))
    } else {
      all
    },
  )

  // Exactly what's freed, so that a split can tell beforehand whether its rest will find room.
  claim result == if end - start - least >= min_block_size { least } else { end - start }
  claim every gap in 0..capacity {
    @layout.gaps[gap]
      == if gap == start + result and gap < end { end - gap } else { (old @layout).gaps[gap] }
  }

  // Only tags, links and padding are written. That leaves the heap's own fields, any text that this
  // line already has, and the rest of a split line that's lying in free space.
  claim every at in large_size_at..capacity {
    @bytes[at] == (old @bytes)[at]
      or (old @layout).is_gap_edge(at)
      or start <= at < start + 2
      or start + 2 + text_size <= at < min(start + least + large_blocks + links_size, end)
      or end - 2 <= at < end
  }

  var size = block_size_for(text_size)
  if end - start - size >= min_block_size {
    @make_free(start + size, end, at_front)
  } else {
    size = end - start
  }

  @tag_line(start, size, text_size)
  size
}

inline fn Arena.tag_line(edit self, block: Start, block_size: BlockSize, text_size: TextSize) {
  spec end = block + block_size
  proved require @is_sound(),
    is_block(block, end),
    @layout.is_vacant(block, end),
    suits(block_size, text_size)
  claim @is_sound() and identical(@layout, (old @layout).with_line(block, end, text_size))
  claim @layout.has_grown(old @layout, 1, text_size)
    and @layout.free_bytes() == (old @layout).free_bytes()
  claim every at in 0..capacity {
    block <= at < block + 2 or block + 2 + text_size <= at < end or @bytes[at] == (old @bytes)[at]
  }

  spec before = self
  padding = block_size - 2 * tag_size - text_size
  is_padded = padding > 0

  // With no padding, the count goes where the tag is about to, which saves a branch.
  @bytes[block + block_size - tag_size - Int(is_padded)] = u8(padding)
  @set_tags(block, block_size, Tag.used(block_size, is_padded))
  proof {
    writing_unstructured_bytes(before, @bytes)
    tagging_a_line(self, block, end, text_size)
  }

  @layout = proof_only(@layout.with_line(block, end, text_size))
}

inline fn Arena.make_free(edit self, start: Start, end: End, at_front: Bool) {
  spec all = old @queues.all
  proved require @is_sound(), @layout.can_be_gap(start, end)
  claim @is_sound() and identical(@layout, (old @layout).with_gap(start, end))
  claim identical(@queues.all, all.with_block(start, all.place_for(at_front)))
  claim @layout.has_grown(old @layout, 0, 0)
    and @layout.free_bytes() == (old @layout).free_bytes() + end - start
  claim @layout.differ_in_gaps(old @bytes, @bytes, large_size_at)

  spec before = self
  @set_tags(start, end - start, Tag.free(end - start))
  proof {
    writing_unstructured_bytes(before, @bytes)
    adding_a_gap(@layout, start, end)
  }

  @enqueue(start, end - start, at_front)
}

// Every line has some block before it, since the heap's own comes first.
inline fn Arena.free_size_before(self, block: Start) -> Int {
  proved require @is_whole(), @layout.lines[block] > 0
  claim block - result == @layout.start_of_room(block)

  proof read_tag_before(self, block)
  @tag(block - tag_size).free_size()
}

inline fn Arena.free_size_after(self, end: End) -> Int {
  proved require @is_intact(), end == capacity or @layout.size(end) > 0
  claim result == @layout.gap_at(end)

  if end == capacity { 0 } else { @tag(end).free_size() }
}

// Gives up a line's block. Takes the free blocks at start..block and block_end..end out of the
// queue, where they aren't empty, and returns whether one was at its front.
inline fn Arena.vacate(edit self, start: Start, block: Start, block_end: End, end: End) -> Bool {
  proved require @is_whole(), @layout.lines[block] > 0, block_end == block + @layout.lines[block]
  proved require start == block or start == @layout.start_of_room(block)
  proved require end == block_end or end == @layout.end_of_room(block)
  claim @is_sound() and @layout.has_cleared(old @layout, start, end)
  claim @layout.has_grown(old @layout, -1, -(old @layout).texts[block])
  claim @layout.free_bytes() == (old @layout).free_bytes() - (block - start) - (end - block_end)
  claim (old @layout).differ_in_gaps(old @bytes, @bytes, large_size_at)
  claim @queues.all.keeps_front_outside(old @queues.all, start, end, result)
  claim result == (old @queues.all).has_front_in(start, end)
  claim @queues.all.keeps_order_outside(old @queues.all, start, end)
  claim if start == block and end == block_end { identical(@queues.all, old @queues.all) }

  proof look_around(@layout, block)
  proof if start < block {
    look_at(@layout, start)
    removing_a_gap(@layout, start)
  }

  proof if block_end < end { look_at(@layout, block_end) }
  was_before = start < block and @dequeue(start, block - start)
  proof if block_end < end { removing_a_gap(@layout, block_end) }
  was_after = block_end < end and @dequeue(block_end, end - block_end)
  proof dropping_a_line(self, block)
  @layout = proof_only(@layout.without_line(block))
  was_before | was_after
}

inline fn Arena.text_at(self, block: End, size: TextSize) -> edit [u8] {
  @bytes[block + tag_size..end_of_text(block, size)]
}

// This guard's proof needs the claims, which a function that lends a place can't use. It mustn't be
// `inline`, or a program that calls `text` would have to prove it again, and couldn't be released.
fn end_of_text(block: End, size: TextSize) -> End {
  proved require block + tag_size + size <= capacity

  block + tag_size + size
}

inline fn Arena.block_size(self, block: Int) -> Int {
  proved require @is_intact(), 0 <= block < capacity, @layout.size(block) > 0
  claim result == @layout.size(block) and is_block(block, block + result)

  @tag(block).size()
}

inline fn Arena.text_size(self, block: Start) -> TextSize {
  proved require @is_intact(), @layout.lines[block] > 0
  claim @layout.has_line(block, result)

  found = @tag(block)
  padding = Int(@bytes[block + found.size() - tag_size - 1]) * Int(found.is_padded())
  found.size() - 2 * tag_size - padding
}

inline fn Arena.tag(self, at: Int) -> Tag {
  proved require 0 <= at <= capacity - tag_size
  claim Int(result.bits) == word_at(@bytes, at)

  Tag.from_bits(@bytes.load_le16(at))
}

inline fn Arena.set_tags(edit self, block: Start, size: BlockSize, both: Tag) {
  proved require block + size <= capacity
  claim has_tags(@bytes, block, size, Int(both.bits) - size)
  claim every at in 0..capacity {
    block <= at < block + 2
      or block + size - 2 <= at < block + size
      or @bytes[at] == (old @bytes)[at]
  }

  @bytes.store_le16(block, both.bits)
  @bytes.store_le16(block + size - tag_size, both.bits)
}

// The links and totals are two bytes each.
inline fn Arena.word(self, at: Int) -> Int {
  proved require 0 <= at <= capacity - 2
  claim result == word_at(@bytes, at)

  Int(@bytes.load_le16(at))
}

inline fn Arena.set_word(edit self, at: Int, value: Int) {
  proved require 0 <= at <= capacity - 2, 0 <= value < capacity
  claim word_at(@bytes, at) == value and differ_within(old @bytes, @bytes, at, at + 2)

  @bytes.store_le16(at, u16(value))
}

// Sets one of the heap's own fields.
inline fn Arena.set_field(edit self, at: Int, value: Int) {
  proved require @is_intact(), large_size_at <= at < latest_at, 0 <= value < capacity
  claim @is_intact()
    and word_at(@bytes, at) == value
    and differ_within(old @bytes, @bytes, at, at + 2)

  spec before = self
  @set_word(at, value)
  proof writing_unstructured_bytes(before, @bytes)
}

inline fn Arena.add_to(edit self, at: Int, change: Int) {
  spec total = word_at(old @bytes, at) + change
  proved require @is_sound(), searches_left_at <= at < latest_at, 0 <= total < capacity
  claim @is_sound()
    and word_at(@bytes, at) == total
    and differ_within(old @bytes, @bytes, at, at + 2)

  @set_field(at, @word(at) + change)
}
