// Tells a line's offset from any other number. Tags alone can't, since a line's text may look like
// a pair of them, and freeing such a "block" would wreck its neighbors.
//
// For each page of the array, one byte says where the first line that starts in that page is. From
// there the tags can be trusted, and any other line of the page is a few blocks away.
//
// An editor mostly comes back to the line that it changed last. So the heap keeps that line's
// offset and size, and needs no walk for it.

part of lineheap

// With smaller pages, the index would leave no room for the rest of the heap's own block.
const page_size = 288
const page_count = (capacity + page_size - 1) / page_size

// No line starts in this page. It's larger than any real entry, which counts in steps of four
// bytes.
const no_line: u8 = 255

// Few pages have more blocks than this before their last line.
const usual_steps = 6

inline fn Arena.has(self, line: Offset) -> Bool {
  proved require @is_whole()
  claim result == (@layout.lines[Int(line)] > 0)

  block = Int(line)
  first = block - block % page_size + Int(@bytes[index_entry(block)]) * alignment
  if first > block or block > capacity - min_block_size { return false }

  // The processor can't guess how long a walk is, and a wrong guess costs more than a few extra
  // steps. So these have no branch, and stay put once they've arrived.
  var near: Start = first
  for _ in 0..usual_steps {
    // The walk only stands where a block starts, so it never takes text for a tag.
    invariant near <= block and @layout.size(near) > 0

    proof step_over(@layout, near)
    next = near + @block_size(near)
    near = if next <= block { next } else { near }
  }

  var at: Int = near
  for passed in 0..max_blocks {
    invariant passed * min_block_size <= at <= capacity
      and if at <= block { @layout.size(at) > 0 } else { @layout.lines[block] == 0 }

    if at >= block { break }
    proof step_over(@layout, at)
    at += @block_size(at)
  }

  proof if at == block { read_tags(self, block) }
  at == block and not @tag(block).is_free()
}

// Returns the size of a line's text. Every offset from a caller comes through here.
inline fn Arena.checked_size(self, line: Offset) -> TextSize {
  proved require @is_valid()
  claim @layout.has_line(Int(line), result)
  claim before stop_at_bad_offset { @layout.lines[Int(line)] == 0 }

  // The high halves cancel only if this is the latest line.
  size = @bytes.load_le32(latest_at) ^ (u32(line) << 16)
  if size <= max_line_size { Int(size) } else { @look_up_size(line) }
}

// As a `require`, this test would be a loop that no caller could prove away, and each of them would
// get a warning.
fn Arena.look_up_size(self, line: Offset) -> TextSize {
  proved require @is_whole()
  claim @layout.has_line(Int(line), result)
  claim before stop_at_bad_offset { @layout.lines[Int(line)] == 0 }

  if not @has(line) { stop_at_bad_offset() }
  @text_size(Int(line))
}

fn stop_at_bad_offset() -> never {
  panic("no line starts at this offset: it may have been freed or moved")
}

fn Arena.set_latest(edit self, block: Start, text_size: u16) {
  proved require @is_intact()
  claim @is_intact() and differ_within(old @bytes, @bytes, latest_at, latest_at + 4)
  claim word_at(@bytes, latest_at) == text_size and word_at(@bytes, latest_at + 2) == block

  @bytes.store_le32(latest_at, (u32(block) << 16) | u32(text_size))
}

// No line is this long, so no offset matches.
fn Arena.forget_latest(edit self) {
  proved require @is_intact()
  claim @is_intact() and differ_within(old @bytes, @bytes, latest_at, latest_at + 4)
  claim word_at(@bytes, latest_at) > max_line_size

  @set_latest(0, u16(max_line_size + 1))
}

fn Arena.index_line(edit self, block: Start) {
  proved require @is_sound(), is_block(block, block + min_block_size)
  claim @has_reindexed(old self, block, true)

  spec before = self
  entry = index_entry(block)
  @bytes[entry] = min(@bytes[entry], place_in_page(block))
  proof writing_unstructured_bytes(before, @bytes)

  @indexed = proof_only(@indexed.with_item_at(block, true))
}

// next_line is where the line after this one starts, or the end of the array.
fn Arena.unindex_line(edit self, block: Start, next_line: End) {
  proved require @is_sound(),
    block < next_line,
    @indexed[block],
    next_line == capacity or @indexed[next_line]
  proved require every other in block + 1..next_line { not @indexed[other] }
  claim @has_reindexed(old self, block, false)

  spec before = self
  entry = index_entry(block)
  if @bytes[entry] == place_in_page(block) {
    @bytes[entry] = if next_line < capacity and index_entry(next_line) == entry {
      place_in_page(next_line)
    } else {
      no_line
    }
  }

  proof writing_unstructured_bytes(before, @bytes)

  @indexed = proof_only(@indexed.with_item_at(block, false))
}

// Makes the index anew, for when many lines have moved.
fn Arena.rebuild_index(edit self) {
  proved require @is_sound(), @layout.is_covered()
  claim @is_sound() and @indexes_its_lines()
  claim differ_within(old @bytes, @bytes, index_at, index_at + page_count)

  @bytes[index_at..index_at + page_count].fill(no_line)
  proof writing_unstructured_bytes(old self, @bytes)
  @indexed = proof_only(range_list(0, capacity).map(_ => false))

  var at: End = own_block_size
  for passed in 0..max_blocks {
    invariant passed * min_block_size < at and @layout.is_boundary(at)
    invariant every block in 0..capacity {
      @indexed[block] == (block < at and @layout.lines[block] > 0)
    }

    if at == capacity { break }
    proof {
      step_over(@layout, at)
      read_tags(self, at)
    }

    found = @tag(at)
    if not found.is_free() { @index_line(at) }
    at += found.size()
  }
}

fn index_entry(block: End) -> Int { index_at + block / page_size }

fn place_in_page(block: End) -> u8 { u8(block % page_size / alignment) }
