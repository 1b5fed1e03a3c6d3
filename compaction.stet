// Closes up the lines that an editor lists. The others stay put, and cut the array into stretches,
// which are compacted one at a time from the lowest:
//
//     before:           | unlisted | free | A | free | B | C | free | unlisted |
//     after:            | unlisted | A | B | C |        free        | unlisted |
//     or if B is named: | unlisted | A | B |        free        | C | unlisted |

part of lineheap

// Where each listed line is now, by where it was when the compaction began. Any other line has a 0.
// With this the list needn't be sorted or searched. No two blocks start within min_block_size of
// each other, so each has a slot of its own.
type Moves { slots: [u16; max_blocks] }

fn Moves.of(self, block: Int) -> Int { Int(@slots[block / min_block_size]) }

fn Moves.set(edit self, block: Start, now: Start) { @slots[block / min_block_size] = u16(now) }

// The listed lines before `split` pack against the start of their stretch, and the rest against the
// end.
fn Arena.compact(edit self, edit moves: Moves, split: End) {
  var at: End = own_block_size
  for _ in 0..max_blocks {
    at = @compact_stretch(edit moves, at, split)
    if at == capacity { break }
    at += @block_size(at)
  }

  @rebuild_index()
  @forget_latest()
}

// Returns where the stretch ends. Its free block goes to the back of the queue even if no line
// moves, so the last stretch leaves the queue in address order.
fn Arena.compact_stretch(edit self, edit moves: Moves, start: End, split: End) -> End {
  (end, spare) = @measure_stretch(moves, start)

  // So few bytes can't be a free block, and have to stay with their line.
  if spare < min_block_size { return end }

  middle = split.clamp(start, end)
  low = @pack_down(edit moves, start, middle)
  high = @pack_up(edit moves, middle, end)
  @make_free(low, high, false)
  @add_to(free_bytes_at, spare)
  end
}

// Returns where a stretch ends, and how many of its bytes its lines don't need.
fn Arena.measure_stretch(self, moves: Moves, start: End) -> (End, Int) {
  var at = start, spare = 0
  for _ in 0..max_blocks {
    if at == capacity { break }
    found = @tag(at)
    if not found.is_free() and moves.of(at) == 0 { break }
    spare += found.size() - (if found.is_free() { 0 } else { block_size_for(@text_size(at)) })
    at += found.size()
  }

  (at, spare)
}

// Packs the lines in start..end against the start, and returns where they end. The bytes after them
// are left in no block.
fn Arena.pack_down(edit self, edit moves: Moves, start: End, end: End) -> End {
  var at = start, low = start
  for _ in 0..max_blocks {
    if at == end { break }
    found = @tag(at)
    if found.is_free() {
      @take_gap(at, found.size())
    } else {
      text_size = @text_size(at)
      @move_line(edit moves, at, low, text_size)
      low += block_size_for(text_size)
    }

    at += found.size()
  }

  low
}

// Packs them against the end, and returns where they start. It goes backward, so that no line lands
// on one that has yet to move.
fn Arena.pack_up(edit self, edit moves: Moves, start: End, end: End) -> End {
  var at = end, high = end
  for _ in 0..max_blocks {
    if at == start { break }
    found = @tag(at - tag_size)
    at -= found.size()
    if found.is_free() {
      @take_gap(at, found.size())
    } else {
      text_size = @text_size(at)
      high -= block_size_for(text_size)
      @move_line(edit moves, at, high, text_size)
    }
  }

  high
}

// Takes a free block out of the queue, so that lines can be moved over it.
fn Arena.take_gap(edit self, block: Start, size: Int) {
  _ = @dequeue(block, size)
  @add_to(free_bytes_at, -size)
}

// Puts a line in the smallest block for its text, which may overlap its old one.
fn Arena.move_line(edit self, edit moves: Moves, block: Start, to: Start, text_size: TextSize) {
  @bytes.copy_items(block + tag_size, to + tag_size, text_size)
  @tag_line(to, block_size_for(text_size), text_size)
  moves.set(block, to)
}
