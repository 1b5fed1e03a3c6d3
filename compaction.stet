// Closes up the lines that an editor lists. The others stay put, and cut the array into stretches,
// which are compacted one at a time from the lowest:
//
//     before:           | unlisted | free | A | free | B | C | free | unlisted |
//     after:            | unlisted | A | B | C |        free        | unlisted |
//     or if B is named: | unlisted | A | B |        free        | C | unlisted |

part of lineheap

// Where each listed line is now, by where it was when the compaction began. Any other line has a 0.
// With this the list needn't be sorted or searched. No two blocks start within min_block_size of
// each other, so each has a slot of its own. Only proofs read the other fields (proofs/moves.stet).
type Moves { slots: [u16; max_blocks], outset: ProofOnly<Outset>, origins: ProofOnly<Origins> }

fn Moves.of(self, block: Int) -> Int {
  proved require 0 <= block < capacity
  claim result == @slot(block)

  Int(@slots[block / min_block_size])
}

fn Moves.set(edit self, block: Start, now: Start) {
  claim @has_noted(old self, block, now)

  @slots[block / min_block_size] = u16(now)
  @origins = proof_only(Origins { of: @origins.of.with_item_at(now, block) })
}

// Gives each listed line a slot.
fn Arena.checked_moves(self, lines: [Offset]) -> Moves {
  proved require @is_valid()
  claim @layout.has_lines(lines) and @is_at_outset(result)
  claim identical(result.outset, Outset {
    layout: @layout,
    bytes: @bytes,
    listed: listed_in(lines),
  })

  claim before stop_at_bad_offset { not @layout.has_lines(lines) }

  var moves = Moves {
    slots: [0; max_blocks],
    outset: proof_only(Outset { layout: @layout, bytes: @bytes, listed: listed_in(lines) }),
    origins: proof_only(Origins { of: range_list(0, capacity) }),
  }

  for i, line in lines {
    invariant every j in 0..i {
      block = Int(lines[j])
      block == 0 or (@layout.lines[block] > 0 and moves.slot(block) == block)
    }

    invariant every slot in 0..max_blocks {
      block = Int(moves.slots[slot])
      block == 0
        or (block / min_block_size == slot
          and moves.outset.listed[block]
          and @layout.lines[block] > 0)
    }

    if line == 0 { continue }
    if not @has(line) { stop_at_bad_offset() }

    // This can't overwrite another line's slot.
    proof having_own_slots(@layout)
    moves.set(Int(line), Int(line))
  }

  moves
}

// The pivot is where the named line ends, or the array does if none is named.
fn Arena.checked_pivot(self, lines: [Offset], growing: Int?) -> End {
  proved require @is_valid(), @layout.has_lines(lines)
  claim is_good_place(lines, growing) and @layout.is_boundary(result)
  claim result == @layout.pivot_for(lines, growing)
  claim before stop_at_bad_place { not is_good_place(lines, growing) }

  place = growing else return capacity
  if not 0 <= place < lines.size or lines[place] == 0 { stop_at_bad_place() }

  block = Int(lines[place])
  proof step_over(@layout, block)
  block + @block_size(block)
}

fn stop_at_bad_place() -> never { panic("the list has no line at the place that's named") }

// No line starts in the first slot, so a 0 stays 0.
fn Moves.update(self, edit lines: [Offset]) {
  claim every i in 0..lines.size { Int(lines[i]) == @slot(Int((old lines)[i])) }

  for edit line in lines { line = Offset(u16(@of(Int(line)))) }
}

// The listed lines before the pivot pack against the start of their stretch, and the others against
// the end.
fn Arena.compact(edit self, edit moves: Moves, pivot: End) {
  proved require @is_at_outset(moves), @layout.is_boundary(pivot)
  claim @is_valid() and @is_compacted_below(moves, pivot, capacity)

  var at: End = own_block_size
  for passed in 0..max_blocks {
    invariant passed * min_block_size < at and moves.outset.starts_stretch(at)
    invariant @is_compacted_below(moves, pivot, at)

    at = @compact_stretch(edit moves, at, pivot)
    if at == capacity { break }
    proof passing_a_fixed_line(self, moves, pivot, at)
    at += @block_size(at)
  }

  spec packed = self
  @rebuild_index()
  @forget_latest()
  proof keeping_texts(moves, @layout, packed.bytes, @bytes)
}

// Returns where the stretch ends. Its free block goes to the back of the queue even if no line
// moves, so the last stretch leaves the queue in address order.
fn Arena.compact_stretch(edit self, edit moves: Moves, start: End, pivot: End) -> End {
  proved require @is_compacted_below(moves, pivot, start)
  proved require moves.outset.starts_stretch(start), moves.outset.layout.is_boundary(pivot)
  claim moves.outset.is_stretch(start, result) and @is_compacted_below(moves, pivot, result)

  (end, spare) = @measure_stretch(moves, start)

  // So few bytes can't be a free block, and have to stay with their line.
  if spare < min_block_size {
    proof leaving_a_stretch(self, moves, pivot, start, end)
    return end
  }

  proof look_at_wall(self, moves, start)
  spec first = @stage(moves)
  middle = pivot.clamp(start, end)
  low = @pack_down(edit moves, start, middle)
  spec between = @stage(moves)
  high = @pack_up(edit moves, middle, end)
  spec parted = self
  proof {
    parting(first, between, @stage(moves), pivot, start, low, high, end)
    having_room(moves.outset, start, end)
    filling_a_stretch(moves.outset, first, @stage(moves), pivot, start, low, high, end)
    queuing_a_stretch(old self, self, start, low, end)
  }

  @put_gap(proof_only(moves), low, high)
  end
}

// Returns where a stretch ends, and how many of its bytes its lines don't need.
fn Arena.measure_stretch(self, moves: Moves, start: End) -> (End, Int) {
  spec was = moves.outset.layout
  proved require @is_compacting(moves), moves.outset.starts_stretch(start)
  proved require @stage(moves).is_untouched(moves.outset, start, capacity)
  claim moves.outset.is_stretch(start, result.0) and result.1 == was.spare_in(start, result.0)
  claim result.1 >= 0 and result.1 % 4 == 0
  claim every block in start..result.0 { was.spare_at(block) <= result.1 }

  var at = start, spare = 0
  for passed in 0..max_blocks {
    invariant passed * min_block_size < at and moves.outset.is_movable(start, at)
    invariant spare == was.spare_in(start, at) and 0 <= spare <= at and spare % 4 == 0
    invariant every block in start..at { was.spare_at(block) <= spare }

    if at == capacity { break }
    proof {
      pass_block(was, at)
      read_tags(self, at)
      look_up_slot(self, moves, at)
    }

    found = @tag(at)
    if not found.is_free() and moves.of(at) == 0 { break }
    spare += found.size() - (if found.is_free() { 0 } else { block_size_for(@text_size(at)) })
    at += found.size()
  }

  (at, spare)
}

// Packs the lines in start..end against the start, and returns where they end. The bytes after them
// are left in no block.
fn Arena.pack_down(edit self, edit moves: Moves, start: End, end: End) -> End {
  spec was = (old moves).outset.layout
  spec first = (old self).stage(old moves)
  proved require @is_compacting(moves), moves.outset.is_movable(start, end)
  proved require first.is_untouched(moves.outset, start, end)
  claim @is_compacting(moves) and @stage(moves).has_packed(first, start, end, start, result)
  claim start <= result <= end and result % 4 == 0 and end - result == was.spare_in(start, end)
  claim @queues.all.keeps_order_outside(old @queues.all, start, end)

  var at = start, low = start
  for passed in 0..max_blocks {
    invariant passed * min_block_size < at <= end and was.is_boundary(at)
    invariant start <= low <= at and low % 4 == 0 and at - low == was.spare_in(start, at)
    invariant @is_compacting(moves) and @stage(moves).has_packed(first, start, at, start, low)
    invariant @queues.all.keeps_order_outside(old @queues.all, start, end)

    if at == end { break }
    spec before = @stage(moves)
    spec to = low
    proof {
      pass_block(was, at)
      reaching_down(moves.outset, first, before, start, at, low)
      read_tags(self, at)
    }

    found = @tag(at)
    if found.is_free() {
      @take_gap(proof_only(moves), at, found.size())
    } else {
      text_size = @text_size(at)
      @move_line(edit moves, at, low, text_size)
      low += block_size_for(text_size)
    }

    proof packing_down(first, before, @stage(moves), start, at, to)
    at += found.size()
  }

  low
}

// Packs them against the end, and returns where they start. It goes backward, so that no line lands
// on one that has yet to move.
fn Arena.pack_up(edit self, edit moves: Moves, start: End, end: End) -> End {
  spec was = (old moves).outset.layout
  spec first = (old self).stage(old moves)
  proved require @is_compacting(moves), moves.outset.is_movable(start, end)
  proved require first.is_untouched(moves.outset, start, end)
  claim @is_compacting(moves) and @stage(moves).has_packed(first, start, end, result, end)
  claim start <= result <= end and result % 4 == 0 and result - start == was.spare_in(start, end)
  claim @queues.all.keeps_order_outside(old @queues.all, start, end)

  var at = end, high = end
  for passed in 0..max_blocks {
    invariant start <= at <= capacity - passed * min_block_size and was.is_boundary(at)
    invariant at <= high <= end and high % 4 == 0 and high - at == was.spare_in(at, end)
    invariant @is_compacting(moves) and @stage(moves).has_packed(first, at, end, high, end)
    invariant @queues.all.keeps_order_outside(old @queues.all, start, end)

    if at == start { break }
    spec before = @stage(moves)
    spec block = was.owners[at - 1]
    spec from = high
    proof {
      look_back(was, at)
      pass_block(was, block)
      reaching_up(moves.outset, first, before, end, block, high)
      read_tags(self, block)
    }

    found = @tag(at - tag_size)
    at -= found.size()
    prove at == block
    if found.is_free() {
      @take_gap(proof_only(moves), at, found.size())
    } else {
      text_size = @text_size(at)
      high -= block_size_for(text_size)
      @move_line(edit moves, at, high, text_size)
    }

    proof packing_up(first, before, @stage(moves), end, at, from)
  }

  high
}

// Takes a free block out of the queue, so that lines can be moved over it.
fn Arena.take_gap(edit self, moves: ProofOnly<Moves>, block: Start, size: Int) {
  proved require @is_compacting(moves), @layout.gaps[block] == size, size > 0
  claim @is_compacting(moves) and identical(@layout, (old @layout).without_gap(block))
  claim identical(@queues.all, (old @queues.all).without(block))
  claim @queues.all.keeps_order_outside(old @queues.all, block, block + 1)

  proof removing_a_gap(@layout, block)
  _ = @dequeue(block, size)
  proof totals_fit(@layout)
  @add_to(free_bytes_at, -size)
  proof keeping_texts(moves, old @layout, old @bytes, @bytes)
}

// Frees the bytes that packing has left in no block.
fn Arena.put_gap(edit self, moves: ProofOnly<Moves>, start: Start, end: End) {
  spec all = old @queues.all
  proved require @is_compacting(moves), @layout.can_be_gap(start, end)
  claim @is_compacting(moves) and identical(@layout, (old @layout).with_gap(start, end))
  claim identical(@queues.all, all.with_block(start, all.place_for(false)))

  @make_free(start, end, false)
  proof totals_fit(@layout)
  @add_to(free_bytes_at, end - start)
  proof keeping_texts(moves, @layout, old @bytes, @bytes)
}

// Puts a line in the smallest block for its text, which may overlap its old one.
fn Arena.move_line(edit self, edit moves: Moves, block: Start, to: Start, text_size: TextSize) {
  proved require @is_compacting(moves),
    @layout.has_line(block, text_size),
    @layout.can_move(block, to)
  proved require moves.origins.of[block] == block, moves.outset.listed[block]
  claim @is_compacting(moves) and moves.has_noted(old moves, block, to)
  claim identical(@layout, (old @layout).with_line_moved(block, to))

  proof {
    look_at(@layout, block)
    dropping_a_line(self, block)
  }

  @layout = proof_only(@layout.without_line(block))
  spec vacated = self
  @bytes.copy_items(block + tag_size, to + tag_size, text_size)
  proof writing_unstructured_bytes(vacated, @bytes)
  @tag_line(to, block_size_for(text_size), text_size)
  moves.set(block, to)
  proof {
    tracking_a_move(old moves, moves, old @layout, block, to)
    carrying_text(old moves, moves, old self, @bytes, block, to)
  }
}
