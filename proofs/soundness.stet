// What it means for the array to agree with the Layout and the Rings, and the writes that keep it
// so. Each of these conditions includes the one before it:
//
// - Intact: the tags, the links and the page index say what the layout, the rings and `indexed` do.
// - Sound: the rings have just the gaps that they should. Some bytes may be in no block.
// - Whole: every byte is in a block, just the lines are indexed, and the free bytes' total is
//   right.
// - Valid: the other totals and the latest line are right too. This holds between calls.

part of lineheap

spec data Queues { all: Ring, large: Ring }

spec fn Queues.ring(self, queue: Int) -> Ring {
  if queue == all_blocks { @all } else { @large }
}

spec fn Queues.with_ring(self, queue: Int, ring: Ring) -> Queues {
  if queue == all_blocks { Queues { ..self, all: ring } } else { Queues { ..self, large: ring } }
}

// Any two large blocks are in the same order in both queues.
spec fn Queues.are_in_step(self) -> Bool {
  every a in 0..capacity {
    every b in 0..capacity {
      if @large.has(a) and @large.has(b) {
        (@large.places[a] < @large.places[b]) == (@all.places[a] < @all.places[b])
      }
    }
  }
}

spec fn has_tags(bytes: [u8; capacity], block: Int, size: Int, state: Int) -> Bool {
  word_at(bytes, block) == size + state and word_at(bytes, block + size - 2) == size + state
}

// If a line has padding, its last byte says how much.
spec fn has_line_tags(bytes: [u8; capacity], block: Int, size: Int, text_size: Int) -> Bool {
  padding = size - 4 - text_size
  has_tags(bytes, block, size, if padding > 0 { 3 } else { 1 })
    and (padding == 0 or (0 <= block + size - 3 < capacity and bytes[block + size - 3] == padding))
}

spec fn Layout.is_tagged_at(self, bytes: [u8; capacity], block: Int) -> Bool {
  opaque

  require 0 <= block < capacity

  (@gaps[block] == 0 or has_tags(bytes, block, @gaps[block], 0))
    and (@lines[block] == 0 or has_line_tags(bytes, block, @lines[block], @texts[block]))
}

spec fn Layout.is_tagged(self, bytes: [u8; capacity]) -> Bool {
  opaque
  has_tags(bytes, head, own_block_size, 1)
    and every block in 0..capacity { @is_tagged_at(bytes, block) }
}

// Whether there's a gap here that has room for this queue's links.
spec fn Layout.can_link(self, queue: Int, block: Int) -> Bool {
  0 <= block < capacity and @gaps[block] >= queue + links_size + tag_size
}

spec fn Layout.has_ring(self, bytes: [u8; capacity], queue: Int, ring: Ring) -> Bool {
  ring.is_linked(bytes, queue) and every block in 0..capacity {
    if ring.has(block) { @can_link(queue, block) }
  }
}

spec fn Arena.is_intact(self) -> Bool {
  @layout.is_consistent()
    and @layout.is_tagged(@bytes)
    and @layout.has_ring(@bytes, all_blocks, @queues.all)
    and @layout.has_ring(@bytes, large_blocks, @queues.large)
    and @indexed.size == capacity
    and has_index(@bytes, @indexed)
}

spec fn Arena.large_size(self) -> Int { word_at(@bytes, large_size_at) }

spec fn Layout.is_all_queued(self, all: Ring) -> Bool {
  all.size == @gap_count() and every block in 0..capacity { all.has(block) == (@gaps[block] > 0) }
}

spec fn Layout.is_queued(self, queues: Queues, large_size: Int) -> Bool {
  opaque
  @is_all_queued(queues.all)
    and large_size >= min_large_size
    and queues.are_in_step()
    and every block in 0..capacity { queues.large.has(block) == (@gaps[block] >= large_size) }
}

// This gap is large enough, and none that's before it in the queue is.
spec fn Layout.is_first_fit(self, all: Ring, block: Int, size: Int) -> Bool {
  all.has(block) and @gaps[block] >= size and every gap in 0..capacity {
    if all.has_passed(gap, block) { @gaps[gap] < size }
  }
}

spec fn Arena.is_sound(self) -> Bool { @is_intact() and @layout.is_queued(@queues, @large_size()) }

spec fn Arena.is_whole(self) -> Bool {
  @is_sound()
    and @layout.is_covered()
    and @indexes_its_lines()
    and word_at(@bytes, free_bytes_at) == @layout.free_bytes()
}

spec fn Arena.indexes_its_lines(self) -> Bool {
  @indexed.size == capacity
    and every block in 0..capacity { @indexed[block] == (@layout.lines[block] > 0) }
}

spec fn Arena.is_valid(self) -> Bool {
  opaque
  @is_whole()
    and @has_good_latest()
    and word_at(@bytes, line_count_at) == @layout.line_count()
    and word_at(@bytes, text_bytes_at) == @layout.text_bytes()
}

// If a line is remembered, it's still there and still has that size.
spec fn Arena.has_good_latest(self) -> Bool {
  (text_size, block) = (word_at(@bytes, latest_at), word_at(@bytes, latest_at + 2))
  text_size > max_line_size or (@layout.lines[block] > 0 and @layout.texts[block] == text_size)
}

// Whether this byte is where the head or a gap has its links for this queue.
spec fn Layout.is_link(self, queue: Int, at: Int) -> Bool {
  require 0 <= at < capacity

  owner = @owners[at]
  owner + queue <= at < owner + queue + links_size and (owner == head or @can_link(queue, owner))
}

// Whether this byte is no part of a tag or a queue: it's one of the heap's own fields, or some
// line's text, or in no block.
spec fn Layout.is_unstructured(self, at: Int) -> Bool {
  require 0 <= at < capacity

  owner = @owners[at]
  if at < own_block_size {
    large_size_at <= at < own_block_size - tag_size
  } else {
    owner == 0 or (0 < owner < capacity and owner + 2 <= at < owner + 2 + @texts[owner])
  }
}

// Whether this byte is where a gap has a tag, or may have a link.
spec fn Layout.is_gap_edge(self, at: Int) -> Bool {
  require 0 <= at < capacity

  gap = @owners[at]
  @is_free(at) and not gap + large_blocks + links_size <= at < gap + @gaps[gap] - tag_size
}

// From this offset on, only the tags and links of this layout's gaps differ.
spec fn Layout.differ_in_gaps(
  self,
  before: [u8; capacity],
  after: [u8; capacity],
  from: Int,
) -> Bool {
  every at in 0..capacity { at < from or @is_gap_edge(at) or after[at] == before[at] }
}

spec fn differ_within(before: [u8; capacity], after: [u8; capacity], from: Int, to: Int) -> Bool {
  every at in 0..capacity { from <= at < to or after[at] == before[at] }
}

// One queue has become this ring, and nothing else has changed.
spec fn Arena.has_relinked(self, before: Arena, queue: Int, ring: Ring) -> Bool {
  @is_intact()
    and identical(@queues, before.queues.with_ring(queue, ring))
    and @layout.differ_in_gaps(before.bytes, @bytes, large_size_at)
}

// The index now counts this block, or no longer does, and nothing else has changed.
spec fn Arena.has_reindexed(self, before: Arena, block: Int, is_indexed: Bool) -> Bool {
  @is_sound()
    and 0 <= block < before.indexed.size
    and identical(@indexed, before.indexed.with_item_at(block, is_indexed))
    and differ_within(before.bytes, @bytes, index_at, index_at + page_count)
}

// What's known of the block that starts here, and of the bytes at its ends.
proof fn look_at(layout: Layout, block: Int) {
  require layout.is_consistent(), 0 <= block < capacity, layout.size(block) > 0
  claim is_block(block, block + layout.size(block))
  claim if layout.lines[block] == 0 {
    layout.texts[block] == 0
  } else {
    layout.gaps[block] == 0 and suits(layout.lines[block], layout.texts[block])
  }

  claim every at in 0..capacity {
    (layout.owners[at] == block) == (block <= at < block + layout.size(block))
  }
}

// No block starts inside this one, and the next starts where it ends.
proof fn step_over(layout: Layout, block: Int) {
  require layout.is_consistent(), layout.is_covered(), 0 <= block < capacity, layout.size(block) > 0

  spec end = block + layout.size(block)
  claim is_block(block, end) and (end == capacity or layout.size(end) > 0)
  claim every at in block + 1..end { layout.lines[at] == 0 and layout.gaps[at] == 0 }

  look_at(layout, block)
}

proof fn writing_unstructured_bytes(before: Arena, after: [u8; capacity]) {
  require before.is_intact()
  require every at in 0..capacity {
    after[at] == before.bytes[at] or before.layout.is_unstructured(at)
  }

  spec keeps_index = every at in index_at..index_at + page_count { after[at] == before.bytes[at] }
  claim before.layout.is_tagged(after)
  claim before.queues.all.is_linked(after, all_blocks)
  claim before.queues.large.is_linked(after, large_blocks)
  claim if keeps_index { has_index(after, before.indexed) }
}

// Writing one queue's links disturbs nothing else.
proof fn writing_links(before: Arena, after: [u8; capacity], queue: Int) {
  require before.is_intact(), queue == all_blocks or queue == large_blocks
  require every at in 0..capacity {
    after[at] == before.bytes[at] or before.layout.is_link(queue, at)
  }

  spec other = if queue == all_blocks { large_blocks } else { all_blocks }
  claim before.layout.is_tagged(after)
  claim before.queues.ring(other).is_linked(after, other) and has_index(after, before.indexed)
  claim before.layout.differ_in_gaps(before.bytes, after, large_size_at)

  layout = before.layout
  prove every block in 0..capacity { layout.is_tagged_at(after, block) } by {
    prove layout.is_tagged_at(before.bytes, block)
    if layout.size(block) > 0 { look_at(layout, block) }
  }

  keeping_links(before.queues.ring(other), before.bytes, after, other)
  keeping_index(before.bytes, after, before.indexed)
}

proof fn read_tags(arena: Arena, block: Int) {
  require arena.is_intact(), 0 <= block < capacity, arena.layout.size(block) > 0

  spec layout = arena.layout
  claim is_block(block, block + layout.size(block))
  claim if layout.lines[block] == 0 {
    has_tags(arena.bytes, block, layout.gaps[block], 0)
  } else {
    layout.gaps[block] == 0
      and suits(layout.lines[block], layout.texts[block])
      and has_line_tags(arena.bytes, block, layout.lines[block], layout.texts[block])
  }
}

// The heap's own block comes first, and another starts where it ends.
proof fn read_own_tags(arena: Arena) {
  require arena.is_valid()
  claim has_tags(arena.bytes, head, own_block_size, 1) and arena.layout.size(own_block_size) > 0
}

// Vacant bytes that have a gap's tags can be taken for one.
proof fn tagging_a_gap(arena: Arena, start: Int, end: Int) {
  require arena.is_intact(),
    arena.layout.can_be_gap(start, end),
    has_tags(arena.bytes, start, end - start, 0)

  spec layout = arena.layout.with_gap(start, end)
  claim Arena { ..arena, layout }.is_intact()
  claim not arena.queues.all.has(start) and not arena.queues.large.has(start)

  adding_a_gap(arena.layout, start, end)
  prove every block in 0..capacity { layout.is_tagged_at(arena.bytes, block) }
}

proof fn dropping_a_gap(arena: Arena, gap: Int) {
  require arena.is_intact(), 0 <= gap < capacity, arena.layout.gaps[gap] > 0
  require not arena.queues.all.has(gap), not arena.queues.large.has(gap)

  spec layout = arena.layout.without_gap(gap)
  claim Arena { ..arena, layout }.is_intact()
}

// The three ways in which both queues change together keep them in step.

proof fn queuing_a_gap(before: Arena, after: Queues, start: Int, end: Int, at_front: Bool) {
  spec all = before.queues.all
  spec large = before.queues.large

  require before.is_sound(), before.layout.can_be_gap(start, end)
  require identical(after.all, all.with_block(start, all.place_for(at_front)))
  require identical(
    after.large,
    if end - start >= before.large_size() {
      large.with_block(start, large.place_for(at_front))
    } else {
      large
    },
  )

  claim before.layout.with_gap(start, end).is_queued(after, before.large_size())

  adding_a_gap(before.layout, start, end)
  prove all.is_ordered() and large.is_ordered()
  prove after.are_in_step()
}

proof fn unqueuing_a_gap(before: Arena, after: Queues, gap: Int) {
  spec all = before.queues.all
  spec large = before.queues.large

  require before.is_sound(), all.has(gap), identical(after.all, all.without(gap))
  require identical(after.large, if large.has(gap) { large.without(gap) } else { large })

  claim before.layout.without_gap(gap).is_queued(after, before.large_size())
}

proof fn turning_queues(before: Arena, after: Queues, gap: Int) {
  spec all = before.queues.all
  spec large = before.queues.large

  require before.is_sound(), all.has(gap), identical(after.all, all.turned_to(gap))
  require (large.has(gap) and identical(after.large, large.turned_to(gap)))
    or (identical(after.large, large) and every other in 0..capacity {
      if large.has(other) { not all.has_passed(other, gap) }
    })

  claim before.layout.is_queued(after, before.large_size())
}
