// The free blocks, linked in a queue through their own bytes, so that a search never steps over a
// line. A search starts at the front, and sends the blocks that it passes to the back.
//
// Most free blocks are scraps that hardly any line fits. So the largest few are also in a second
// queue, in the same order, and a search for a long line looks only at those. Which blocks count as
// large changes how long a search takes, but never what it finds.
//
//     a free block:  | tag | next | previous | next large | previous large | ... | tag |
//
// Each queue is a ring. The heap's own block has the same links, and stands between back and front.

part of lineheap

// A queue is known by where a block has its links for it.
type Queue = Int where it == all_blocks or it == large_blocks

const all_blocks = tag_size
const large_blocks = all_blocks + links_size
const links_size = 4
const head = 0

// The smallest block that has room for both pairs of links.
const min_large_size = min_block_size + links_size

// One free block in this many is meant to be large.
const blocks_per_large = 24

// There can't be many blocks of this size, so there's no need to tell larger ones apart.
const max_large_size = 512

// Item n is how many free blocks have n * alignment bytes.
type Counts = [Count; max_large_size / alignment + 1]
type Count = Int where 0 <= it <= capacity

// A large size that no block reaches, for when there are too few to be worth a second queue.
const none_are_large = capacity - 1

// As the blocks change, the large ones are chosen again. That takes two walks of the queue, so it
// waits for this many searches, and two more for each block.
const min_searches_per_choice = 256

// Sends blocks to the back until one that's large enough is at the front. If there's none, nothing
// changes.
inline fn Arena.search(edit self, block_size: Int) -> Start? {
  spec all = old @queues.all
  proved require @is_sound(), block_size > 0
  claim if result is some(block) {
    @is_sound()
      and @layout.is_first_fit(all, block, block_size)
      and identical(@queues.all, all.turned_to(block))
      and @layout.differ_in_gaps(old @bytes, @bytes, line_count_at)
  } else {
    identical(self, old self) and @layout.has_gaps_below(block_size)
  }

  is_large = block_size >= @word(large_size_at)
  block = try @first_fit(block_size)

  // A search for a small block can't have passed a large one.
  spec before = self
  @turn_to(all_blocks, block)
  if is_large { @turn_to(large_blocks, block) }
  proof turning_queues(before, @queues, block)
  prove @is_sound()

  if @word(searches_left_at) == 0 { @choose_large_blocks() } else { @add_to(searches_left_at, -1) }
  block
}

// The block that a search would find.
inline fn Arena.first_fit(self, block_size: Int) -> Start? {
  spec all = @queues.all
  proved require @is_sound(), block_size > 0
  claim if result is some(block) {
    @layout.is_first_fit(all, block, block_size)
  } else {
    @layout.has_gaps_below(block_size)
  }

  queue: Queue = if block_size >= @word(large_size_at) { large_blocks } else { all_blocks }
  spec ring = @queues.ring(queue)
  proof {
    follow_links(ring, @bytes, queue, head)
    totals_fit(@layout)
  }

  var block = @next(queue, head)
  for passed in 0..max_blocks {
    invariant ring.places[block] >= 0 and passed <= all.count_before(block)
    invariant every gap in 0..capacity {
      if ring.has_passed(gap, block) { @layout.gaps[gap] < block_size }
    }

    if block == head or @block_size(block) >= block_size { break }
    proof follow_links(ring, @bytes, queue, block)
    block = @next(queue, block)
  }

  if block == head { none } else { block }
}

// The size of the largest free block.
fn Arena.largest_free(self) -> Int? {
  proved require @is_sound()
  claim @layout.has_gaps_below((result else 0) + 1)
  claim if result is some(size) { size >= min_block_size and @layout.gaps.has(size) }

  queue: Queue = if @next(large_blocks, head) == head { all_blocks } else { large_blocks }
  spec ring = @queues.ring(queue)
  proof {
    follow_links(ring, @bytes, queue, head)
    totals_fit(@layout)
  }

  var block = @next(queue, head), largest = 0
  spec var best = head
  for passed in 0..max_blocks {
    invariant ring.places[block] >= 0 and passed <= @queues.all.count_before(block)
    invariant 0 <= best < capacity
      and (largest == 0 or (ring.has(best) and @layout.gaps[best] == largest))
    invariant every gap in 0..capacity {
      if ring.has_passed(gap, block) { @layout.gaps[gap] <= largest }
    }

    if block == head { break }
    proof follow_links(ring, @bytes, queue, block)
    spec best = if @layout.gaps[block] > largest { block } else { best }
    largest = max(largest, @block_size(block))
    block = @next(queue, block)
  }

  if largest == 0 { none } else { largest }
}

// Adds a free block at the front, or else at the back.
inline fn Arena.enqueue(edit self, block: Start, size: Int, at_front: Bool) {
  spec all = old @queues.all
  proved require @is_sound(),
    @layout.can_be_gap(block, block + size),
    has_tags(@bytes, block, size, 0)
  claim @is_sound() and identical(@layout, (old @layout).with_gap(block, block + size))
  claim identical(@queues.all, all.with_block(block, all.place_for(at_front)))
  claim @layout.differ_in_gaps(old @bytes, @bytes, large_size_at)

  spec before = self
  proof tagging_a_gap(self, block, block + size)
  @layout = proof_only(@layout.with_gap(block, block + size))
  @link(all_blocks, block, at_front)
  if size >= @word(large_size_at) { @link(large_blocks, block, at_front) }
  proof queuing_a_gap(before, @queues, block, block + size, at_front)
}

// Takes a free block out, and returns whether it was at the front.
inline fn Arena.dequeue(edit self, block: Start, size: Int) -> Bool {
  proved require @is_sound(), @layout.gaps[block] == size, size > 0
  claim @is_sound() and identical(@layout, (old @layout).without_gap(block))
  claim identical(@queues.all, (old @queues.all).without(block))
  claim result == ((old @queues.all).places[block] == 1)
  claim (old @layout).differ_in_gaps(old @bytes, @bytes, large_size_at)

  spec before = self
  if size >= @word(large_size_at) { _ = @unlink(large_blocks, block) }
  was_at_front = @unlink(all_blocks, block)
  proof {
    unqueuing_a_gap(before, @queues, block)
    dropping_a_gap(self, block)
  }

  @layout = proof_only(@layout.without_gap(block))
  was_at_front
}

// Sets the size from which a block is large, and makes their queue anew.
fn Arena.choose_large_blocks(edit self) {
  spec all = old @queues.all
  proved require @is_intact(), @layout.is_all_queued(all)
  claim @is_sound() and identical(@queues.all, all)
  claim @layout.differ_in_gaps(old @bytes, @bytes, line_count_at)

  proof follow_links(all, @bytes, all_blocks, head)

  var counts: Counts = [0; max_large_size / alignment + 1], block = @next(all_blocks, head)
  for passed in 0..max_blocks {
    // Each block before this one has been counted once.
    invariant all.places[block] >= 0 and passed == all.count_before(block)
    invariant counts.sum() == passed

    if block == head { break }
    proof follow_links(all, @bytes, all_blocks, block)
    counts[min(@block_size(block), max_large_size) / alignment] += 1
    block = @next(all_blocks, block)
  }

  large_size = large_size_for(counts)
  @set_field(large_size_at, large_size)
  @set_field(searches_left_at, min_searches_per_choice + 2 * counts.sum())
  @queue_large_blocks(large_size)
}

fn Arena.queue_large_blocks(edit self, large_size: Int) {
  spec all = old @queues.all
  proved require @is_intact(), @layout.is_all_queued(all)
  proved require large_size == @large_size(), large_size >= min_large_size
  claim @is_sound() and identical(@queues.all, all)
  claim @layout.differ_in_gaps(old @bytes, @bytes, large_size_at)

  spec before = self
  @join(large_blocks, head, head)
  @queues = proof_only(Queues { all, large: Ring.empty() })
  proof {
    writing_links(before, @bytes, large_blocks)
    follow_links(all, @bytes, all_blocks, head)
    totals_fit(@layout)
  }

  prove Ring.empty().is_linked(@bytes, large_blocks)

  var block = @next(all_blocks, head)
  for passed in 0..max_blocks {
    invariant all.places[block] >= 0 and passed == all.count_before(block)
    invariant @is_intact() and identical(@queues.all, all)
    invariant @layout.differ_in_gaps(old @bytes, @bytes, large_size_at) and @queues.are_in_step()
    invariant every gap in 0..capacity {
      @queues.large.has(gap) == (all.has_passed(gap, block) and @layout.gaps[gap] >= large_size)
    }

    if block == head { break }
    proof follow_links(@queues.large, @bytes, large_blocks, head)
    if @block_size(block) >= large_size { @link(large_blocks, block, false) }
    proof follow_links(all, @bytes, all_blocks, block)
    block = @next(all_blocks, block)
  }
}

// Takes in smaller and smaller blocks, until there would be too many.
fn large_size_for(counts: Counts) -> Int {
  claim min_large_size <= result < capacity

  var wanted = counts.sum() / blocks_per_large, size = max_large_size
  if wanted == 0 { return none_are_large }

  while size > min_large_size {
    invariant min_large_size <= size <= max_large_size and size % alignment == 0

    wanted -= counts[size / alignment]
    if wanted < counts[size / alignment - 1] { break }
    size -= alignment
  }

  size
}

// Moves the head to just before a block, which puts that block at the front.
inline fn Arena.turn_to(edit self, queue: Queue, block: Start) {
  spec ring = (old @queues).ring(queue)
  proved require @is_intact(), ring.has(block)
  claim @has_relinked(old self, queue, ring.turned_to(block))

  proof {
    follow_links(ring, @bytes, queue, head)
    follow_links(ring, @bytes, queue, block)
  }

  @join(queue, @previous(queue, head), @next(queue, head))
  @join(queue, @previous(queue, block), head)
  @join(queue, head, block)
  @queues = proof_only(@queues.with_ring(queue, ring.turned_to(block)))
  proof {
    turning(ring, old @bytes, @bytes, queue, block)
    writing_links(old self, @bytes, queue)
  }
}

inline fn Arena.link(edit self, queue: Queue, block: Start, at_front: Bool) {
  spec ring = (old @queues).ring(queue)
  spec longer = ring.with_block(block, ring.place_for(at_front))
  proved require @is_intact(), @layout.can_link(queue, block), not ring.has(block)
  claim @has_relinked(old self, queue, longer)

  proof {
    follow_links(ring, @bytes, queue, head)
    look_at(@layout, block)
  }

  (front, back) = (@next(queue, head), @previous(queue, head))
  previous = if at_front { head } else { back }
  next = if at_front { front } else { head }
  @join(queue, previous, block)
  @join(queue, block, next)
  @queues = proof_only(@queues.with_ring(queue, longer))
  proof {
    linking(ring, old @bytes, @bytes, queue, block, previous, next)
    writing_links(old self, @bytes, queue)
  }
}

inline fn Arena.unlink(edit self, queue: Queue, block: Start) -> Bool {
  spec ring = (old @queues).ring(queue)
  proved require @is_intact(), ring.has(block)
  claim @has_relinked(old self, queue, ring.without(block))
  claim result == (ring.places[block] == 1)

  proof follow_links(ring, @bytes, queue, block)
  previous = @previous(queue, block)
  @join(queue, previous, @next(queue, block))
  @queues = proof_only(@queues.with_ring(queue, ring.without(block)))
  proof {
    unlinking(ring, old @bytes, @bytes, queue, block)
    writing_links(old self, @bytes, queue)
  }

  previous == head
}

inline fn Arena.join(edit self, queue: Queue, first: Start, second: Start) {
  proved require first % 4 == 0,
    second % 4 == 0,
    max(first, second) + queue + links_size <= capacity
  claim every block in 0..capacity {
    if block % 4 == 0 {
      next_in(@bytes, queue, block)
          == (if block == first { second } else { next_in(old @bytes, queue, block) })
        and previous_in(@bytes, queue, block)
          == (if block == second { first } else { previous_in(old @bytes, queue, block) })
    }
  }

  claim every at in 0..capacity {
    @bytes[at] == (old @bytes)[at] or 0 <= at - first - queue < 2 or 2 <= at - second - queue < 4
  }

  @set_word(first + queue, second)
  @set_word(second + queue + 2, first)
}

inline fn Arena.next(self, queue: Queue, block: Start) -> Start {
  proved require next_in(@bytes, queue, block) <= capacity - min_block_size

  @word(block + queue)
}

inline fn Arena.previous(self, queue: Queue, block: Start) -> Start {
  proved require block + queue + links_size <= capacity,
    previous_in(@bytes, queue, block) <= capacity - min_block_size

  @word(block + queue + 2)
}
