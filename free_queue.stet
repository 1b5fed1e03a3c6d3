// The free blocks, linked in a queue through their own bytes, so that a search never steps over a
// line. A search starts at the front, and sends the blocks that it passes to the back.
//
// Most free blocks are scraps that hardly any line fits. So the largest few are also in a second
// queue, in the same order, and a search for a long line looks only at those. Which blocks count as
// large changes how long a search takes, but never what it finds.
//
//     a free block:  | tag | next | previous | next large | previous large | ... | tag |
//
// Each queue is a ring. The heap's own block has the same links, and stands between back and front.

part of lineheap

// A queue is known by where a block has its links for it.
type Queue = Int where it == all_blocks or it == large_blocks

const all_blocks = tag_size
const large_blocks = all_blocks + links_size
const links_size = 4
const head = 0

// The smallest block that has room for both pairs of links.
const min_large_size = min_block_size + links_size

// One free block in this many is meant to be large.
const blocks_per_large = 24

// There can't be many blocks of this size, so there's no need to tell larger ones apart.
const max_large_size = 512

// A large size that no block reaches, for when there are too few to be worth a second queue.
const none_are_large = capacity - 1

// As the blocks change, the large ones are chosen again. That takes two walks of the queue, so it
// waits for this many searches, and two more for each block.
const min_searches_per_choice = 256

// Sends blocks to the back until one that's large enough is at the front. If there's none, nothing
// changes.
inline fn Arena.search(edit self, block_size: Int) -> Start? {
  is_large = block_size >= @word(large_size_at)
  queue: Queue = if is_large { large_blocks } else { all_blocks }
  var block = @next(queue, head)
  while block != head and @tag(block).size() < block_size { block = @next(queue, block) }
  if block == head { return none }

  // A search for a small block can't have passed a large one.
  @turn_to(all_blocks, block)
  if is_large { @turn_to(large_blocks, block) }

  if @word(searches_left_at) == 0 { @choose_large_blocks() } else { @add_to(searches_left_at, -1) }
  block
}

// The size of the largest free block.
fn Arena.largest_free(self) -> Int? {
  queue: Queue = if @next(large_blocks, head) == head { all_blocks } else { large_blocks }
  var block = @next(queue, head), largest = 0
  while block != head {
    largest = max(largest, @tag(block).size())
    block = @next(queue, block)
  }

  if largest == 0 { none } else { largest }
}

// Adds a free block at the front, or else at the back.
inline fn Arena.enqueue(edit self, block: Start, size: Int, at_front: Bool) {
  @link(all_blocks, block, at_front)
  if size >= @word(large_size_at) { @link(large_blocks, block, at_front) }
}

// Takes a free block out, and returns whether it was at the front.
inline fn Arena.dequeue(edit self, block: Start, size: Int) -> Bool {
  if size >= @word(large_size_at) { _ = @unlink(large_blocks, block) }
  @unlink(all_blocks, block)
}

// Sets the size from which a block is large, and makes their queue anew.
fn Arena.choose_large_blocks(edit self) {
  var counts = [0; max_large_size / alignment + 1], block = @next(all_blocks, head)
  while block != head {
    counts[min(@tag(block).size(), max_large_size) / alignment] += 1
    block = @next(all_blocks, block)
  }

  large_size = large_size_for(counts)
  @set_word(large_size_at, large_size)
  @set_word(searches_left_at, min_searches_per_choice + 2 * counts.sum())
  @join(large_blocks, head, head)
  block = @next(all_blocks, head)
  while block != head {
    if @tag(block).size() >= large_size { @link(large_blocks, block, false) }
    block = @next(all_blocks, block)
  }
}

// Takes in smaller and smaller blocks, until there would be too many. counts[n] is how many free
// blocks have n * alignment bytes.
fn large_size_for(counts: [Int]) -> Int {
  var wanted = counts.sum() / blocks_per_large, size = max_large_size
  if wanted == 0 { return none_are_large }

  while size > min_large_size {
    wanted -= counts[size / alignment]
    if wanted < counts[size / alignment - 1] { break }
    size -= alignment
  }

  size
}

// Moves the head to just before a block, which puts that block at the front.
inline fn Arena.turn_to(edit self, queue: Queue, block: Start) {
  spec ring = (old @queues).ring(queue)
  proved require @is_intact(), ring.has(block)
  claim @has_relinked(old self, queue, ring.turned_to(block))

  spec before = self
  proof {
    follow_links(ring, @bytes, queue, head)
    follow_links(ring, @bytes, queue, block)
  }

  @join(queue, @previous(queue, head), @next(queue, head))
  @join(queue, @previous(queue, block), head)
  @join(queue, head, block)
  @queues = proof_only(@queues.with_ring(queue, ring.turned_to(block)))
  proof {
    turning(ring, before.bytes, @bytes, queue, block)
    writing_links(before, @bytes, queue)
  }
}

inline fn Arena.link(edit self, queue: Queue, block: Start, at_front: Bool) {
  spec ring = (old @queues).ring(queue)
  spec longer = ring.with_block(block, if at_front { 1 } else { ring.size + 1 })
  proved require @is_intact(), @layout.can_link(queue, block), not ring.has(block)
  claim @has_relinked(old self, queue, longer)

  spec before = self
  proof {
    follow_links(ring, @bytes, queue, head)
    look_at(@layout, block)
  }

  (front, back) = (@next(queue, head), @previous(queue, head))
  previous = if at_front { head } else { back }
  next = if at_front { front } else { head }
  @join(queue, previous, block)
  @join(queue, block, next)
  @queues = proof_only(@queues.with_ring(queue, longer))
  proof {
    linking(ring, before.bytes, @bytes, queue, block, previous, next)
    writing_links(before, @bytes, queue)
  }
}

inline fn Arena.unlink(edit self, queue: Queue, block: Start) -> Bool {
  spec ring = (old @queues).ring(queue)
  proved require @is_intact(), ring.has(block)
  claim @has_relinked(old self, queue, ring.without(block))
  claim result == (ring.places[block] == 1)

  spec before = self
  proof follow_links(ring, @bytes, queue, block)
  previous = @previous(queue, block)
  @join(queue, previous, @next(queue, block))
  @queues = proof_only(@queues.with_ring(queue, ring.without(block)))
  proof {
    unlinking(ring, before.bytes, @bytes, queue, block)
    writing_links(before, @bytes, queue)
  }

  previous == head
}

inline fn Arena.join(edit self, queue: Queue, first: Start, second: Start) {
  proved require first % 4 == 0, second % 4 == 0
  claim every block in 0..capacity {
    if block % 4 == 0 {
      next_in(@bytes, queue, block)
          == (if block == first { second } else { next_in(old @bytes, queue, block) })
        and previous_in(@bytes, queue, block)
          == (if block == second { first } else { previous_in(old @bytes, queue, block) })
    }
  }

  claim every at in 0..capacity {
    @bytes[at] == (old @bytes)[at] or 0 <= at - first - queue < 2 or 2 <= at - second - queue < 4
  }

  @set_word(first + queue, second)
  @set_word(second + queue + 2, first)
}

inline fn Arena.next(self, queue: Queue, block: Start) -> Start { @word(block + queue) }

inline fn Arena.previous(self, queue: Queue, block: Start) -> Start { @word(block + queue + 2) }
