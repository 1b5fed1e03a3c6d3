// The free blocks, linked in a ring through their own bytes, so that a search never steps over a
// line. The rover is the one that the next search tries first. That makes the ring a queue, whose
// back is the block before the rover.

part of lineheap

const next_link = tag_size
const previous_link = tag_size + 2

// The rover's value when nothing is free. The block at this offset is the heap's own.
const no_block = 0

// Moves the rover on to the first block that's large enough. If none is, it stays where it was.
fn LineHeap.search(edit self, block_size: Int) -> Int? {
  first = @link(rover_at)
  if first == no_block { return none }

  var block = first
  while @tag(block).size() < block_size {
    block = @link(block + next_link)
    if block == first { return none }
  }

  @set_link(rover_at, block)
  block
}

// Adds a block at the back of the queue, or at the front if the rover is to rest on it.
fn LineHeap.enqueue(edit self, block: Int, has_rover: Bool) {
  front = @link(rover_at)
  if front == no_block {
    @join(block, block)
  } else {
    @join(@link(front + previous_link), block)
    @join(block, front)
  }

  if has_rover or front == no_block { @set_link(rover_at, block) }
}

// Takes a block out of the queue, and returns whether the rover was on it.
fn LineHeap.dequeue(edit self, block: Int) -> Bool {
  next = @link(block + next_link)
  @join(@link(block + previous_link), next)

  had_rover = @link(rover_at) == block
  if had_rover {
    @set_link(rover_at, if next == block { no_block } else { next })
  }

  had_rover
}

fn LineHeap.join(edit self, first: Int, second: Int) {
  @set_link(first + next_link, second)
  @set_link(second + previous_link, first)
}

fn LineHeap.link(self, at: Int) -> Int { Int(@bytes.load_le16(at)) }

fn LineHeap.set_link(edit self, at: Int, block: Int) { @bytes.store_le16(at, u16(block)) }
