// The free blocks, linked in a ring through their own bytes, so that a search never steps over a
// line. The rover is the one that the next search tries first. That makes the ring a queue, whose
// back is the block before the rover.

part of lineheap

const next_link = tag_size
const previous_link = tag_size + 2

// The rover's value when nothing is free. The block at this offset is the heap's own.
const no_block = 0

// Moves the rover on to the first block that's large enough. If none is, it stays where it was.
fn LineHeap.search(edit self, block_size: Int) -> Int? {
  first = @word(rover_at)
  if first == no_block { return none }

  var block = first
  while @tag(block).size() < block_size {
    block = @word(block + next_link)
    if block == first { return none }
  }

  @set_word(rover_at, block)
  block
}

// The size of the largest free block.
fn LineHeap.largest_free(self) -> Int? {
  first = @word(rover_at)
  if first == no_block { return none }

  var block = first, largest = 0
  loop {
    largest = max(largest, @tag(block).size())
    block = @word(block + next_link)
    if block == first { return largest }
  }
}

// Adds a block at the back of the queue, or at the front if the rover is to rest on it.
fn LineHeap.enqueue(edit self, block: Int, has_rover: Bool) {
  front = @word(rover_at)
  if front == no_block {
    @join(block, block)
  } else {
    @join(@word(front + previous_link), block)
    @join(block, front)
  }

  if has_rover or front == no_block { @set_word(rover_at, block) }
}

// Takes a block out of the queue, and returns whether the rover was on it.
fn LineHeap.dequeue(edit self, block: Int) -> Bool {
  @add_to(free_bytes_at, -@tag(block).size())
  next = @word(block + next_link)
  @join(@word(block + previous_link), next)

  had_rover = @word(rover_at) == block
  if had_rover {
    @set_word(rover_at, if next == block { no_block } else { next })
  }

  had_rover
}

fn LineHeap.join(edit self, first: Int, second: Int) {
  @set_word(first + next_link, second)
  @set_word(second + previous_link, first)
}
