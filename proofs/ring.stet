// What the proofs know of a queue: the order of its blocks, and how the links in the array spell
// that out.

part of lineheap

// For each offset, places has the place in the queue of the block that starts there. The head's is
// 0, and the front block's is 1. It's -1 if there's no such block.
spec data Ring { places: List<Int>, size: Int } where places.size == capacity

// The head isn't one of the blocks.
spec fn Ring.has(self, block: Int) -> Bool { 0 <= block < capacity and @places[block] > 0 }

spec fn Ring.empty() -> Ring {
  opaque

  claim result.size == 0
  claim every block in 0..capacity {
    result.places[block] == if block == head { 0 } else { -1 }
  }

  Ring { places: range_list(0, capacity).map(block => if block == head { 0 } else { -1 }), size: 0 }
}

spec fn Ring.with_block(self, block: Int, place: Int) -> Ring {
  opaque

  require 0 <= block < capacity
  claim result.size == @size + 1
  claim every other in 0..capacity {
    result.places[other] == if other == block { place } else { moved_back(@places[other], place) }
  }

  places = @places.map(each => moved_back(each, place))
  Ring { places: places.with_item_at(block, place), size: @size + 1 }
}

spec fn moved_back(place: Int, from: Int) -> Int {
  if place >= from { place + 1 } else { place }
}

spec fn Ring.without(self, block: Int) -> Ring {
  opaque

  require 0 <= block < capacity
  claim result.size == @size - 1
  claim every other in 0..capacity {
    result.places[other] == moved_up(@places[other], @places[block])
  }

  Ring { places: @places.map(place => moved_up(place, @places[block])), size: @size - 1 }
}

spec fn moved_up(place: Int, gone: Int) -> Int {
  if place == gone { -1 } else if place > gone { place - 1 } else { place }
}

// This block is at the front, and those that were before it are at the back, in the same order.
spec fn Ring.turned_to(self, block: Int) -> Ring {
  opaque

  require 0 <= block < capacity
  claim result.size == @size
  claim every other in 0..capacity {
    result.places[other] == turned(@places[other], @places[block], @size)
  }

  Ring { places: @places.map(place => turned(place, @places[block], @size)), size: @size }
}

spec fn turned(place: Int, front: Int, size: Int) -> Int {
  if place <= 0 {
    place
  } else if place >= front {
    place - front + 1
  } else {
    place - front + 1 + size
  }
}

// Each block has a place of its own.
spec fn Ring.is_ordered(self) -> Bool {
  @places[head] == 0
    and (every block in 0..capacity {
      @places[block] == -1
        or (0 <= @places[block] <= @size and block % 4 == 0 and block <= capacity - 8)
    })
    and (every a in 0..capacity {
      every b in 0..capacity {
        if @places[a] >= 0 and @places[a] == @places[b] { a == b }
      }
    })
}

spec fn Ring.place_after(self, place: Int) -> Int {
  if place == @size { 0 } else { place + 1 }
}

spec fn Ring.place_before(self, place: Int) -> Int {
  if place == 0 { @size } else { place - 1 }
}

spec fn Ring.place_for(self, at_front: Bool) -> Int {
  if at_front { 1 } else { @size + 1 }
}

// How many blocks a walk from the front has passed when it gets to this one, or back to the head.
spec fn Ring.count_before(self, block: Int) -> Int {
  require 0 <= block < capacity

  @place_before(@places[block])
}

spec fn Ring.has_passed(self, other: Int, block: Int) -> Bool {
  require 0 <= block < capacity

  @has(other) and @places[other] <= @count_before(block)
}

// The two bytes at this offset, as a number.
spec fn word_at(bytes: [u8; capacity], at: Int) -> Int {
  claim 0 <= result < capacity

  if 0 <= at <= capacity - 2 { Int(bytes[at]) + 256 * Int(bytes[at + 1]) } else { 0 }
}

// A block's links lead to the blocks in the next place and the previous one.
spec fn Ring.has_links_at(self, bytes: [u8; capacity], queue: Int, block: Int) -> Bool {
  opaque

  require 0 <= block < capacity

  @places[word_at(bytes, block + queue)] == @place_after(@places[block])
    and @places[word_at(bytes, block + queue + 2)] == @place_before(@places[block])
}

spec fn Ring.is_linked(self, bytes: [u8; capacity], queue: Int) -> Bool {
  opaque
  @is_ordered() and every block in 0..capacity {
    if @places[block] >= 0 { @has_links_at(bytes, queue, block) }
  }
}

// Where a block's links lead.
proof fn follow_links(ring: Ring, bytes: [u8; capacity], queue: Int, block: Int) {
  require ring.is_linked(bytes, queue), 0 <= block < capacity, ring.places[block] >= 0
  claim ring.is_ordered()
  claim ring.places[word_at(bytes, block + queue)] == ring.place_after(ring.places[block])
  claim ring.places[word_at(bytes, block + queue + 2)] == ring.place_before(ring.places[block])
}

spec fn next_in(bytes: [u8; capacity], queue: Int, block: Int) -> Int {
  word_at(bytes, block + queue)
}

spec fn previous_in(bytes: [u8; capacity], queue: Int, block: Int) -> Int {
  word_at(bytes, block + queue + 2)
}

proof fn unlinking(
  ring: Ring,
  before: [u8; capacity],
  after: [u8; capacity],
  queue: Int,
  block: Int,
) {
  require ring.is_linked(before, queue), ring.has(block)

  spec next = next_in(before, queue, block)
  spec previous = previous_in(before, queue, block)

  require every other in 0..capacity {
    if ring.places[other] >= 0 {
      next_in(after, queue, other)
          == (if other == previous { next } else { next_in(before, queue, other) })
        and previous_in(after, queue, other)
          == (if other == next { previous } else { previous_in(before, queue, other) })
    }
  }

  claim ring.without(block).is_linked(after, queue)
}

// The block goes between two that were next to each other.
proof fn linking(
  ring: Ring,
  before: [u8; capacity],
  after: [u8; capacity],
  queue: Int,
  block: Int,
  previous: Int,
  next: Int,
) {
  require ring.is_linked(before, queue), is_block(block, block + 8), ring.places[block] < 0
  require 0 <= previous < capacity, ring.places[previous] >= 0
  require 0 <= next < capacity, ring.places[next] == ring.place_after(ring.places[previous])
  require next_in(after, queue, block) == next, previous_in(after, queue, block) == previous
  require every other in 0..capacity {
    if ring.places[other] >= 0 {
      next_in(after, queue, other)
          == (if other == previous { block } else { next_in(before, queue, other) })
        and previous_in(after, queue, other)
          == (if other == next { block } else { previous_in(before, queue, other) })
    }
  }

  spec longer = ring.with_block(block, ring.places[previous] + 1)
  claim longer.is_linked(after, queue)

  prove longer.is_ordered()
  prove every other in 0..capacity {
    if longer.places[other] >= 0 { longer.has_links_at(after, queue, other) }
  }
}

// The back is joined to the front, and then the head goes in just before the block.
proof fn turning(
  ring: Ring,
  before: [u8; capacity],
  after: [u8; capacity],
  queue: Int,
  block: Int,
) {
  require ring.is_linked(before, queue), ring.has(block)

  spec front = next_in(before, queue, head)
  spec back = previous_in(before, queue, head)
  spec new_back = if block == front { back } else { previous_in(before, queue, block) }

  require next_in(after, queue, head) == block, previous_in(after, queue, head) == new_back
  require every other in 0..capacity {
    if ring.has(other) {
      next_in(after, queue, other)
          == (if other == new_back {
            head
          } else if other == back {
            front
          } else {
            next_in(before, queue, other)
          })
        and previous_in(after, queue, other)
          == (if other == block {
            head
          } else if other == front {
            back
          } else {
            previous_in(before, queue, other)
          })
    }
  }

  spec rotated = ring.turned_to(block)
  claim rotated.is_linked(after, queue)

  follow_links(ring, before, queue, head)
  follow_links(ring, before, queue, block)
  prove rotated.is_ordered()
  prove every other in 0..capacity {
    if rotated.places[other] >= 0 { rotated.has_links_at(after, queue, other) }
  } by {
    follow_links(ring, before, queue, other)
  }
}

proof fn keeping_links(ring: Ring, before: [u8; capacity], after: [u8; capacity], queue: Int) {
  require ring.is_linked(before, queue)
  require every block in 0..capacity {
    if ring.places[block] >= 0 {
      next_in(after, queue, block) == next_in(before, queue, block)
        and previous_in(after, queue, block) == previous_in(before, queue, block)
    }
  }

  claim ring.is_linked(after, queue)
}
