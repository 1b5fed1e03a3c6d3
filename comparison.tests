// Makes the same edits to the real heap and the plain one (plain.tests), which have to agree on
// every offset and every refusal.

import random
import ./lineheap { LineHeap, NoRoom, Offset, Usage, max_line_size }
import ./plain { PlainHeap, Span }

// Long lines fill the heap within a few steps.
type Length = short(u8) | long(u16)

type Step =
  | add(Length)
  | allocate(Length)
  | free(u16)
  | resize(u16, Length)
  | splice(u16, u16, u8, Length)
  | split(u16, u16)
  | compact(Listing, u16?)

type Steps = List<Step> where it.size <= 40

// Which lines a compaction lists.
table Listing | share: F64 {
  every_line  | 1.0
  most        | 0.9
  half        | 0.5
  nothing     | 0.0
}

type Pair { heap: LineHeap = LineHeap.new(), model: PlainHeap = PlainHeap.new(), refusals: Int = 0 }

fn Length.size(self) -> Int {
  match self {
    :short(n) => Int(n)
    :long(n) => Int(n)
  }
}

fn Pair.pick(self, n: u16) -> Offset? {
  lines = @model.lines
  if lines.is_empty() { none } else { Offset(u16(lines[Int(n) % lines.size].span.start)) }
}

// New text is random bytes, so that some of it looks like tags and links.
fn Pair.apply(edit self, step: Step, edit rng: random.Rng) {
  match step {
    :add(length) => {
      text = rng.bytes(length.size())
      @compare(@model.add(text), (edit heap) => heap.add(text))
    }
    :allocate(length) => {
      zeros = List.filled(length.size(), u8(0))
      @compare(@model.add(zeros), (edit heap) => heap.allocate(zeros.size))
    }
    :free(n) => if @pick(n) is some(line) {
      @heap.free(line)
      @model.free(Int(line))
    }
    :resize(n, length) => if @pick(n) is some(line) {
      var text = @model.text(Int(line))
      text.truncate(length.size())
      text.grow_to(length.size(), 0)
      @compare(@model.rewrite(Int(line), text), (edit heap) => {
        var moved = line
        heap.resize(edit moved, text.size)
        moved
      })
    }
    :splice(n, column, count, length) => if @pick(n) is some(line) {
      before = @model.text(Int(line))
      from = Int(column) % (before.size + 1)
      to = min(from + Int(count), before.size)
      text = rng.bytes(length.size())
      after = concat([before[..from], text, before[to..]])
      @compare(@model.rewrite(Int(line), after), (edit heap) => {
        var moved = line
        heap.splice(edit moved, from, to, text)
        moved
      })
    }
    :split(n, at) => if @pick(n) is some(line) {
      column = Int(at) % (@model.text(Int(line)).size + 1)
      @compare(@model.split(Int(line), column), (edit heap) => heap.split(line, column))
    }
    :compact(listing, n) => {
      var listed = List<Int>()
      for line in @model.lines {
        if rng.chance(listing.share) { listed.grow_by(rng.between(1, 2), line.span.start) }
      }

      listed.grow_by(rng.below(3), 0)
      rng.shuffle(edit listed)
      places = List.filled_by(listed.size, i => i).filter(i => listed[i] != 0)
      @compact(
        listed,
        if n is some(i) and places.size > 0 { places[i % places.size] } else { none },
      )
    }
  }
}

fn Pair.compact(edit self, listed: [Int], growing: Int?) {
  var lines = listed.map(at => Offset(u16(at)))
  @heap.compact(edit lines, growing)
  expect lines.map(line => Int(line)) == @model.compact(listed, growing.map(place => listed[place]))
}

fn Pair.compare(edit self, expected: Int?, request: fn(edit LineHeap) -> Offset fails NoRoom) {
  if expected is some(offset) {
    expect Int(request(edit @heap)) == offset
  } else {
    before = lineheap.array_of(@heap)
    expect request(edit @heap) fails NoRoom { .. }
    expect lineheap.array_of(@heap) == before
    @refusals += 1
  }
}

// Where a block has its links for the queue of all free blocks and for that of the large ones, and
// where the heap's own block has the size from which one is large. These repeat the heap's
// constants on purpose.
const all_links_at = 2
const large_links_at = 6
const large_size_at = 10

// Reads the array by hand, so that a slip in the heap's own helpers can't hide itself.
fn Pair.inspect(self) {
  bytes = lineheap.array_of(@heap)
  var lines = List<Span>(), gaps = List<Span>(), at = 0, follows_gap = false
  while at < 65_536 {
    bits = Int(bytes.load_le16(at))
    span = Span { start: at, end: at + bits / 4 * 4 }
    is_gap = bits % 2 == 0
    expect at + 8 <= span.end <= 65_536 and bytes.load_le16(span.end - 2) == bits
    expect not (is_gap and follows_gap)
    if is_gap { gaps.push(span) } else if at > 0 { lines.push(span) }
    (at, follows_gap) = (span.end, is_gap)
  }

  expect lines == @model.lines.map(line => line.span)
  for line in @model.lines { expect @heap.text(Offset(u16(line.span.start))) == line.text }

  for gap in gaps { expect not @heap.has(Offset(u16(gap.start))) }

  gap_sizes = gaps.map(gap => gap.end - gap.start)
  expect @heap.usage() == Usage {
    lines: lines.size,
    text_bytes: @model.lines.sum(line => line.text.size),
    free_bytes: gap_sizes.sum(),
    longest_fit: gap_sizes.max().map(size => size - 4),
  }

  queue = @model.queue
  expect gaps == queue.sorted_by(gap => gap.start)
  inspect_ring(bytes, all_links_at, queue)
  large_size = Int(bytes.load_le16(large_size_at))
  inspect_ring(bytes, large_links_at, queue.filter(gap => gap.end - gap.start >= large_size))
}

// The links at this place in each block lead from the heap's own through these gaps, and back.
fn inspect_ring(bytes: [u8], links_at: Int, gaps: [Span]) {
  ring = [0].list() + gaps.map(gap => gap.start)
  for i, block in ring {
    next = ring[(i + 1) % ring.size]
    expect bytes.load_le16(block + links_at) == next
    expect bytes.load_le16(next + links_at + 2) == block
  }
}

// This is too slow to do after every step.
fn Pair.try_every_offset(self) {
  expect lineheap.accepted_offsets(@heap) == @model.lines.map(line => line.span.start)
}

fn random_step(edit rng: random.Rng) -> Step {
  length: Length = :short(u8(rng.below(if rng.chance(0.3) { 10 } else { 256 })))
  line = u16(rng.below(1 << 16))
  match rng.below(18) {
    0..=3 => :add(length)
    4..=5 => :allocate(length)
    6..=9 => :free(line)
    10..=13 => :resize(line, length)
    else => :splice(line, u16(rng.below(256)), u8(rng.below(100)), length)
  }
}

// Generated lists of steps are short, and never reach a heap that's full of small pieces. This
// takes enough random steps to. After each, `extra` is given the count so far, and may take more.
fn crowd(
  seed: Int,
  steps: Int,
  inspect_every: Int,
  extra: fn(edit Pair, edit random.Rng, Int) fails NoRoom,
) {
  var pair = Pair {}, rng = random.new(seed)
  for count in 1..=steps {
    pair.apply(random_step(edit rng), edit rng)
    extra(edit pair, edit rng, count)
    if count % inspect_every == 0 { pair.inspect() }
  }

  expect pair.model.lines.size > 400 and pair.refusals > 100
  pair.try_every_offset()
}

test "it agrees with the plain heap" (steps: Steps) {
  var pair = Pair {}, rng = random.new(1)
  for step in steps {
    pair.apply(step, edit rng)
    pair.inspect()
  }

  pair.try_every_offset()
}

test "it agrees with the plain heap whichever blocks count as large" (
  steps: Steps,
  gaps: [u8; 96],
) {
  var pair = Pair {}, rng = random.new(1)
  for size in gaps {
    pair.apply(:add(:short(size)), edit rng)
    pair.apply(:add(:short(0)), edit rng)
  }

  for i in 0..gaps.size { pair.apply(:free(u16(i)), edit rng) }
  for step in steps {
    lineheap.choose_large_blocks(edit pair.heap)
    pair.apply(step, edit rng)
    pair.inspect()
  }
}

test "it agrees with the plain heap when it's crowded with hundreds of lines" {
  set_time_limit(120s)
  crowd(seed: each(1, 2), steps: 12_000, inspect_every: 20, extra: (edit _, edit _, _) => {})
}

test "it agrees with the plain heap when a crowded heap is compacted now and then" {
  set_time_limit(120s)
  crowd(seed: 3, steps: 12_000, inspect_every: 50, extra: (edit pair, edit rng, count) => {
    if count % 100 == 0 {
      named: u16? = if rng.chance(0.7) { u16(rng.below(1 << 16)) } else { none }
      pair.apply(:compact(Listing.all[rng.below(4)], named), edit rng)
    }
  })
}

test "it agrees with the plain heap when the lines of a crowded heap are split" {
  set_time_limit(120s)
  var refused = 0
  crowd(seed: 4, steps: 8000, inspect_every: 20, extra: (edit pair, edit rng, count) => {
    if count % 2 == 0 {
      before = pair.refusals
      pair.apply(:split(u16(rng.below(1 << 16)), u16(rng.below(1 << 16))), edit rng)
      refused += pair.refusals - before
    }
  })

  expect refused > 100
}

// The line may have a remainder, and a gap on either side, and the search may start at either.
// Scraps elsewhere make the gaps large, and so give them a second pair of links.
test "it agrees with the plain heap on every way to split a short line in a full heap" {
  set_time_limit(120s)
  var pair = Pair {}, rng = random.new(1)
  (below, above, scraps) = (each(8, 24), each(8, 12), each(0, 24))
  sizes = [below, 36, above].list() + List.filled(2 * scraps, 8)
  for size in sizes { pair.apply(:add(:short(u8(size - 4))), edit rng) }
  pair.apply(:allocate(:long(u16(max_line_size - sizes.sum()))), edit rng)
  size = each(25, 28, 29, 30, 31, 32)
  pair.apply(:resize(1, :short(u8(size))), edit rng)

  lines = pair.model.lines.map(line => line.span.start)
  freed: List<Int> = each([], [0], [2], [0, 2], [2, 0])
  for i in freed + List.filled_by(scraps, n => 4 + 2 * n) {
    pair.heap.free(Offset(u16(lines[i])))
    pair.model.free(lines[i])
  }

  lineheap.choose_large_blocks(edit pair.heap)
  for column in 0..=size {
    var split = copy pair
    split.apply(:split(if freed.has(0) { 0 } else { 1 }, u16(column)), edit rng)
    split.inspect()
  }
}

type Piece = tight | padded | gap

// Remainders that decide a stretch's fate are rare in the edits above.
test "it agrees with the plain heap on every way to compact a full heap of four small blocks" {
  set_time_limit(120s)
  var pair = Pair {}, rng = random.new(1)
  for size in [max_line_size - 48, 8, 8, 8, 8] { pair.apply(:allocate(:long(u16(size))), edit rng) }
  for i in 1..=4 { pair.apply(:splice(u16(i), 0, 8, :short(8)), edit rng) }

  pieces = List.filled_by(4, _ => each(Piece.all))
  for i, piece in pieces {
    if piece == :padded { pair.apply(:resize(u16(i + 1), :short(3)), edit rng) }
  }

  for i, piece in reverse pieces {
    if piece == :gap { pair.apply(:free(u16(i + 1)), edit rng) }
  }

  lines = pair.model.lines[1..].map(line => line.span.start)
  for chosen in 0..1 << lines.size {
    var listed = List<Int>()
    for i, line in lines {
      if (chosen >> i) % 2 == 1 { listed.push(line) }
    }

    for place in 0..=listed.size {
      var compacted = copy pair
      compacted.compact(listed, if place < listed.size { place } else { none })
      compacted.inspect()
    }
  }
}
