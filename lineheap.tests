import bytes as memory
import random
import sim
import tasks
import ./plain { PlainHeap, Span }

// The size and kind of each block after the heap's own.
fn LineHeap.shape(self) -> List<(Int, BlockKind)> { @blocks()[1..].map(b => (b.size, b.kind)) }

const room = capacity - own_block_size

test "a new heap is its own block and one free one" {
  heap = LineHeap.new()
  expect heap.blocks()[0] == Block { offset: 0, size: own_block_size, kind: :bookkeeping }
  expect heap.shape() == [(room, :free)]
}

test "a heap is an array of 64 kilobytes, and a byte for each of its three proof-only fields" {
  var heap = LineHeap.new()
  _ = heap.add("a line")
  expect heap.arena.bytes.size == 65_536

  // A box is rounded up to whole pages. With its last page filled, one byte more would show.
  padded = Box.of((heap, [u8(0); 4096 - 3]))
  expect memory.memory_size(padded) == memory.memory_size(Box.of([u8(0); 65_536 + 4096]))
}

test "a line reads back at its exact length, and costs four bytes and its padding" {
  var heap = LineHeap.new()
  texts = ["", "abcd", "abcde", "abcdefgh"]
  lines = texts.map(text => heap.add(text))
  for i, line in lines { expect heap.text(line) == texts[i].bytes }
  expect heap.shape() == [(8, :line), (8, :line), (12, :line), (12, :line), (room - 40, :free)]
}

test "an allocated line is zeros, and can be written in place" {
  var heap = LineHeap.new()
  line = heap.allocate(3)
  expect heap.text(line) == [0, 0, 0]
  heap.text(line).copy_from("cat")
  heap.text(line)[0] = 'b'
  expect heap.text(line) == "bat".bytes
}

test "a remainder is split off only if it's large enough to be a block" {
  var heap = LineHeap.new()
  spare = each(0..=8)
  line = heap.allocate(max_line_size - spare)
  expect heap.text(line).size == max_line_size - spare
  expect heap.shape() == if spare == 8 { [(room - 8, :line), (8, :free)] } else { [(room, :line)] }
}

test "a line that's too long is refused" {
  var heap = LineHeap.new()
  size = each(max_line_size + 1, capacity, capacity + 8, 1 << 56)
  expect heap.allocate(size) fails NoRoom { .. }
  expect heap.arena.bytes == LineHeap.new().arena.bytes
}

test "a full heap refuses even an empty line" {
  var heap = LineHeap.new()
  for _ in 0..room / 8 { _ = heap.add("full") }
  expect heap.add("") fails NoRoom { size: 0 }
  expect "{NoRoom { size: 0 }}" == "no room for a line of 0 bytes"
}

// A full heap: lines whose blocks have these sizes, and one more that takes the rest. Each of the
// first ones is filled with a letter of its own, from 'a' on.
fn packed(block_sizes: [Int]) -> (LineHeap, List<Offset>) {
  var heap = LineHeap.new(), lines = List<Offset>()
  for i, size in block_sizes { lines.push(heap.add(letters(i, size - 4))) }
  lines.push(heap.allocate(max_line_size - block_sizes.sum()))
  (heap, lines)
}

fn letters(line_number: Int, count: Int) -> List<u8> { List.filled(count, u8(97 + line_number)) }

test "a freed block merges with the neighbor before it, after it, both or neither" {
  (full, lines) = packed([8, 12, 16])
  var heap = copy full
  (before, after) = (each(false, true), each(false, true))
  if before { heap.free(lines[0]) }
  if after { heap.free(lines[2]) }
  heap.free(lines[1])

  merged = 12 + (if before { 8 } else { 0 }) + (if after { 16 } else { 0 })
  expect heap.blocks().filter(block => block.kind == :free)
    == [Block { offset: lines[if before { 0 } else { 1 }], size: merged, kind: :free }]
}

test "freeing every line, in any order, leaves room for the longest line" {
  (full, lines) = packed([8, 12])
  var heap = copy full
  for i in each([0, 1, 2], [0, 2, 1], [1, 0, 2], [1, 2, 0], [2, 0, 1], [2, 1, 0]) {
    heap.free(lines[i])
  }

  line = heap.allocate(max_line_size)
  expect heap.text(line).all(byte => byte == 0)
}

test "a search resumes where the last one stopped, and comes round to what it passed" {
  (full, lines) = packed([8, 8, 40, 8, 8, 8])
  var heap = copy full
  for i in [0, 2, 4] { heap.free(lines[i]) }

  expect heap.allocate(20) == lines[2]  // This passes the first hole, which is too small.
  expect heap.allocate(4) == lines[2] + 24
  expect heap.allocate(4) == lines[2] + 32
  expect heap.allocate(4) == lines[4]
  expect heap.allocate(4) == lines[0]
}

test "a search resumes at the merged block, if the one where it stopped has been merged" {
  (full, lines) = packed([8, 8, 8, 8, 8])
  var heap = copy full
  for i in [3, 0, each(2, 4)] { heap.free(lines[i]) }
  expect heap.allocate(4) >= lines[2]
}

test "a request is refused if the free space is enough but in pieces" {
  (full, lines) = packed([40, 8, 40])
  var heap = copy full
  for i in [0, 2] { heap.free(lines[i]) }

  before = heap.arena.bytes
  expect heap.allocate(37) fails NoRoom { size: 37 }
  expect heap.arena.bytes == before
  expect heap.allocate(36) == lines[0]
}

test "a line grows in place, up to the last byte of the free space after it" {
  (full, lines) = packed([40, 12, 40])
  var heap = copy full, line = lines[1]
  for i in [0, 2] { heap.free(lines[i]) }

  for size in 9..=48 {
    heap.resize(edit line, size)
    expect line == lines[1] and heap.text(line) == letters(1, 8) + List.filled(size - 8, u8(0))
  }
}

test "a line slides back if only the space on both sides together is enough" {
  (full, lines) = packed([8, 40, 8])
  var heap = copy full, line = lines[1]
  for i in [0, 2] { heap.free(lines[i]) }

  heap.resize(edit line, 52)
  expect line == lines[0] and heap.text(line) == letters(1, 36) + List.filled(16, u8(0))
}

test "a line that's hemmed in moves, and its old block is freed" {
  (full, lines) = packed([12, 8, 16])
  var heap = copy full, line = lines[0]
  heap.free(lines[2])

  heap.resize(edit line, 9)
  expect line == lines[2] and heap.text(line) == letters(0, 8) + [0]
  expect heap.shape()[..3] == [(12, :free), (8, :line), (16, :line)]
}

test "a shortened line stays put, and what it gives up joins the free space after it" {
  (full, lines) = packed([40, 8])
  var heap = copy full, line = lines[0]
  heap.free(lines[1])

  heap.resize(edit line, 32)
  expect line == lines[0] and heap.text(line) == letters(0, 32)
  expect heap.shape()[..2] == [(36, :line), (12, :free)]
}

test "a line that can't grow is left as it was" {
  (full, lines) = packed([8, 12, 8])
  var heap = copy full, line = lines[1]
  for i in [0, 2] { heap.free(lines[i]) }

  before = heap.arena.bytes
  expect heap.resize(edit line, each(25, 1 << 56)) fails NoRoom { .. }
  expect line == lines[1] and heap.arena.bytes == before
}

test "one line can grow to fill the array, and shrink to nothing" {
  var heap = LineHeap.new()
  var line = heap.add("a")
  heap.resize(edit line, max_line_size)
  expect heap.shape() == [(room, :line)] and heap.text(line)[0] == 'a'
  heap.resize(edit line, 0)
  expect heap.shape() == [(8, :line), (room - 8, :free)]
}

test "splice replaces any range of a line, whether or not the line has to move" {
  var heap = LineHeap.new()
  original = "a line of text"
  var line = heap.add(original)
  neighbor = heap.add("below")

  from = each(0..=original.size)
  to = each(from..=original.size)
  text = each("", "X", "SOMETHING LONGER")
  heap.splice(edit line, from, to, text)
  expect heap.text(line) == concat([original[..from], text, original[to..]])
  expect heap.text(neighbor) == "below".bytes
}

test "in a full heap, a splice can delete but not insert" {
  (full, lines) = packed([12])
  var heap = copy full, line = lines[0]
  expect heap.splice(edit line, 1, 3, "XYZ") fails NoRoom { size: 9 }
  expect line == lines[0] and heap.arena.bytes == full.arena.bytes
  heap.splice(edit line, 1, 7, "X")
  expect heap.text(line) == "aXa".bytes
}

test "a line can be joined to another, or to itself" {
  var heap = LineHeap.new()
  var line = heap.add("tick")
  below = heap.add("tock")
  heap.splice(edit line, 4, 4, copy heap.text(below))
  heap.splice(edit line, 0, 0, copy heap.text(line))
  expect heap.text(line) == "ticktockticktock".bytes
}

test "usage counts the lines and the free space, and says what would still fit" {
  (full, lines) = packed([40, 8, 16])
  expect full.usage() == Usage { lines: 4, text_bytes: room - 16, free_bytes: 0, longest_fit: none }

  var heap = copy full, line = lines[1]
  for i in [0, 2] { heap.free(lines[i]) }
  heap.resize(edit line, 1)
  expect heap.usage() == Usage { lines: 2, text_bytes: room - 67, free_bytes: 56, longest_fit: 36 }
}

fn LineHeap.accepted_offsets(self) -> List<Int> {
  var accepted = List<Int>()
  for at in 0..capacity {
    if @has(Offset(u16(at))) { accepted.push(at) }
  }

  accepted
}

test "text that looks like a block isn't taken for a line" {
  var heap = LineHeap.new()
  line = heap.add([0, 0, 9, 0, 'f', 'a', 'k', 'e', 9, 0])
  expect heap.arena.tag(Int(line) + 4) == Tag.used(8, false)
  expect heap.accepted_offsets() == [Int(line)]
}

test "in a heap of the smallest blocks, every line is found and nothing else is" {
  var heap = LineHeap.new(), lines = List<Int>()
  for _ in 0..room / 8 { lines.push(Int(heap.add([9, 0, 9, 0]))) }
  expect heap.accepted_offsets() == lines
}

test "a walk gets to the last of as many blocks as there can be" {
  var heap = LineHeap.new()
  scraps = List.filled_by(room / 8 - 1, _ => heap.add(""))
  for i in 0..scraps.size - 2 by 2 { heap.free(scraps[i]) }
  expect heap.add("") == scraps[scraps.size - 1] + 8 and heap.blocks().size == 1 + room / 8

  // The only hole that's larger than the rest is at the back of the queue.
  for line in scraps.last_items(2) { heap.free(line) }
  expect heap.usage().longest_fit == 12
  expect heap.allocate(12) == scraps[scraps.size - 2]
}

test "the heap's own fields end before its index starts" { expect latest_at + 4 <= index_at }

type Call = text | resize | splice | split | free

fn make_call(start: LineHeap, call: Call, offset: Offset) {
  var heap = copy start, line = offset
  match call {
    :text => { _ = heap.text(line) }
    :resize => heap.resize(edit line, 1)
    :splice => heap.splice(edit line, 0, 0, "")
    :split => { _ = heap.split(line, 0) }
    :free => heap.free(line)
  }
}

test "every call panics at an offset that was freed, merged away or never a line's" {
  sim.allow_panics(1)
  (full, lines) = packed([8, 8, 16])
  var heap = copy full
  for i in [0, 1] { heap.free(lines[i]) }

  call = each(Call.all)
  expect tasks.isolated(() => make_call(heap, call, lines[2])) succeeds
  wrong = each(lines[0], lines[1], lines[2] + 4, Offset(0), Offset(65_535))
  expect tasks.isolated(() => make_call(heap, call, wrong)) fails tasks.StopReport { .. }
}

test "the line that was edited last isn't taken for a line once it has been freed or has moved" {
  sim.allow_panics(1)
  var heap = LineHeap.new()
  stale = heap.add("abc")
  _ = heap.add("below")
  var line = stale
  heap.resize(edit line, 4)
  if each(true, false) { heap.free(line) } else { heap.resize(edit line, 100) }

  call = each(Call.all)
  expect tasks.isolated(() => make_call(heap, call, stale)) fails tasks.StopReport { .. }
}

test "a new heap has no line at offset 0" {
  sim.allow_panics(1)
  call = each(Call.all)
  expect tasks.isolated(() => make_call(LineHeap.new(), call, 0)) fails tasks.StopReport { .. }
}

test "a splice panics at a range that isn't inside its line" {
  sim.allow_panics(1)
  (from, to) = each((-1, 0), (2, 1), (0, 4), (4, 4))
  expect tasks.isolated(() => {
    var heap = LineHeap.new()
    var line = heap.add("abc")
    heap.splice(edit line, from, to, "longer text")
  }) fails tasks.StopReport { .. }
}

// Lines A to E, of 20 bytes each, at 264, 288, 312, 336 and 360. B and D have been freed.
fn three_of_five() -> LineHeap {
  var heap = LineHeap.new()
  lines = List.filled_by(5, i => heap.add(letters(i, 20)))
  for i in [1, 3] { heap.free(lines[i]) }
  heap
}

// Returns the list as the compaction leaves it, having read every line back.
fn LineHeap.compacted(edit self, listed: [Offset], growing: Int? = none) -> List<Offset> {
  before = copy self
  var lines = copy listed
  @compact(edit lines, growing)
  for i, line in listed {
    if line != 0 { expect @text(lines[i]) == before.text(line) }
  }

  for block in before.blocks() {
    if block.kind == :line and not listed.has(block.offset) {
      expect @text(block.offset) == before.text(block.offset) and @blocks().has(block)
    }
  }

  expect @usage().lines == before.usage().lines
  lines
}

// The size and offset of each free block.
fn LineHeap.holes(self) -> List<(Int, Int)> {
  @blocks().filter(block => block.kind == :free).map(block => (block.size, Int(block.offset)))
}

test "the line that was edited last isn't taken for a line once a compaction has moved it" {
  sim.allow_panics(1)
  var heap = three_of_five(), stale = Offset(360)
  heap.resize(edit stale, 19)
  _ = heap.compacted([264, 312, 360])

  call = each(Call.all)
  expect tasks.isolated(() => make_call(heap, call, stale)) fails tasks.StopReport { .. }
}

// The rest of the tests make the same edits to the real heap and the plain one, which have to agree
// on every offset and every refusal.

// Long lines fill the heap within a few steps.
type Length = short(u8) | long(u16)

type Step =
  | add(Length)
  | allocate(Length)
  | free(u16)
  | resize(u16, Length)
  | splice(u16, u16, u8, Length)
  | split(u16, u16)
  | compact(Listing, u16?)

// Which lines a compaction lists.
table Listing | share: F64 {
  every_line  | 1.0
  most        | 0.9
  half        | 0.5
  nothing     | 0.0
}

type Pair { heap: LineHeap = LineHeap.new(), model: PlainHeap = PlainHeap.new(), refusals: Int = 0 }

fn Length.size(self) -> Int {
  match self {
    :short(n) => Int(n)
    :long(n) => Int(n)
  }
}

fn Pair.pick(self, n: u16) -> Offset? {
  lines = @model.lines
  if lines.is_empty() { none } else { Offset(u16(lines[Int(n) % lines.size].span.start)) }
}

// New text is random bytes, so that some of it looks like tags and links.
fn Pair.apply(edit self, step: Step, edit rng: random.Rng) {
  match step {
    :add(length) => {
      text = rng.bytes(length.size())
      @compare(@model.add(text), (edit heap) => heap.add(text))
    }
    :allocate(length) => {
      zeros = List.filled(length.size(), u8(0))
      @compare(@model.add(zeros), (edit heap) => heap.allocate(zeros.size))
    }
    :free(n) => if @pick(n) is some(line) {
      @heap.free(line)
      @model.free(Int(line))
    }
    :resize(n, length) => if @pick(n) is some(line) {
      var text = @model.text(Int(line))
      text.truncate(length.size())
      text.grow_to(length.size(), 0)
      @compare(@model.rewrite(Int(line), text), (edit heap) => {
        var moved = line
        heap.resize(edit moved, text.size)
        moved
      })
    }
    :splice(n, column, count, length) => if @pick(n) is some(line) {
      before = @model.text(Int(line))
      from = Int(column) % (before.size + 1)
      to = min(from + Int(count), before.size)
      text = rng.bytes(length.size())
      after = concat([before[..from], text, before[to..]])
      @compare(@model.rewrite(Int(line), after), (edit heap) => {
        var moved = line
        heap.splice(edit moved, from, to, text)
        moved
      })
    }
    :split(n, at) => if @pick(n) is some(line) {
      column = Int(at) % (@model.text(Int(line)).size + 1)
      @compare(@model.split(Int(line), column), (edit heap) => heap.split(line, column))
    }
    :compact(listing, n) => {
      var listed = List<Int>()
      for line in @model.lines {
        if rng.chance(listing.share) { listed.grow_by(rng.between(1, 2), line.span.start) }
      }

      listed.grow_by(rng.below(3), 0)
      rng.shuffle(edit listed)
      places = List.filled_by(listed.size, i => i).filter(i => listed[i] != 0)
      @compact(
        listed,
        if n is some(i) and places.size > 0 { places[i % places.size] } else { none },
      )
    }
  }
}

fn Pair.compact(edit self, listed: [Int], growing: Int?) {
  var lines = listed.map(at => Offset(u16(at)))
  @heap.compact(edit lines, growing)
  expect lines.map(line => Int(line)) == @model.compact(listed, growing.map(place => listed[place]))
}

fn Pair.compare(edit self, expected: Int?, request: fn(edit LineHeap) -> Offset fails NoRoom) {
  if expected is some(offset) {
    expect Int(request(edit @heap)) == offset
  } else {
    before = @heap.arena.bytes
    expect request(edit @heap) fails NoRoom { .. }
    expect @heap.arena.bytes == before
    @refusals += 1
  }
}

// Reads the array by hand, so that a slip in the heap's own helpers can't hide itself.
fn Pair.inspect(self) {
  bytes = @heap.arena.bytes[..]
  var lines = List<Span>(), gaps = List<Span>(), at = 0, follows_gap = false
  while at < 65_536 {
    bits = Int(bytes.load_le16(at))
    span = Span { start: at, end: at + bits / 4 * 4 }
    is_gap = bits % 2 == 0
    expect at + 8 <= span.end <= 65_536 and bytes.load_le16(span.end - 2) == bits
    expect not (is_gap and follows_gap)
    if is_gap { gaps.push(span) } else if at > 0 { lines.push(span) }
    (at, follows_gap) = (span.end, is_gap)
  }

  expect lines == @model.lines.map(line => line.span)
  for line in @model.lines { expect @heap.text(Offset(u16(line.span.start))) == line.text }

  for gap in gaps { expect not @heap.has(Offset(u16(gap.start))) }

  gap_sizes = gaps.map(gap => gap.end - gap.start)
  expect @heap.usage() == Usage {
    lines: lines.size,
    text_bytes: @model.lines.sum(line => line.text.size),
    free_bytes: gap_sizes.sum(),
    longest_fit: gap_sizes.max().map(size => size - 4),
  }

  queue = @model.queue
  expect gaps == queue.sorted_by(gap => gap.start)
  inspect_ring(bytes, 2, queue)
  large_size = Int(bytes.load_le16(10))
  inspect_ring(bytes, 6, queue.filter(gap => gap.end - gap.start >= large_size))
}

// The links at this place in each block lead from the heap's own through these gaps, and back.
fn inspect_ring(bytes: [u8], links_at: Int, gaps: [Span]) {
  ring = [0].list() + gaps.map(gap => gap.start)
  for i, block in ring {
    next = ring[(i + 1) % ring.size]
    expect bytes.load_le16(block + links_at) == next
    expect bytes.load_le16(next + links_at + 2) == block
  }
}

type Steps = List<Step> where it.size <= 40

test "it agrees with the plain heap" (steps: Steps) {
  var pair = Pair {}, rng = random.new(1)
  for step in steps {
    pair.apply(step, edit rng)
    pair.inspect()
  }

  expect pair.heap.accepted_offsets() == pair.model.lines.map(line => line.span.start)
}

test "it agrees with the plain heap whichever blocks count as large" (
  steps: Steps,
  holes: [u8; 96],
) {
  var pair = Pair {}, rng = random.new(1)
  for size in holes {
    pair.apply(:add(:short(size)), edit rng)
    pair.apply(:add(:short(0)), edit rng)
  }

  for i in 0..holes.size { pair.apply(:free(u16(i)), edit rng) }
  for step in steps {
    pair.heap.arena.choose_large_blocks()
    pair.apply(step, edit rng)
    pair.inspect()
  }
}

test "the large blocks are the largest few, and each has room for its links" {
  (holes, largest, large_size) =
    each((23, 40, none_are_large), (24, 40, 12), (24, 8, 12), (48, 12, 12))
  (full, lines) = packed(List.filled(2 * holes - 2, 8) + [largest, 8])
  var heap = copy full
  for i in 0..holes { heap.free(lines[2 * i]) }

  heap.arena.choose_large_blocks()
  expect heap.arena.word(large_size_at) == large_size
  expect heap.usage().longest_fit == largest - 4
  expect heap.allocate(largest - 3) fails NoRoom { .. }
  expect heap.allocate(largest - 4) == lines[if largest == 8 { 0 } else { 2 * holes - 2 }]
}

fn random_step(edit rng: random.Rng) -> Step {
  length: Length = :short(u8(rng.below(if rng.chance(0.3) { 10 } else { 256 })))
  line = u16(rng.below(1 << 16))
  match rng.below(18) {
    0..=3 => :add(length)
    4..=5 => :allocate(length)
    6..=9 => :free(line)
    10..=13 => :resize(line, length)
    else => :splice(line, u16(rng.below(256)), u8(rng.below(100)), length)
  }
}

// Generated lists of steps are short, and never reach a heap that's full of small pieces.
test "it agrees with the plain heap when it's crowded with hundreds of lines" {
  set_time_limit(120s)
  var pair = Pair {}, rng = random.new(each(1, 2))
  for count in 1..=12_000 {
    pair.apply(random_step(edit rng), edit rng)
    if count % 20 == 0 { pair.inspect() }
  }

  expect pair.model.lines.size > 400 and pair.refusals > 100
  expect pair.heap.accepted_offsets() == pair.model.lines.map(line => line.span.start)
}

test "it agrees with the plain heap when a crowded heap is compacted now and then" {
  set_time_limit(120s)
  var pair = Pair {}, rng = random.new(3)
  for count in 1..=12_000 {
    pair.apply(random_step(edit rng), edit rng)
    if count % 100 == 0 {
      named: u16? = if rng.chance(0.7) { u16(rng.below(1 << 16)) } else { none }
      pair.apply(:compact(Listing.all[rng.below(4)], named), edit rng)
    }

    if count % 50 == 0 { pair.inspect() }
  }

  expect pair.model.lines.size > 400 and pair.refusals > 100
  expect pair.heap.accepted_offsets() == pair.model.lines.map(line => line.span.start)
}

test "it agrees with the plain heap when the lines of a crowded heap are split" {
  set_time_limit(120s)
  var pair = Pair {}, rng = random.new(4), refused = 0
  for count in 1..=8000 {
    pair.apply(random_step(edit rng), edit rng)
    if count % 2 == 0 {
      before = pair.refusals
      pair.apply(:split(u16(rng.below(1 << 16)), u16(rng.below(1 << 16))), edit rng)
      refused += pair.refusals - before
    }

    if count % 20 == 0 { pair.inspect() }
  }

  expect pair.model.lines.size > 400 and refused > 100
  expect pair.heap.accepted_offsets() == pair.model.lines.map(line => line.span.start)
}

// The line may have a remainder, and a hole on either side, and the search may start at either.
// Scraps elsewhere make the holes large, and so give them a second pair of links.
test "it agrees with the plain heap on every way to split a short line in a full heap" {
  set_time_limit(120s)
  var pair = Pair {}, rng = random.new(1)
  (below, above, scraps) = (each(8, 24), each(8, 12), each(0, 24))
  sizes = [below, 36, above].list() + List.filled(2 * scraps, 8)
  for size in sizes { pair.apply(:add(:short(u8(size - 4))), edit rng) }
  pair.apply(:allocate(:long(u16(max_line_size - sizes.sum()))), edit rng)
  size = each(25, 28, 29, 30, 31, 32)
  pair.apply(:resize(1, :short(u8(size))), edit rng)

  lines = pair.model.lines.map(line => line.span.start)
  freed: List<Int> = each([], [0], [2], [0, 2], [2, 0])
  for i in freed + List.filled_by(scraps, n => 4 + 2 * n) {
    pair.heap.free(Offset(u16(lines[i])))
    pair.model.free(lines[i])
  }

  pair.heap.arena.choose_large_blocks()
  for column in 0..=size {
    var split = copy pair
    split.apply(:split(if freed.has(0) { 0 } else { 1 }, u16(column)), edit rng)
    split.inspect()
  }
}

type Piece = tight | padded | hole

// Remainders that decide a stretch's fate are rare in the edits above.
test "it agrees with the plain heap on every way to compact a full heap of four small blocks" {
  set_time_limit(120s)
  var pair = Pair {}, rng = random.new(1)
  for size in [max_line_size - 48, 8, 8, 8, 8] { pair.apply(:allocate(:long(u16(size))), edit rng) }
  for i in 1..=4 { pair.apply(:splice(u16(i), 0, 8, :short(8)), edit rng) }

  pieces = List.filled_by(4, _ => each(Piece.all))
  for i, piece in pieces {
    if piece == :padded { pair.apply(:resize(u16(i + 1), :short(3)), edit rng) }
  }

  for i, piece in reverse pieces {
    if piece == :hole { pair.apply(:free(u16(i + 1)), edit rng) }
  }

  lines = pair.model.lines[1..].map(line => line.span.start)
  for chosen in 0..1 << lines.size {
    var listed = List<Int>()
    for i, line in lines {
      if (chosen >> i) % 2 == 1 { listed.push(line) }
    }

    for place in 0..=listed.size {
      var compacted = copy pair
      compacted.compact(listed, if place < listed.size { place } else { none })
      compacted.inspect()
    }
  }
}
