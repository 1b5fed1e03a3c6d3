// A slow, plain heap for the tests to compare with. It shares no code with the real one, and has no
// tags: it lists its lines, and the free blocks are whatever lies between them.

const first_offset = 264
const array_size = 65_536

pub data Span { start: Int, end: Int }
pub data PlainLine { span: Span, text: List<u8> }

pub type PlainHeap {
  pub readonly lines: List<PlainLine>,  // In order of offset.
  pub readonly queue: List<Span>,       // The gaps, in the order that the next search tries them.
}

pub fn PlainHeap.new() -> PlainHeap {
  PlainHeap { lines: [], queue: [Span { start: first_offset, end: array_size }] }
}

// Returns the new line's offset, or none if it's refused.
pub fn PlainHeap.add(edit self, text: [u8]) -> Int? {
  found = try @queue.find_where(gap => holds(gap, text))
  @queue = copy @queue[found..] + copy @queue[..found]
  gap = @queue[0]
  @put(gap, text)
  gap.start
}

// Gives a line new text. Returns its offset afterward, or none if it's refused.
pub fn PlainHeap.rewrite(edit self, offset: Int, text: [u8]) -> Int? {
  at = @position(offset)
  own = @lines[at].span
  around = @surroundings(at)
  onward = Span { start: offset, end: around.end }
  span = if cost(text) == own.end - own.start {
    own
  } else if holds(onward, text) {
    onward
  } else {
    around
  }

  if holds(span, text) {
    _ = @lines.remove(at)
    @put(span, text)
    return span.start
  }

  moved = try @add(text)
  @free(offset)
  moved
}

// Returns the new line's offset, or none if it's refused.
pub fn PlainHeap.split(edit self, offset: Int, column: Int) -> Int? {
  text = @text(offset)
  var trial = copy self
  _ = trial.rewrite(offset, text[..column])
  rest = try trial.add(text[column..])
  self = trial
  rest
}

pub fn PlainHeap.free(edit self, offset: Int) {
  at = @position(offset)
  gap = @surroundings(at)
  _ = @lines.remove(at)
  @requeue(gap, gap)
}

// Returns the list with its new offsets. `named` is the offset of a line.
pub fn PlainHeap.compact(edit self, listed: [Int], named: Int?) -> List<Int> {
  before = copy @lines
  is_listed = Set.of(listed)
  var first = 0
  for i in 0..=before.size {
    if i == before.size or not is_listed.has(before[i].span.start) {
      @pack(first, i, named else array_size)
      first = i + 1
    }
  }

  @queue = List.filled_by(@lines.size + 1, i => @between(i, i)).filter(gap => gap.start < gap.end)
  new_offsets =
    Map.of_pairs(List.filled_by(before.size, i => (before[i].span.start, @lines[i].span.start)))
  listed.map(offset => if offset == 0 { 0 } else { new_offsets[offset] })
}

// Closes up the lines first..last, which are a whole stretch.
fn PlainHeap.pack(edit self, first: Int, last: Int, named: Int) {
  stretch = @between(first, last)
  free = stretch.end - stretch.start - @lines[first..last].sum(line => cost(line.text))
  if free == 4 { return }

  var at = stretch.start
  for edit line in @lines[first..last] {
    start = if line.span.start > named { at + free } else { at }
    line.span = Span { start, end: start + cost(line.text) }
    at += cost(line.text)
  }
}

pub fn PlainHeap.text(self, offset: Int) -> List<u8> { @lines[@position(offset)].text }

// Puts a line at the start of a span that has no other.
fn PlainHeap.put(edit self, span: Span, text: [u8]) {
  remainder = Span { start: span.start + cost(text), end: span.end }
  is_freed = remainder.end - remainder.start >= 8
  line = PlainLine {
    span: Span { ..span, end: if is_freed { remainder.start } else { span.end } },
    text,
  }

  @lines.insert(@lines.count(other => other.span.start < span.start), line)
  @requeue(span, if is_freed { remainder } else { none })
}

// Replaces the gaps inside a span with a new one. It goes first if one of them did, or else last.
fn PlainHeap.requeue(edit self, span: Span, new_gap: Span?) {
  was_first = @queue.first() is some(first) and span.start <= first.start < span.end
  @queue.retain(gap => not span.start <= gap.start < span.end)
  if new_gap is some(gap) {
    @queue.insert(if was_first { 0 } else { @queue.size }, gap)
  }
}

fn PlainHeap.surroundings(self, at: Int) -> Span { @between(at, at + 1) }

// From the end of the line before the lines first..last to the start of the line after them.
fn PlainHeap.between(self, first: Int, last: Int) -> Span {
  Span {
    start: if first > 0 { @lines[first - 1].span.end } else { first_offset },
    end: if last < @lines.size { @lines[last].span.start } else { array_size },
  }
}

fn PlainHeap.position(self, offset: Int) -> Int {
  @lines.find_where(line => line.span.start == offset) else panic("no line is at {offset}")
}

fn holds(span: Span, text: [u8]) -> Bool { cost(text) <= span.end - span.start }

fn cost(text: [u8]) -> Int { max(8, (text.size + 7) / 4 * 4) }
