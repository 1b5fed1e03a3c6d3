// Tells a line's offset from any other number. Tags alone can't, since a line's text may look like
// a pair of them, and freeing such a "block" would wreck its neighbors.
//
// For each page of the array, one byte says where the first line that starts in that page is. From
// there the tags can be trusted, and any other line of the page is a few blocks away.

part of lineheap

const page_size = 256
const page_count = capacity / page_size

// No line starts in this page. It's larger than any real entry, which is a multiple of four.
const no_line: u8 = 255

// Whether a line starts at this offset. That's never so of offset 0.
pub fn LineHeap.has(self, line: Offset) -> Bool {
  block = Int(line)
  first = @bytes[index_entry(block)]
  if first == no_line { return false }

  var at = block - block % page_size + first
  while at < block { at += @tag(at).size() }
  at == block and not @tag(at).is_free()
}

// Every offset from a caller comes through here. As a `require`, this test would be a loop that no
// caller could prove away, and each of them would get a warning.
fn LineHeap.block_of(self, line: Offset) -> Int {
  if not @has(line) {
    panic("no line starts at this offset: it may have been freed or moved")
  }

  Int(line)
}

fn LineHeap.index_line(edit self, block: Int) {
  entry = index_entry(block)
  @bytes[entry] = min(@bytes[entry], u8(block % page_size))
}

// next_line is where the line after this one starts, or the end of the array.
fn LineHeap.unindex_line(edit self, block: Int, next_line: Int) {
  entry = index_entry(block)
  if @bytes[entry] == block % page_size {
    @bytes[entry] = if index_entry(next_line) == entry {
      u8(next_line % page_size)
    } else {
      no_line
    }
  }
}

fn index_entry(block: Int) -> Int { index_at + block / page_size }
