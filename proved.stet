// Laws about several calls, and about `text`, which can't have claims of its own. This file is only
// here for its proofs, and sees the heap as an editor does.

import ./lineheap { LineHeap, NoRoom, Offset }

// `text` returns what the claims call `text_of`, and refuses just the offsets that aren't lines.
pub fn read_back(heap: LineHeap, line: Offset) -> [u8] {
  claim heap.is_line(line) and result == heap.text_of(line)
  claim before lineheap.stop_at_bad_offset { not heap.is_line(line) }
  claim never panics except [lineheap.stop_at_bad_offset]
  claim never allocates

  heap.text(line)
}

// Writing to one line in place changes no other.
pub fn overwrite(edit heap: LineHeap, line: Offset, text: [u8]) {
  claim heap.is_line(line) and heap.text_of(line) == text
  claim heap.keeps_other_lines(old heap, line, line)

  if heap.text(line).size != text.size { panic("the text has another size") }
  heap.text(line).copy_from(text)
}

pub type Edit =
  | add(List<u8>)
  | allocate(Size)
  | resize(Offset, Size)
  | splice(Offset, Size, Size, List<u8>)
  | free(Offset)

// However many other lines come, go, grow or are refused, this one reads back as it did.
pub fn edit_other_lines(edit heap: LineHeap, kept: Offset, edits: [Edit]) {
  claim if (old heap).is_line(kept) {
    heap.is_line(kept) and heap.text_of(kept) == (old heap).text_of(kept)
  }

  for change in edits {
    invariant if (old heap).is_line(kept) {
      heap.is_line(kept) and heap.text_of(kept) == (old heap).text_of(kept)
    }

    match change {
      :add(text) => _ = heap.add(text) catch _ { continue }
      :allocate(size) => _ = heap.allocate(size) catch _ { continue }
      :resize(other, size) if other != kept => {
        var line = other
        heap.resize(edit line, size) catch _ { continue }
      }
      :splice(other, from, to, text) if other != kept => {
        var line = other
        heap.splice(edit line, from, to, text) catch _ { continue }
      }
      :free(other) if other != kept => heap.free(other)
      else => {}
    }
  }
}

// An editor can always undo the deletion of a line.
pub fn free_then_add_back(edit heap: LineHeap, line: Offset) -> Offset fails NoRoom {
  claim succeeds and heap.text_of(result) == (old heap).text_of(line)

  text = copy heap.text(line)
  heap.free(line)
  heap.add(text)
}

// An editor that lists every line can then lengthen the one that it names by all the free bytes,
// and the line stays where it is.
pub fn compact_then_grow(edit heap: LineHeap, edit lines: [Offset], row: Int) -> Bool fails NoRoom {
  claim if (old heap).is_all_in(old lines) { succeeds and result }

  heap.compact(edit lines, row)
  line = lines[row]
  size = heap.text(line).size + heap.usage().free_bytes
  heap.resize(edit lines[row], size)
  lines[row] == line
}

// A split is refused in just the cases where cutting the line and adding a copy of the rest is.
pub fn cut_then_add(edit heap: LineHeap, edit line: Offset, column: Size) -> Offset fails NoRoom {
  claim succeeds == (old heap).has_room_to_split(old line, column)

  if column > heap.text(line).size { panic("the column is outside the line") }
  rest = copy heap.text(line)[column..]
  heap.resize(edit line, column)
  heap.add(rest)
}
