// Splits a line by cutting it short, and then making a new one. In between, the rest of its text
// lies in the space that the cut gave up, where only its first few bytes are written over:
//
//     before:         | tag | kept | rest ...                                     | tag |
//     after the cut:  | tag | kept | padding | tag | tag | links | most of it ... | tag |

part of lineheap

// How far into the rest those writes can reach. An empty line has the most padding.
const max_overwritten = min_block_size + 2 * links_size

// Whether the rest would find room after the cut. That's asked first, since a cut can't be undone.
fn Arena.can_split(self, block: Start, column: TextSize, rest_size: TextSize) -> Bool {
  size = @block_size(block)
  left_over = size + @free_size_after(block + size) - block_size_for(column)
  needed = block_size_for(rest_size)
  needed <= left_over or @first_fit(needed) is not none
}

// Returns where the rest now is.
fn Arena.split(edit self, block: Start, column: TextSize, rest_size: TextSize) -> Start {
  from = block + tag_size + column
  saved_size = min(rest_size, max_overwritten)
  var saved = [u8(0); max_overwritten]
  saved[..saved_size].copy_from(@bytes[from..from + saved_size])

  _ = @refit(block, column + rest_size, column)
  rest = @new_line(rest_size) else never
  @bytes.copy_items(from, rest + tag_size, rest_size)
  @text_at(rest, saved_size).copy_from(saved[..saved_size])
  rest
}
