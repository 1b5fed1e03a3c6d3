// Splits a line by cutting it short, and then making a new one. In between, the rest of its text
// lies in the space that the cut gave up, where only its first few bytes are written over:
//
//     before:         | tag | kept | rest ...                                     | tag |
//     after the cut:  | tag | kept | padding | tag | tag | links | most of it ... | tag |

part of lineheap

// How far into the rest those writes can reach. An empty line has the most padding.
const max_overwritten = min_block_size + 2 * links_size

// Whether the rest would find room after the cut. That's asked first, since a cut can't be undone.
fn Arena.can_split(self, block: Start, column: TextSize, rest_size: TextSize) -> Bool {
  proved require @is_whole(), @layout.lines[block] > 0
  claim result == @layout.fits_after_cut(block, column, rest_size)

  proof look_around(@layout, block)
  size = @block_size(block)
  left_over = size + @free_size_after(block + size) - block_size_for(column)
  needed = block_size_for(rest_size)
  needed <= left_over or @first_fit(needed) is not none
}

// Returns where the rest now is.
fn Arena.split(edit self, block: Start, column: TextSize, rest_size: TextSize) -> Start {
  proved require @is_valid(),
    @layout.has_line(block, column + rest_size),
    @layout.fits_after_cut(block, column, rest_size)
  claim @is_valid() and @has_split(old self, block, column, result)

  from = block + tag_size + column
  saved_size = min(rest_size, max_overwritten)
  var saved = [u8(0); max_overwritten]
  saved[..saved_size].copy_from(@bytes[from..from + saved_size])

  proof look_around(@layout, block)
  _ = @refit(block, column + rest_size, column)
  spec cut = self
  proof cutting(old @layout, @layout, block, column, rest_size)
  rest = @new_line(rest_size) else never
  spec placed = self
  proof keeping_the_rest(old self, cut, placed, block, column, rest)
  @bytes.copy_items(from, rest + tag_size, rest_size)
  @text_at(rest, saved_size).copy_from(saved[..saved_size])
  proof finishing_a_split(old self, cut, placed, @bytes, block, column, rest)
  rest
}
