// The shape of a block, and the two-byte tag that it has at each end.
//
//     a line:        | tag | text ...        | padding | tag |
//     a free block:  | tag | links ...                 | tag |
//
// Sizes are multiples of four, which leaves a tag's two low bits for the block's state.

pub const tag_size = 2
pub const alignment = 4

// A free block needs room for its tags and its two links, so no block is smaller than this.
pub const min_block_size = 8

const used_bit: u16 = 1
const padded_bit: u16 = 2

pub type BlockSize = Int where min_block_size <= it < 1 << 16 and it % alignment == 0

pub type Tag { pub readonly bits: u16 }

pub Tag is Equal

pub fn Tag.from_bits(bits: u16) -> Tag { Tag { bits } }

pub fn Tag.free(size: BlockSize) -> Tag {
  claim result.size() == size and result.is_free()
  claim Int(result.bits) == size

  Tag { bits: u16(size) }
}

// A padded block's text doesn't fill it, and the last byte of its padding says how long that is.
pub fn Tag.used(size: BlockSize, is_padded: Bool) -> Tag {
  claim result.size() == size and not result.is_free() and result.is_padded() == is_padded
  claim Int(result.bits) == size + if is_padded { 3 } else { 1 }

  Tag { bits: u16(size) | used_bit | (u16(Int(is_padded)) * padded_bit) }
}

// The size of the whole block, including both tags.
pub fn Tag.size(self) -> Int {
  claim result == Int(@bits) / 4 * 4

  Int(@bits & ~(used_bit | padded_bit))
}

pub fn Tag.is_free(self) -> Bool {
  claim result == (@bits % 2 == 0)

  (@bits & used_bit) == 0
}

// The block's size if it's free, or else 0.
pub fn Tag.free_size(self) -> Int {
  if @is_free() { @size() } else { 0 }
}

pub fn Tag.is_padded(self) -> Bool {
  claim result == (@bits % 4 >= 2)

  (@bits & padded_bit) != 0
}

// The size of the smallest block that holds a line of this many bytes.
pub fn block_size_for(text_size: Size) -> Int {
  claim result >= text_size + 4 and result >= 8 and result % 4 == 0
  claim result <= max(text_size + 7, 8)

  max((text_size + 2 * tag_size + alignment - 1) & ~(alignment - 1), min_block_size)
}
