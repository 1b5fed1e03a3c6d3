// What the page index says, for proofs. `listed` has an item for every offset, which is true if the
// index counts a line there.

part of lineheap

spec fn entry_of(bytes: [u8; capacity], page: Int) -> Int {
  require 0 <= page < page_count

  Int(bytes[index_at + page])
}

// Each page's entry leads to a listed line in that page, and no listed line comes before it.
spec fn has_index(bytes: [u8; capacity], listed: [Bool]) -> Bool {
  opaque
  listed.size == capacity
    and (every block in 0..capacity {
      if listed[block] {
        block % 4 == 0 and entry_of(bytes, block / page_size) <= block % page_size / 4
      }
    })
    and (every page in 0..page_count {
      entry = entry_of(bytes, page)
      first = page * page_size + entry * 4
      entry == no_line or (entry < page_size / 4 and first < capacity and listed[first])
    })
}

proof fn keeping_index(before: [u8; capacity], after: [u8; capacity], listed: [Bool]) {
  require has_index(before, listed)
  require every at in index_at..index_at + page_count { after[at] == before[at] }
  claim has_index(after, listed)
}
