// What the page index says, for proofs. `indexed` has an item for every offset, which is true if
// the index counts a line there.

part of lineheap

spec fn entry_of(bytes: [u8; capacity], page: Int) -> Int {
  require 0 <= page < page_count

  Int(bytes[index_at + page])
}

// Each page's entry leads to an indexed line in that page, and no indexed line comes before it.
spec fn has_index(bytes: [u8; capacity], indexed: [Bool]) -> Bool {
  opaque
  indexed.size == capacity
    and (every block in 0..capacity {
      if indexed[block] {
        block % 4 == 0 and entry_of(bytes, block / page_size) <= block % page_size / 4
      }
    })
    and (every page in 0..page_count {
      entry = entry_of(bytes, page)
      first = page * page_size + entry * 4
      entry == no_line or (entry < page_size / 4 and first < capacity and indexed[first])
    })
}

proof fn keeping_index(before: [u8; capacity], after: [u8; capacity], indexed: [Bool]) {
  require has_index(before, indexed)
  require every at in index_at..index_at + page_count { after[at] == before[at] }
  claim has_index(after, indexed)
}
