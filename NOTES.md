# Notes

## Rules that must always hold
1. A line reads back as I wrote it, however often it or any other line has grown, shrunk or moved. After a split, the line and the new line, read one after the other, give exactly the bytes that it had. After a compaction, a listed line reads back through its updated entry, and no line is lost or made.
2. Every byte of the array is in exactly one block, and each block has its size and state at both ends.
3. Two free blocks never sit side by side.
4. If my request is refused, nothing has changed, so a refused split leaves its line whole. A request is refused only if no run of free space could hold it.
5. A line only moves if I lengthen it and the free space just after it is too little, or if I list it in a compaction. The heap is only compacted when I ask.
6. A search starts where the last one stopped, or after a compaction, with the lowest free block.
7. An offset at which no line starts can't damage the heap.
8. If I compact and list every line, at most one free block is left, and the line that I named can grow into all of it without moving.

## Other rules
- A new line takes the start of its free block, and the next search starts with what's left.
- A compaction's list may be empty.
- A compaction of a thousand lines takes under a millisecond, and one of a full heap under ten, whatever the list's order.
