# Notes

## Open questions
- **Does a refused split leave the line whole?** The ticket has refusals go "just as if" the line were cut and the rest then added, which would leave it cut and lose the rest. Taken as yes, by rule 4 and SPEC.md: a split is refused exactly when that add would be, but then nothing has changed.

## Rules that must always hold
1. A line reads back as I wrote it, however often it or any other line has grown, shrunk or moved. After a compaction, a listed line does so through its updated entry, and an unlisted one at its old offset. No line is lost or made.
2. The blocks cover the array, with no gap and no overlap, and each has its size and state at both ends.
3. Two free blocks never sit side by side.
4. If my request is refused, nothing has changed. It's refused only if no run of free space could hold it.
5. A line that I lengthen stays where it is whenever the free space just after it is enough.
6. A search starts where the last one stopped, or after a compaction, with the lowest free block.
7. An offset at which no line starts can't damage the heap.
8. If I compact and list every line, at most one free block is left, and the line that I named can grow into all of it without moving.
9. The heap is only compacted when I ask.
10. After a split, the line and the new line, read one after the other, give exactly the bytes that the line had. Every other line stays where it was, with the same bytes.

## Other rules
- The limit is the array of 65,536 bytes, with all bookkeeping in it. The three unused bytes beside it don't count.
- Free blocks wait in a queue, and a search visits them in its order.
- A newly freed block is the last that the next search tries. But if it has merged with the block that would have been tried first, the search starts with it. The same goes for a free block that a resize changes.
- A new line takes the start of its free block, and the next search starts with what's left.
- No line is ever at offset 0, so an editor can use that for "no line".
- A compaction sets each entry of my list to its line's new offset. The list may be empty, in any order, and have repeats and zeros, which stay 0.
- A line that isn't listed keeps its offset and its whole block. Such lines cut the array into stretches, which listed lines never leave.
- Listed lines keep their order, and pack against the start of their stretch. Those after the named line, in any stretch, pack against the end. A stretch's free space becomes one block.
- A listed line ends up in the smallest block for its text. But a stretch whose free space would then be just 4 bytes is left as it is.
- After any compaction, even one that moves nothing, the free blocks wait in address order.
- A compaction is never refused. It panics, before it changes anything, if an entry other than 0 isn't a line's offset, or the named place is outside the list or holds 0.
- A compaction of a thousand lines takes under a millisecond, and one of a full heap under ten, whatever the list's order.
- A compaction may keep a table of 16 KB on the stack.
- A split's column counts bytes, from 0 up to the line's length. The line keeps its offset and the bytes before the column, and the rest becomes a new line. Either may be empty.
- A split gives the offsets, blocks, usage figures and order of searches that cutting the line and then adding the rest would. So the rest only takes the space that the line gave up if the search gets there first.
- A split panics, before it changes anything, if no line starts at the offset or the column is outside the line.
- A split takes nothing from the system's heap, and keeps at most 16 bytes of the text outside the array.
