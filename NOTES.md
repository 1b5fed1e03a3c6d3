# Notes

## Open questions
- **Is 64 kilobytes 65,536 bytes, and does "bookkeeping included" go beyond the tags?** Taken as yes to both: all that a heap knows is in one array of 65,536 bytes. The editor's own list of offsets is outside it.
- **Does the limit cover the whole `LineHeap` value, or just its array?** Taken as the array. The value has three more bytes, which hold nothing: Stet keeps one for each field that only proofs read. To fit those in too, the array would shrink to 65,532 bytes and the longest line to 65,264, or the proofs would have to be rebuilt with no such fields.
- **In what order does a search visit the free blocks?** The spec only says that it resumes where the last one stopped. Free blocks wait in a queue, and not in address order, so that a search never steps over lines.
- **Should a bad offset or range be a failure that the editor can catch?** Taken as no: it's a bug in the editor, so the call panics. That keeps the heap out of programs that say `must not panic`. As a failure, it would have to be handled even when reading a line.
- **Must a stale offset be noticed once another line has been put there?** Taken as no, since the spec has callers know blocks by offset. Such an offset reads, edits or frees the new line. Telling them apart would take a wider handle, and a count in each line.

## Rules that must always hold
1. A line reads back as I wrote it, however often it or any other line has grown, shrunk or moved.
2. The blocks cover the array, with no gap and no overlap, and each has its size and state at both ends.
3. Two free blocks never sit side by side.
4. If my request is refused, nothing has changed. It's refused only if no run of free space could hold it.
5. A line that I lengthen stays where it is whenever the free space just after it is enough.
6. A search starts where the last one stopped.
7. An offset at which no line starts can't damage the heap.

## Other rules
- A newly freed block is the last that the next search tries. But if it has merged with the block that would have been tried first, the search starts with it. The same goes for a free block that a resize changes.
- A new line takes the start of its free block, and the next search starts with what's left.
- No line is ever at offset 0, so an editor can use that for "no line".
