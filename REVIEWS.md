# Reviews

## 2027-01-06, at 25acf5e: no bug found
Tried from a program that added the package, as an editor would:
- 9.6 million random calls beside a new model of README.md's and NOTES.md's rules. They included 2.3 million splits, of which 280,000 were refused, and 33,000 compactions with shuffled, repeated, zero and missing entries. Lines ran from empty to too long, some looked like tags, and there were up to 1,237 free blocks. Texts, offsets, blocks, usage figures, refusals and `has` all agreed.
- A split at every column of seven lines of 60,000 to 65,268 bytes, beside a cut and an add. Each matched, and each refusal left the line whole.
- Each call that takes an offset, at freed, unaligned and inner ones and at the array's ends. Columns, ranges and named places out to the ends of `Int`, and sizes up to 2^56. Each panicked or was refused, as README.md says.
- README.md's Enter key and retry, and joining a line to itself. Keeping a line's bytes across a `free` without a copy doesn't compile.
- A million splits and joins in a document of 700 lines and 53,365 bytes, compacting at each refusal. They took 0.6 s and lost no text. A refusal among 4,080 equal scraps takes 0.01 ms. The demo and the four timing programs ran too.

### For the owner to decide
These follow the rules as written, but could hurt a user.
1. **Enter can be refused with thousands of bytes free, even just before the line.** Add lines of 5,264 and 60,000 bytes, free the first, and split the second at 10,000. That's refused with 5,268 bytes free, though it needs only 4 more, since the line has to keep its offset. It's the same if you add 60,000 bytes and then "end", and split the first at 10,000. There, compacting both lines helps only if the long one is named, whereas README.md's advice for a new line is to name none. Is compacting with the line named a good enough way out?
2. **A stale offset reads another line, with no warning.** Add "aaaa", "bbbb" and "cccc", free the first, and compact the others. A copy of "bbbb"'s old offset, 272, now reads "cccc". You've settled that a stale offset means whichever line is there now, but one compaction can do this to every copy in an undo list.
3. **A column can be inside a character.** Splitting "é" at 1 leaves a byte in each line, so neither is UTF-8. The ticket counts bytes, so the editor has to prevent it.
