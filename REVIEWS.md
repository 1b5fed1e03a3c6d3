# Reviews

## 2027-01-06, at 25acf5e: no bug found
Tried from a program that added the package, as an editor would:
- 9.6 million random calls beside a new model of README.md's and NOTES.md's rules. They included 2.3 million splits, of which 280,000 were refused, and 33,000 compactions with shuffled, repeated, zero and missing entries. Lines ran from empty to too long, some looked like tags, and there were up to 1,237 free blocks. Texts, offsets, blocks, usage figures, refusals and `has` all agreed.
- A split at every column of seven lines of 60,000 to 65,268 bytes, beside a cut and an add. Each matched, and each refusal left the line whole.
- Each call that takes an offset, at freed, unaligned and inner ones and at the array's ends. Columns, ranges and named places out to the ends of `Int`, and sizes up to 2^56. Each panicked or was refused, as README.md says.
- README.md's Enter key and retry, and joining a line to itself. Keeping a line's bytes across a `free` without a copy doesn't compile.
- A million splits and joins in a document of 700 lines and 53,365 bytes, compacting at each refusal. They took 0.6 s and lost no text. A refusal among 4,080 equal scraps takes 0.01 ms. The demo and the four timing programs ran too.

### For the owner to decide
These follow the rules as written, but could hurt a user.
1. **Enter can be refused with thousands of bytes free, even just before the line.** Add lines of 5,264 and 60,000 bytes, free the first, and split the second at 10,000. That's refused with 5,268 bytes free, though it needs only 4 more, since the line has to keep its offset. It's the same if you add 60,000 bytes and then "end", and split the first at 10,000. There, compacting both lines helps only if the long one is named, whereas README.md's advice for a new line is to name none. Is compacting with the line named a good enough way out?
2. **A stale offset reads another line, with no warning.** Add "aaaa", "bbbb" and "cccc", free the first, and compact the others. A copy of "bbbb"'s old offset, 272, now reads "cccc". You've settled that a stale offset means whichever line is there now, but one compaction can do this to every copy in an undo list.
3. **A column can be inside a character.** Splitting "é" at 1 leaves a byte in each line, so neither is UTF-8. The ticket counts bytes, so the editor has to prevent it.

## 2027-01-06, at 71c4680: no bug found
The first review tried the heap's answers, so this one tried what surrounds its calls:
- **Panics.** 298,664 bad offsets, ranges, columns, indexes, lists and named places, among 1.2 million edits, from a C program that carries on after a panic. None changed a byte of the heap or the list. The heap lay against a protected page, at one end and then the other, and never touched it.
- **The stack.** Splits of a line of 60,000 bytes used 192 bytes of it, and left at most 16 of the text there. A compaction used 16,728, and left none.
- **Other builds.** The same edits gave the same offsets, refusals, final blocks and text from C, JavaScript and Wasm. The last two also read back against plain copies of the lines. A heap in a `const`, and 64 built in separate tasks, matched those built the usual way.
- **Misuse of `text`.** Passing the heap its own bytes without a copy doesn't compile. Nor does keeping them across a resize, split or compaction, or replacing or swapping them whole. A write past a line's end panics. Copies of a heap for undo, plain or `Frozen`, don't see later writes.
- **A user's rules.** A program that says both `must only panic explicitly` and `must terminate`, and makes every call, with numbers from its arguments, was released and ran.
- **Ties.** A million refusals take 0.2 s among 100 equal holes, 2.3 s among 450 and 8.8 s among 4,000. A million adds and frees that only the last block fits take about 0.1 s among any of those.

### For the owner to decide
These too follow the rules as written, and are numbered on from the first review's.

4. **Backspace can't undo Enter on a long line in the obvious way.** Allocate 60,000 bytes, split them at 10,000, and splice a copy of the rest back on. That's refused, even after compacting with the line named, since the heap would hold the rest twice. Freeing the rest first works, but then its only copy is 50,000 bytes outside the heap. Those are the costs that `split` was asked for to avoid. Do you want a `join`?
5. **A compaction can get a keystroke refused that would have worked.** Add lines of 40,000 and 100 bytes and "end", and free the second. A byte can now be typed into the first. But compact both lines first, naming none, as README.md advises before an `add`, and that byte is refused with 25,260 free. So an editor needs the retry on every edit that lengthens a line.
6. **One document's offset works in another's heap.** Add "Hello world" to a new heap, and "other file" to a second. Passing the second's offset to the first reads "Hello world", and can write to it, with no panic. Every heap's first line is at 264. README.md warns of stale offsets, but not of these.
