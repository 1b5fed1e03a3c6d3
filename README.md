# lineheap
This package is for the author of a text editor whose lines must all fit in one array of 65,536 bytes, bookkeeping included. You store each line in the heap, and know it by its offset. Freed space merges with its neighbors at once, and a line grows in place when it can.

## Keeping a document's lines
Add the package to your program with `stet add PATH/TO/lineheap you/lineheap`. The first time takes about half a minute, since that checks the proofs.

Keep a heap, and a list that has the offset of each line. When the heap refuses an edit, compact it and try once more. To see that work, save this as src/main.stet, and run `stet run src/main.stet`.

```stet
import you/lineheap { LineHeap, Offset }

type Document { heap: LineHeap, lines: List<Offset> }

// If the line has to move, the heap updates its entry in the list.
fn Document.insert(edit self, row: Int, column: Int, text: Str) {
  @heap.splice(edit @lines[row], column, column, text) catch _ {
    @heap.compact(edit @lines, growing: row)
    @heap.splice(edit @lines[row], column, column, text)  // If this is refused too, the call fails.
  }
}

fn Document.press_enter(edit self, row: Int, column: Int) {
  rest = @heap.split(@lines[row], column) catch _ {
    @heap.compact(edit @lines, growing: row)
    @heap.split(@lines[row], column)
  }

  @lines.insert(row + 1, rest)
}

fn main() {
  var document = Document { heap: LineHeap.new(), lines: [] }
  for text in ["Hello world", "Delete me"] { document.lines.push(document.heap.add(text)) }

  document.heap.free(document.lines.remove(1))
  document.insert(0, 5, ",")
  document.press_enter(0, 6)
  document.insert(1, 5, "!".repeat(70_000)) catch e { Console.print("Refused: {e}") }

  for line in document.lines { Console.print(document.heap.text(line).utf8_lossy()) }
}
```

It prints:

```text
Refused: no room for a line of 70006 bytes
Hello,
 world
```

For a longer example, demo/main.stet prints the heap's blocks as its lines grow and move. Run it with `stet run demo/main.stet`.

| Call | What it does |
|-|-|
| `LineHeap.new()` | Makes an empty heap. |
| `add(text)` | Stores a line of any bytes, and returns its `Offset`. |
| `allocate(size)` | Does the same for a line of zeros. |
| `text(line)` | Returns the line's bytes, which you can also write in place. |
| `resize(edit line, size)` | Cuts the line short, or lengthens it with zeros. |
| `splice(edit line, from, to, text)` | Replaces the bytes `from..to`. For text from the same heap, pass `copy heap.text(other)`. |
| `split(line, column)` | Cuts the line at a column, and returns the `Offset` of a new line that has the rest. Either may be empty. |
| `free(line)` | Frees the line. |
| `compact(edit lines, growing)` | Closes up the listed lines, and updates the list. `growing` names a line by its place in the list, and can be left out. |
| `has(offset)` | Says whether a line starts at this offset. None ever starts at 0, so you can use that for "no line". |
| `usage()`, `blocks()` | Count the lines and the free space, and list every block. |

## What your editor has to look after
- **Retry every edit that lengthens or splits a line, with that line named.** You need that even just after another compaction. A line that wasn't named may be left with no free space beside it, and then can't grow unless one free block holds all of it. To retry an `add` or an `allocate`, name no line.
- **Keep one copy of each offset,** and pass that one with `edit`. Any other goes stale when its line is freed or moves. If another line is then put there, the stale offset means that line, and no check can tell.
- **Keep each offset with its heap.** An offset belongs to one heap, and another heap can't tell. If that one has a line there too, it reads or edits its own.
- **Keep columns between characters.** A column counts bytes, from 0 up to the line's length. So it can fall inside a UTF-8 character, and it's for your editor to prevent that.
- **Allow room to join two lines.** You join them by splicing a copy of the second onto the first, and then freeing the second. That needs room for the second twice over, unless you copy it out and free it first. If you do, keep your copy until the splice has worked.

## The heap's rules
### Refusals
`add`, `allocate`, `resize`, `splice` and `split` fail with `NoRoom`, which has the size of the line that didn't fit. A refusal leaves every byte of the heap, and your offset, as they were. No call but `compact` moves other lines to make room.

A new line is refused exactly when no free block could hold it. Lengthening a line is refused exactly when it would fit neither in a free block, nor in its own block together with its free neighbors.

### Growth
A line stays where it is exactly when its own block and any free one just after it are enough, so shortening a line always works, and never moves it. Otherwise the line slides back into the free space just before it, if that makes enough room. Failing that, it moves to another block, as if it were added there and then freed.

### Searches
Free blocks wait in a queue. A new line takes the first that fits, and the next search goes on from there.

When freeing or resizing a line makes or changes a free block around it, that block goes to the back of the queue, or to the front if it replaces the front block. The others keep their order.

### Splitting
A split works as if you had cut the line and then added the rest, so the rest takes the space that the line gave up if the search gets there first. The split is refused exactly when that `add` would be, for the rest's size, and the line is then left whole. A split never moves its line, so it can be refused with free space just before it.

### Compaction
A compaction is never refused. Your list can be in any order. Each entry is set to its line's new offset, even a repeated one, and a 0 stays 0.

Lines that you don't list, such as a clipboard's, keep their offsets and blocks, and cut the array into stretches. Listed lines keep their order and their stretch, and pack against its start, so its free space becomes one block. Those after the named line pack against the end of their stretches instead, which leaves the named line's free space just after it. So if you list every line, at most one free block is left, and the named line can grow into all of it without moving.

Each listed line gets the smallest block for its text. But a stretch that would have just 4 bytes free is left as it is, so no other line can use those. Afterward, the free blocks are queued in address order.

A retry is still refused if the heap is too full. If you left some lines out, it's also refused if no single stretch has room, however much is free in all of them.

### Panics
A call panics, before it changes anything, in just these cases:
- No line starts at the offset that it's to read or edit.
- A splice's range or a split's column isn't inside its line.
- An entry in a compaction's list is neither 0 nor a line's offset, or the named place is outside the list or holds 0.

So your program can say `must only panic explicitly` and `must terminate`, but not `must not panic`. A size is a `Size`, so one that's negative or over 2^56 panics in your own code, before the call.

## Space and time
A line costs 4 bytes of tags, and its block is rounded up to a multiple of 4, and to at least 8. A remainder of 4 bytes is too small to be a free block, and stays with the line. The heap keeps 264 bytes for itself, so the longest line is `max_line_size`, 65,268 bytes.

A `LineHeap` takes 65,539 bytes: the array, and three unused bytes that stand in for its proofs' data, and don't count toward the limit. One that's allocated by itself, as in a `Box`, is rounded up to 69,632. On the stack, a compaction keeps a table of 16 KB, and a split keeps at most 16 bytes of the text.

| A million edits | Time | Script |
|-|-|-|
| An editing session, with each edit read back, in a heap that's half to two-thirds full | 23 ms | test/sessions.stet |
| The same in a heap that's so full that some are refused | 26 ms | test/sessions.stet |
| Each to a line picked at random, in either kind of heap | 55 ms | test/million_edits.stet |

To time a hundred sessions, run `stet build test/sessions.stet -o tmp/sessions && tmp/sessions 100`. test/odd_loads.stet times tiny heaps, thousands of scraps and the longest line.

A compaction takes about 0.05 ms for a thousand lines and 1 ms for a heap full of the smallest, in any order (test/compactions.stet).

The line that was edited last is the quickest to reach. A search never looks at lines. A refusal and `usage()` usually look only at the largest few free blocks, and at worst at all of them.

## What's proved, and what's only tested
The claims on the calls are in lineheap.stet, and terms.stet defines their words. Those about several calls are in proved.stet, and proofs/soundness.stet says what a valid heap is. To check it all, run `stet prove --thorough` and `stet test --thorough --scripts`.

These are proved for every input:
- After every call, and whatever you write through `text`, every byte of the array is in exactly one block. Each block has its size and state at both ends, no two free ones sit side by side, and the heap's own records agree with them.
- After `add`, `allocate`, `resize`, `splice`, `split` or a write through `text`, each line that was made or edited has exactly the bytes that it should. Those calls and `free` leave every other line where it was, with the same bytes. A compaction changes no line's text, and loses or makes no line.
- The calls follow the rules above under Refusals, Growth, Searches, Splitting and Compaction, apart from the exact sizes and offsets that are listed below as only tested.
- A call panics in exactly the cases under Panics, and a compaction does so before it changes the heap or the list. None of the heap's own indexes or sums can go out of range, and every loop ends.
- A line's block has at most 8 bytes besides its text and tags. A freed line can be added back at once, and a heap with no lines has room for the longest one.
- `has` accepts exactly the offsets of lines, even if some text looks like tags. `blocks()` and `usage()` are exact.
- In a native build, no call but `blocks()` takes memory from the system's heap.

Your offsets, ranges, columns and named places are checked at run time. Some of the heap's own range checks are still compiled in, though they can't fail. Your program's release doesn't prove the package again, so its report still lists those.

These are only tested:
- Exactly how calls other than `compact` round a block's size, and when they free a remainder, and so the exact offsets that you get. A plain heap with no tags has to agree on every offset and refusal, through compactions and splits too (comparison.tests).
- That a split gives the very same offset, blocks and usage figures as a cut and then an add, which is how the plain heap splits a line.
- How long edits and compactions take, and the size of a `LineHeap`.
- Which free blocks a search for a long line can skip as scraps. That only affects speed.
- That the editing sessions give the same offsets, refusals and usage figures as the heap did before it was tuned.
- That a program can add the package with no warning of unproved guards or loops, and be released with the two `must` lines above, and that the example on this page prints what's shown (test/as_a_user.sh).

Two things are neither proved nor tested, but were checked by hand: what the calls keep on the stack, and that calls other than `compact` have changed nothing when they panic.
