# lineheap
A heap that holds a text editor's lines in one array of 65,536 bytes, bookkeeping included. Freed space merges with its neighbors at once, each search resumes where the last one stopped, and a line grows in place when it can.

Add it to a program with `stet add PATH/TO/lineheap you/lineheap`. The first time takes about half a minute, since that checks the proofs.

```stet
import you/lineheap { LineHeap }

fn main() {
  var heap = LineHeap.new()
  var line = heap.add("Hello world")

  // Insert a comma at column 5. If the line has to move, `line` gets its new offset.
  heap.splice(edit line, 5, 5, ",")

  // A request that can't be met changes nothing.
  heap.resize(edit line, 70_000) catch e { Console.print("{e}") }

  Console.print(heap.text(line).utf8_lossy())  // Hello, world
  heap.free(line)
}
```

demo/main.stet is the start of an editor, and prints the blocks as its lines grow and move. Build it with `stet build demo/main.stet -o tmp/demo`, and run tmp/demo.

| Call | What it does |
|-|-|
| `add(text)` | Stores a line of any bytes, and returns its `Offset`. |
| `allocate(size)` | The same, for a line of zeros. |
| `text(line)` | Returns the line's bytes, which you can also write in place. |
| `resize(edit line, size)` | Cuts the line short, or lengthens it with zeros. |
| `splice(edit line, from, to, text)` | Replaces the bytes `from..to`. For text from the same heap, pass `copy heap.text(other)`. |
| `split(line, column)` | Cuts the line at a column, and returns the `Offset` of a new line that has the rest. |
| `free(line)` | Frees the line. |
| `compact(edit lines, growing)` | Closes up the listed lines, and updates the list. `growing` can be left out. |
| `has(offset)` | Says whether a line starts at this offset. |
| `usage()`, `blocks()` | Count the lines and the free space, and list every block. |

- **Refusals.** `add`, `allocate`, `resize`, `splice` and `split` fail with `NoRoom` if no run of free space could hold the line. They never move other lines to make room. Shortening a line always works, and never moves it.
- **Growth.** A line takes over the free space just after it. If that's too little, it slides back into the free space just before it, or failing that, moves to another block.
- **Splitting.** For the Enter key, write `lines.insert(row + 1, heap.split(lines[row], column))`. The column counts bytes, from 0 up to the line's length, and the line keeps its offset. The heap ends up as if you had cut the line and then added the rest, so the rest can use the space that the line gives up. At most 16 bytes of the text are ever outside the array. If that `add` would be refused, so is the split: its `NoRoom` has the rest's size, and the line is left whole.
- **Offsets.** Keep one copy of each, and pass that one with `edit`. A call panics, before it changes anything, if no line starts at its offset, or if a splice's range or a split's column isn't inside its line. But if a line is freed or moves, and another is put at its old offset, the offset means that line.
- **Your program's rules.** Since a call can panic, your program can say `must only panic explicitly` and `must terminate`, but not `must not panic`. A size is a `Size`, so one that's negative or over 2^56 panics in your own code, before the call.

## Compacting after a refusal
When the free space is all in scraps, compact the heap and try the edit again. Pass your list of offsets, and the place in it of the line that you want to lengthen or split. For `add` or `allocate`, name no place.

```stet
import you/lineheap { LineHeap, Offset }

type Document { heap: LineHeap, lines: List<Offset> }

fn Document.insert(edit self, row: Int, column: Int, text: Str) {
  @heap.splice(edit @lines[row], column, column, text) catch _ {
    @heap.compact(edit @lines, growing: row)
    @heap.splice(edit @lines[row], column, column, text)  // If this is refused too, the call fails.
  }
}
```

- **The list** can be in any order. Each entry is set to its line's new offset, even a repeated one, and a 0 stays 0. A copy of a listed offset that you keep outside the list goes stale.
- **Unlisted lines,** such as a clipboard's, keep their offsets and blocks, and cut the array into stretches. Listed lines keep their order and their stretch, and pack against its start, so its free space becomes one block.
- **The named line** has its stretch's free space just after it, since the listed lines after it pack against the end of their stretches instead.
- **Padding.** Each listed line gets the smallest block for its text. But a stretch that would have just 4 bytes free is left as it is.
- **Searches** then start with the lowest free block, and go on in address order.
- **Mistakes.** A compaction is never refused. It panics, before it changes anything, if an entry is neither 0 nor a line's offset, or the named place is outside the list or holds 0.

What's still refused afterward:
- If you listed every line, a line that the heap is too full for: a new one that's longer than `usage().longest_fit`, or the named one if its own block and all the free bytes together can't hold it.
- If you left some out, also a line that no single stretch has room for, however much is free in all of them. The named line can have its own block and its stretch's free space, or move to another stretch's.
- A line that you didn't name may have no free space beside it. It then has to move, and needs a free block that holds all of it.
- A stretch's last 4 spare bytes stay with the line that has them, and no other can use them.

## Space and time
A line costs 4 bytes of tags, and its block is rounded up to a multiple of 4, and to at least 8. A remainder of 4 bytes is too small to split off, and stays with the line. The heap keeps 264 bytes for itself, so the longest line is `max_line_size`, 65,268 bytes.

A `LineHeap` takes 65,539 bytes: the array, and three unused bytes that stand in for its proofs' data. One that's allocated by itself, as in a `Box`, is rounded up to 69,632. Only `blocks()` allocates any more. While `compact` runs, it keeps a table of 16 KB on the stack.

| A million edits | Time | Script |
|-|-|-|
| An editing session, with each edit read back, in a heap that's half to two-thirds full | 23 ms | test/sessions.stet |
| The same in a heap that's so full that some are refused | 26 ms | test/sessions.stet |
| Each to a line picked at random, in either kind of heap | 55 ms | test/million_edits.stet |

To time a hundred sessions, run `stet build test/sessions.stet -o tmp/sessions && tmp/sessions 100`. test/odd_loads.stet times tiny heaps, thousands of scraps and the longest line.

A compaction takes about 0.05 ms for a thousand lines and 1 ms for a heap full of the smallest, in any order (test/compactions.stet).

The line that was edited last is the quickest to reach. A search never looks at lines. A refusal and `usage()` usually look only at the largest few free blocks, and at worst at all of them.

## What's proved, and what's tested
The claims on the calls are in lineheap.stet, and those about several calls are in proved.stet. proofs/soundness.stet says what a valid heap is.

Proved after every call, and whatever you write through `text`:
- The blocks cover the array with no gaps or overlaps, each has its size and state at both ends, and no two free ones sit side by side.
- The heap's own records, which it uses to count and find lines and free space, agree with the blocks.

Proved of the calls:
- **Reading back.** After `add`, `allocate`, `resize`, `splice` or a write through `text`, the line has exactly the bytes that it should. Those calls and `free` leave every other line where it was, with the same bytes.
- **Refusals.** A new line is refused exactly when no free block could hold it. Lengthening a line is refused exactly when it would fit neither in a free block, nor in its own block together with its free neighbors. A refusal leaves every byte of the heap, and your offset, as they were. Its `NoRoom` has the size that the line would have been.
- **Searches.** Free blocks wait in a queue. A new line takes the first that fits, and the next search goes on from there. If you free a line or resize one in place, the next search still starts with the same free space, unless the line has taken all of it.
- **Growth.** A line stays where it is exactly when its own block and the free one just after it are enough, so shortening always works in place. Otherwise it slides back if it can, or else takes the first free block in the queue that fits.
- **The queue's order.** When freeing or resizing a line makes or changes a free block around it, that block goes to the back of the queue, or to the front if it replaces the front block. The others keep their order. A line that moves to a free block elsewhere counts as added there and then freed.
- **Space.** A line's block has at most 8 bytes besides its text and tags. A freed line can be added back at once, and a heap with no lines has room for the longest one.
- **Splitting.** The line has the bytes before the column, and a new line has the rest. Every other line stays where it was, with the same bytes. A split is refused exactly when cutting the line and then adding the rest would be, and then nothing has changed. Otherwise it follows the rules above for that cut and add. The rest's exact offset is only tested.
- **Compaction.** Each entry leads to the text that it did, and a 0 stays 0. An unlisted line keeps its offset, text and block. No line is lost or made, and none passes another.
- **Space after a compaction.** A listed line has its smallest block, and no free block on the side that it packs toward. But a stretch that would have just 4 bytes free stays as it was. The free blocks are then queued in address order. If every line was listed, there's at most one, and the named line can grow into all of it without moving.
- **Reports.** `has` accepts exactly the offsets of lines, even if some text looks like tags. `blocks()` and `usage()` are exact.
- **Panics.** A call panics exactly when no line starts at its offset, a splice's range or a split's column isn't inside its line, or a compaction's list or named place is wrong. A compaction panics before it changes the heap or the list. None of the heap's own indexes or sums can go out of range, and every loop ends.
- **Memory.** No call but `blocks()` takes memory from the system's heap, in a native build.

Checked at run time: your offsets, splice ranges, columns and named places. No check can tell that an offset you kept after its line was freed or moved has since been given to another line. Some of the heap's own range checks are still compiled in, though they can't fail. Your program's release doesn't prove the package again, so its report still lists those.

Only tested:
- Exactly how calls other than `compact` round a block's size, and when they split off a remainder, and so the exact offsets that you get. A plain heap with no tags (plain.tests) has to agree on every offset and refusal, through compactions and splits too.
- That a split gives the very same offset, blocks and usage figures as a cut and then an add, which is how the plain heap splits a line.
- How long edits and compactions take.
- The size of a `LineHeap`.
- Which free blocks a search for a long line can skip as scraps. That only affects speed.
- That the editing sessions give the same offsets, refusals and usage figures as the heap did before it was tuned.
- That a program can add the package with no warning of unproved guards or loops, and be released even if it says `must terminate` (test/as_a_user.sh).

Neither proved nor tested, but checked by hand:
- What the calls keep on the stack: at most 16 bytes of the text for a split, and a table of 16 KB for a compaction.
- That calls other than `compact` have changed nothing when they panic.
