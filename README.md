# lineheap
A heap that holds a text editor's lines in one array of 65,536 bytes, bookkeeping included. Freed space merges with its neighbors at once, each search resumes where the last one stopped, and a line grows in place when it can.

Add it to a program with `stet add PATH/TO/lineheap you/lineheap`.

```stet
import you/lineheap { LineHeap }

fn main() {
  var heap = LineHeap.new()
  var line = heap.add("Hello world")

  // Insert a comma at column 5. If the line has to move, `line` gets its new offset.
  heap.splice(edit line, 5, 5, ",")

  // A request that can't be met changes nothing.
  heap.resize(edit line, 70_000) catch e { Console.print("{e}") }

  Console.print(heap.text(line).utf8_lossy())  // Hello, world
  heap.free(line)
}
```

demo/main.stet is the start of an editor, and prints the blocks as its lines grow and move. Build it with `stet build demo/main.stet -o tmp/demo`, and run tmp/demo.

| Call | What it does |
|-|-|
| `add(text)` | Stores a line of any bytes, and returns its `Offset`. |
| `allocate(size)` | The same, for a line of zeros. |
| `text(line)` | Returns the line's bytes, which you can also write in place. |
| `resize(edit line, size)` | Cuts the line short, or lengthens it with zeros. |
| `splice(edit line, from, to, text)` | Replaces the bytes `from..to`. For text from the same heap, pass `copy heap.text(other)`. |
| `free(line)` | Frees the line. |
| `has(offset)` | Says whether a line starts at this offset. |
| `usage()`, `blocks()` | Count the lines and the free space, and list every block. |

- **Refusals.** `add`, `allocate`, `resize` and `splice` fail with `NoRoom` if no run of free space could hold the line. The heap never moves other lines to make room. Shortening a line always works, and never moves it.
- **Growth.** A line takes over the free space just after it. If that's too little, it slides back into the free space just before it, or failing that, moves to another block.
- **Offsets.** Keep one copy of each, and pass that one with `edit`. A call panics, before it changes anything, if no line starts at its offset or a splice's range isn't inside its line. But once another line has been put at a freed offset, the offset means that line.

## Space and time
A line costs 4 bytes of tags, and its block is rounded up to a multiple of 4, and to at least 8. A remainder of 4 bytes is too small to split off, and stays with the line. The heap keeps 264 bytes for itself, so the longest line is `max_line_size`, 65,268 bytes.

A heap takes 65,536 bytes, and only `blocks()` allocates any more.

| A million edits | Time | Script |
|-|-|-|
| An editing session, with each edit read back, in a heap that's half to two-thirds full | 23 ms | test/sessions.stet |
| The same in a heap that's so full that some are refused | 26 ms | test/sessions.stet |
| Each to a line picked at random, in either kind of heap | 55 ms | test/million_edits.stet |

To time a hundred sessions, run `stet build test/sessions.stet -o tmp/sessions && tmp/sessions 100`. test/odd_loads.stet times tiny heaps, thousands of scraps and the longest line.

The line that was edited last is the quickest to reach. A search never looks at lines. A refusal and `usage()` usually look only at the largest few free blocks, and at worst at all of them.

## What's proved, and what's tested
Proved:
- A refused request leaves every byte of the heap, and your offset, as they were. For `splice`, that rests on a check at run time that a line only moves in order to grow.
- Adding, allocating, resizing, splicing, freeing and `usage` take no memory from the system's heap, in a native build.
- A tag gives back the size and state that it was made from, and the size worked out for a line's block has room for its text and both tags.

Only tested, against a plain heap with no tags (plain.tests) that has to agree on every offset and refusal:
- Lines read back as they were written.
- Blocks cover the array with no gaps or overlaps, and no two free ones sit side by side.
- A request is refused only if there's no room, a line moves only if it must, and searches resume where they stopped.
- `has` accepts exactly the offsets of lines, even if their text looks like tags.
- The usage figures are those of the blocks.

The editing sessions are also tested to give the same offsets, refusals and usage figures as the heap did before it was tuned.

Offsets, splice ranges and the heap's own array indexes are checked at run time.
