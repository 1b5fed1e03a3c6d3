// The start of an editor. It keeps one offset for each line, and shows the heap after each edit.

import lineheap { LineHeap, Offset }

type Document { heap: LineHeap = LineHeap.new(), lines: List<Offset> = [] }

fn Document.append(edit self, text: Str) { @lines.push(@heap.add(text)) }

// If the line moves, the heap updates its entry in the list.
fn Document.insert(edit self, row: Int, column: Int, text: Str) {
  @heap.splice(edit @lines[row], column, column, text)
}

fn Document.delete_line(edit self, row: Int) { @heap.free(@lines.remove(row)) }

fn Document.show(self, title: Str) {
  Console.print(title)
  for line in @lines {
    Console.print("  at {line}: {@heap.text(line).utf8_lossy()}")
  }

  blocks = @heap.blocks().map(block => "{block.kind} {block.size}")
  Console.print("  [{blocks.join(" | ")}]")
}

fn main() {
  var document = Document {}
  for text in ["Dear Ann,", "(say something here)", "Love, Bo"] { document.append(text) }
  document.show("Three lines:")

  document.delete_line(1)
  document.insert(0, 8, " and Cy")
  document.show("The first grows into the space that the second left:")

  document.insert(0, 15, " and all the cousins too")
  document.show("It outgrows that space, and moves:")

  document.insert(1, 8, "o".repeat(70_000)) catch e { Console.print("Refused: {e}") }
  document.show("Nothing has changed:")
}
