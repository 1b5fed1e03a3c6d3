#!/bin/sh
# Adds the package to a new program, as an editor's author would, and releases that. Then it runs
# README.md's example there.
#
# Some of the heap's code is expanded in its caller. If a guard there needs the heap's claims, this
# package's own proofs still pass, but no program that uses it can be released. The same goes for a
# loop that only the claims show to end, in a program that says `must terminate`.
set -eu

package=$PWD
program=$(mktemp -d)
trap 'rm -rf "$program"' EXIT
cd "$program"
cp "$package/package.stet" .
mkdir src
cat > src/main.stet <<'END'
must only panic explicitly
must terminate

import you/lineheap { LineHeap }

fn main() {
  var heap = LineHeap.new()
  var line = heap.add("Hello world")
  below = heap.allocate(3)
  heap.splice(edit line, 5, 5, ", wide")
  heap.resize(edit line, 11)
  edit bytes = heap.text(line)
  if bytes.is_empty() { panic("the line has lost its text") }
  bytes[0] = 'J'
  heap.free(below)
  text = heap.text(line).utf8_lossy()
  Console.print("{text} {heap.has(below)} {heap.usage().lines} {heap.blocks().size}")

  var lines = [line]
  heap.compact(edit lines, growing: 0)
  Console.print("{heap.text(lines[0]).utf8_lossy()} {lines[0]} {heap.blocks().size}")

  rest = heap.split(lines[0], 6)
  Console.print("{heap.text(lines[0]).utf8_lossy()}|{heap.text(rest).utf8_lossy()} {rest}")
}
END

fail() { echo "$1" >&2; exit 1; }

# A release only checks the code that the program reaches, so it has to make every public call.
calls=$(sed -nE 's/^pub (inline )?fn ([A-Za-z]+\.)?([a-z_0-9]+).*/\3/p' "$package/lineheap.stet")
[ -n "$calls" ] || fail "no public calls were found"
for call in $calls; do
  grep -qF ".$call(" src/main.stet || fail "the program doesn't call $call"
done

added=$(stet add "$package" you/lineheap 2>&1) || fail "$added"
case $added in *"unproved guard"* | *"may not terminate"*) fail "$added" ;; esac

released=$(stet release -v 2>&1) || fail "$released"
case $released in *": warning: "*) fail "$released" ;; esac

printed=$(out/main)
[ "$printed" = "Jello, wide false 1 4
Jello, wide 264 3
Jello,| wide 276" ] || fail "it printed: $printed"

# Prints README.md's block of this kind.
shown() { sed -n '/^```'"$1"'$/,/^```$/p' "$package/README.md" | grep -v '^```'; }

shown stet > src/main.stet
printed=$(stet run src/main.stet)
[ "$printed" = "$(shown text)" ] || fail "README.md's example printed: $printed"
