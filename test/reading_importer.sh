#!/bin/sh
# Releases small programs that read standard input and use the package, and checks what they print.
set -eu
. test/support/project.sh

status=0

# Takes a case's name, its program and what that should print.
check() {
  printf '%s\n' "$2" > src/main.stet
  printf '%s\n' "$3" > expected
  stet release && printf 'a b c d e f g' | out/main > printed && diff expected printed ||
    { echo "case failed: $1"; status=1; }
}

# Prints a program that runs the given lines on the words of its input.
on_words() {
  cat <<END
import io
import local/slices { Slice }

fn main() {
  bytes = io.stdin().read_all()
  input = bytes.utf8() else return
  items: List<Text> = input.words().map(w => "{w}")
  $1
}
END
}

reader=$(on_words 'Console.print(Slice { step: -3 }.read(items).join(" "))')
check "read a Slice" "$reader" "g d a"

check "read a Selection" \
  "$(on_words 'Console.print(Slice { step: -3 }.resolve(items.size).read(items).join(" "))')" \
  "g d a"

check "assign" "$(on_words 'var edited = items
  Slice { step: -3 }.assign(edit edited, ["x", "y", "z"])
  Console.print(edited.join(" "))')" "z b c y e f x"

check "combine without a panic" 'must not panic

import io
import local/slices { Chunks, Slice }

fn main() {
  bytes = io.stdin().read_all()
  thirds = Slice { step: -3 }.resolve(bytes.size)
  composed = thirds.then(Slice { start: 1 })
  common = thirds.intersect(Slice { step: 2 }.resolve(bytes.size))
  pieces = Chunks([5, 0, 8]).plan(thirds)
  Console.print("{composed.positions()} {common.positions()} {pieces.map(piece => piece.chunk)}")
}' "[9, 6, 3, 0] [12, 6, 0] [2, 0]"

check "read without a panic" "must not panic

$reader" "g d a"

check "read without a panic or a hang" "must not panic
must terminate

$reader" "g d a"

exit $status
