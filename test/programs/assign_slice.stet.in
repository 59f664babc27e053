// Assigns to its words through a Slice, and makes no other call.

import ./input
import local/slices { Slice }

fn main() {
  bytes = input.bytes()
  text = bytes.utf8() else return
  items: List<Text> = text.words().map(w => "{w}")
  var edited = items
  Slice { step: -3 }.assign(edit edited, ["x", "y", "z"])
  Console.print(edited.join(" "))
}

// Input: a b c d e f g
// Output:
// z b c y e f x
