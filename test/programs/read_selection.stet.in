// Reads its words through a Selection, and makes no other call.

import ./input
import local/slices { Slice }

fn main() {
  bytes = input.bytes()
  text = bytes.utf8() else return
  items: List<Text> = text.words().map(w => "{w}")
  Console.print(Slice { step: -3 }.resolve(items.size).read(items).join(" "))
}

// Input: a b c d e f g
// Output:
// g d a
