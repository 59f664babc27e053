# Reviews

## 2027-01-09, at 4e66efd
I found one bug, which stops a release, and no wrong answer.

### Bug: a program can't be released if it edits a ChunkedList whose items hold a function
**Input.** Run `stet new . tool empty` and `stet add DIR local/slices`, save this as src/main.stet, and run `stet release`.

```stet
import local/slices { ChunkedList, Slice }

type Column { cell: fn(Int) -> Int }

fn same(n: Int) -> Int { n }

fn main() {
  var list = ChunkedList<Column>([[Column { cell: same }, Column { cell: same }]])
  Slice { stop: 1 }.delete_chunked(edit list)
  Console.print("{list.length()}")
}
```

**The right answer.** It's released, and prints 1. Rule 7 of NOTES.md says that no call stops a program's release, README.md says that a ChunkedList's items can be of any kind, and the last ticket asks for any kind that can be deleted today. Storing a named function is the usual way to keep a formatter or a rule in Stet.

**What it did.** It isn't released, though it has no `must` line or claim of its own:

```
release: FAILED: 4 claims aren't proved (deps/local.slices/chunked_list.stet:179, deps/local.slices/lemmas/plans.stet:84, deps/local.slices/lists.stet:174 and 1 more).
```

- `assign_chunked` (6 claims) and `Slice.delete_many_chunked` (2 claims) each stop a release too. All three do so with no `must` line, and with each of the three.
- A program that makes every edit on items of the bare type `fn(Int) -> Int` is refused as well.
- `stet check` passes, and `stet run` and `stet build` give a program that prints 1, so a user only finds out when they ship.
- With `cell: Int` it's released. So are `read`, `assign`, `delete`, `delete_many`, `read_chunked` and `part.assign` on items that hold a function.

### Gaps for the owner to decide
README.md or NOTES.md names each of these, so I don't count them as bugs.

1. **An old layout can delete the wrong item without warning.** From [10, 11], [12, 13], delete `:1` by a plan and forget `layout.update`. Then deleting `2:3` removes 12 where the list now has 13. Its part and its update both succeed, since only the sizes of the named chunks are compared.
2. **An edit by a plan can stop halfway.** With the layout 2, 2 and the stored chunks [10, 11], [12, 13, 14], deleting `1:3` removes 11, and then the second part fails with `NotAsPlanned`. That leaves [10], [12, 13, 14] and the old layout. Each call keeps its promise, but rule 9 of NOTES.md says that a refused edit changes no chunk. Should a caller be told to check every size first, or should the rule be about one call?
3. **Many different strides are slow in small chunks.** Sieving ten million items, by `2k::k` for each k from 2 to 1,000,001, took 0.4 s on a plain list, 3 s in chunks of 4,096, and 47 to 59 s in chunks of four. The answers agree. README.md only warns of "seconds".

`positions()` on a huge selection still runs out of memory, as README.md says. The owner has already settled that.

### What I tried
All of it ran in released programs that import the package.

- **Answers.** 300,000 generated cases agreed with Python's lists and ranges, and with a model of README.md's rules for chunks. A third composed, searched and intersected selections with numbers at the limits of an Int, including pairs built to meet at a known position. A third planned edits over huge, empty and invalid chunks. The rest each made eight edits in a row to Texts, on a plain list, on a ChunkedList and by plans, with the parts in either order, and with or without fetching.
- **Kinds of item.** About 35, such as empty records, floats, trees, Frozen, Box, borrows, open files, shared types and types with claims. Only functions failed. Each cleanup ran once.
- **Time.** A million equal, nested or scattered slices, sliding windows, and a million appends or small edits each took under half a second. The ticket's case 6 took 8 ms, and 26 ms in chunks.
- **Other callers.** A small library was released for JavaScript, Wasm and Python, and the first two were run and gave the right answer near the largest Int. A thousand tasks edited one shared ChunkedList. The compiler refuses an importer that changes a Selection, a plan, or a ChunkedList's chunks or layout directly.
