# Reviews

## 2027-01-09, at 4e66efd
I found one bug, which stops a release, and no wrong answer.

### Bug: a program can't be released if it edits a ChunkedList whose items hold a function
**Input.** Run `stet new . tool empty` and `stet add DIR local/slices`, save this as src/main.stet, and run `stet release`.

```stet
import local/slices { ChunkedList, Slice }

type Column { cell: fn(Int) -> Int }

fn same(n: Int) -> Int { n }

fn main() {
  var list = ChunkedList<Column>([[Column { cell: same }, Column { cell: same }]])
  Slice { stop: 1 }.delete_chunked(edit list)
  Console.print("{list.length()}")
}
```

**The right answer.** It's released, and prints 1. Rule 7 of NOTES.md says that no call stops a program's release, README.md says that a ChunkedList's items can be of any kind, and the last ticket asks for any kind that can be deleted today. Storing a named function is the usual way to keep a formatter or a rule in Stet.

**What it did.** It isn't released, though it has no `must` line or claim of its own:

```
release: FAILED: 4 claims aren't proved (deps/local.slices/chunked_list.stet:179, deps/local.slices/lemmas/plans.stet:84, deps/local.slices/lists.stet:174 and 1 more).
```

- `assign_chunked` (6 claims) and `Slice.delete_many_chunked` (2 claims) each stop a release too. All three do so with no `must` line, and with each of the three.
- A program that makes every edit on items of the bare type `fn(Int) -> Int` is refused as well.
- `stet check` passes, and `stet run` and `stet build` give a program that prints 1, so a user only finds out when they ship.
- With `cell: Int` it's released. So are `read`, `assign`, `delete`, `delete_many`, `read_chunked` and `part.assign` on items that hold a function.

### Gaps for the owner to decide
README.md or NOTES.md names each of these, so I don't count them as bugs.

1. **An old layout can delete the wrong item without warning.** From [10, 11], [12, 13], delete `:1` by a plan and forget `layout.update`. Then deleting `2:3` removes 12 where the list now has 13. Its part and its update both succeed, since only the sizes of the named chunks are compared.
2. **An edit by a plan can stop halfway.** With the layout 2, 2 and the stored chunks [10, 11], [12, 13, 14], deleting `1:3` removes 11, and then the second part fails with `NotAsPlanned`. That leaves [10], [12, 13, 14] and the old layout. Each call keeps its promise, but rule 9 of NOTES.md says that a refused edit changes no chunk. Should a caller be told to check every size first, or should the rule be about one call?
3. **Many different strides are slow in small chunks.** Sieving ten million items, by `2k::k` for each k from 2 to 1,000,001, took 0.4 s on a plain list, 3 s in chunks of 4,096, and 47 to 59 s in chunks of four. The answers agree. README.md only warns of "seconds".

`positions()` on a huge selection still runs out of memory, as README.md says. The owner has already settled that.

### What I tried
All of it ran in released programs that import the package.

- **Answers.** 300,000 generated cases agreed with Python's lists and ranges, and with a model of README.md's rules for chunks. A third composed, searched and intersected selections with numbers at the limits of an Int, including pairs built to meet at a known position. A third planned edits over huge, empty and invalid chunks. The rest each made eight edits in a row to Texts, on a plain list, on a ChunkedList and by plans, with the parts in either order, and with or without fetching.
- **Kinds of item.** About 35, such as empty records, floats, trees, Frozen, Box, borrows, open files, shared types and types with claims. Only functions failed. Each cleanup ran once.
- **Time.** A million equal, nested or scattered slices, sliding windows, and a million appends or small edits each took under half a second. The ticket's case 6 took 8 ms, and 26 ms in chunks.
- **Other callers.** A small library was released for JavaScript, Wasm and Python, and the first two were run and gave the right answer near the largest Int. A thousand tasks edited one shared ChunkedList. The compiler refuses an importer that changes a Selection, a plan, or a ChunkedList's chunks or layout directly.

## 2027-01-09, at 8f00f16
This looked where the review above didn't. I found one new bug, which uses up memory, and no wrong answer. The bug above is still open: its program is refused just as before.

### Bug: a ChunkedList that stays small can run the program out of memory
**Input.** Set up a project as above. This inserts a large block and deletes it again, at a thousand different places.

```stet
import local/slices { ChunkedList, Slice }

fn main() {
  var list = ChunkedList(List.filled_by(1000, _ => List.filled(1000, 0)))
  for chunk in 0..1000 {
    at = 1000 * chunk + 1
    Slice { start: at, stop: at }.assign_chunked(edit list, List.filled(1_000_000, 7))
    Slice { start: at, stop: at + 1_000_000 }.delete_chunked(edit list)
  }

  Console.print("{list.length()}")
}
```

**The right answer.** It prints 1000000, and needs tens of megabytes, since the list never holds more than two million numbers. The same edits do that on a plain list. No written rule limits a ChunkedList's memory, but I count this as a bug because the program is stopped, and README.md's warnings about memory are only about large answers and the marks of `delete_many`.

**What it did.** It takes about 8 MB more on each round.

| Release | ChunkedList | The same edits on a plain list |
|-|-|-|
| Native | Prints 1000000, and takes 7,663 MB | Prints 1000000, and takes 31 MB |
| `--target wasm32-wasip1` | Stops with "The program ran out of memory." | Prints 1000000 |
| `--js`, in node | Stops with "JavaScript heap out of memory" | Prints 1000000, and takes 259 MB |

### Gaps for the owner to decide
These follow the three above. The rules allow both, so I don't count them as bugs.

4. **Appending takes minutes once a ChunkedList has been cleared.** With 250,000 chunks of four, a million appends of one item each took 65 ms. After `Slice {}.delete_chunked`, the same appends took 173 s, and all the items went into chunk 0. Emptying 200,000 chunks from the back, one call for each, took 16 s. Rules 10 and 11 of NOTES.md allow it, since emptied chunks stay and new sizes may take a pass over them. Should that be made faster, or should README.md tell users to make a new list?
5. **Gap 3 doesn't need thousands of strides.** Deleting the 5,050 slices `r::s`, for each s up to 100 and each r below s, from four million items took 0.7 s on a plain list, and 70 s in chunks of four. The answers agree. That input is contrived.

### What I tried
All of it ran in programs that import the package.

- **Other builds.** 60,000 cases of arithmetic and plans, with numbers around 2^31, 2^53 and the limits of an Int, and 120,000 edits on five kinds of item, printed the same from native, JavaScript and Wasm releases, and from native and JavaScript development builds. The resolved, composed and intersected selections agreed with Python. So did 80,000 edits through a Python library that keeps a ChunkedList in a handle.
- **Other importers.** A server, a web page, a package that another program imports in turn, and libraries for C and Rust were all released. The server edited by slices from JSON, and refused a step of 0. The page showed its edits in a test tab. I didn't run the C and Rust libraries.
- **Releases.** Sixteen calls were each released alone, in a program that reads input, with and without `must` lines. So were an importer's own claims about floats, Texts and Maps, and edits on about 30 kinds of item, such as secrets, JSON, decimals, the package's own types, and a tree whose children are a ChunkedList. Only `Frozen` items that hold a function failed, as in the first review's bug. Edits on a plain list or by a plan are released for items that hold a function, even with `must` lines.
- **Sharing.** Assigning a list to itself or from one of its own chunks, deleting a list of slices by itself, editing after taking a copy, plans in constants, and deleting in a parallel loop all gave the right answers.
- **Time.** The chunk ticket's case 8, this ticket's case 6 and 14 other patterns each took under half a second on five kinds of item, natively and in JavaScript. So did up to a million slices in awkward orders on a plain list, which took up to 0.6 s in chunks.
