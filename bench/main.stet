// Times each operation on large inputs. It prints a number from each answer too, so that none of
// the work can be optimized away.
import slices { ChunkedList, Chunks, Slice }

const item_count = 50_000_000
const chunk_count = 5_000_000
const pair_count = 1_000_000

fn timed<E>(name: Str, work: fn() -> Int fails E) fails E {
  started = Clock.monotonic()
  answer = work()
  Console.print("{name}: {(Clock.monotonic() - started).ms()} ms ({answer})")
}

fn main() {
  thirds = Slice { step: -3 }
  var items = List.filled_by(item_count, i => i)
  values = List.filled(thirds.resolve(item_count).count, 7)
  timed("read every third item", () => thirds.read(items).size)
  timed("assign every third item", () => {
    thirds.assign(edit items, values)
    items[1]
  })

  timed("delete every third item", () => {
    thirds.delete(edit items)
    items.size
  })

  timed("delete the first item", () => {
    Slice { stop: 1 }.delete(edit items)
    items.size
  })

  layout = Chunks(List.filled_by(chunk_count, i => i % 19))
  timed("plan every third item", () => layout.plan(thirds.resolve(layout.length())).size)
  timed("plan every millionth item", () => {
    layout.plan(Slice { step: 1_000_000 }.resolve(layout.length())).size
  })

  timed("plan deleting every third item", () => thirds.plan_delete(layout).parts.size)

  var list = ChunkedList(List.filled_by(1_000_000, chunk => List.filled(4, chunk)))
  timed("assign and read 100,000 short slices in chunks", () => {
    var total = 0
    for i in 0..100_000 {
      slice = Slice { start: 39 * i, stop: 39 * i + 3 }
      slice.assign_chunked(edit list, [1, 2, 3])
      total += slice.read_chunked(list).sum()
    }

    total
  })

  timed("delete the first item of a million chunks, 100 times", () => {
    for _ in 0..100 { Slice { stop: 1 }.delete_chunked(edit list) }
    list.length()
  })

  timed("delete every third item in chunks", () => {
    thirds.delete_chunked(edit list)
    list.length()
  })

  short = List.filled_by(100_000, i => Slice { start: 10 * i, stop: 10 * i + 3 })
  var million = List.filled_by(1_000_000, i => i)
  var fours = ChunkedList(million.chunks(4).map(chunk => copy chunk))
  timed("delete 100,000 short slices", () => {
    Slice.delete_many(short, edit million)
    million.size
  })

  timed("delete 100,000 short slices in chunks", () => {
    Slice.delete_many_chunked(short, edit fours)
    fours.length()
  })

  timed("intersect pairs of large strides", () => {
    var total = 0
    for i in 0..pair_count {
      a = Slice { start: i, step: 1_000_000_007 + i }.resolve(Int.max_value())
      b = Slice { step: -618_033_989 }.resolve(Int.max_value())
      total += a.intersect(b).count
    }

    total
  })
}
