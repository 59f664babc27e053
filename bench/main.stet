// Times each operation on large inputs. It prints a number from each answer too, so that none of
// the work can be optimized away.
import slices { Chunks, Slice }

const item_count = 50_000_000
const chunk_count = 5_000_000
const pair_count = 1_000_000

fn timed<E>(name: Str, work: fn() -> Int fails E) fails E {
  started = Clock.monotonic()
  answer = work()
  Console.print("{name}: {(Clock.monotonic() - started).ms()} ms ({answer})")
}

fn main() {
  thirds = Slice { step: -3 }
  var items = List.filled_by(item_count, i => i)
  values = List.filled(thirds.resolve(item_count).count, 7)
  timed("read every third item", () => thirds.read(items).size)
  timed("assign every third item", () => {
    thirds.assign(edit items, values)
    items[1]
  })

  timed("delete every third item", () => {
    thirds.delete(edit items)
    items.size
  })

  timed("delete the first item", () => {
    Slice { stop: 1 }.delete(edit items)
    items.size
  })

  chunks = Chunks(List.filled_by(chunk_count, i => i % 19))
  timed("plan every third item", () => chunks.plan(thirds.resolve(chunks.length())).size)
  timed("plan every millionth item", () => {
    chunks.plan(Slice { step: 1_000_000 }.resolve(chunks.length())).size
  })

  timed("intersect pairs of large strides", () => {
    var total = 0
    for i in 0..pair_count {
      a = Slice { start: i, step: 1_000_000_007 + i }.resolve(Int.max_value())
      b = Slice { step: -618_033_989 }.resolve(Int.max_value())
      total += a.intersect(b).count
    }

    total
  })
}
