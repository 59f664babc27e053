// Samples and checks that several test files share.

import slices { ChunkedList, Chunks }

// An item that can't be copied.
pub unique type Ticket { pub number: Int }

pub fn tickets(count: Size, first: Int = 0) -> List<Ticket> {
  List.filled_by(count, i => Ticket { number: first + i })
}

pub fn numbers(items: [Ticket]) -> List<Int> { items.map(ticket => ticket.number) }

pub fn five_chunks() -> List<List<Int>> { [[10, 11, 12], [], [13], [14, 15], [16, 17]] }

pub fn layout_of<T>(chunks: [List<T>]) -> Chunks { Chunks(chunks.map(chunk => chunk.size)) }

pub fn expect_true_layout<T>(list: ChunkedList<T>) {
  expect list.layout.sizes() == list.chunks.map(chunk => Int(chunk.size))
  expect list.length() == list.chunks.sum(chunk => chunk.size)
}
