// The heap that the tests of a full one start from.

import request_heaps { Heap, Ref }

// Fills a heap of 1 MiB with one chain of 32-byte objects, which the shared object leads to.
pub fn filled_heap() -> Heap {
  var heap = Heap.new(1 << 20), head: Ref? = none, length = 0
  writer = heap.begin()
  loop {
    link = heap.allocate(writer, slots: 1, bytes: 20) catch :out_of_memory { break }
    heap.store(writer, link, 0, head)
    head = link
    length += 1
  }

  heap.store(writer, heap.shared_object(writer), 0, head)
  _ = heap.end(writer)
  expect heap.stats().public_bytes == 16 + 32 * length
  heap
}
