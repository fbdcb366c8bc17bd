// The heap that the tests of packing start from, and ways to check its records.

import request_heaps { Heap, Ref, Request }

// Has a new heap's shared object lead to a chain of 1,000 records, each 1 KiB from the last.
pub fn scatter(take heap: Heap) -> Heap {
  var record: Ref? = none
  writer = heap.begin()
  for number in 1..=32_000 {
    object = heap.allocate(writer, slots: 1, bytes: 20)
    heap.data(writer, object).store_le32(0, u32(number))
    if number % 32 == 0 {
      heap.store(writer, object, 0, record)
      record = object
    }
  }

  heap.store(writer, heap.shared_object(writer), 0, record)
  _ = heap.end(writer)
  expect heap.stats().public_bytes == 32_016 and record?.offset() == 1_024_000
  heap
}

pub fn load_shared(edit heap: Heap, request: Request) -> Ref {
  heap.load(request, heap.shared_object(request), 0) else panic("the shared slot is empty")
}

pub fn follow_chain(edit heap: Heap, request: Request, head: Ref) -> List<Ref> {
  var chain: List<Ref> = [head]
  while heap.load(request, chain[chain.size - 1], 0) is some(next) { chain.push(next) }
  chain
}

// Checks that these are the scattered heap's records, and returns their offsets.
pub fn check_records(edit heap: Heap, request: Request, last: Ref) -> List<Int> {
  records = follow_chain(edit heap, request, last)
  expect records.size == 1000
  for n, record in records {
    expect heap.data(request, record) == concat([u32(32_000 - 32 * n).le_bytes(), [u8(0); 16]])
  }

  records.map(record => record.offset())
}

// Does that in a new request, which then holds none of them.
pub fn record_offsets(edit heap: Heap) -> List<Int> {
  heap.serve((edit inner, request) => {
    check_records(edit inner, request, load_shared(edit inner, request))
  })
}
