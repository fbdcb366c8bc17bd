// Where objects may lie, and how much of a heap they can fill.

import request_heaps { Heap, Request, page_bytes }

// Allocates objects with this much data until one is refused, and returns how many there were.
fn fill(edit heap: Heap, request: Request, bytes: Size) -> Int {
  var count = 0
  loop {
    _ = heap.allocate(request, bytes: bytes) catch :out_of_memory { return count }
    count += 1
  }
}

test "chunks of 4 KiB or 8 KiB fill a heap" {
  (bytes, at_least) = each((4096, 229), (8192, 114))
  var heap = Heap.new(1 << 20)
  request = heap.begin()
  count = fill(edit heap, request, bytes)
  expect count >= at_least and heap.stats().collections == 0
  expect heap.end(request) == count * (bytes + 8)
}

test "an object runs on from its request's page through the rest of the heap" {
  var heap = Heap.new(1 << 20)
  for _ in 0..2 {
    request = heap.begin()
    expect heap.allocate(request).offset() == 16
    edit data = heap.data(request, heap.allocate(request, bytes: 1_044_480))
    expect data.size == 1_044_480 and data.all(byte => byte == 0)
    data.fill(255)
    expect heap.end(request) == 1_044_496
  }
}

test "an object runs on into a free page, but not into another request's" {
  var heap = Heap.new(3 * page_bytes)
  first = heap.begin()
  second = heap.begin()
  expect heap.allocate(first).offset() == 16 and heap.allocate(second).offset() == 8192
  expect heap.allocate(first, bytes: 12_000) fails :out_of_memory
  expect heap.stats().collections == 0
  expect heap.allocate(second, bytes: 12_000) succeeds
  expect heap.end(second) == 12_016
  expect heap.allocate(first, bytes: 12_000) succeeds
}
