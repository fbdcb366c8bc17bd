// How large an object a request is told that it can have.

import request_heaps { Heap, page_bytes }

test "a request's room is in its own pages and free ones, and not in another's" {
  var heap = Heap.new(3 * page_bytes)
  first = heap.begin()
  second = heap.begin()
  expect heap.room(first) == 24_560
  expect heap.allocate(first).offset() == 16 and heap.allocate(second).offset() == 8192

  // No request gains or loses a page when the heap is packed.
  if each(false, true) { expect heap.pack() == 0 }
  expect heap.room(first) == 8192 and heap.room(second) == 16_376

  _ = heap.end(second)
  expect heap.room(first) == 24_552
  expect heap.room(second) fails :request_ended
}

test "a request has no room while another owns every page" {
  var heap = Heap.new(page_bytes)
  _ = heap.allocate(heap.begin())
  expect heap.room(heap.begin()) == 0
}

test "an object of just that size fits, and a larger one doesn't" {
  var heap = Heap.new(200 * page_bytes)
  request = heap.begin()

  // The most of these fill more pages than an area leaves unrecorded.
  for _ in 0..each(0, 1, 100, 1500) { _ = heap.allocate(request, bytes: 800) }
  room = heap.room(request)
  expect heap.allocate(request, bytes: room - 7) fails :out_of_memory
  expect heap.allocate(request, bytes: room - 8) succeeds
}

test "a dead object's bytes don't count until they're freed" {
  var heap = Heap.new(page_bytes)
  heap.serve((edit inner, request) => {
    shared = inner.shared_object(request)
    inner.store(request, shared, 0, inner.allocate(request, bytes: 992))
    inner.store(request, shared, 0, none)
  })

  request = heap.begin()
  expect heap.room(request) == page_bytes - 1016 and heap.stats().collections == 0
  expect heap.collect() == 1000
  expect heap.room(request) == page_bytes - 16
}
