// When `allocate` collects before it refuses an object, and when it doesn't.

import request_heaps { Heap, Request }
import ./filled { filled_heap }

// A filled heap, with no collection due.
fn full_heap() -> Heap {
  var heap = filled_heap()
  expect heap.collect() == 0
  heap
}

fn begin_reader(edit heap: Heap) -> Request {
  request = heap.begin()
  expect heap.load(request, heap.shared_object(request), 0) is not none
  request
}

fn unlink_chain(edit heap: Heap) {
  request = heap.begin()
  heap.store(request, heap.shared_object(request), 0, none)
  _ = heap.end(request)
}

fn refuse_and_abort(edit heap: Heap, request: Request) {
  expect heap.allocate(request, bytes: 24) fails :out_of_memory
  _ = heap.abort(request)
}

test "forms that read a record and are refused run no collection" {
  var heap = full_heap()
  collections = heap.stats().collections
  for _ in 0..200 { refuse_and_abort(edit heap, begin_reader(edit heap)) }
  expect heap.stats().collections == collections
}

test "storing the same pointer again doesn't make a refusal collect" {
  var heap = full_heap()
  collections = heap.stats().collections
  request = heap.begin()
  shared = heap.shared_object(request)
  heap.store(request, shared, 0, heap.load(request, shared, 0))
  refuse_and_abort(edit heap, request)
  expect heap.stats().collections == collections
}

test "the room of an unlinked chain goes to the next request" {
  var heap = full_heap()
  collections = heap.stats().collections
  unlink_chain(edit heap)
  expect heap.allocate(heap.begin(), bytes: 24) succeeds
  expect heap.stats().collections == collections + 1 and heap.stats().public_bytes == 16
}

test "refusals collect once while a reader keeps an unlinked chain, and again when it has ended" {
  var heap = full_heap()
  before = heap.stats()
  reader = heap.begin()
  var link = heap.load(reader, heap.shared_object(reader), 0), length = 0
  unlink_chain(edit heap)
  for _ in 0..200 { refuse_and_abort(edit heap, heap.begin()) }
  expect heap.stats().collections <= before.collections + 1

  while link is some(object) {
    length += 1
    link = heap.load(reader, object, 0)
  }

  expect 16 + 32 * length == before.public_bytes
  _ = if each(false, true) { heap.abort(reader) } else { heap.end(reader) }
  expect heap.allocate(heap.begin(), bytes: 24) succeeds
  expect heap.stats().public_bytes == 16
}

test "a chain that two readers keep is freed when the second ends, whichever that is" {
  var heap = full_heap()
  var readers = [begin_reader(edit heap), begin_reader(edit heap)]
  if each(false, true) { readers.reverse() }
  unlink_chain(edit heap)
  for reader in readers {
    refuse_and_abort(edit heap, heap.begin())
    _ = heap.end(reader)
  }

  expect heap.allocate(heap.begin(), bytes: 24) succeeds
}

test "a collection that's due doesn't run for a refusal, but for the next object that fits" {
  var heap = filled_heap()
  for _ in 0..200 { refuse_and_abort(edit heap, begin_reader(edit heap)) }
  expect heap.stats().collections == 0
  expect heap.allocate(heap.begin()) succeeds
  expect heap.stats().collections == 1
}
