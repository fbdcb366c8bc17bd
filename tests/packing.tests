// What packing moves, what it leaves alone, and how much room that makes.

import request_heaps { Heap, Ref, Request, page_bytes }
import ./filled { filled_heap }
import ./scattered { check_records, follow_chain, load_shared, record_offsets, scatter }

fn scattered_heap() -> Heap { scatter(Heap.new(1 << 20)) }

fn new_room(edit heap: Heap) -> Int { heap.serve((edit inner, request) => inner.room(request)) }

test "an attachment that was refused fits after packing" {
  var heap = scattered_heap()
  before = record_offsets(edit heap)
  refused = heap.begin()
  expect heap.room(refused) == 24_544
  expect heap.allocate(refused, bytes: 65_536) fails :out_of_memory
  _ = heap.end(refused)

  collections = heap.stats().collections
  moved = heap.pack()
  expect heap.stats().collections == collections + 1
  after = record_offsets(edit heap)
  expect moved == 32 * List.filled_by(1000, n => before[n] != after[n]).count(differs => differs)
  expect heap.pack() == 0 and heap.stats().public_bytes == 32_016

  request = heap.begin()
  expect heap.room(request) == 1_016_560
  expect check_records(edit heap, request, load_shared(edit heap, request)) == after
  attachment = heap.allocate(request, bytes: 1_016_552)
  expect heap.data(request, attachment).all(byte => byte == 0)
  expect heap.room(request) == 0
}

test "a record that an open request has read stays where it is" {
  var heap = scattered_heap()
  reader = heap.begin()
  last = load_shared(edit heap, reader)
  _ = heap.pack()
  expect load_shared(edit heap, reader) == last and last.offset() == 1_024_000
  _ = check_records(edit heap, reader, last)
  expect new_room(edit heap) == 992_016

  _ = heap.end(reader)
  _ = heap.pack()
  expect new_room(edit heap) == 1_016_560
}

test "records that only an open request leads to are kept, and moved" {
  var heap = scattered_heap()
  reader = heap.begin()
  last = load_shared(edit heap, reader)
  heap.serve((edit inner, request) => inner.store(request, inner.shared_object(request), 0, none))
  expect heap.pack() == 999 * 32 and heap.stats().public_bytes == 32_016
  _ = check_records(edit heap, reader, last)

  _ = heap.end(reader)
  expect heap.pack() == 0 and heap.stats().public_bytes == 16
  expect new_room(edit heap) == 1_048_560
}

test "a request's private object stays, and so do the records in its page" {
  var heap = scattered_heap()
  before = record_offsets(edit heap)
  first = heap.begin()
  draft = heap.allocate(first, slots: 1, bytes: 20)
  heap.data(first, draft).fill(7)
  heap.store(first, draft, 0, load_shared(edit heap, first))
  page = draft.offset() / page_bytes

  _ = heap.pack()
  expect not heap.is_public(first, draft) and heap.data(first, draft) == [7; 20]
  last = heap.load(first, draft, 0) else panic("the draft has lost its record")
  after = check_records(edit heap, first, last)
  expect before.any(offset => offset / page_bytes == page)
  for n, offset in before {
    expect if offset / page_bytes == page {
      after[n] == offset
    } else {
      after[n] / page_bytes != page
    }
  }

  second = heap.begin()
  expect heap.allocate(second, bytes: 65_536) succeeds
  expect heap.end(first) == 32 and heap.end(second) == 65_544
}

test "a cycle and a repeated pointer are mended, and data that looks like one isn't" {
  var heap = Heap.new(1 << 20)
  writer = heap.begin()
  _ = heap.allocate(writer, bytes: 1000)
  x = heap.allocate(writer, slots: 2, bytes: 8)
  y = heap.allocate(writer, slots: 1, bytes: 4)
  for slot in 0..2 { heap.store(writer, x, slot, y) }
  heap.store(writer, y, 0, x)
  heap.data(writer, x).store_le64(0, u64(y.offset()))
  heap.store(writer, heap.shared_object(writer), 0, x)
  _ = heap.end(writer)
  expect heap.pack() == 40

  reader = heap.begin()
  moved_x = load_shared(edit heap, reader)
  moved_y = heap.load(reader, moved_x, 0) else panic("X has lost Y")
  expect heap.load(reader, moved_x, 1) == moved_y and heap.load(reader, moved_y, 0) == moved_x
  expect heap.data(reader, moved_x).load_le64(0) == y.offset()
  expect heap.room(reader) == 1_048_520
}

test "an object that nearly fills the heap moves over itself" {
  var heap = Heap.new(1 << 20)
  data = List.filled_by(1_000_000, n => u8(n % 251))
  heap.serve((edit inner, request) => {
    _ = inner.allocate(request)
    object = inner.allocate(request, bytes: data.size)
    expect object.offset() == 24
    inner.data(request, object).copy_from(data)
    inner.store(request, inner.shared_object(request), 0, object)
  })

  expect heap.pack() == 1_000_008
  reader = heap.begin()
  moved = load_shared(edit heap, reader)
  expect moved.offset() == 16 and heap.data(reader, moved) == data
}

test "a full heap is packed, and then refuses without collecting" {
  var heap = filled_heap()
  length = (heap.stats().public_bytes - 16) / 32
  _ = heap.pack()
  heap.serve((edit inner, request) => {
    expect follow_chain(edit inner, request, load_shared(edit inner, request)).size == length
  })

  collections = heap.stats().collections
  for _ in 0..200 {
    request = heap.begin()
    expect heap.room(request) < 32
    expect heap.allocate(request, slots: 1, bytes: 20) fails :out_of_memory
    _ = heap.abort(request)
  }

  expect heap.stats().collections == collections
}

test "the stats count each pack, even if nothing moves, and don't count a collection as one" {
  var heap = scattered_heap()
  _ = heap.collect()
  expect heap.stats().packs == 0
  expect heap.pack() > 0 and heap.stats().packs == 1
  expect heap.pack() == 0 and heap.stats().packs == 2
}
