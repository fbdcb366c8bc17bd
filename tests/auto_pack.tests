// When a heap packs itself, and when it doesn't.

import request_heaps { Heap, Request, page_bytes }
import ./scattered { check_records, follow_chain, load_shared, record_offsets, scatter }

fn scattered_heap() -> Heap {
  heap = scatter(Heap.new(1 << 20, auto_pack: true))
  expect heap.stats().packs == 0
  heap
}

fn get_zeroed(edit heap: Heap, request: Request, bytes: Size) {
  data = heap.data(request, heap.allocate(request, bytes: bytes))
  expect data.size == bytes and data.all(byte => byte == 0)
}

test "an attachment that doesn't fit packs the heap, and the next needn't" {
  var heap = scattered_heap()
  request = heap.begin()
  expect heap.room(request) == 24_544
  get_zeroed(edit heap, request, 65_536)
  expect heap.stats().packs == 1 and heap.stats().public_bytes == 32_016
  _ = check_records(edit heap, request, load_shared(edit heap, request))
  expect heap.end(request) == 65_544

  get_zeroed(edit heap, heap.begin(), 65_536)
  expect heap.stats().packs == 1
}

test "a heap doesn't pack itself unless it's asked to" {
  var heap = scatter(Heap.new(1 << 20))
  expect heap.allocate(heap.begin(), bytes: 65_536) fails :out_of_memory
  expect heap.stats().packs == 0 and record_offsets(edit heap)[0] == 1_024_000
  for _ in 0..2 { _ = heap.pack() }
  expect heap.stats().packs == 2
}

test "a record that the allocating request has read stays where it is" {
  var heap = scattered_heap()
  request = heap.begin()
  last = load_shared(edit heap, request)
  get_zeroed(edit heap, request, 65_536)
  expect heap.stats().packs == 1
  expect load_shared(edit heap, request) == last and last.offset() == 1_024_000
  _ = check_records(edit heap, request, last)
}

test "another request's private object stays, and still leads to the records" {
  var heap = scattered_heap()
  first = heap.begin()
  draft = heap.allocate(first, slots: 1, bytes: 20)
  heap.data(first, draft).fill(7)
  heap.store(first, draft, 0, load_shared(edit heap, first))

  second = heap.begin()
  get_zeroed(edit heap, second, 65_536)
  expect heap.stats().packs == 1

  // The Ref has the draft's offset, so the draft is still there.
  expect not heap.is_public(first, draft) and heap.data(first, draft) == [7; 20]
  last = heap.load(first, draft, 0) else panic("the draft has lost its record")
  _ = check_records(edit heap, first, last)
  expect heap.end(first) == 32 and heap.end(second) == 65_544
}

test "an object that fits already doesn't pack the heap" {
  var heap = scattered_heap()
  get_zeroed(edit heap, heap.begin(), 24_536)
  expect heap.stats().packs == 0 and record_offsets(edit heap)[0] == 1_024_000
}

test "nor does one that fits once the dead objects are freed" {
  var heap = scattered_heap()
  heap.serve((edit inner, request) => inner.store(request, inner.shared_object(request), 0, none))
  collections = heap.stats().collections
  get_zeroed(edit heap, heap.begin(), 1_000_000)
  stats = heap.stats()
  expect stats.collections == collections + 1 and stats.public_bytes == 16 and stats.packs == 0
}

test "nor does one that's too large, or whose request has ended" {
  var heap = scattered_heap()
  request = heap.begin()
  expect heap.allocate(request, bytes: 2_000_000) fails :too_large
  _ = heap.end(request)
  expect heap.allocate(request, bytes: 65_536) fails :request_ended
  expect heap.stats().packs == 0
}

test "an object gets every free byte, and those of a dead record" {
  var heap = scattered_heap()
  heap.serve((edit inner, request) => {
    before_last = inner.load(request, load_shared(edit inner, request), 0)
    inner.store(request, inner.shared_object(request), 0, before_last)
  })

  request = heap.begin()
  if each(true, false) {
    expect heap.allocate(request, bytes: 1_016_585) fails :out_of_memory
  }

  get_zeroed(edit heap, request, 1_016_584)
  expect heap.stats().free_bytes == 0 and heap.stats().collections == 1

  records = follow_chain(edit heap, request, load_shared(edit heap, request))
  expect records.size == 999
  for n, record in records {
    expect heap.data(request, record) == concat([u32(31_968 - 32 * n).le_bytes(), [u8(0); 16]])
  }
}

test "refusals run no collection, and no pack" {
  var heap = scattered_heap()
  for _ in 0..200 {
    // The record that this reads divides the free bytes.
    request = heap.begin()
    _ = load_shared(edit heap, request)
    expect heap.allocate(request, bytes: 1_000_000) fails :out_of_memory
    _ = heap.abort(request)
  }

  expect heap.stats().collections == 0 and heap.stats().packs == 0
  get_zeroed(edit heap, heap.begin(), 1_000_000)
}

test "an object that's larger than all the free bytes doesn't pack the heap" {
  var heap = scattered_heap()
  request = heap.begin()
  expect heap.allocate(request, bytes: 1_016_553) fails :out_of_memory
  expect heap.stats().packs == 0
  get_zeroed(edit heap, request, 1_016_552)
}

// The last record has no free byte before it, and the large one doesn't fit in the gap.
test "a record moves into a gap once the large one before it has to stay" {
  var heap = Heap.new(page_bytes, shared_slots: 3, auto_pack: true)
  heap.serve((edit inner, request) => {
    _ = inner.allocate(request, bytes: 24)
    for slot, bytes in [8, 992, 24] {
      record = inner.allocate(request, bytes: bytes)
      inner.store(request, inner.shared_object(request), slot, record)
    }
  })

  request = heap.begin()
  _ = load_shared(edit heap, request)
  room = heap.room(request)
  expect heap.allocate(request, bytes: room + 24) fails :out_of_memory
  expect heap.stats().packs == 0

  _ = heap.load(request, heap.shared_object(request), 1)
  get_zeroed(edit heap, request, room + 24)
  expect heap.stats().packs == 1
}

test "a pack isn't skipped for the smallest gap, wherever that is among the records" {
  records_before = each(0, 1, 30, 31, 63)
  var heap = Heap.new(page_bytes, shared_slots: 64, auto_pack: true)
  heap.serve((edit inner, request) => {
    for slot in 0..64 {
      if slot == records_before { _ = inner.allocate(request) }
      inner.store(request, inner.shared_object(request), slot, inner.allocate(request))
    }
  })

  request = heap.begin()
  get_zeroed(edit heap, request, heap.room(request))
  expect heap.stats().packs == 1 and heap.stats().free_bytes == 0
}

// Returns a heap in which packing would divide the one long gap, and the request that's to blame.
fn readers_heap() -> (Heap, Request) {
  var heap = Heap.new(1 << 20, shared_slots: 600, auto_pack: true)
  heap.serve((edit inner, request) => {
    _ = inner.allocate(request, bytes: 430_000)
    for slot in 0..600 {
      inner.store(request, inner.shared_object(request), slot, inner.allocate(request, bytes: 1000))
    }
  })

  reader = heap.begin()
  for slot in 0..600 by 50 { _ = heap.load(reader, heap.shared_object(reader), slot) }
  (heap, reader)
}

test "being refused takes no room away" {
  var heap = readers_heap().0
  request = heap.begin()
  expect heap.room(request) == 430_008
  expect heap.allocate(request, bytes: 435_000) fails :out_of_memory
  expect heap.room(request) == 430_008 and heap.stats().packs == 0
  get_zeroed(edit heap, request, 400_000)
  expect heap.stats().packs == 0
}

test "a call of pack() does take room away, until the reader has ended" {
  (start, reader) = readers_heap()
  var heap = start
  request = heap.begin()
  expect heap.room(request) == 430_008
  _ = heap.pack()
  expect heap.room(request) == 60_752 and heap.stats().packs == 1

  _ = heap.end(reader)
  _ = heap.pack()
  expect heap.room(request) == 441_368
}

test "an object that was refused gets a pack once the reader has ended" {
  (start, reader) = readers_heap()
  var heap = start
  request = heap.begin()
  expect heap.allocate(request, bytes: 435_000) fails :out_of_memory
  _ = heap.end(reader)
  get_zeroed(edit heap, request, 435_000)
  expect heap.stats().packs == 1
}

test "an object that a pack would leave a byte short doesn't get one" {
  var heap = scattered_heap()
  reader = heap.begin()
  last = load_shared(edit heap, reader)
  request = heap.begin()
  expect heap.allocate(request, bytes: 992_009) fails :out_of_memory
  expect heap.stats().packs == 0 and heap.room(request) == 24_544
  get_zeroed(edit heap, request, 992_008)
  expect heap.stats().packs == 1
  _ = check_records(edit heap, reader, last)
}

test "a refusal that doesn't pack still frees the dead objects" {
  var heap = scattered_heap()
  _ = load_shared(edit heap, heap.begin())
  heap.serve((edit inner, request) => {
    records = follow_chain(edit inner, request, load_shared(edit inner, request))
    inner.store(request, records[0], 0, records[2])
  })

  request = heap.begin()
  expect heap.allocate(request, bytes: 1_000_000) fails :out_of_memory
  stats = heap.stats()
  expect stats.collections == 1 and stats.public_bytes == 31_984 and stats.packs == 0
  get_zeroed(edit heap, request, 992_040)
  expect heap.stats().collections == 1 and heap.stats().packs == 1
}
