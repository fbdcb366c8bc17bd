// Runs the built package at sizes that the other tests are too slow for.

import random
import request_heaps { Heap, Ref, Request, page_bytes }
import ./helpers { check }

// Makes a chain of 16-byte objects that count down to 0, and returns its head.
fn new_chain(edit heap: Heap, request: Request, size: Int) -> Ref? {
  var head: Ref? = none
  for n in 0..size {
    link = heap.allocate(request, slots: 1, bytes: 4)
    heap.data(request, link).store_le32(0, u32(n))
    heap.store(request, link, 0, head)
    head = link
  }

  head
}

fn check_chain(edit heap: Heap, request: Request, shared_slot: Int, size: Int) {
  var link = heap.load(request, heap.shared_object(request), shared_slot), left = size
  while link is some(object) {
    left -= 1
    check(heap.data(request, object).load_le32(0) == left, "a chain keeps its data")
    link = heap.load(request, object, 0)
  }

  check(left == 0, "a chain keeps its length")
}

// A recursive search would run out of stack.
fn check_long_chain() {
  size = 2_000_000
  var heap = Heap.new(64 << 20)
  writer = heap.begin()
  heap.store(writer, heap.shared_object(writer), 0, new_chain(edit heap, writer, size))
  check(heap.end(writer) == 0 and heap.collect() == 0, "a whole chain is published and kept")

  reader = heap.begin()
  for _ in 0..3 { check_chain(edit heap, reader, 0, size) }
  heap.store(reader, heap.shared_object(reader), 0, none)
  check(heap.collect() == 0, "a chain that was read is kept")
  _ = heap.end(reader)
  check(heap.collect() == 16 * size, "a dead chain is freed")
}

// The forms allocate 80 times the heap's size, and publish more than it holds.
fn check_permit_counter() {
  plots = 500
  var heap = Heap.new(4 << 20, shared_slots: plots), rng = random.new(1)
  var open = Deque<Request>(), record_sizes = List.filled(plots, 0)
  for _ in 0..7000 {
    request = heap.begin()
    open.push_back(request)
    plot = rng.below(plots)
    check_chain(edit heap, request, plot, record_sizes[plot])
    before = rng.below(3000)
    _ = new_chain(edit heap, request, before)
    record_sizes[plot] = rng.below(100)
    record = new_chain(edit heap, request, record_sizes[plot])
    _ = new_chain(edit heap, request, 3000 - before)
    heap.store(request, heap.shared_object(request), plot, record)
    if open.size == 20 and open.pop_front() is some(oldest) {
      check(heap.end(oldest) == 16 * 3000, "ending a request frees its temporary objects")
    }
  }

  for request in open { _ = heap.abort(request) }
  _ = heap.collect()
  stats = heap.stats()
  check(stats.private_bytes == 0, "nothing private is left")
  check(stats.public_bytes == 8 + 4 * plots + 16 * record_sizes.sum(), "only records are left")
  check(stats.collections < 30, "collections are rare")
}

// Every other object of a full heap is published, and a second request then needs each gap.
fn check_smallest_gaps() {
  var heap = Heap.new(16 << 20), kept: Ref? = none
  gap_count = heap.capacity / 32
  writer = heap.begin()
  for n in 1..2 * gap_count {
    object = heap.allocate(writer, slots: 1)
    if n % 2 == 0 {
      heap.store(writer, object, 0, kept)
      kept = object
    }
  }

  heap.store(writer, heap.shared_object(writer), 0, kept)
  check(heap.end(writer) == 16 * gap_count, "half of the heap is freed")
  _ = new_chain(edit heap, heap.begin(), gap_count)
  check(heap.stats().free_bytes == 0, "every gap is filled")
}

// Each page has a gap of 80 bytes inside it, and 40 at either end. A request that has taken all the
// inner ones then needs each that lies across two of its pages.
fn check_gaps_across_pages() {
  page_count = 16_384
  var heap = Heap.new(page_count * page_bytes), kept: Ref? = none
  writer = heap.begin()
  for page in 0..page_count {
    for (gap, record_size) in [(if page == 0 { 24 } else { 40 }, 16), (80, page_bytes - 176)] {
      _ = heap.allocate(writer, bytes: gap - 8)
      record = heap.allocate(writer, slots: 1, bytes: record_size - 12)
      heap.store(writer, record, 0, kept)
      kept = record
    }

    _ = heap.allocate(writer, bytes: 32)
  }

  heap.store(writer, heap.shared_object(writer), 0, kept)
  _ = heap.end(writer)
  request = heap.begin()
  for _ in 0..2 * page_count - 1 { _ = heap.allocate(request, bytes: 72) }
  check(heap.stats().free_bytes == 24 + 40, "only the gaps at the heap's ends are left")
  check(heap.end(request) == 80 * (2 * page_count - 1), "objects across pages are freed")
}

// The records and the open forms take up four fifths of the heap, and no object is refused.
fn check_crowded_heap() {
  plots = 2000
  var heap = Heap.new(1296 << 10, shared_slots: plots), rng = random.new(1), open = Deque<Request>()
  for _ in 0..10_000 {
    request = heap.begin()
    open.push_back(request)
    var record: Ref? = none
    for n in 0..600 {
      object = heap.allocate(request, slots: 1, bytes: rng.between(12, 76))
      if n % 75 == 0 {
        heap.store(request, object, 0, record)
        record = object
      }
    }

    heap.store(request, heap.shared_object(request), rng.below(plots), record)
    if open.size == 4 and open.pop_front() is some(oldest) { _ = heap.end(oldest) }
  }
}

fn check_many_requests() {
  count = 10_000
  var heap = Heap.new((count + 1) * page_bytes)
  requests = List.filled_by(count, _ => heap.begin())
  for request in requests { _ = new_chain(edit heap, request, 10) }
  for request in requests {
    check(heap.end(request) == 160, "each request frees its own")
  }

  check(heap.allocate(heap.begin(), bytes: heap.capacity - 24).offset() == 16, "all pages are free")
}

// Each link follows a temporary object, so each moves by a different distance.
fn check_packing_a_chain() {
  size = 2_000_000
  var heap = Heap.new(64 << 20), head: Ref? = none
  writer = heap.begin()
  for n in 0..size {
    _ = heap.allocate(writer)
    link = heap.allocate(writer, slots: 1, bytes: 4)
    heap.data(writer, link).store_le32(0, u32(n))
    heap.store(writer, link, 0, head)
    head = link
  }

  heap.store(writer, heap.shared_object(writer), 0, head)
  _ = heap.end(writer)
  check(heap.pack() == 16 * size and heap.pack() == 0, "a whole chain moves, once")
  reader = heap.begin()
  check(heap.room(reader) == heap.stats().free_bytes, "the free bytes are one run")
  check_chain(edit heap, reader, 0, size)
}

// A day's records leave no room for an attachment, and the heap is packed while forms are open.
fn check_packing_a_counter(auto_pack: Bool) {
  plots = 100_000

  // The shared object takes 49 pages, and each of the others gets eight records.
  var heap = Heap.new((50 + plots / 8) * page_bytes, shared_slots: plots, auto_pack)
  var rng = random.new(1)
  writer = heap.begin()
  for plot in 0..plots {
    _ = heap.allocate(writer, bytes: 600)
    record = heap.allocate(writer, bytes: 368)
    heap.data(writer, record).store_le32(364, u32(plot))
    heap.store(writer, heap.shared_object(writer), plot, record)
  }

  _ = heap.end(writer)
  forms = List.filled_by(64, _ => heap.begin())
  for form in forms {
    _ = heap.allocate(form, bytes: 100)
    _ = heap.load(form, heap.shared_object(form), rng.below(plots))
  }

  check(heap.room(forms[0]) < 64 << 10, "an attachment doesn't fit at first")
  if not auto_pack { _ = heap.pack() }
  for form in forms { _ = heap.allocate(form, bytes: 64 << 10) }
  check(heap.stats().packs == 1, "one pack makes room for every attachment")
  for plot in 0..plots {
    record = heap.load(forms[0], heap.shared_object(forms[0]), plot) else panic("a record is lost")
    check(heap.data(forms[0], record).load_le32(364) == plot, "a record keeps its data")
  }

  for form in forms {
    check(heap.end(form) == 112 + 65_544, "each form frees its own")
  }
}

fn main() {
  check_long_chain()
  check_permit_counter()
  check_smallest_gaps()
  check_gaps_across_pages()
  check_crowded_heap()
  check_many_requests()
  check_packing_a_chain()
  check_packing_a_counter(auto_pack: false)
  check_packing_a_counter(auto_pack: true)
}
