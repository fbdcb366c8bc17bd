// Checks that refusals don't stall the built package, with `auto_pack` on.

import random
import request_heaps { Heap, Request }
import ./helpers { best_time_of, check, check_under_a_second, is_refused, refuse_form, time_of }

fn file_record(edit heap: Heap, request: Request, slot: Int, bytes: Size) {
  heap.store(request, heap.shared_object(request), slot, heap.allocate(request, bytes: bytes))
}

// Has these requests take turns at allocating, until one is refused.
fn fill(edit heap: Heap, requests: [Request], bytes: Size) {
  var turn = 0
  while not is_refused(edit heap, requests[turn % requests.size], bytes) { turn += 1 }
}

fn check_filled_heap() {
  var heap = Heap.new(96 << 20, shared_slots: 100_000, auto_pack: true)
  heap.serve((edit inner, writer) => {
    for slot in 0..100_000 {
      _ = inner.allocate(writer, bytes: 560)
      file_record(edit inner, writer, slot, bytes: 368)
    }
  })

  open = List.filled_by(64, _ => heap.begin())
  fill(edit heap, open, bytes: 40)
  before = heap.stats()
  check_under_a_second(10_000, "refusals", () => refuse_form(edit heap, bytes: 24))
  check(heap.stats().packs == before.packs, "refusals don't pack")
  check(heap.stats().collections == before.collections, "refusals don't collect")
  _ = heap.end(open[0])
  check(not is_refused(edit heap, heap.begin(), bytes: 24), "the next form gets its object")
}

fn check_two_uploads() {
  var heap = Heap.new(1 << 30, shared_slots: 1000, auto_pack: true)
  _ = heap.allocate(heap.begin(), bytes: 900 << 20)
  heap.serve((edit inner, writer) => {
    for slot in 0..1000 { file_record(edit inner, writer, slot, bytes: 368) }
  })

  _ = heap.pack()
  upload = heap.begin()
  _ = heap.allocate(upload, bytes: heap.room(upload) - 100)
  check_under_a_second(500, "refusals", () => refuse_form(edit heap, bytes: 24))
  check(heap.stats().packs == 1, "refusals don't pack")
}

// Objects that are larger than the gaps between the records leave free bytes that no pack can use.
fn check_any_filled_heap(seed: u32) {
  times = [false, true].map(auto_pack => {
    var rng = random.new(seed), heap = Heap.new(32 << 20, shared_slots: 10_000, auto_pack)
    max_record_size = [8, 400, 1200][rng.below(3)]
    temporary_share = [0.0, 0.1, 1.0][rng.below(3)]
    writer = heap.begin()
    for slot in 0..10_000 {
      if rng.chance(temporary_share) { _ = heap.allocate(writer, bytes: rng.below(1000)) }
      file_record(edit heap, writer, slot, bytes: rng.below(max_record_size))
    }

    _ = heap.end(writer)
    open = List.filled_by([1, 8, 200][rng.below(3)], _ => heap.begin())
    for request in open {
      _ = heap.load(request, heap.shared_object(request), rng.below(10_000))
    }

    bytes = rng.below([50, 1000, 20_000][rng.below(3)])
    fill(edit heap, open, bytes)
    best_time_of(100, () => refuse_form(edit heap, bytes + rng.below(100))) / 100
  })

  check(
    times[1] < 2 * times[0] + 10us,
    "{times[1]} is about as quick as {times[0]}, for seed {seed}",
  )
}

// The records that are read divide the free bytes. Each refusal follows another read, so none can
// use what the last found out.
fn check_pack_that_would_not_help(record_size: Size, reads: Size) {
  count = 300_000
  var heap = Heap.new(count * (record_size + 40), shared_slots: count, auto_pack: true)
  heap.serve((edit inner, writer) => {
    for slot in 0..count {
      _ = inner.allocate(writer)
      file_record(edit inner, writer, slot, record_size)
    }
  })

  var rng = random.new(1)
  reader = heap.begin()
  shared = heap.shared_object(reader)
  for _ in 0..reads { _ = heap.load(reader, shared, rng.below(count)) }
  refusing = best_time_of(1, () => {
    _ = heap.load(reader, shared, rng.below(count))
    refuse_form(edit heap, bytes: heap.stats().free_bytes - 8)
  })

  packing = time_of(1, () => { _ = heap.pack() })
  check(10 * refusing < packing, "{refusing} is a small part of {packing}, after {reads} reads")
}

fn main() {
  for record_size in [8, 368] {
    for reads in [20, 5000, 300_000] { check_pack_that_would_not_help(record_size, reads) }
  }

  for seed in 0..24 { check_any_filled_heap(u32(seed)) }
  check_filled_heap()
  check_two_uploads()
}
