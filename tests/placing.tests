// Where objects may lie, and how much of a heap they can fill.

import random
import request_heaps { Heap, Request, page_bytes }

// Allocates objects with this much data until one is refused, and returns how many there were.
fn fill(edit heap: Heap, request: Request, bytes: Size) -> Int {
  var count = 0
  loop {
    _ = heap.allocate(request, bytes: bytes) catch :out_of_memory { return count }
    count += 1
  }
}

test "chunks of 4 KiB or 8 KiB fill a heap" {
  (bytes, at_least) = each((4096, 229), (8192, 114))
  var heap = Heap.new(1 << 20)
  request = heap.begin()
  count = fill(edit heap, request, bytes)
  expect count >= at_least and heap.stats().collections == 0
  expect heap.end(request) == count * (bytes + 8)
}

test "two requests that take turns at chunks of 8 KiB hem each other in, and no pack helps" {
  var heap = Heap.new(1 << 20, auto_pack: each(false, true))
  requests = List.filled_by(2, _ => heap.begin())
  for _ in 0..32 {
    for request in requests { _ = heap.allocate(request, bytes: 8192) }
  }

  for request in requests {
    expect heap.allocate(request, bytes: 8192) fails :out_of_memory
  }

  expect heap.stats().free_bytes == 523_760 and heap.stats().packs == 0
  for request in requests { expect heap.end(request) == 262_400 }
}

test "an object runs on from its request's page through the rest of the heap" {
  var heap = Heap.new(1 << 20)
  for _ in 0..2 {
    request = heap.begin()
    expect heap.allocate(request).offset() == 16
    edit data = heap.data(request, heap.allocate(request, bytes: 1_044_480))
    expect data.size == 1_044_480 and data.all(byte => byte == 0)
    data.fill(255)
    expect heap.end(request) == 1_044_496
  }
}

test "an object runs on into a free page, but not into another request's" {
  var heap = Heap.new(3 * page_bytes)
  first = heap.begin()
  second = heap.begin()
  expect heap.allocate(first).offset() == 16 and heap.allocate(second).offset() == 8192
  expect heap.allocate(first, bytes: 12_000) fails :out_of_memory
  expect heap.stats().collections == 0
  expect heap.allocate(second, bytes: 12_000) succeeds
  expect heap.end(second) == 12_016
  expect heap.allocate(first, bytes: 12_000) succeeds
}

fn expect_nine_tenths(pages: Int, shared_slots: Size, bytes: Size) {
  var heap = Heap.new(pages * page_bytes, shared_slots)
  end_to_end = heap.stats().free_bytes / (8 + bytes).round_up(8)
  expect fill(edit heap, heap.begin(), bytes) >= end_to_end * 9 / 10
}

test "objects of each size up to three pages fill nine tenths of a new heap" {
  set_time_limit(120s)
  pages = each(3, 10, 33)
  for bytes in 0..3 * page_bytes by 8 { expect_nine_tenths(pages, shared_slots: 1, bytes) }
}

test "so do those of any size, in a heap of any size, after any shared object" (seed: u32) {
  var rng = random.new(seed)
  pages = 1 + rng.below([4, 20, 200][rng.below(3)])
  shared_slots = rng.below(min(pages, 3) * page_bytes / 4 - 1)
  bytes = rng.below(min([1000, page_bytes, 20 * page_bytes][rng.below(3)], pages * page_bytes - 7))
  expect_nine_tenths(pages, shared_slots, bytes)
}
