// An allocation packs just if that makes its object fit. Packing a copy of the heap says if it
// does.

import random
import request_heaps { Heap, Request, page_bytes }

const slot_count = 150

// Where each shared slot leads. It reads a copy, so that the heap's records are still free to move.
fn offsets(heap: Heap) -> List<Int?> {
  var twin = copy heap
  reader = twin.begin()
  List.filled_by(slot_count, slot => twin.load(reader, twin.shared_object(reader), slot)?.offset())
}

// Asks for a granule more than the request could have, and then has a copy ask for just that much.
fn ask_at_the_limit(edit heap: Heap, request: Request, open: [Request]) {
  var packed = copy heap
  _ = packed.collect()
  unpacked_room = packed.room(request)
  _ = packed.pack()
  limit = max(unpacked_room, packed.room(request))

  before = copy heap
  expect heap.allocate(request, bytes: limit) fails :out_of_memory
  expect open.all(other => heap.room(other) >= before.room(other))
  expect offsets(heap) == offsets(before) and heap.stats().packs == before.stats().packs
  if limit == 0 { return }

  var twin = copy heap
  expect twin.allocate(request, bytes: limit - 8) succeeds
  expect twin.stats().packs == before.stats().packs + Int(limit > unpacked_room)
}

test "any heap packs just for an object that then fits, and a refusal costs nobody room" (
  seed: u32,
) {
  set_time_limit(120s)
  var rng = random.new(seed)
  (pages, max_bytes) = [(3, 100), (8, 600), (24, 2000), (60, 3 * page_bytes)][rng.below(4)]

  // The shared object takes 2,048 bytes, so with coarse sizes, others often end where a page does.
  step = [8, 8, 64, 2048][rng.below(4)]
  var heap = Heap.new(pages * page_bytes, shared_slots: 510, auto_pack: true)
  var open = List.filled_by(rng.between(1, 7), _ => heap.begin())
  for _ in 0..400 {
    who = rng.below(open.size)
    request = open[who]
    shared = heap.shared_object(request)
    match rng.below(20) {
      0..=6 => for _ in 0..rng.below(8) {
        bytes = (8 + rng.below(1 + rng.below(max_bytes))).round_up(step) - 8
        object = heap.allocate(request, bytes: bytes) catch :out_of_memory { break }
        if rng.chance(0.5) { heap.store(request, shared, rng.below(slot_count), object) }
      }
      7..=11 => _ = heap.load(request, shared, rng.below(slot_count))
      12 => heap.store(request, shared, rng.below(slot_count), none)
      13..=15 => {
        _ = heap.end(request)
        open[who] = heap.begin()
      }
      else => ask_at_the_limit(edit heap, request, open)
    }
  }
}

// The drawn heaps seldom need so much of a request's own pages.
test "a pack may make room that lies mostly in the request's own pages, on both sides" {
  var heap = Heap.new(4 * page_bytes, shared_slots: 8, auto_pack: true)
  heap.serve((edit inner, writer) => {
    // The temporary objects have 24 bytes, and are at the start of page 1 and the end of page 3.
    for slot, size in [16, page_bytes - 56, 24, page_bytes - 24, 16, 2 * page_bytes - 40, 24] {
      object = inner.allocate(writer, bytes: size - 8)
      if size != 24 {
        inner.store(writer, inner.shared_object(writer), slot, object)
      }
    }
  })

  request = heap.begin()
  for _ in 0..2 { _ = heap.allocate(request, bytes: 16) }
  for slot in [0, 3, 5] { heap.store(request, heap.shared_object(request), slot, none) }
  bytes = 3 * page_bytes - 2 * 24 - 8
  expect heap.allocate(request, bytes: bytes + 1) fails :out_of_memory
  expect heap.stats().packs == 0
  expect heap.allocate(request, bytes: bytes).offset() == page_bytes + 24
  expect heap.stats().packs == 1
}
