// Times `pack`, `room` and a heap that packs itself, on a day's scattered records and on a long
// chain.

import random
import request_heaps { Heap, Ref, Request }

const record_count = 100_000
const chain_size = 10_000_000

// The records take 36 of the heap's 96 MiB, a few to a page and in no order.
fn scattered_records() -> Heap {
  var heap = Heap.new(96 << 20, shared_slots: record_count, auto_pack: true)
  var rng = random.new(1)
  var plots = List.filled_by(record_count, plot => plot)
  rng.shuffle(edit plots)
  writer = heap.begin()
  for plot in plots {
    _ = heap.allocate(writer, bytes: 560)
    heap.store(writer, heap.shared_object(writer), plot, heap.allocate(writer, bytes: 368))
  }

  _ = heap.end(writer)
  heap
}

// Each link follows a temporary object, so each moves by a different distance.
fn scattered_chain() -> Heap {
  var heap = Heap.new(256 << 20, auto_pack: true), head: Ref? = none
  writer = heap.begin()
  for _ in 0..chain_size {
    _ = heap.allocate(writer)
    link = heap.allocate(writer, slots: 1)
    heap.store(writer, link, 0, head)
    head = link
  }

  heap.store(writer, heap.shared_object(writer), 0, head)
  _ = heap.end(writer)
  heap
}

fn time_packing(name: Str, take heap: Heap) {
  request = heap.begin()
  Console.print(name)
  time_call("room", () => heap.room(request))
  time_call("collect", () => heap.collect())
  time_call("pack", () => heap.pack())
  time_call("pack again", () => heap.pack())
  time_call("room", () => heap.room(request))
}

// Another form has a page, so there are enough free bytes for the last object, but not in one run.
fn time_auto_packing(take heap: Heap) {
  _ = heap.collect()
  _ = heap.allocate(heap.begin())
  request = heap.begin()
  time_allocation("an attachment", edit heap, request, bytes: 32 << 20)
  time_allocation("more than is free", edit heap, request, heap.stats().free_bytes)
  time_allocation("more than its room", edit heap, request, heap.room(request))
}

fn time_allocation(name: Str, edit heap: Heap, request: Request, bytes: Size) {
  time_call(name, () => {
    _ = heap.allocate(request, bytes: bytes) catch :out_of_memory { return 0 }
    bytes
  })
}

fn time_call<E>(name: Str, call: fn() -> Int fails E) fails E {
  start = Clock.monotonic()
  bytes = call()
  milliseconds = (Clock.monotonic() - start).float_seconds() * 1000.0
  Console.print("  {name}: {milliseconds.to_fixed(1)} ms, {bytes.with_commas()} bytes")
}

fn main() {
  time_packing("{record_count.with_commas()} records", scattered_records())
  time_auto_packing(scattered_records())
  time_packing("a chain of {chain_size.with_commas()}", scattered_chain())
  time_auto_packing(scattered_chain())
}
