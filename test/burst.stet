// Checks that requests which have ended don't slow the built package.

import random
import request_heaps { Heap, Request }
import ./helpers { best_time_of, check, check_under_a_second, refuse_form }

fn check_last_of_a_burst() {
  var heap = Heap.new(1 << 20, auto_pack: true)
  others = List.filled_by(99_999, _ => heap.begin())
  last = heap.begin()
  for request in others { _ = heap.end(request) }
  _ = heap.allocate(last, bytes: 24)
  check_under_a_second(10_000, "calls of stats()", () => {
    stats = heap.stats()
    check(
      stats.open_requests == 1 and stats.private_bytes == 32 and stats.public_bytes == 16,
      "the stats show just the last request",
    )
  })

  _ = heap.allocate(last, bytes: heap.room(last) - 8)
  check_under_a_second(10_000, "refusals", () => refuse_form(edit heap, bytes: 24))
}

type Call = stats | room | form | refusal | publishing | collect | pack

// A heap with some requests open, and one of those.
type Counter { heap: Heap, request: Request }

// Begins this many requests, and then ends all but those that are chosen, in any order.
fn Counter.new(count: Size, chosen: [Int], auto_pack: Bool, edit rng: random.Rng) -> Counter {
  var heap = Heap.new(1 << 20, auto_pack: auto_pack)
  requests = List.filled_by(count, _ => heap.begin())
  var order = List.filled_by(count, n => n)
  rng.shuffle(edit order)
  for n in order {
    if chosen.has(n) { _ = heap.allocate(requests[n]) } else { _ = heap.end(requests[n]) }
  }

  Counter { heap, request: requests[chosen[0]] }
}

fn Counter.make(edit self, call: Call) {
  match call {
    :stats => check(@heap.stats().private_bytes > 0, "the open requests have objects")
    :room => check(@heap.room(@request) > 0, "there's room")
    :form => @heap.serve((edit inner, form) => { _ = inner.allocate(form) })
    // There are enough free bytes for this, but some are in the open requests' pages.
    :refusal => refuse_form(edit @heap, bytes: (1 << 20) - 1000)
    // A record this large makes a collection due.
    :publishing => @heap.serve((edit inner, form) => {
      inner.store(form, inner.shared_object(form), 0, inner.allocate(form, bytes: 1 << 17))
    })
    :collect => _ = @heap.collect()
    :pack => _ = @heap.pack()
  }
}

// Each call takes about as long as in a heap that only ever had the requests that are still open.
fn check_any_burst(seed: u32) {
  var rng = random.new(seed)
  count = rng.between(50_000, 100_000)
  chosen = Set.of(List.filled_by(rng.between(1, 9), _ => rng.below(count))).keys()
  auto_pack = seed % 2 == 0
  var busy = Counter.new(count, chosen, auto_pack, edit rng)
  var quiet = Counter.new(chosen.size, List.filled_by(chosen.size, n => n), auto_pack, edit rng)
  slower = Call.all.filter(call => {
    best_time_of(10, () => busy.make(call)) > 5 * best_time_of(10, () => quiet.make(call)) + 50us
  })

  check(slower.is_empty(), "{slower} are as quick after {count} requests")
}

fn main() {
  for seed in 0..4 { check_any_burst(u32(seed)) }
  check_last_of_a_burst()
}
