// Checks that requests which have ended don't slow the built package.

import request_heaps { Heap }
import ./timing { check, check_under_a_second, refuse_form }

fn check_last_of_a_burst() {
  var heap = Heap.new(1 << 20, auto_pack: true)
  others = List.filled_by(99_999, _ => heap.begin())
  last = heap.begin()
  for request in others { _ = heap.end(request) }
  _ = heap.allocate(last, bytes: 24)
  check_under_a_second(10_000, "calls of stats()", () => {
    stats = heap.stats()
    check(
      stats.open_requests == 1 and stats.private_bytes == 32 and stats.public_bytes == 16,
      "the stats show just the last request",
    )
  })

  _ = heap.allocate(last, bytes: heap.room(last) - 8)
  check_under_a_second(10_000, "refusals", () => refuse_form(edit heap, bytes: 24))
}

fn main() { check_last_of_a_burst() }
