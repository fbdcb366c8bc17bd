// Times a nearly full heap in which many attachments are refused, with `auto_pack` off and on.

import random
import request_heaps { Heap, Request }

const record_count = 1_000_000
const form_count = 30_000

fn file_record(edit heap: Heap, request: Request, slot: Int) {
  heap.store(request, heap.shared_object(request), slot, heap.allocate(request, bytes: 368))
}

fn handle_form(edit heap: Heap, request: Request, number: Int, edit rng: random.Rng) {
  if number % 10 == 0 { _ = heap.allocate(request, bytes: 1 << 20) }
  _ = heap.load(request, heap.shared_object(request), rng.below(record_count))
  for _ in 0..1500 { _ = heap.allocate(request, bytes: 40) }
  file_record(edit heap, request, record_count + number)
}

fn time_forms(auto_pack: Bool) {
  var heap = Heap.new(384 << 20, shared_slots: record_count + form_count, auto_pack)
  heap.serve((edit inner, writer) => {
    for slot in 0..record_count { file_record(edit inner, writer, slot) }
  })

  var rng = random.new(1), open = Deque<Request>(), refusing = 0s
  start = Clock.monotonic()
  for number in 0..form_count {
    request = heap.begin()
    open.push_back(request)
    before = Clock.monotonic()
    handle_form(edit heap, request, number, edit rng) catch :out_of_memory {
      _ = heap.abort(request)
      refusing += Clock.monotonic() - before
    }

    if open.size == 64 and open.pop_front() is some(oldest) and heap.is_open(oldest) {
      _ = heap.end(oldest)
    }
  }

  stats = heap.stats()
  Console.print(
    "auto_pack {auto_pack}: {Clock.monotonic() - start}, with {stats.packs} packs, "
      + "and {refusing} for {stats.aborted_requests} refused forms"
  )
}

fn main() {
  for auto_pack in [false, true] { time_forms(auto_pack) }
}
