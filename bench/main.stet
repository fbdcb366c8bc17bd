// Times the package on a permit counter's load, and on the work that's rare there.

import random
import request_heaps { Heap, Ref, Request }

const form_count = 50_000
const objects_per_form = 4000
const record_count = 100_000
const chain_size = 10_000_000

// Makes a form's temporary objects, each linked to the last and given some data. A few from all
// over the area make up the record, which then replaces an earlier one.
fn handle_form(edit heap: Heap, request: Request, record_size: Int, edit rng: random.Rng) {
  var previous: Ref? = none, record: Ref? = none
  var next_kept = if record_size == 0 { objects_per_form } else { rng.below(500) }
  for n in 0..objects_per_form {
    object = heap.allocate(request, slots: 2, bytes: 8 + 8 * (n & 3))
    heap.data(request, object).store_le64(0, u64(n))
    if n == next_kept {
      heap.store(request, object, 0, record)
      record = object
      next_kept += 1 + rng.below(2 * objects_per_form / record_size)
    } else {
      heap.store(request, object, 0, previous)
      previous = object
    }
  }

  heap.store(request, heap.shared_object(request), rng.below(record_count), record)
}

// Keeps several requests open, and ends the oldest to make way for each new one.
fn time_forms(record_size: Int, open_count: Int) {
  var heap = Heap.new(128 << 20, shared_slots: record_count), rng = random.new(1)
  var open = Deque<Request>(), ending = 0s
  start = Clock.monotonic()
  for _ in 0..form_count {
    request = heap.begin()
    handle_form(edit heap, request, record_size, edit rng)
    open.push_back(request)
    if open.size == open_count and open.pop_front() is some(oldest) {
      before = Clock.monotonic()
      _ = heap.end(oldest)
      ending += Clock.monotonic() - before
    }
  }

  each_object = nanoseconds(Clock.monotonic() - start, form_count * objects_per_form)
  Console.print(
    "forms that keep about {record_size} objects, {open_count} open: {each_object} an object, "
      + "{nanoseconds(ending, form_count)} to end, {heap.stats().collections} collections"
  )
}

fn time_small_requests() {
  count = 2_000_000
  var heap = Heap.new(128 << 20)
  start = Clock.monotonic()
  for _ in 0..count {
    heap.serve((edit inner, request) => { _ = inner.allocate(request, bytes: 16) })
  }

  Console.print("a request with one object: {nanoseconds(Clock.monotonic() - start, count)}")
}

fn time_chain() {
  var heap = Heap.new(256 << 20), head: Ref? = none
  writer = heap.begin()
  for _ in 0..chain_size {
    link = heap.allocate(writer, slots: 1)
    heap.store(writer, link, 0, head)
    head = link
  }

  time_each_link("publishing", () => heap.store(writer, heap.shared_object(writer), 0, head))
  _ = heap.end(writer)
  time_each_link("collecting", () => { _ = heap.collect() })
  reader = heap.begin()
  time_each_link("reading", () => {
    var link = heap.shared_object(reader)
    while heap.load(reader, link, 0) is some(next) { link = next }
  })
}

fn time_each_link<E>(name: Str, work: fn() fails E) fails E {
  start = Clock.monotonic()
  work()
  Console.print("{name} a chain: {nanoseconds(Clock.monotonic() - start, chain_size)} an object")
}

fn nanoseconds(total: Duration, count: Int) -> Text {
  "{(total.float_seconds() * 1e9 / F64(count)).to_fixed(1)} ns"
}

fn main() {
  time_forms(record_size: 0, open_count: 1)
  time_forms(record_size: 8, open_count: 1)
  time_forms(record_size: 8, open_count: 100)
  time_forms(record_size: 40, open_count: 1)
  time_small_requests()
  time_chain()
}
