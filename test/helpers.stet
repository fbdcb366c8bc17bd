// Helpers for the scripts that check and time the built package.

import request_heaps { Heap, Request }

pub fn check(holds: Bool, what: Str) {
  if not holds { panic("it isn't true that {what}") }
}

pub fn time_of<E>(count: Int, call: fn() fails E) -> Duration fails E {
  start = Clock.monotonic()
  for _ in 0..count { call() }
  Clock.monotonic() - start
}

// The best of several tries leaves out the time that a busy machine spent on other work.
pub fn best_time_of<E>(count: Int, call: fn() fails E) -> Duration fails E {
  var best = time_of(count, call)
  for _ in 0..6 { best = min(best, time_of(count, call)) }
  best
}

// This gives up as soon as the second is over.
pub fn check_under_a_second<E>(count: Int, what: Str, call: fn() fails E) fails E {
  start = Clock.monotonic()
  for done in 0..count {
    call()
    if Clock.monotonic() - start >= 1s { panic("only {done} of {count} {what} took a second") }
  }
}

pub fn is_refused(edit heap: Heap, request: Request, bytes: Size) -> Bool {
  _ = heap.allocate(request, bytes: bytes) catch :out_of_memory { return true }
  false
}

pub fn refuse_form(edit heap: Heap, bytes: Size) {
  form = heap.begin()
  check(is_refused(edit heap, form, bytes), "the form is refused")
  _ = heap.abort(form)
}
