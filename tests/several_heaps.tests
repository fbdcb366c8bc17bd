// A heap refuses the Requests and Refs that another gave out.

import request_heaps { Heap, Ref, Request, page_bytes }

test "a reference from another heap doesn't lead to a request's private object" {
  var heap = Heap.new(4 * page_bytes), other_heap = Heap.new(4 * page_bytes)
  thief = heap.begin()
  owner = heap.begin()
  secret = heap.allocate(owner, bytes: 3)
  stray = other_heap.allocate(other_heap.begin(), bytes: 3)
  expect stray.offset() == secret.offset()

  expect heap.data(thief, stray) fails :foreign_ref
  expect heap.store(thief, heap.shared_object(thief), 0, stray) fails :foreign_ref
  expect not heap.is_public(owner, secret)
}

test "a request from a heap that was replaced can't end one on the new heap" {
  var heap = Heap.new(page_bytes)
  stale = heap.begin()
  heap = Heap.new(page_bytes)
  request = heap.begin()
  expect heap.end(stale) fails :request_ended
  expect heap.is_open(request)
}

test "two heaps refuse each other's requests and references" {
  var first = Heap.new(page_bytes), second = Heap.new(page_bytes)
  request = first.begin()
  object = first.allocate(request)
  other = second.begin()
  expect second.allocate(request) fails :request_ended
  expect second.data(other, object) fails :foreign_ref
}

test "a busy heap doesn't catch up with the requests of another" {
  var first = Heap.new(page_bytes), second = Heap.new(page_bytes)
  other = second.begin()
  for _ in 0..5000 {
    request = first.begin()
    expect not first.is_open(other) and not second.is_open(request)
    _ = first.end(request)
  }
}

// The last test offers every Request and Ref that any heap has given out to every heap.

type Place = Int where 0 <= it < 2
type Step = begin(Place) | end_oldest(Place) | replace(Place)
type Steps = List<Step> where it.size <= 12

// A request and its one object. `open_on` is the place of its heap, until that's replaced or the
// request ends.
data Visit { request: Request, object: Ref, open_on: Place? }

fn new_heap() -> Heap { Heap.new(16 * page_bytes) }

fn expect_only_its_own(edit heap: Heap, place: Place, visits: [Visit]) {
  for n, visit in visits {
    request = visit.request
    if visit.open_on != place {
      expect not heap.is_open(request)
      expect heap.shared_object(request) fails :request_ended
      expect heap.allocate(request) fails :request_ended
      expect heap.data(request, visit.object) fails :request_ended
      expect heap.end(request) fails :request_ended
      expect heap.abort(request) fails :request_ended
      continue
    }

    expect heap.data(request, visit.object) == [u8(n)]
    for other_n, other in visits {
      if other_n == n { continue }
      expect heap.data(request, other.object) fails :foreign_ref
      expect heap.is_public(request, other.object) fails :foreign_ref
      expect heap.slot_count(request, other.object) fails :foreign_ref
      expect heap.load(request, other.object, 0) fails :foreign_ref
      expect heap.store(request, other.object, 0, none) fails :foreign_ref
      expect heap.store(request, visit.object, 0, other.object) fails :foreign_ref
    }
  }
}

test "a heap accepts just its own open requests, and each with just its own Refs" (steps: Steps) {
  var heaps = List.filled_by(2, _ => new_heap()), visits = List<Visit>()
  for step in steps {
    match step {
      :begin(place) => {
        edit heap = heaps[place]
        request = heap.begin()
        object = heap.allocate(request, slots: 1, bytes: 1)
        heap.data(request, object).fill(u8(visits.size))
        visits.push(Visit { request, object, open_on: place })
      }
      :end_oldest(place) => if visits.find_where(visit => visit.open_on == place) is some(n) {
        _ = heaps[place].end(visits[n].request)
        visits[n].open_on = none
      }
      :replace(place) => {
        heaps[place] = new_heap()
        for edit visit in visits {
          if visit.open_on == place { visit.open_on = none }
        }
      }
    }

    for place in 0..2 { expect_only_its_own(edit heaps[place], place, visits) }
  }
}
