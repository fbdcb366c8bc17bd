// This file is only here for its proofs, and the package's users can't import it.

import ./request_heaps {
  Capacity, Heap, Problem, Ref, Request, began_for_handler, ended_for_handler, keeps_handles,
  moved_nothing, only_data_changed, reached_is_safe, same_packs_and_options, writing_keeps_valid,
}

// `data` lends a place, so it can't have claims of its own. What it lends is the object's data.
pub fn read_data(heap: Heap, request: Request, object: Ref) -> List<u8> {
  claim succeeds == heap.may_use(request, object)
  claim if succeeds and heap.is_genuine(object) { result == heap.data_of(object) }

  copy heap.data(request, object)
}

// Whatever a caller leaves there becomes that object's data, and nothing else changes.
pub fn write_data(edit heap: Heap, request: Request, object: Ref, data: [u8]) {
  spec was_valid_with_ref = (old heap).is_valid() and (old heap).is_genuine(object)
  claim succeeds == (old heap).may_use(request, object)
  claim if fails { identical(heap, old heap) }
  claim if succeeds and was_valid_with_ref {
    heap.data_of(object) == data and only_data_changed(object, old heap, heap)
  }

  claim if succeeds and was_valid_with_ref { heap.is_valid() and keeps_handles(old heap, heap) }

  heap.data(request, object).copy_from(data)
  proof if was_valid_with_ref { writing_keeps_valid(old heap, heap, request, object, data) }
}

// The heap's claims ask for a valid heap and genuine Refs. The rest of this section shows that a
// caller has those, whatever calls it makes. A call may name any Request at all, and picks its Refs
// from all that the heap has ever given to any request.
pub type Call =
  | begin
  | end(Request)
  | abort(Request)
  | shared_object(Request)
  | allocate(Request, Size, Size)
  | load(Request, Size, Int)
  | store(Request, Size, Int, Size?)
  | write(Request, Size, List<u8>)
  | collect
  | pack
  | room(Request)

// Whether a heap is valid, and gave out all these Refs.
spec fn is_valid_with(heap: Heap, refs: [Ref]) -> Bool {
  heap.is_valid() and every object in refs { heap.is_genuine(object) }
}

fn make_call(edit heap: Heap, edit refs: List<Ref>, call: Call) fails Problem {
  claim if is_valid_with(old heap, old refs) {
    is_valid_with(heap, refs) and keeps_handles(old heap, heap)
  }

  // Only these calls pack the heap or move an object, and none turns `auto_pack` on or off.
  spec may_pack = call is :pack or (call is :allocate(_, _, _) and (old heap).packs_itself())
  claim heap.packs_itself() == (old heap).packs_itself()
  claim if is_valid_with(old heap, old refs) and not may_pack {
    same_packs_and_options(old heap, heap) and moved_nothing(old heap, heap)
  }

  match call {
    :begin => _ = heap.begin()
    :end(request) => _ = heap.end(request)
    :abort(request) => _ = heap.abort(request)
    :shared_object(request) => refs.push(heap.shared_object(request))
    :allocate(request, slots, bytes) => refs.push(heap.allocate(request, slots, bytes))
    :load(request, pick, slot) => if heap.load(request, refs[pick], slot) is some(found) {
      refs.push(found)
    }
    :store(request, pick, slot, value) =>
      heap.store(request, refs[pick], slot, value.map(n => refs[n]))
    :write(request, pick, data) => write_data(edit heap, request, refs[pick], data)
    :collect => _ = heap.collect()
    :pack => _ = heap.pack()
    :room(request) => _ = heap.room(request)
  }
}

pub fn make_any_calls(
  capacity: Capacity,
  shared_slots: Size,
  auto_pack: Bool,
  calls: [Call],
) -> (Heap, List<Ref>) {
  claim if succeeds { is_valid_with(result.0, result.1) }

  var heap = Heap.new(capacity, shared_slots, auto_pack), refs = List<Ref>()
  for call in calls {
    // So each call is made as its claims ask.
    invariant is_valid_with(heap, refs)

    make_call(edit heap, edit refs, call) catch _ { continue }
  }

  (heap, refs)
}

// What a handler was given, and how it left the heap.
pub spec data Visit { request: Request, found: Heap, left: Heap }

// So does a caller of `serve`. All that it does itself is begin a request and end that one, whether
// the handler returns or fails.
pub fn serve_any_calls(
  edit heap: Heap,
  edit refs: List<Ref>,
  calls: [Call],
  edit visit: ProofOnly<Visit>,
) {
  claim if is_valid_with(old heap, old refs) {
    is_valid_with(heap, refs) and keeps_handles(old heap, heap) and heap.has_ended(visit.request)
  }

  claim if is_valid_with(old heap, old refs) {
    began_for_handler(visit.request, old heap, visit.found)
      and ended_for_handler(visit.request, visit.left, heap)
  }

  heap.serve((edit inner, request) => handle(edit inner, request, edit refs, calls, edit visit))
}

fn handle(
  edit heap: Heap,
  request: Request,
  edit refs: List<Ref>,
  calls: [Call],
  edit visit: ProofOnly<Visit>,
) fails Problem {
  claim identical(visit, Visit { request, found: old heap, left: heap })
  claim if is_valid_with(old heap, old refs) and (old heap).has_begun(request) {
    is_valid_with(heap, refs) and keeps_handles(old heap, heap) and heap.has_begun(request)
  }

  spec found = heap
  for call in calls {
    make_call(edit heap, edit refs, call) catch problem {
      visit = proof_only(Visit { request, found, left: heap })
      fail problem
    }
  }

  visit = proof_only(Visit { request, found, left: heap })
}

// These hold of every valid heap. An object is named by its address, and a request by its index.

pub proof fn public_points_only_at_public(heap: Heap, from: u32, to: u32) {
  require heap.is_valid(), heap.has_public(from), heap.points_at(from, to)
  claim heap.has_public(to)
}

// However many pointers a request follows, it finds only its own objects and public ones that a
// collection would keep. It never finds another's, or memory that has been freed.
pub proof fn requests_reach_only_what_is_theirs(heap: Heap, index: Int, from: u32, to: u32) {
  require heap.is_valid(), heap.may_see(index, from), heap.reaches(from, to)
  claim heap.has_private(index, to) or (heap.has_public(to) and heap.is_live(to))

  reached_is_safe(heap, index, from, to)
}

pub proof fn objects_never_overlap(heap: Heap, first: u32, second: u32) {
  require heap.is_valid(), heap.has_object(first), heap.has_object(second), first != second
  claim heap.end_of(first) <= second or heap.end_of(second) <= first
}
