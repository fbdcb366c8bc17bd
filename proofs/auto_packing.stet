// Why an allocation that packs keeps every living object, and why a heap in which nothing can slide
// is packed already.

part of request_heaps

// However the second try ends, it changes none of the objects that the pack left.
proof fn retrying_keeps_living(before: Heap, refused: Heap, packed: Heap, moves: Moves) {
  require before.is_valid(), refused.is_valid(), not refused.may_have_dead
  require identical(refused.memory, before.memory), same_requests(before, refused)
  require only_made(none, before, refused), keeps_pages(before, refused)
  require carries_all(refused, packed, moves), is_one_to_one(refused.ledger, packed.ledger, moves)
  require packed.has_no_dead()

  claim every after: Heap {
    every made: u32? {
      if only_made(made, packed, after) { carried_over(moves, made, before, after) }
    }
  }

  // The refusal left just the objects that a collection would have.
  same_life(before, refused)
  prove every address: u32 {
    refused.ledger.has_object(address) == before.is_kept(address)
  }

  prove every address: u32 {
    if refused.is_movable(address) { before.is_movable(address) }
  }

  prove carried_over(moves, none, before, packed)
}

spec fn is_checked(heap: Heap, packed_to: Int, next: Int) -> Bool {
  0 <= packed_to <= next
    and heap.is_boundary(next)
    and heap.is_packed_to(packed_to, next)
    and is_tight(heap, packed_to)
}

// Whether the public objects lie end to end from `start`, up to a granule that isn't public.
spec fn is_solid(heap: Heap, start: Int, end: Int) -> Bool {
  start <= end
    and not heap.space.public.is_set(end)
    and every at in start..end { heap.space.public.is_set(at) }
}

proof fn checking_starts(heap: Heap, end: Int) {
  require heap.is_intact(), is_solid(heap, 0, end)
  claim is_checked(heap, end, end)
}

proof fn checking_finds(heap: Heap, packed_to: Int, next: Int, found: u32) {
  require heap.is_intact(), is_checked(heap, packed_to, next), next <= found
  require heap.space.public.is_set(found), heap.space.public.is_gap(next, found)

  spec end = found + heap.memory.object(found).size()

  claim heap.has_public(found) and is_checked(heap, packed_to, found)
  claim heap.is_movable(found) or is_checked(heap, packed_to, end)

  next_is_object(heap, next, found)
  object_has_granules(heap.ledger, heap.memory, found)
}

proof fn checking_goes_on(heap: Heap, packed_to: Int, object: u32, end: Int) {
  spec size = heap.memory.object(object).size()

  require heap.is_intact(), is_checked(heap, packed_to, object), heap.is_movable(object)
  require heap.space.is_lowest_place(object, packed_to, object, size)
  require is_solid(heap, object + size, end)

  claim is_checked(heap, end, end)

  runs_stay_short(heap, heap, packed_to, object, object)
  prove every start in 0..end {
    every length in 1..end - start + 1 {
      if heap.space.has_vacant_run(start, length) { has_larger(heap, length, end) }
    }
  } by {
    prove has_larger(heap, length, object + size)
  }
}

proof fn checking_ends(heap: Heap, packed_to: Int, next: Int) {
  require heap.is_intact(), is_checked(heap, packed_to, next)
  require every at: Int { at < next or not heap.space.public.is_set(at) }
  claim heap.is_packed()

  prove every address: u32 {
    if heap.is_movable(address) { address < packed_to and heap.has_only_short_runs(address) }
  }
}
