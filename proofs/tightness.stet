// Why packing leaves only short gaps, and why it returns the size of what it moved.

part of request_heaps

spec fn has_larger(heap: Heap, size: Int, end: Int) -> Bool {
  opaque
  any address: u32 {
    address < end and heap.is_movable(address) and heap.memory.object(address).size() > size
  }
}

// Whether each free run before `end` was passed over by a movable object that was too large for it.
spec fn is_tight(heap: Heap, end: Int) -> Bool {
  opaque
  every start in 0..end {
    every size in 1..end - start + 1 {
      if heap.space.has_vacant_run(start, size) { has_larger(heap, size, end) }
    }
  }
}

proof fn runs_stay_short(before: Heap, after: Heap, packed_to: Int, from: u32, to: u32) {
  spec size = before.memory.object(from).size()

  require is_tight(before, packed_to),
    packed_to >= 0,
    packed_to == 0 or not before.space.is_vacant(packed_to - 1)
  require before.space.is_lowest_place(to, packed_to, from, size)
  require after.is_movable(to), after.memory.object(to).size() == size
  require every at in 0..to + size {
    after.space.is_vacant(at) == (at < to and before.space.is_vacant(at))
  }

  require every address: u32 {
    if address < packed_to and before.is_movable(address) {
      after.is_movable(address) and after.memory.object(address) == before.memory.object(address)
    }
  }

  claim is_tight(after, to + size)

  prove every start in 0..to + size {
    every length in 1..to + size - start + 1 {
      if after.space.has_vacant_run(start, length) { has_larger(after, length, to + size) }
    }
  } by {
    prove after.space.is_vacant(start + length - 1) and before.space.has_vacant_run(start, length)
    if start < packed_to { prove has_larger(before, length, packed_to) }
  }
}

proof fn tight_has_short_runs(before: Heap, after: Heap, packed_to: Int, end: u32) {
  require is_tight(before, packed_to),
    end <= packed_to,
    identical(after, Heap { ..before, space: after.space })
  require identical(after.space.public, before.space.public)
  require every page: Int { after.space.is_owned(page) == before.space.is_owned(page) }
  claim after.has_only_short_runs(end)

  prove every address: u32 { after.is_movable(address) == before.is_movable(address) }
}

// With no request open, every object but the shared one is movable.
proof fn packed_has_one_run(heap: Heap) {
  require heap.is_valid_but_for_deaths(), heap.is_packed()
  claim heap.has_open_request() or heap.has_one_free_run()
}

// `count_moved`, for a heap that has no dead objects.
spec fn moved_granules(ledger: Ledger, moves: Moves, end: Int) -> Int {
  decreases end

  if end <= 0 { return 0 }
  moved_granules(ledger, moves, end - 1) + Int(is_moved(ledger, moves, end - 1))
}

spec fn is_moved(ledger: Ledger, moves: Moves, granule: Int) -> Bool {
  ledger.owner(granule) is not :nobody
    and moves.destination(ledger.address(granule)) != ledger.address(granule)
}

proof fn one_more_moved(heap: Heap, before: Moves, after: Moves, from: u32, to: u32, end: Int) {
  spec size = heap.memory.object(from).size()

  require heap.ledger.describes(heap.memory), heap.ledger.has_object(from), to != from
  require before.destination(from) == from, added_move(before, after, from, size, to)
  decreases end

  claim moved_granules(heap.ledger, after, end)
    == moved_granules(heap.ledger, before, end) + max(min(end - from, size), 0)

  if end > 0 { one_more_moved(heap, before, after, from, to, end - 1) }
}

proof fn same_moved_count(before: Heap, collected: Heap, moves: Moves, freed: Int, end: Int) {
  require before.ledger.describes(before.memory), freed_the_dead(before, collected, freed)
  decreases end
  claim before.count_moved(moves, end) == moved_granules(collected.ledger, moves, end)

  if end > 0 { same_moved_count(before, collected, moves, freed, end - 1) }
}
