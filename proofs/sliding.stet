// Why the first pass of packing loses no object, and leaves no gap before one that it may move.

part of request_heaps

// Whether the public bits and the headers are as the ledger says. That holds all through packing,
// while the heap isn't valid.
spec fn Heap.is_laid_out(self) -> Bool {
  @ledger.describes(@memory)
    and every at: Int { @space.public.is_set(at) == (@ledger.owner(at) is :everyone) }
}

// Whether no public object lies across the start of this granule.
spec fn Heap.is_boundary(self, at: Int) -> Bool {
  at >= 0 and (@ledger.owner(at) is not :everyone or @ledger.address(at) == at)
}

// A scan that skips one object at a time finds the start of the next.
proof fn next_is_object(heap: Heap, next: Int, found: u32) {
  require heap.is_laid_out(), heap.is_boundary(next), next <= found
  require heap.space.public.is_set(found), heap.space.public.is_gap(next, found)
  claim heap.has_public(found) and heap.is_boundary(found + heap.memory.object(found).size())
}

spec fn moved_object(before: Heap, after: Heap, from: u32, size: Int, to: u32) -> Bool {
  identical(after, Heap {
    ..before,
    memory: after.memory,
    space: after.space,
    ledger: after.ledger,
  })
    and moved_public(before.space, after.space, from, size, to)
    and identical(
      after.ledger,
      before.ledger.with_object(from, size, :nobody).with_object(to, size, :everyone),
    )
    and (size != before.memory.object(from).size()
      or (after.memory.object(to) == before.memory.object(from)
        and only_changed(before.memory, after.memory, to, size)))
}

// Whether one public object is somewhere else, and all the others are as they were.
spec fn only_moved_one(before: Heap, after: Heap, from: u32, to: u32) -> Bool {
  after.has_public(to)
    and not before.ledger.has_object(to)
    and not after.ledger.has_object(from)
    and after.memory.object(to) == before.memory.object(from)
    and every other: u32 {
      if other != from
          and other != to
          and (before.ledger.has_object(other) or after.ledger.has_object(other)) {
        is_unchanged(other, before, after)
      }
    }
}

proof fn moving_keeps_others(before: Heap, after: Heap, from: u32, size: Int, to: u32) {
  require before.ledger.describes(before.memory), before.has_public(from), to < from
  require size == before.memory.object(from).size(), moved_object(before, after, from, size, to)
  require every at in Int(to)..min(to + size, from) { before.ledger.owner(at) is :nobody }
  claim after.ledger.describes(after.memory) and only_moved_one(before, after, from, to)
  claim after.ledger.count(:everyone) == before.ledger.count(:everyone)

  lifted = before.ledger.with_object(from, size, :nobody)
  prove every at: Int {
    if before.ledger.owner(at) is not :nobody {
      (before.ledger.address(at) == from) == (from <= at < from + size)
    }
  }

  making_keeps_others(lifted, before.memory, after.memory, to, :everyone)
  count_moves(before.ledger, from, size, :everyone, :nobody)
  count_moves(lifted, to, size, :nobody, :everyone)
}

// Whether the bitmaps and the ledger have changed together, and only in unowned pages before `end`.
spec fn moved_before(before: Heap, after: Heap, end: Int) -> Bool {
  opaque
  only_moved(before.space, after.space, end)
    and after.is_laid_out()
    and after.ledger.size() == before.ledger.size()
    and after.ledger.count(:everyone) == before.ledger.count(:everyone)
    and every at: Int {
      if at < end and not before.space.is_owned(page_of(at)) {
        after.ledger.owner(at) is not :request(_)
      } else {
        after.ledger.owner(at) == before.ledger.owner(at)
          and after.ledger.address(at) == before.ledger.address(at)
      }
    }
}

// Whether each object is at its destination, with its old contents, and only movable ones moved.
spec fn has_copies(before: Heap, after: Heap, moves: Moves) -> Bool {
  opaque
  every address: u32 {
    to = moves.destination(address)
    if before.ledger.has_object(address) {
      after.ledger.has_object(to)
        and after.ledger.owner(to) == before.ledger.owner(address)
        and after.memory.object(to) == before.memory.object(address)
        and (to == address
          or (before.is_movable(address)
            and before.space.is_unowned(to, before.memory.object(address).size())))
    }
  }
}

// Whether each object that's there now came from exactly one that was.
spec fn is_one_to_one(before: Ledger, after: Ledger, moves: Moves) -> Bool {
  opaque
  (every to: u32 {
    if after.has_object(to) { has_source(before, moves, to) }
  })
    and every first: u32 {
      every second: u32 {
        if before.has_object(first) and before.has_object(second) and first != second {
          moves.destination(first) != moves.destination(second)
        }
      }
    }
}

spec fn has_source(before: Ledger, moves: Moves, to: u32) -> Bool {
  opaque
  any from: u32 { before.has_object(from) and moves.destination(from) == to }
}

// Whether the movable objects before `next` have no gaps before them, and end by `packed_to`.
spec fn Heap.is_packed_to(self, packed_to: Int, next: Int) -> Bool {
  opaque
  (packed_to == 0 or not @space.is_vacant(packed_to - 1)) and every address: u32 {
    if address < next and @is_movable(address) {
      address < packed_to and not @space.is_vacant(address - 1)
    }
  }
}

// Whether the objects before `next` have been dealt with, and no others have.
spec fn is_sliding(before: Heap, after: Heap, moves: Moves, packed_to: Int, next: Int) -> Bool {
  0 <= packed_to <= next
    and after.is_boundary(next)
    and moves.ends_by(next)
    and moved_before(before, after, next)
    and has_copies(before, after, moves)
    and is_one_to_one(before.ledger, after.ledger, moves)
    and after.is_packed_to(packed_to, next)
    and is_tight(after, packed_to)
    and moves.granules == moved_granules(before.ledger, moves, before.ledger.size())
}

spec fn only_objects_changed(before: Heap, after: Heap) -> Bool {
  identical(after, Heap {
    ..before,
    memory: after.memory,
    space: after.space,
    ledger: after.ledger,
  })
}

// Whether all is well after the first pass, except that the slots still have the old addresses.
spec fn has_slid(before: Heap, after: Heap, moves: Moves) -> Bool {
  agree(after.space, after.workspaces, after.ledger)
    and after.is_laid_out()
    and moves.is_in_order()
    and same_owners(before, after)
    and has_copies(before, after, moves)
    and is_one_to_one(before.ledger, after.ledger, moves)
    and after.is_packed()
    and moves.granules == moved_granules(before.ledger, moves, before.ledger.size())
}

spec fn same_owners(before: Heap, after: Heap) -> Bool {
  after.ledger.size() == before.ledger.size()
    and after.space.public_granules == before.space.public_granules
    and every page: Int { after.space.is_owned(page) == before.space.is_owned(page) }
}

proof fn private_is_owned(heap: Heap) {
  require agree(heap.space, heap.workspaces, heap.ledger)
  claim every at: Int {
    if heap.ledger.owner(at) is :request(_) { heap.space.is_owned(page_of(at)) }
  }
}

// Skipping free and private granules changes nothing.
proof fn sliding_finds(
  before: Heap,
  after: Heap,
  moves: Moves,
  packed_to: Int,
  next: Int,
  found: u32,
) {
  require before.is_valid_but_for_deaths(),
    is_sliding(before, after, moves, packed_to, next),
    next <= found
  require after.space.public.is_set(found), after.space.public.is_gap(next, found)
  claim is_sliding(before, after, moves, packed_to, found) and after.has_public(found)
  claim after.is_boundary(found + after.memory.object(found).size())

  next_is_object(after, next, found)
  moved_before_later(before, after, next, found)
}

proof fn moved_before_later(before: Heap, after: Heap, end: Int, later: Int) {
  require agree(before.space, before.workspaces, before.ledger),
    moved_before(before, after, end),
    end <= later
  claim moved_before(before, after, later)

  private_is_owned(before)
}

// An object stays if it isn't movable, or is at its lowest place already.
proof fn object_stays(
  before: Heap,
  after: Heap,
  moves: Moves,
  packed_to: Int,
  object: u32,
  now_packed_to: Int,
) {
  spec size = after.memory.object(object).size()

  require before.is_valid_but_for_deaths(), is_sliding(before, after, moves, packed_to, object)
  require after.has_public(object), after.is_boundary(object + size)
  require if after.is_movable(object) {
    after.space.is_lowest_place(object, packed_to, object, size) and now_packed_to == object + size
  } else {
    now_packed_to == packed_to
  }

  claim is_sliding(before, after, moves, now_packed_to, object + size)

  object_has_granules(after.ledger, after.memory, object)
  moved_before_later(before, after, object, object + size)
  if after.is_movable(object) { runs_stay_short(after, after, packed_to, object, object) }
}

// `first` is the heap as the pass found it, and `before` and `after` are around this one move.
proof fn object_slides(
  first: Heap,
  before: Heap,
  moves_before: Moves,
  after: Heap,
  moves: Moves,
  packed_to: Int,
  from: u32,
  to: u32,
) {
  spec size = before.memory.object(from).size()

  require first.is_valid_but_for_deaths(),
    only_objects_changed(first, before),
    is_sliding(first, before, moves_before, packed_to, from)
  require before.is_movable(from), before.is_boundary(from + size), to != from
  require before.space.is_lowest_place(to, packed_to, from, size)
  require moved_object(before, after, from, size, to),
    added_move(moves_before, moves, from, size, to)

  require moves.granules == moves_before.granules + size

  claim is_sliding(first, after, moves, to + size, from + size)

  prove before.is_laid_out() and only_moved(first.space, before.space, from)
  object_has_granules(before.ledger, before.memory, from)
  prove first.space.is_unowned(to, size) and first.space.is_unowned(from, size)
  moving_keeps_others(before, after, from, size, to)
  prove moved_before(first, after, from + size)

  prove first.has_public(from)
  later_ones_stay(moves_before, from)
  prove before.memory.object(from) == first.memory.object(from)
  copies_follow(first, before, moves_before, after, moves, from, to)

  prove before.has_public(shared_address)

  packing_goes_on(before, after, packed_to, from, to)
  prove after.is_movable(to)

  runs_stay_short(before, after, packed_to, from, to)
  one_more_moved(first, moves_before, moves, from, to, first.ledger.size())
}

proof fn copies_follow(
  first: Heap,
  before: Heap,
  moves_before: Moves,
  after: Heap,
  moves: Moves,
  from: u32,
  to: u32,
) {
  require has_copies(first, before, moves_before),
    is_one_to_one(first.ledger, before.ledger, moves_before)
  require first.is_movable(from), first.space.is_unowned(to, first.memory.object(from).size())
  require only_moved_one(before, after, from, to)
  require moves_before.destination(from) == from, moves.destination(from) == to
  require every other: u32 {
    if first.ledger.has_object(other) and other != from {
      moves.destination(other) == moves_before.destination(other)
    }
  }

  claim has_copies(first, after, moves) and is_one_to_one(first.ledger, after.ledger, moves)

  prove every address: u32 {
    if after.ledger.has_object(address) { has_source(first.ledger, moves, address) }
  } by {
    if address != to { prove has_source(first.ledger, moves_before, address) }
  }
}

proof fn packing_goes_on(before: Heap, after: Heap, packed_to: Int, from: u32, to: u32) {
  spec size = before.memory.object(from).size()

  require before.is_packed_to(packed_to, from),
    before.space.public.is_set(0),
    packed_to >= 0,
    to != from
  require before.space.is_lowest_place(to, packed_to, from, size),
    before.ledger.has_all_of(from, size)
  require only_objects_changed(before, after), only_moved_one(before, after, from, to)
  require moved_public(before.space, after.space, from, size, to)

  claim after.is_packed_to(to + size, from + size)

  prove every address: u32 {
    if address != to and address < from + size and after.is_movable(address) {
      address < from and before.is_movable(address)
    }
  }
}

proof fn sliding_ends(
  before: Heap,
  slid: Heap,
  after: Heap,
  moves: Moves,
  packed_to: Int,
  next: Int,
) {
  require before.is_valid_but_for_deaths(),
    only_objects_changed(before, slid),
    is_sliding(before, slid, moves, packed_to, next)
  require every at: Int { at < next or not slid.space.public.is_set(at) }
  require identical(after, Heap { ..slid, space: after.space })
  require noted_moves(slid.space, after.space, next.ceil_div(page_granules))
  claim has_slid(before, after, moves)

  public_agrees(before)
  private_is_owned(before)
  prove only_moved(before.space, slid.space, next) and slid.is_laid_out()
  moving_keeps(before.space, slid.space, after.space, next)
  prove agree_on_public(after.space, after.ledger) and same_owners(before, after)
  prove every index: Int {
    every at: Int {
      (after.ledger.owner(at) == :request(index)) == (before.ledger.owner(at) == :request(index))
    }
  }

  prove every index, workspace in after.workspaces {
    agree_on_area(after.space, workspace.area, index, after.ledger)
  } by {
    area_agrees(before, index)
    same_count(before.ledger, after.ledger, :request(index))
  }

  prove agree(after.space, after.workspaces, after.ledger)
  prove has_copies(before, after, moves)
  prove every address: u32 {
    if after.is_movable(address) { address < packed_to and after.has_only_short_runs(address) }
  } by {
    prove slid.is_movable(address) and address < packed_to
    tight_has_short_runs(slid, after, packed_to, address)
  }

  prove after.is_packed()
}
