// Why an allocation keeps every living object, however it collects and packs.

part of request_heaps

// Whether an allocation has so far only freed dead objects, and made this one, if any.
spec fn is_allocating(start: Heap, now: Heap, index: Int, made: u32?) -> Bool {
  opaque
  start.is_valid()
    and now.is_valid()
    and now.packs == start.packs
    and same_requests(start, now)
    and at_most_collected(start, now)
    and keeps_noticing(start, now)
    and only_made(made, start, now)
    and (every address: u32 {
      if start.is_live(address) { now.is_live(address) }
    })
    and if made is some(address) {
      now.has_private(index, address)
    } else {
      identical(now.memory, start.memory) and keeps_pages(start, now)
    }
}

// Whether a step takes such an allocation on, from having made nothing to having made this.
spec fn tried(before: Heap, after: Heap, index: Int, made: u32?) -> Bool {
  every start: Heap {
    if is_allocating(start, before, index, none) { is_allocating(start, after, index, made) }
  }
}

// Whether a step leaves it as far along as it was.
spec fn keeps_allocating(before: Heap, after: Heap) -> Bool {
  every start: Heap {
    every index: Int {
      every made: u32? {
        if is_allocating(start, before, index, made) { is_allocating(start, after, index, made) }
      }
    }
  }
}

// What `allocate` needs to know of all that, even if the heap was packed along the way.
spec fn has_allocated(before: Heap, after: Heap, index: Int, made: u32?) -> Bool {
  opaque
  after.is_valid()
    and at_most_collected(before, after)
    and keeps_handles(before, after)
    and keeps_seen(before, after)
    and kept_living(made, before, after)
    and if made is some(address) { after.has_private(index, address) } else { true }
}

// Whether an allocation that began with `first` can go on from `start`, as if it began there.
spec fn may_go_on_from(first: Heap, start: Heap, index: Int) -> Bool {
  is_allocating(start, start, index, none) and every after: Heap {
    every made: u32? {
      if is_allocating(start, after, index, made) { has_allocated(first, after, index, made) }
    }
  }
}

proof fn allocating_keeps_seen(start: Heap, after: Heap, index: Int, made: u32?) {
  require is_allocating(start, after, index, made)
  claim keeps_handles(start, after) and keeps_seen(start, after)
}

proof fn allocating_starts(heap: Heap, index: Int) {
  require heap.is_valid()
  claim may_go_on_from(heap, heap, index)

  prove every after: Heap {
    every made: u32? {
      if is_allocating(heap, after, index, made) { has_allocated(heap, after, index, made) }
    }
  } by {
    allocating_keeps_seen(heap, after, index, made)
  }
}

proof fn trying_goes_on(before: Heap, after: Heap, index: Int, made: u32?) {
  require after.packs == before.packs,
    same_requests(before, after),
    same_may_have_dead(before, after)
  require if before.is_valid() {
    after.is_valid()
      and keeps_noticing(before, after)
      and if made is some(address) {
        added_object(before, after, index, address)
      } else {
        only_areas_changed(before, after) and keeps_pages(before, after)
      }
  }

  claim tried(before, after, index, made)

  if before.is_valid() { living_stay_alive(before, after) }
}

proof fn measuring_keeps_valid(before: Heap, after: Heap, index: Int) {
  require before.is_valid(), 0 <= index < before.workspaces.size
  require identical(after, Heap { ..before, space: after.space })

  spec area = before.workspaces[index].area

  require if before.space.is_valid() and before.space.holds(area) {
    after.space.is_valid()
      and after.space.holds(area)
      and grew(before.space, area, after.space, area, 0, 0)
  }

  claim after.is_valid() and tried(before, after, index, none)

  area_agrees(before, index)
  same_objects_agree(before, after, index)
  searching_kills_nothing(before, after)
  trying_goes_on(before, after, index, none)
}

proof fn collecting_goes_on(before: Heap, after: Heap, bytes: Int) {
  require identical(after.memory, before.memory), same_requests(before, after)
  require after.packs == before.packs,
    after.collections > before.collections,
    not after.may_have_dead
  require if before.is_valid() {
    after.is_valid()
      and after.knows_keepers()
      and freed_the_dead(before, after, bytes)
      and same_areas(before, after)
  }

  claim keeps_allocating(before, after)

  same_life(before, after)
  if before.is_valid() { same_pages(before, after) }
}

// However the last try ends, it changes none of the objects that the pack left.
proof fn packing_keeps_living(first: Heap, unpacked: Heap, packed: Heap, index: Int, moves: Moves) {
  require is_allocating(first, unpacked, index, none), not unpacked.may_have_dead
  require only_objects_changed(Heap { ..unpacked, packs: packed.packs }, packed),
    packed.packs == unpacked.packs + 1
  require packed.is_valid(), packed.knows_keepers() or not unpacked.knows_keepers()
  require keeps_handles(unpacked, packed), keeps_seen(unpacked, packed)
  require carries_all(unpacked, packed, moves), is_one_to_one(unpacked.ledger, packed.ledger, moves)
  claim may_go_on_from(first, packed, index)

  unfold is_allocating(first, unpacked, index, none)
  retrying_keeps_living(first, unpacked, packed, moves)
  allocating_keeps_seen(first, unpacked, index, none)
  prove every after: Heap {
    every made: u32? {
      if is_allocating(packed, after, index, made) { has_allocated(first, after, index, made) }
    }
  } by {
    prove keeps_handles(first, after) and keeps_seen(first, after)
  }
}

proof fn retrying_keeps_living(before: Heap, refused: Heap, packed: Heap, moves: Moves) {
  require before.is_valid(), refused.is_valid(), not refused.may_have_dead
  require identical(refused.memory, before.memory), same_requests(before, refused)
  require only_made(none, before, refused), keeps_pages(before, refused)
  require carries_all(refused, packed, moves), is_one_to_one(refused.ledger, packed.ledger, moves)
  require packed.has_no_dead()

  claim every after: Heap {
    every made: u32? {
      if only_made(made, packed, after) { carried_over(moves, made, before, after) }
    }
  }

  // The refusal left just the objects that a collection would have.
  same_life(before, refused)
  prove every address: u32 {
    refused.ledger.has_object(address) == before.is_kept(address)
  }

  prove every address: u32 {
    if refused.is_movable(address) { before.is_movable(address) }
  }

  prove carried_over(moves, none, before, packed)
}
