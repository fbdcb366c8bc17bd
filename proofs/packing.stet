// Why a packed heap is valid: it's the heap that the collection left, with other addresses.

part of request_heaps

// Whether the same objects are there, at their destinations, and the bitmaps and areas agree.
spec fn is_renamed(before: Heap, after: Heap, moves: Moves) -> Bool {
  only_objects_changed(before, after)
    and same_owners(before, after)
    and agree(after.space, after.workspaces, after.ledger)
    and after.ledger.describes(after.memory)
    and is_one_to_one(before.ledger, after.ledger, moves)
    and carries_all(before, after, moves)
}

spec fn carries_all(before: Heap, after: Heap, moves: Moves) -> Bool {
  opaque
  every address: u32 {
    if before.ledger.has_object(address) { is_carried(address, moves, before, after) }
  }
}

proof fn passes_rename(before: Heap, slid: Heap, after: Heap, moves: Moves) {
  require before.is_valid_but_for_deaths(),
    only_objects_changed(before, slid),
    has_slid(before, slid, moves)
  require identical(after, Heap { ..slid, memory: after.memory })
  require redirected(slid, after.memory, moves, slid.ledger.size())
  claim is_renamed(before, after, moves) and after.is_packed()

  prove every address: u32 {
    if before.ledger.has_object(address) { is_carried(address, moves, before, after) }
  } by {
    object_is_carried(before, slid, after, moves, address)
  }

  prove every address: u32 {
    if slid.has_public(address) {
      after.memory.object(address).size() == slid.memory.object(address).size()
    }
  }

  prove every address: u32 { after.is_movable(address) == slid.is_movable(address) }
  prove every end: u32 {
    if slid.has_only_short_runs(end) { after.has_only_short_runs(end) }
  }
}

// A private object isn't redirected, and needn't be, since none of its targets is movable.
proof fn object_is_carried(before: Heap, slid: Heap, after: Heap, moves: Moves, address: u32) {
  require before.has_safe_pointers(),
    has_copies(before, slid, moves),
    before.ledger.has_object(address)
  require identical(after.ledger, slid.ledger),
    redirected(slid, after.memory, moves, slid.ledger.size())
  claim is_carried(address, moves, before, after)

  // Its request may see each target, so that's private or held.
  if not before.has_public(address) {
    prove every target: u32 {
      if points_at(before.memory, address, target) {
        before.ledger.has_object(target)
          and not before.is_movable(target)
          and moves.destination(target) == target
      }
    }
  }
}

// Whatever a request may have a Ref to stays where it is, with the same sizes.
proof fn seen_stay(before: Heap, after: Heap, moves: Moves) {
  require carries_all(before, after, moves), only_objects_changed(before, after)
  claim every address: u32 {
    if before.ledger.has_object(address)
        and (before.is_root(address) or not before.has_public(address)) {
      moves.destination(address) == address
        and after.ledger.has_object(address)
        and after.ledger.owner(address) == before.ledger.owner(address)
        and after.memory.object(address).slots.size == before.memory.object(address).slots.size
        and after.memory.object(address).data == before.memory.object(address).data
    }
  }
}

proof fn pointer_is_carried(before: Heap, after: Heap, moves: Moves, from: u32, to: u32) {
  require carries_all(before, after, moves),
    before.ledger.has_object(from),
    points_at(before.memory, from, to)
  claim points_at(after.memory, moves.destination(from), moves.destination(to))
}

proof fn pointer_has_source(before: Heap, after: Heap, moves: Moves, from: u32, to: u32) {
  require carries_all(before, after, moves), before.ledger.has_object(from)
  require points_at(after.memory, moves.destination(from), to)
  claim any target: u32 {
    points_at(before.memory, from, target) and moves.destination(target) == to
  }
}

proof fn renaming_keeps_valid(before: Heap, after: Heap, moves: Moves) {
  require before.is_valid_but_for_deaths(), is_renamed(before, after, moves)
  claim after.is_valid_but_for_deaths()
    and keeps_handles(before, after)
    and keeps_seen(before, after)

  seen_stay(before, after, moves)

  prove every from: u32 {
    every to: u32 {
      if before.ledger.has_object(from) and points_at(after.memory, moves.destination(from), to) {
        if after.ledger.owner(moves.destination(from)) is :request(index) {
          after.may_see(index, to)
        } else {
          after.has_public(to)
        }
      }
    }
  } by {
    pointer_has_source(before, after, moves, from, to)
  }

  prove after.has_safe_pointers()
}

// One public object reaches another afterward just if it did before.
proof fn paths_are_carried(before: Heap, after: Heap, moves: Moves, root: u32) {
  require before.has_safe_pointers(), before.has_public(root), moves.destination(root) == root
  require carries_all(before, after, moves), is_one_to_one(before.ledger, after.ledger, moves)
  claim every address: u32 {
    if before.has_public(address) {
      reaches(after.memory, root, moves.destination(address))
        == reaches(before.memory, root, address)
    }
  }

  paths_go_forward(before, after, moves, root)
  paths_go_back(before, after, moves, root)
}

proof fn paths_go_forward(before: Heap, after: Heap, moves: Moves, root: u32) {
  require before.has_safe_pointers(), before.has_public(root), moves.destination(root) == root
  require carries_all(before, after, moves)
  claim every address: u32 {
    if reaches(before.memory, root, address) {
      reaches(after.memory, root, moves.destination(address))
    }
  }

  prove every a: u32 {
    every b: u32 {
      if before.has_public(a)
          and reaches(after.memory, root, moves.destination(a))
          and points_at(before.memory, a, b) {
        before.has_public(b) and reaches(after.memory, root, moves.destination(b))
      }
    }
  } by {
    pointer_is_carried(before, after, moves, a, b)
    reaches_further(after.memory, root, moves.destination(a), moves.destination(b))
  }

  stays_inside(
    before.memory,
    root,
    address => before.has_public(address)
      and reaches(after.memory, root, moves.destination(address)),
  )
}

spec fn has_reached_source(heap: Heap, moves: Moves, root: u32, to: u32) -> Bool {
  opaque
  any from: u32 {
    heap.has_public(from) and reaches(heap.memory, root, from) and moves.destination(from) == to
  }
}

proof fn paths_go_back(before: Heap, after: Heap, moves: Moves, root: u32) {
  require before.has_safe_pointers(), before.has_public(root), moves.destination(root) == root
  require carries_all(before, after, moves)
  claim every to: u32 {
    if reaches(after.memory, root, to) { has_reached_source(before, moves, root, to) }
  }

  prove every from: u32 {
    every to: u32 {
      if before.has_public(from)
          and reaches(before.memory, root, from)
          and points_at(after.memory, moves.destination(from), to) {
        has_reached_source(before, moves, root, to)
      }
    }
  } by {
    prove every target: u32 {
      if points_at(before.memory, from, target) {
        before.has_public(target) and reaches(before.memory, root, target)
      }
    } by {
      reaches_further(before.memory, root, from, target)
    }
  }

  stays_inside(after.memory, root, to => has_reached_source(before, moves, root, to))
}

proof fn renaming_kills_nothing(before: Heap, after: Heap, moves: Moves) {
  require before.is_valid(), not before.may_have_dead, is_renamed(before, after, moves)
  claim after.notices_deaths() and (after.knows_keepers() or not before.knows_keepers())

  seen_stay(before, after, moves)

  prove every address: u32 {
    if before.is_root(address) { after.is_linked(address) == before.is_linked(address) }
  } by {
    paths_are_carried(before, after, moves, shared_address)
  }

  prove every root: u32 {
    every address: u32 {
      if before.is_root(root) and reaches(before.memory, root, address) {
        after.is_live(moves.destination(address))
      }
    }
  } by {
    paths_go_forward(before, after, moves, root)
  }

  prove before.has_no_dead()
  prove every address: u32 {
    if before.ledger.has_object(address) and after.has_public(moves.destination(address)) {
      before.has_public(address) and after.is_live(moves.destination(address))
    }
  }
}

proof fn same_pages(before: Heap, after: Heap) {
  require agree(before.space, before.workspaces, before.ledger),
    agree(after.space, after.workspaces, after.ledger)
  require same_areas(before, after)
  claim every page: Int { after.space.is_owned(page) == before.space.is_owned(page) }
}

proof fn living_are_carried(before: Heap, collected: Heap, after: Heap, moves: Moves, freed: Int) {
  require before.is_valid_but_for_deaths(),
    collected.is_valid_but_for_deaths(),
    freed_the_dead(before, collected, freed)
  require identical(collected.memory, before.memory),
    same_requests(before, collected),
    same_areas(before, collected)
  require carries_all(collected, after, moves), is_one_to_one(collected.ledger, after.ledger, moves)
  claim carried_over(moves, none, before, after)

  same_pages(before, collected)
  prove every address: u32 {
    collected.ledger.has_object(address) == before.is_kept(address)
      and (collected.ledger.owner(address) == before.ledger.owner(address)
        or not before.is_kept(address))
  }
}
