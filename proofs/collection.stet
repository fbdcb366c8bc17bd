// Why marking finds exactly the living objects, and why sweeping the rest leaves the heap valid.

part of request_heaps

// Whether `used` shows all the objects of every workspace.
spec fn Heap.is_recorded(self) -> Bool {
  every workspace in @workspaces { workspace.area.is_recorded() }
}

proof fn same_life(before: Heap, after: Heap) {
  require identical(after.memory, before.memory), same_requests(before, after)
  claim every address: u32 { after.is_live(address) == before.is_live(address) }
}

spec fn keeps_public_pointers(before: Heap, after: Heap) -> Bool {
  every from: u32 {
    every to: u32 {
      if before.has_public(from) and points_at(before.memory, from, to) {
        points_at(after.memory, from, to)
      }
    }
  }
}

proof fn paths_are_kept(before: Heap, after: Heap) {
  require before.has_safe_pointers(), keeps_public_pointers(before, after)
  claim every from: u32 {
    every to: u32 {
      if before.has_public(from) and reaches(before.memory, from, to) {
        reaches(after.memory, from, to)
      }
    }
  }

  prove every from: u32 {
    if before.has_public(from) {
      every to: u32 {
        if reaches(before.memory, from, to) { reaches(after.memory, from, to) }
      }
    }
  } by {
    still_reaches(before.memory, after.memory, from, address => before.has_public(address))
  }
}

proof fn living_stay_alive(before: Heap, after: Heap) {
  require before.has_safe_pointers(), before.has_valid_requests(), before.has_public(shared_address)
  require keeps_public_pointers(before, after), same_requests(before, after)
  claim every address: u32 {
    if before.is_live(address) { after.is_live(address) }
  }

  paths_are_kept(before, after)
}

proof fn linked_lead_to_linked(heap: Heap) {
  claim every from: u32 {
    every to: u32 {
      if heap.is_linked(from) and reaches(heap.memory, from, to) { heap.is_linked(to) }
    }
  }

  prove every a: u32 {
    every b: u32 {
      if heap.is_linked(a) and points_at(heap.memory, a, b) { heap.is_linked(b) }
    }
  } by {
    reaches_further(heap.memory, shared_address, a, b)
  }

  prove every from: u32 {
    if heap.is_linked(from) {
      every to: u32 {
        if reaches(heap.memory, from, to) { heap.is_linked(to) }
      }
    }
  } by {
    stays_inside(heap.memory, from, address => heap.is_linked(address))
  }
}

proof fn target_is_live(heap: Heap, from: u32, to: u32) {
  require heap.is_live(from), points_at(heap.memory, from, to)
  claim heap.is_live(to)

  prove every root: u32 {
    if reaches(heap.memory, root, from) { reaches(heap.memory, root, to) }
  } by {
    reaches_further(heap.memory, root, from, to)
  }
}

// Whether the targets that aren't marked have been added to a list, and nothing else has.
spec fn queued(targets: [u32?], space: Space, before: [u32], after: [u32]) -> Bool {
  every address: u32 {
    after.has(address) == (before.has(address) or (targets.has(address) and space.is_used(address)))
  }
}

spec fn marked_one(
  memory: Memory,
  object: u32,
  before: Space,
  was_pending: [u32],
  after: Space,
  pending: [u32],
) -> Bool {
  if before.is_used(object) {
    cleared(before, after, object, memory.object(object).size())
      and queued(memory.object(object).slots, after, was_pending, pending)
  } else {
    identical(after, before) and pending == was_pending
  }
}

spec fn has_mark(heap: Heap, space: Space, address: u32) -> Bool {
  heap.has_public(address) and not space.is_used(address)
}

spec fn has_whole_marks(heap: Heap, space: Space) -> Bool {
  every at: Int {
    if heap.ledger.owner(at) is :everyone {
      space.is_used(at) == space.is_used(heap.ledger.address(at))
    }
  }
}

// Whether the roots are public, and any earlier marking was finished. The heap isn't valid while it
// has marks, so this also has what marking needs of that.
spec fn Heap.can_mark(self, roots: [u32]) -> Bool {
  @ledger.describes(@memory)
    and (every at: Int { @space.public.is_set(at) == (@ledger.owner(at) is :everyone) })
    and (every root: u32 {
      if roots.has(root) { @has_public(root) }
    })
    and has_whole_marks(self, @space)
    and every from: u32 {
      every to: u32 {
        if @has_public(from) and points_at(@memory, from, to) {
          @has_public(to) and (@space.is_used(from) or not @space.is_used(to))
        }
      }
    }
}

spec fn is_reached(memory: Memory, roots: [u32], address: u32) -> Bool {
  opaque
  any root: u32 { roots.has(root) and reaches(memory, root, address) }
}

// Whether only what the roots reach has been marked anew or is waiting to be, each object whole,
// and every root and every target of a marked object is one of those.
spec fn is_marking(heap: Heap, roots: [u32], space: Space, pending: [u32], batch: [u32]) -> Bool {
  opaque
  only_marked(heap.space, space)
    and has_whole_marks(heap, space)
    and (every address: u32 {
      if has_mark(heap, heap.space, address) { has_mark(heap, space, address) }
    })
    and (every address: u32 {
      if is_found(heap, space, pending, batch, address) {
        heap.has_public(address)
          and (has_mark(heap, heap.space, address) or is_reached(heap.memory, roots, address))
      }
    })
    and (every root: u32 {
      if roots.has(root) { is_found(heap, space, pending, batch, root) }
    })
    and every from: u32 {
      every to: u32 {
        if has_mark(heap, space, from) and points_at(heap.memory, from, to) {
          is_found(heap, space, pending, batch, to)
        }
      }
    }
}

// Whether just the objects that the roots reach have been marked as well.
spec fn marked_from(heap: Heap, roots: [u32], space: Space) -> Bool {
  only_marked(heap.space, space) and Heap { ..heap, space }.can_mark([]) and every address: u32 {
    if heap.has_public(address) {
      has_mark(heap, space, address)
        == (has_mark(heap, heap.space, address) or is_reached(heap.memory, roots, address))
    }
  }
}

// Whether these workspaces say if they hold an unmarked object, and the list has all that those
// hold.
spec fn noted_keepers(before: Heap, after: Heap, kept: [u32], indexes: [Size]) -> Bool {
  identical(after, Heap { ..before, workspaces: after.workspaces })
    and after.workspaces.size == before.workspaces.size
    and (every index, workspace in before.workspaces {
      now = after.workspaces[index]
      identical(now, Workspace { ..workspace, is_keeper: now.is_keeper })
        and now.is_keeper
          == if indexes.has(index) {
            any held in workspace.held.addresses { before.space.is_used(held) }
          } else {
            workspace.is_keeper
          }
    })
    and every address: u32 {
      kept.has(address)
        == any index in indexes { after.is_keeper(index) and before.is_held(index, address) }
    }
}

spec fn is_found(heap: Heap, space: Space, pending: [u32], batch: [u32], address: u32) -> Bool {
  has_mark(heap, space, address) or pending.has(address) or batch.has(address)
}

// Whether the marked granules are just those of the public objects that are alive.
spec fn marked_the_living(heap: Heap, space: Space) -> Bool {
  only_marked(heap.space, space) and every at: Int {
    if heap.ledger.owner(at) is :everyone {
      space.is_used(at) != heap.is_live(heap.ledger.address(at))
    }
  }
}

// Every granule that's in use belongs to an object with the same owner.
proof fn granules_have_objects(heap: Heap) {
  require heap.ledger.describes(heap.memory)
  claim every at: Int {
    if heap.ledger.owner(at) is not :nobody {
      heap.ledger.has_object(heap.ledger.address(at))
        and heap.ledger.owner(heap.ledger.address(at)) == heap.ledger.owner(at)
    }
  }
}

proof fn marking_starts(heap: Heap, roots: [u32]) {
  require heap.can_mark(roots)
  claim is_marking(heap, roots, heap.space, roots, [])

  prove every root: u32 {
    if roots.has(root) { is_reached(heap.memory, roots, root) }
  } by {
    reaches_itself(heap.memory, root)
  }
}

proof fn batch_is_taken(heap: Heap, roots: [u32], space: Space, pending: [u32], batch: [u32]) {
  spec kept = pending.size - batch.size

  require is_marking(heap, roots, space, pending, []), kept >= 0, batch == pending[kept..]

  claim is_marking(heap, roots, space, pending[..kept], batch)

  prove every address: u32 {
    pending.has(address) == (pending[..kept].has(address) or batch.has(address))
  }
}

proof fn target_is_reached_too(memory: Memory, roots: [u32], from: u32, to: u32) {
  require is_reached(memory, roots, from), points_at(memory, from, to)
  claim is_reached(memory, roots, to)

  prove every root: u32 {
    if reaches(memory, root, from) { reaches(memory, root, to) }
  } by {
    reaches_further(memory, root, from, to)
  }
}

proof fn marking_goes_on(
  heap: Heap,
  roots: [u32],
  before: Space,
  was_pending: [u32],
  batch: [u32],
  after: Space,
  pending: [u32],
) {
  require heap.can_mark(roots), batch.size > 0, is_marking(heap, roots, before, was_pending, batch)
  require marked_one(heap.memory, batch[0], before, was_pending, after, pending)
  claim is_marking(heap, roots, after, pending, batch[1..])

  object = batch[0]
  prove every address: u32 {
    batch.has(address) == (address == object or batch[1..].has(address))
  }

  prove heap.has_public(object)
  object_has_granules(heap.ledger, heap.memory, object)
  prove every at: Int {
    if heap.ledger.owner(at) is :everyone {
      after.is_used(at) == (before.is_used(at) and heap.ledger.address(at) != object)
        and after.is_used(at) == after.is_used(heap.ledger.address(at))
    }
  }

  prove every to: u32 {
    if before.is_used(object) and points_at(heap.memory, object, to) {
      heap.has_public(to) and is_reached(heap.memory, roots, to)
    }
  } by {
    target_is_reached_too(heap.memory, roots, object, to)
  }
}

proof fn marking_ends(heap: Heap, roots: [u32], space: Space) {
  require heap.can_mark(roots), is_marking(heap, roots, space, [], [])
  claim marked_from(heap, roots, space)

  prove every root: u32 {
    if roots.has(root) {
      every to: u32 {
        if reaches(heap.memory, root, to) { not space.is_used(to) }
      }
    }
  } by {
    stays_inside(heap.memory, root, address => has_mark(heap, space, address))
  }
}

// Whether the marks are on just what the shared object leads to, and the list has all the rest
// that's held, and nothing that isn't.
spec fn is_half_marked(heap: Heap, space: Space, kept: [u32]) -> Bool {
  only_marked(heap.space, space)
    and (every address: u32 {
      if heap.has_public(address) { has_mark(heap, space, address) == heap.is_linked(address) }
    })
    and every address: u32 {
      if kept.has(address) {
        heap.is_root(address)
      } else {
        heap.is_linked(address) or not heap.is_root(address)
      }
    }
}

proof fn keepers_are_noted(before: Heap, linked: Heap, noted: Heap, kept: [u32]) {
  spec unmarked = Heap { ..noted, space: before.space }

  require before.is_valid_but_for_deaths(), before.is_recorded()
  require every address: u32 { not has_mark(before, before.space, address) }
  require identical(linked, Heap { ..before, space: linked.space })
  require marked_from(before, [shared_address], linked.space)
  require noted_keepers(linked, noted, kept, noted.roster.taken())

  claim unmarked.is_valid_but_for_deaths() and unmarked.is_recorded()
  claim noted.can_mark(kept) and is_half_marked(unmarked, noted.space, kept)
  claim noted.knows_keepers()

  prove every address: u32 {
    is_reached(before.memory, [shared_address], address) == before.is_linked(address)
  }

  reaches_itself(before.memory, shared_address)
  prove agree(unmarked.space, unmarked.workspaces, unmarked.ledger)
  prove unmarked.has_safe_pointers()
  prove unmarked.has_valid_requests()
}

proof fn living_are_marked(heap: Heap, noted: Heap, kept: [u32], marked: Space) {
  require heap.ledger.describes(heap.memory), identical(noted, Heap { ..heap, space: noted.space })
  require is_half_marked(heap, noted.space, kept), marked_from(noted, kept, marked)
  claim marked_the_living(heap, marked)

  prove every address: u32 {
    heap.is_live(address) == (heap.is_linked(address) or is_reached(heap.memory, kept, address))
  } by {
    linked_lead_to_linked(heap)
  }
}

proof fn sweeping_keeps_valid(before: Heap, marked: Space, after: Heap, freed: Int) {
  require before.is_valid_but_for_deaths(), before.is_recorded()
  require marked_the_living(before, marked), swept(marked, after.space)
  require identical(after, Heap {
    ..before,
    space: after.space,
    ledger: after.ledger,
    collections: after.collections,
    survivors: after.survivors,
    may_have_dead: after.may_have_dead,
  })

  require identical(after.ledger, before.ledger.keeping_public(after.space.public))
  require freed == marked.unmarked_count(),
    after.space.public_granules == before.space.public_granules - freed
  claim after.is_valid_but_for_deaths() and freed_the_dead(before, after, freed * granule_bytes)
  claim every at: Int {
    if before.ledger.owner(at) is :request(_) { after.space.is_used(at) }
  }

  public_agrees(before)

  // The ledger loses just the granules that the sweep counted.
  count_after_sweep(before.ledger, after.ledger, before.space.public, marked.used_bits())
  sweeping_agrees(before, marked, after.space, after.ledger)
  granules_have_objects(before)
  whole_objects_change(before.ledger, after.ledger, before.memory)
  dead_are_unwanted(before, after)
}

proof fn sweeping_agrees(before: Heap, marked: Space, space: Space, ledger: Ledger) {
  require agree(before.space, before.workspaces, before.ledger), before.is_recorded()
  require only_marked(before.space, marked), swept(marked, space), agree_on_public(space, ledger)
  require identical(ledger, before.ledger.keeping_public(space.public))
  claim agree(space, before.workspaces, ledger)
  claim every at: Int {
    if before.ledger.owner(at) is :request(_) { space.is_used(at) }
  }
}

// Nothing that's left points at what has died, or holds it.
proof fn dead_are_unwanted(before: Heap, after: Heap) {
  require before.has_safe_pointers(), before.has_valid_requests(), before.has_public(shared_address)
  require identical(after.memory, before.memory), identical(after.workspaces, before.workspaces)
  require identical(after.roster, before.roster), after.last_serial == before.last_serial
  require every address: u32 {
    after.ledger.has_object(address)
        == (before.ledger.has_object(address)
          and (before.is_live(address) or not before.has_public(address)))
      and (after.ledger.owner(address) == before.ledger.owner(address)
        or not after.ledger.has_object(address))
  }

  claim after.has_safe_pointers()
    and after.has_valid_requests()
    and after.has_public(shared_address)

  prove every root: u32 {
    if before.is_root(root) { after.has_public(root) }
  }

  prove every from: u32 {
    every to: u32 {
      if before.is_live(from) and points_at(before.memory, from, to) { before.is_live(to) }
    }
  } by {
    target_is_live(before, from, to)
  }
}
