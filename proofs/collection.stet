// Why marking finds exactly the living objects, and why sweeping the rest leaves the heap sound.

part of request_heaps

// Whether `used` shows all the objects of the first few workspaces.
spec fn Heap.is_recorded(self, count: Int) -> Bool {
  every index, workspace in @workspaces { index >= count or workspace.area.is_recorded() }
}

proof fn same_life(before: Heap, after: Heap) {
  require identical(after.memory, before.memory), same_requests(before, after)
  claim every address: u32 { after.is_live(address) == before.is_live(address) }
}

proof fn root_is_live(heap: Heap, root: u32) {
  require heap.is_root(root)
  claim heap.is_live(root)
}

proof fn target_is_live(heap: Heap, from: u32, to: u32) {
  require heap.is_live(from), points_at(heap.memory, from, to)
  claim heap.is_live(to)

  prove every root: u32 {
    if reaches(heap.memory, root, from) { reaches(heap.memory, root, to) }
  } by {
    reaches_further(heap.memory, root, from, to)
  }
}

// Whether the targets that aren't marked have been added to a list, and nothing else has.
spec fn queued(targets: [u32?], space: Space, before: [u32], after: [u32]) -> Bool {
  every address: u32 {
    after.has(address) == (before.has(address) or (targets.has(address) and space.is_used(address)))
  }
}

spec fn marked_one(
  memory: Memory,
  object: u32,
  before: Space,
  was_pending: [u32],
  after: Space,
  pending: [u32],
) -> Bool {
  if before.is_used(object) {
    cleared(before, after, object, memory.object(object).size())
      and queued(memory.object(object).slots, after, was_pending, pending)
  } else {
    identical(after, before) and pending == was_pending
  }
}

// Whether only living objects have been marked or are waiting to be, each of them whole, and every
// root and every target of a marked object is one of those.
spec fn is_marking(heap: Heap, space: Space, pending: [u32], batch: [u32]) -> Bool {
  opaque
  only_marked(heap.space, space)
    and (every at: Int {
      if heap.ledger.owner(at) is :everyone {
        space.is_used(at) == space.is_used(heap.ledger.address(at))
      }
    })
    and (every address: u32 {
      if is_found(heap, space, pending, batch, address) {
        heap.has_public(address) and heap.is_live(address)
      }
    })
    and (every root: u32 {
      if heap.is_root(root) { is_found(heap, space, pending, batch, root) }
    })
    and every from: u32 {
      every to: u32 {
        if heap.has_public(from) and not space.is_used(from) and points_at(heap.memory, from, to) {
          is_found(heap, space, pending, batch, to)
        }
      }
    }
}

spec fn is_found(heap: Heap, space: Space, pending: [u32], batch: [u32], address: u32) -> Bool {
  (heap.has_public(address) and not space.is_used(address))
    or pending.has(address)
    or batch.has(address)
}

// Whether the marked granules are just those of the public objects that are alive.
spec fn marked_the_living(heap: Heap, space: Space) -> Bool {
  only_marked(heap.space, space) and every at: Int {
    if heap.ledger.owner(at) is :everyone {
      space.is_used(at) != heap.is_live(heap.ledger.address(at))
    }
  }
}

// Every granule that's in use belongs to an object with the same owner.
proof fn granules_have_objects(heap: Heap) {
  require heap.ledger.describes(heap.memory)
  claim every at: Int {
    if heap.ledger.owner(at) is not :nobody {
      heap.ledger.has_object(heap.ledger.address(at))
        and heap.ledger.owner(heap.ledger.address(at)) == heap.ledger.owner(at)
    }
  }
}

proof fn marking_starts(heap: Heap, roots: [u32]) {
  require heap.is_valid(), every address: u32 { roots.has(address) == heap.is_root(address) }
  claim is_marking(heap, heap.space, roots, [])

  public_agrees(heap)
  granules_have_objects(heap)
  prove every root: u32 {
    if heap.is_root(root) { heap.has_public(root) and heap.is_live(root) }
  } by {
    root_is_live(heap, root)
  }
}

proof fn batch_is_taken(heap: Heap, space: Space, pending: [u32], batch: [u32]) {
  spec kept = pending.size - batch.size

  require is_marking(heap, space, pending, []), kept >= 0, batch == pending[kept..]

  claim is_marking(heap, space, pending[..kept], batch)

  prove every address: u32 {
    pending.has(address) == (pending[..kept].has(address) or batch.has(address))
  }
}

proof fn marking_goes_on(
  heap: Heap,
  before: Space,
  was_pending: [u32],
  batch: [u32],
  after: Space,
  pending: [u32],
) {
  require heap.is_valid(), batch.size > 0, is_marking(heap, before, was_pending, batch)
  require marked_one(heap.memory, batch[0], before, was_pending, after, pending)
  claim is_marking(heap, after, pending, batch[1..])

  object = batch[0]
  prove every address: u32 {
    batch.has(address) == (address == object or batch[1..].has(address))
  }

  prove heap.has_public(object) and heap.is_live(object)
  public_agrees(heap)
  object_has_granules(heap.ledger, heap.memory, object)
  prove every at: Int {
    if heap.ledger.owner(at) is :everyone {
      after.is_used(at) == (before.is_used(at) and heap.ledger.address(at) != object)
        and after.is_used(at) == after.is_used(heap.ledger.address(at))
    }
  }

  prove every to: u32 {
    if points_at(heap.memory, object, to) { heap.has_public(to) and heap.is_live(to) }
  } by {
    target_is_live(heap, object, to)
  }
}

proof fn marking_ends(heap: Heap, space: Space) {
  require heap.is_valid(), is_marking(heap, space, [], [])
  claim marked_the_living(heap, space)

  prove every root: u32 {
    if heap.is_root(root) {
      every to: u32 {
        if reaches(heap.memory, root, to) { not space.is_used(to) }
      }
    }
  } by {
    stays_inside(
      heap.memory,
      root,
      address => heap.has_public(address) and not space.is_used(address),
    )
  }
}

proof fn sweeping_is_sound(before: Heap, marked: Space, after: Heap, freed: Int) {
  require before.is_valid(), before.is_recorded(before.workspaces.size)
  require marked_the_living(before, marked), swept(marked, after.space)
  require identical(after, Heap {
    ..before,
    space: after.space,
    ledger: after.ledger,
    collections: after.collections,
    survivors: after.survivors,
  })

  require identical(after.ledger, before.ledger.keeping_public(after.space.public))
  require freed == marked.unmarked_count(),
    after.space.public_granules == before.space.public_granules - freed
  claim after.is_valid() and freed_the_dead(before, after, freed * granule_bytes)
  claim every at: Int {
    if before.ledger.owner(at) is :request(_) { after.space.is_used(at) }
  }

  public_agrees(before)
  count_after_sweep(before.ledger, after.ledger, before.space.public, marked.used_bits())
  sweeping_agrees(before, marked, after.space, after.ledger)
  granules_have_objects(before)
  whole_objects_change(before.ledger, after.ledger, before.memory)
  dead_are_unwanted(before, after)
}

proof fn sweeping_agrees(before: Heap, marked: Space, space: Space, ledger: Ledger) {
  require agree(before.space, before.workspaces, before.ledger),
    before.is_recorded(before.workspaces.size)
  require only_marked(before.space, marked), swept(marked, space), agree_on_public(space, ledger)
  require identical(ledger, before.ledger.keeping_public(space.public))
  claim agree(space, before.workspaces, ledger)
  claim every at: Int {
    if before.ledger.owner(at) is :request(_) { space.is_used(at) }
  }
}

// Nothing that's left points at what has died, or holds it.
proof fn dead_are_unwanted(before: Heap, after: Heap) {
  require before.has_safe_pointers(), before.has_sound_requests(), before.has_public(shared_address)
  require identical(after.memory, before.memory), identical(after.workspaces, before.workspaces)
  require after.idle_workspaces == before.idle_workspaces, after.last_serial == before.last_serial
  require every address: u32 {
    after.ledger.has_object(address)
        == (before.ledger.has_object(address)
          and (before.is_live(address) or not before.has_public(address)))
      and (after.ledger.owner(address) == before.ledger.owner(address)
        or not after.ledger.has_object(address))
  }

  claim after.has_safe_pointers()
    and after.has_sound_requests()
    and after.has_public(shared_address)

  prove every root: u32 {
    if before.is_root(root) { after.has_public(root) }
  }

  prove every from: u32 {
    every to: u32 {
      if before.is_live(from) and points_at(before.memory, from, to) { before.is_live(to) }
    }
  } by {
    target_is_live(before, from, to)
  }
}
