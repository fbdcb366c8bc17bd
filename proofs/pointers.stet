// Why loading, storing, publishing and writing data keep every pointer safe.

part of request_heaps

// Whether the only change to the workspaces is to what this one holds.
spec fn only_held_changed(before: Heap, after: Heap, index: Int) -> Bool {
  0 <= index < before.workspaces.size
    and others_are_same(before.workspaces, after.workspaces, index)
    and after.workspaces[index].serial == before.workspaces[index].serial
    and identical(after.workspaces[index].area, before.workspaces[index].area)
}

proof fn loading_keeps_core(before: Heap, after: Heap, index: Int, object: u32, found: u32) {
  require before.has_valid_core(),
    is_active(before.workspaces, index),
    only_held_changed(before, after, index)
  require identical(after, Heap { ..before, workspaces: after.workspaces, scratch: after.scratch })
  require after.scratch.is_clear(),
    before.may_see(index, object),
    points_at(before.memory, object, found)
  require every address: u32 {
    after.is_held(index, address)
      == (before.is_held(index, address) or (before.has_public(object) and address == found))
  }

  claim after.has_valid_core() and after.may_see(index, found)

  prove after.has_safe_pointers()
  prove after.has_valid_requests()
}

proof fn storing_keeps_core(
  before: Heap,
  after: Heap,
  index: Int,
  object: u32,
  slot: Int,
  value: u32?,
) {
  spec was = before.memory.object(object)

  require before.has_valid_core(), before.may_see(index, object), 0 <= slot < was.slots.size
  require identical(after, Heap { ..before, memory: after.memory })
  require after.memory.object(object).slots == was.slots.with_item_at(slot, value)
  require after.memory.object(object).data == was.data,
    only_changed(before.memory, after.memory, object, was.size())
  require if value is some(target) {
    before.may_see(index, target) and (before.has_public(target) or not before.has_public(object))
  } else {
    true
  }

  claim after.has_valid_core() and stored(object, slot, value, before, after)

  writing_keeps_others(before.ledger, before.memory, after.memory, object)

  prove after.has_safe_pointers()
}

proof fn public_reaches_public(heap: Heap, from: u32) {
  require heap.has_safe_pointers(), heap.has_public(from)
  claim every to: u32 {
    if reaches(heap.memory, from, to) { heap.has_public(to) }
  }

  stays_inside(heap.memory, from, address => heap.has_public(address))
}

spec fn Heap.can_publish(self, index: Int, address: u32) -> Bool {
  agree(@space, @workspaces, @ledger)
    and @ledger.describes(@memory)
    and @has_private(index, address)
}

// Whether publishing has changed no other field, and no other request.
spec fn only_publishing(before: Heap, after: Heap, index: Int) -> Bool {
  identical(after, Heap {
    ..before,
    space: after.space,
    workspaces: after.workspaces,
    ledger: after.ledger,
  })
    and after.ledger.size() == before.ledger.size()
    and is_active(before.workspaces, index)
    and others_are_same(before.workspaces, after.workspaces, index)
    and after.workspaces[index].serial == before.workspaces[index].serial
    and after.is_keeper(index) == before.is_keeper(index)
}

// Whether one object has joined the end of what a request holds, and has become public.
spec fn made_public(before: Heap, after: Heap, index: Int, made: u32) -> Bool {
  only_publishing(before, after, index)
    and after.workspaces[index].held.addresses == before.workspaces[index].held.addresses + [made]
    and (not before.can_publish(index, made) or changed_owner(before, after, made))
}

spec fn changed_owner(before: Heap, after: Heap, made: u32) -> Bool {
  agree(after.space, after.workspaces, after.ledger)
    and after.ledger.describes(after.memory)
    and after.has_public(made)
    and every address: u32 {
      after.ledger.has_object(address) == before.ledger.has_object(address)
        and (address == made
          or not before.ledger.has_object(address)
          or after.ledger.owner(address) == before.ledger.owner(address))
    }
}

proof fn making_public_agrees(before: Heap, after: Heap, index: Int, address: u32) {
  require before.can_publish(index, address), only_publishing(before, after, index)

  spec size = before.memory.object(address).size()
  spec was = before.workspaces[index].area
  spec area = after.workspaces[index].area

  require identical(after.ledger, before.ledger.with_object(address, size, :everyone))
  require published(before.space, was, after.space, area, address, size)
  require area.private_count() == was.private_count() - size
  require after.space.public_granules == before.space.public_granules + size
  require every at: Int {
    after.space.public.is_set(at)
      == (before.space.public.is_set(at) or address <= at < address + size)
  }

  claim changed_owner(before, after, address)

  object_has_granules(before.ledger, before.memory, address)
  count_moves(before.ledger, address, size, :request(index), :everyone)
  one_area_changes(before, after.space, after.workspaces, after.ledger, index)
  prove every at: Int {
    if before.ledger.owner(at) is not :nobody {
      after.ledger.owner(at) == after.ledger.owner(before.ledger.address(at))
    }
  }

  whole_objects_change(before.ledger, after.ledger, before.memory)
}

// Whether an object's first slots point only at public objects.
spec fn Heap.has_public_targets(self, object: u32, count: Int) -> Bool {
  every slot, target in @memory.object(object).slots {
    if slot < count and target is some(to) { @has_public(to) }
  }
}

// Whether only objects that `root` reaches have become public, each is in the queue, and those
// before `next` point only at public ones.
spec fn is_publishing(before: Heap, after: Heap, index: Int, root: u32, next: Int) -> Bool {
  opaque
  if not only_publishing(before, after, index) { return false }
  first = before.workspaces[index].held.addresses.size
  held = after.workspaces[index].held.addresses
  agree(after.space, after.workspaces, after.ledger)
    and after.ledger.describes(after.memory)
    and first <= next <= held.size
    and before.workspaces[index].held.addresses.is_prefix_of(held)
    and (every address: u32 {
      after.ledger.has_object(address) == before.ledger.has_object(address)
        and if before.ledger.has_object(address)
            and after.ledger.owner(address) != before.ledger.owner(address) {
              any n in first..held.size { held[n] == address }
            } else {
              true
            }
    })
    and (every n in first..held.size {
      before.has_private(index, held[n])
        and after.has_public(held[n])
        and reaches(before.memory, root, held[n])
    })
    and every n in first..next {
      every to: u32 {
        if points_at(before.memory, held[n], to) { after.has_public(to) }
      }
    }
}

proof fn publishing_goes_on(
  first: Heap,
  before: Heap,
  after: Heap,
  index: Int,
  root: u32,
  made: u32,
  next: Int,
) {
  require is_publishing(first, before, index, root, next), before.can_publish(index, made)
  require made_public(before, after, index, made), reaches(first.memory, root, made)
  claim is_publishing(first, after, index, root, next)
}

// What a queued object points at is reached too, and is either public or the request's own.
proof fn target_is_reached(before: Heap, after: Heap, index: Int, root: u32, next: Int, slot: Int) {
  require before.has_valid_core(),
    is_publishing(before, after, index, root, next),
    0 <= index < after.workspaces.size
  require 0 <= next < after.workspaces[index].held.addresses.size

  spec object = after.workspaces[index].held.addresses[next]

  require 0 <= slot < before.memory.object(object).slots.size

  claim if before.memory.object(object).slots[slot] is some(target) {
    reaches(before.memory, root, target)
      and if after.space.public.is_set(target) {
        after.has_public(target)
      } else {
        after.can_publish(index, target)
      }
  }

  if before.memory.object(object).slots[slot] is some(target) {
    reaches_further(before.memory, root, object, target)
  }
}

proof fn publishing_ends(before: Heap, after: Heap, index: Int, root: u32, next: Int) {
  require before.has_valid_core(),
    is_publishing(before, after, index, root, next),
    after.has_public(root)
  require 0 <= index < after.workspaces.size,
    after.workspaces[index].held.addresses.get(next) is none
  claim after.has_valid_core() and published_from(index, root, before, after)
  claim after.ledger.size() == before.ledger.size() and same_may_have_dead(before, after)

  became_public(before, after, index, root)
}

proof fn became_public(before: Heap, after: Heap, index: Int, root: u32) {
  require before.has_safe_pointers(),
    before.has_valid_requests(),
    only_publishing(before, after, index),
    after.has_public(root)
  require every address: u32 {
    if after.has_public(address) and not before.has_public(address) {
      before.has_private(index, address)
        and reaches(before.memory, root, address)
        and after.is_held(index, address)
        and every to: u32 {
          if points_at(before.memory, address, to) { after.has_public(to) }
        }
    } else {
      after.ledger.has_object(address) == before.ledger.has_object(address)
        and (after.ledger.owner(address) == before.ledger.owner(address)
          or not before.ledger.has_object(address))
        and after.is_held(index, address) == before.is_held(index, address)
    }
  }

  claim after.has_safe_pointers()
    and after.has_valid_requests()
    and published_from(index, root, before, after)

  public_reaches_public(after, root)
}

// Whether the only change is to the bytes that `data` lends for this Ref.
internal spec fn Heap.has_written(
  self,
  after: Heap,
  request: Request,
  object: Ref,
  data: [u8],
) -> Bool {
  @may_use(request, object)
    and identical(after, Heap { ..self, memory: after.memory })
    and @memory.has_written(after.memory, object.address, data)
}

internal proof fn writing_keeps_valid(
  before: Heap,
  after: Heap,
  request: Request,
  object: Ref,
  data: [u8],
) {
  require before.is_valid(),
    before.is_genuine(object),
    before.has_written(after, request, object, data)
  claim after.is_valid() and keeps_handles(before, after)
  claim after.data_of(object) == data and only_data_changed(object, before, after)

  data_written(before.memory, after.memory, object.address, data)
  writing_keeps_others(before.ledger, before.memory, after.memory, object.address)
  nothing_dies(before, after)
  prove after.has_safe_pointers()
}

internal proof fn reached_is_safe(heap: Heap, index: Int, from: u32, to: u32) {
  require heap.is_valid(), heap.may_see(index, from), heap.reaches(from, to)
  claim heap.has_private(index, to) or (heap.has_public(to) and heap.is_live(to))

  prove every address: u32 {
    if heap.may_see(index, address) and heap.has_public(address) { heap.is_live(address) }
  }

  prove every a: u32 {
    every b: u32 {
      if heap.is_live(a) and points_at(heap.memory, a, b) { heap.is_live(b) }
    }
  } by {
    target_is_live(heap, a, b)
  }

  stays_inside(
    heap.memory,
    from,
    address => heap.has_private(index, address)
      or (heap.has_public(address) and heap.is_live(address)),
  )
}
