// Why no public object dies without the heap's noticing, so that a refusal needn't always collect.

part of request_heaps

// Nothing dies while the public pointers stay, a request holds all that's newly public, and no
// keeper stops holding anything.
proof fn nothing_dies(before: Heap, after: Heap) {
  require before.has_safe_pointers(), before.has_valid_requests(), before.has_public(shared_address)
  require before.notices_deaths()
  require after.may_have_dead or (not before.may_have_dead and only_added(before, after))
  claim after.notices_deaths()

  if not after.may_have_dead {
    paths_are_kept(before, after)
    linked_lead_to_linked(after)
    prove every address: u32 {
      if after.has_public(address) { after.is_live(address) }
    }
  }
}

spec fn only_added(before: Heap, after: Heap) -> Bool {
  keeps_public_pointers(before, after)
    and (every address: u32 {
      if after.has_public(address) { before.has_public(address) or after.is_root(address) }
    })
    and every index: Int {
      every address: u32 {
        if before.is_keeper(index) {
          after.is_keeper(index)
            and (after.is_held(index, address) or not before.is_held(index, address))
        } else {
          before.is_held(index, address)
            or after.is_linked(address)
            or not after.is_held(index, address)
        }
      }
    }
}

// Whether a step that's part of an allocation leaves the heap knowing as much as it did.
spec fn keeps_noticing(before: Heap, after: Heap) -> Bool {
  not before.has_public(shared_address)
    or ((after.notices_deaths() or not before.notices_deaths())
      and (after.knows_keepers() or not before.knows_keepers()))
}

proof fn searching_kills_nothing(before: Heap, after: Heap) {
  require only_areas_changed(before, after)
  claim keeps_noticing(before, after)
}

proof fn making_kills_nothing(before: Heap, after: Heap, index: Int, made: u32) {
  require before.has_safe_pointers(), before.has_valid_requests(), after.has_safe_pointers()
  require identical(after, Heap { ..before, memory: after.memory, ledger: after.ledger })
  require added_object(before, after, index, made)
  claim keeps_noticing(before, after)

  if before.has_public(shared_address) {
    paths_are_kept(before, after)
    paths_are_kept(after, before)
  }
}

proof fn loading_kills_nothing(before: Heap, after: Heap, index: Int, object: u32, found: u32) {
  require before.is_valid(), before.may_see(index, object), points_at(before.memory, object, found)
  require identical(after.memory, before.memory), identical(after.ledger, before.ledger)
  require same_may_have_dead(before, after)
  require every other: Int {
    every address: u32 {
      after.is_held(other, address)
        == (before.is_held(other, address)
          or (other == index and before.has_public(object) and address == found))
    }
  }

  claim after.notices_deaths()

  reaches_itself(before.memory, shared_address)
  if before.is_linked(object) {
    reaches_further(before.memory, shared_address, object, found)
  }

  nothing_dies(before, after)
}

// What's published hangs from the object that it's stored in, which is linked unless a keeper has
// it.
proof fn storing_kills_nothing(
  before: Heap,
  after: Heap,
  index: Int,
  object: u32,
  slot: Int,
  value: u32?,
) {
  require before.is_valid(), before.may_see(index, object)
  require stored(object, slot, value, before, after),
    published_from(index, if before.has_public(object) { value } else { none }, before, after)
  require same_keepers(before, after)
  require if value is some(target) { before.may_see(index, target) } else { true }
  require after.may_have_dead == (before.may_have_dead or before.would_unlink(object, slot, value))
  claim after.notices_deaths()

  if not after.may_have_dead {
    prove keeps_public_pointers(before, after)
    if value is some(target) and before.has_public(object) and not before.is_keeper(index) {
      paths_are_kept(before, after)
      reaches_further(after.memory, shared_address, object, target)
      still_reaches(
        before.memory,
        after.memory,
        target,
        address => before.ledger.has_object(address),
      )
      linked_lead_to_linked(after)
    }
  }

  nothing_dies(before, after)
}

proof fn collecting_leaves_no_dead(before: Heap, after: Heap, bytes: Int) {
  require identical(after.memory, before.memory), same_requests(before, after)
  require freed_the_dead(before, after, bytes), after.knows_keepers()
  claim after.has_no_dead() and after.notices_deaths()
}
