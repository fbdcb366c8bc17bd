// Why the heap's core stays valid when one area changes, and when a request begins or ends.

part of request_heaps

proof fn area_agrees(heap: Heap, index: Int) {
  require agree(heap.space, heap.workspaces, heap.ledger), 0 <= index < heap.workspaces.size
  claim agree_on_public(heap.space, heap.ledger)
  claim agree_on_area(heap.space, heap.workspaces[index].area, index, heap.ledger)
}

// Whether each workspace but this one is as it was.
spec fn others_are_same(before: [Workspace], after: [Workspace], index: Int) -> Bool {
  after.size == before.size
    and every other, workspace in before { other == index or identical(after[other], workspace) }
}

// Whether a granule's owner is the same, or was no other request and is none now.
spec fn same_unless(index: Int, before: Owner, after: Owner) -> Bool {
  after == before
    or (not (before is :request(was) and was != index)
      and not (after is :request(now) and now != index))
}

// A change within one request's pages only has to agree with the ledger about that request.
proof fn one_area_changes(
  before: Heap,
  space: Space,
  workspaces: [Workspace],
  ledger: Ledger,
  index: Int,
) {
  require 0 <= index < before.workspaces.size, others_are_same(before.workspaces, workspaces, index)

  spec was = before.workspaces[index].area
  spec area = workspaces[index].area

  require agree(before.space, before.workspaces, before.ledger)
  require stayed_within(before.space, was, space, area)
  require agree_on_public(space, ledger), agree_on_area(space, area, index, ledger)
  require is_active(workspaces, index) or every page: Int {
    if area.owns(page) { not is_active(before.workspaces, index) and was.owns(page) }
  }

  require is_active(workspaces, index) or every at: Int { ledger.owner(at) != :request(index) }
  require every at: Int {
    same_unless(index, before.ledger.owner(at), ledger.owner(at))
  }

  claim agree(space, workspaces, ledger)

  prove every other in 0..workspaces.size {
    other == index
      or (agree_on_area(space, workspaces[other].area, other, ledger)
        and are_apart(area, workspaces[other].area))
  } by {
    if other != index { same_count(before.ledger, ledger, :request(other)) }
  }
}

proof fn beginning_keeps_core(before: Heap, after: Heap, index: Int) {
  require before.has_valid_core(),
    0 <= index < after.workspaces.size,
    not is_active(before.workspaces, index)
  require identical(after, Heap {
    ..before,
    workspaces: after.workspaces,
    roster: after.roster,
    last_serial: after.last_serial,
  })

  require after.workspaces.size == max(before.workspaces.size, index + 1),
    index <= before.workspaces.size
  require every other, workspace in before.workspaces {
    other == index or identical(after.workspaces[other], workspace)
  }

  spec fresh = after.workspaces[index]

  require fresh.serial == after.last_serial,
    after.last_serial > before.last_serial,
    fresh.held.addresses.is_empty()
  require if index < before.workspaces.size {
    identical(fresh.area, before.workspaces[index].area)
  } else {
    fresh.area.is_empty()
  }

  require after.roster.size() == after.workspaces.size
  require every other: Int {
    after.roster.has(other) == (before.roster.has(other) or other == index)
  }

  claim after.has_valid_core() and every at: Int { after.ledger.owner(at) != :request(index) }

  prove after.has_safe_pointers()
}

proof fn ending_keeps_core(before: Heap, after: Heap, index: Int) {
  require before.has_valid_core(), is_active(before.workspaces, index)
  require others_are_same(before.workspaces, after.workspaces, index)

  spec was = before.workspaces[index].area
  spec ended = after.workspaces[index]

  require identical(after, Heap {
    ..before,
    space: after.space,
    workspaces: after.workspaces,
    roster: after.roster,
    may_have_dead: after.may_have_dead,
    ledger: after.ledger,
  })

  require ended.serial == 0, ended.held.addresses.is_empty(), ended.area.is_empty()
  require not ended.is_keeper
  require after.roster.size() == before.roster.size()
  require every other: Int {
    after.roster.has(other) == (before.roster.has(other) and other != index)
  }

  require identical(after.ledger, before.ledger.without(:request(index)))
  require after.space.is_valid(), stayed_within(before.space, was, after.space, ended.area)
  require identical(after.space.public, before.space.public),
    after.space.public_granules == before.space.public_granules

  claim after.has_valid_core()

  no_count(after.ledger, :request(index))
  same_count(before.ledger, after.ledger, :everyone)
  one_area_changes(before, after.space, after.workspaces, after.ledger, index)

  whole_objects_change(before.ledger, after.ledger, before.memory)
  prove after.has_safe_pointers()
  prove after.has_valid_requests()
}

spec fn only_areas_changed(before: Heap, after: Heap) -> Bool {
  identical(after, Heap { ..before, space: after.space, workspaces: after.workspaces })
    and same_requests(before, after)
    and same_keepers(before, after)
}

proof fn empty_has_valid_core(heap: Heap) {
  require heap.space.is_valid(), heap.space.public.is_clear(), heap.space.public_granules == 0
  require every page: Int { not heap.space.is_owned(page) }
  require heap.ledger.size() == heap.space.granule_count(),
    every at: Int { heap.ledger.owner(at) is :nobody }
  require heap.workspaces.is_empty(), heap.roster.size() == 0, heap.scratch.is_clear()
  claim heap.has_valid_core()
}

// Leaving out the workspaces that aren't on the roster misses no object.
proof fn idle_have_nothing(heap: Heap) {
  require agree(heap.space, heap.workspaces, heap.ledger)
  claim every index, workspace in heap.workspaces {
    workspace.serial != 0
      or (workspace.area.is_recorded() and heap.ledger.count(:request(index)) == 0)
  } by {
    if workspace.serial == 0 { no_count(heap.ledger, :request(index)) }
  }
}

proof fn counts_agree(heap: Heap) {
  require heap.has_valid_core()
  claim heap.ledger.count(:everyone) == heap.space.public_granules
  claim every index in heap.roster.taken() {
    index < heap.workspaces.size
      and heap.workspaces[index].area.private_count() == heap.ledger.count(:request(index))
  }

  claim heap.roster.taken().sum(index => heap.ledger.count(:request(index)))
    == range_list(0, heap.workspaces.size).sum(index => heap.ledger.count(:request(index)))

  // The idle workspaces add nothing to the sum.
  idle_have_nothing(heap)
  sum_of_taken(heap.roster, index => heap.ledger.count(:request(index)))
}

proof fn public_agrees(heap: Heap) {
  require agree(heap.space, heap.workspaces, heap.ledger)
  claim agree_on_public(heap.space, heap.ledger)
}

// An area may change how it keeps its objects, as long as it has the same ones.
proof fn same_objects_agree(before: Heap, after: Heap, index: Int) {
  require 0 <= index < before.workspaces.size,
    others_are_same(before.workspaces, after.workspaces, index)

  spec was = before.workspaces[index]
  spec now = after.workspaces[index]

  require agree(before.space, before.workspaces, before.ledger), now.serial == was.serial
  require after.space.is_valid(), after.space.holds(now.area), now.area.has_pages_of(was.area)
  require grew(before.space, was.area, after.space, now.area, 0, 0)

  claim agree(after.space, after.workspaces, before.ledger)

  one_area_changes(before, after.space, after.workspaces, before.ledger, index)
}
