// Why an object only ever takes granules that were free.

part of request_heaps

// Whether the heap's core would be valid if these free granules were an object of this request's.
spec fn Heap.has_reserved(self, index: Int, start: u32, size: Int) -> Bool {
  @ledger.has_only(:nobody, start, size)
    and agree(@space, @workspaces, @ledger.with_object(start, size, :request(index)))
    and @ledger.describes(@memory)
    and @has_safe_pointers()
    and @has_valid_requests()
    and @scratch.is_clear()
}

// Whether a search changed no object, and reserved the granules that it found, if any.
spec fn looked_for_room(before: Heap, after: Heap, index: Int, found: u32?, size: Int) -> Bool {
  only_areas_changed(before, after)
    and keeps_noticing(before, after)
    and (not before.has_valid_core()
      or if found is some(start) {
        after.has_reserved(index, start, size)
      } else {
        after.has_valid_core()
      })
}

spec fn added_object(before: Heap, after: Heap, index: Int, made: u32) -> Bool {
  after.has_private(index, made) and not before.ledger.has_object(made) and every address: u32 {
    if address != made and (before.ledger.has_object(address) or after.ledger.has_object(address)) {
      is_unchanged(address, before, after)
    }
  }
}

// What an area gains was nobody's, since it wasn't public, the area's own or in another's page.
proof fn gain_was_free(before: Heap, space: Space, area: Area, index: Int, start: u32, size: Size) {
  require 0 <= index < before.workspaces.size, agree(before.space, before.workspaces, before.ledger)

  spec was = before.workspaces[index].area

  require space.holds(area), grew(before.space, was, space, area, start, size), size > 0

  claim before.ledger.has_only(:nobody, start, size)

  unfold agree(before.space, before.workspaces, before.ledger)
  prove space.is_private(area, start + size - 1)
}

proof fn growing_reserves(before: Heap, after: Heap, index: Int, start: u32, size: Size) {
  require before.has_valid_core(), is_active(before.workspaces, index), size > 0
  require only_areas_changed(before, after),
    others_are_same(before.workspaces, after.workspaces, index)

  spec area = after.workspaces[index].area

  require after.space.is_valid(), after.space.holds(area)
  require grew(before.space, before.workspaces[index].area, after.space, area, start, size)

  claim after.has_reserved(index, start, size)

  next = before.ledger.with_object(start, size, :request(index))
  gain_was_free(before, after.space, area, index, start, size)
  count_moves(before.ledger, start, size, :nobody, :request(index))
  one_area_changes(before, after.space, after.workspaces, next, index)
}

proof fn making_keeps_core(before: Heap, after: Heap, index: Int, address: u32) {
  spec object = after.memory.object(address)

  require before.has_reserved(index, address, object.size())
  require identical(after, Heap { ..before, memory: after.memory, ledger: after.ledger })
  require identical(
    after.ledger,
    before.ledger.with_object(address, object.size(), :request(index)),
  )
  require only_changed(before.memory, after.memory, address, object.size())
  require every target in object.slots { target is none }

  claim after.has_valid_core() and added_object(before, after, index, address)

  making_keeps_others(before.ledger, before.memory, after.memory, address, :request(index))
  prove after.has_safe_pointers()
}
