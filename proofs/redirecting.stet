// Why the second pass of packing leaves every slot leading to the object that it led to before.

part of request_heaps

// Whether the public objects before `end` have been redirected, and no other object has changed.
spec fn redirected(heap: Heap, memory: Memory, moves: Moves, end: Int) -> Bool {
  opaque
  heap.ledger.describes(memory) and every address: u32 {
    was = heap.memory.object(address)
    if heap.has_public(address) and address < end {
      is_redirected(was, memory.object(address), moves, was.slots.size)
    } else {
      not heap.ledger.has_object(address) or memory.object(address) == was
    }
  }
}

proof fn redirecting_finds(heap: Heap, memory: Memory, moves: Moves, next: Int, found: u32) {
  require heap.is_laid_out(), redirected(heap, memory, moves, next), heap.is_boundary(next)
  require next <= found, heap.space.public.is_set(found), heap.space.public.is_gap(next, found)
  claim redirected(heap, memory, moves, found) and heap.has_public(found)
  claim heap.is_boundary(found + memory.object(found).size())
}

proof fn redirecting_goes_on(heap: Heap, before: Memory, after: Memory, moves: Moves, object: u32) {
  spec was = before.object(object)

  require redirected(heap, before, moves, object), heap.has_public(object)
  require is_redirected(was, after.object(object), moves, was.slots.size),
    only_changed(before, after, object, was.size())

  claim redirected(heap, after, moves, object + was.size())

  object_has_granules(heap.ledger, before, object)
  writing_keeps_others(heap.ledger, before, after, object)
}
