// Why an allocation that packs keeps every living object.

part of request_heaps

// However the second try ends, it changes none of the objects that the pack left.
proof fn retrying_keeps_living(before: Heap, refused: Heap, packed: Heap, moves: Moves) {
  require before.is_valid(), refused.is_valid(), not refused.may_have_dead
  require identical(refused.memory, before.memory), same_requests(before, refused)
  require only_made(none, before, refused), keeps_pages(before, refused)
  require carries_all(refused, packed, moves), is_one_to_one(refused.ledger, packed.ledger, moves)
  require packed.has_no_dead()

  claim every after: Heap {
    every made: u32? {
      if only_made(made, packed, after) { carried_over(moves, made, before, after) }
    }
  }

  // The refusal left just the objects that a collection would have.
  same_life(before, refused)
  prove every address: u32 {
    refused.ledger.has_object(address) == before.is_kept(address)
  }

  prove every address: u32 {
    if refused.is_movable(address) { before.is_movable(address) }
  }

  prove carried_over(moves, none, before, packed)
}
