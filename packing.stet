// The two passes that pack a heap. The first moves the objects, and the second mends the pointers.

part of request_heaps

// Moves each movable object to the lowest place that it fits in, after the one before it. Keeping
// them in order means that none has to wait for room, and that packing again moves nothing.
fn Heap.slide_all(edit self) -> Moves {
  held = @held_addresses()
  var moves = Moves.new(), packed_to = 0, next = 0
  while @space.public.first_set(next) is some(start) {
    from = u32(start)
    size = @memory.granules(from)
    next = start + size
    if from == shared_address or held.has(from) or @space.touches_owned_page(from, size) {
      continue
    }

    to = u32(@space.lowest_place(packed_to, from, size))
    packed_to = to + size
    if to == from { continue }
    @memory.move_object(from, size, to)
    @space.move_public(from, size, to)
    moves.add(from, size, to)
  }

  @space.note_moves(next)
  moves
}

// Returns a bit for the address of each object that an open request has read or published.
fn Heap.held_addresses(self) -> Bitmap {
  var held = Bitmap.new(@capacity / granule_bytes)
  for workspace in @workspaces {
    for address in workspace.held.addresses { held.set_range(address, Int(address) + 1) }
  }

  held
}

// Points every public object's slots at where their targets are now. It never looks at a private
// object, since all that one points at is private or held, and so hasn't moved.
fn Heap.redirect_all(edit self, moves: Moves) {
  var next = 0
  while @space.public.first_set(next) is some(start) {
    object = u32(start)
    next = start + @memory.granules(object)
    for slot in 0..@memory.slot_count(object) {
      if @memory.target(object, slot) is some(target) {
        @memory.set_target(object, slot, moves.follow(target))
      }
    }
  }
}
