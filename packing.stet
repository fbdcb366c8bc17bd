// The two passes that pack a heap. The first moves the objects, and the second mends the pointers.

part of request_heaps

// Packs a heap that has no dead objects, and returns where the others went.
fn Heap.pack_living(edit self) -> Moves {
  spec was_ready = (old self).is_valid() and not old @may_have_dead
  claim only_objects_changed(Heap { ..old self, packs: @packs }, self) and @packs == old @packs + 1
  claim if was_ready {
    @is_valid() and @is_packed() and (@knows_keepers() or not (old self).knows_keepers())
  }

  claim if was_ready { keeps_handles(old self, self) and keeps_seen(old self, self) }
  claim if was_ready {
    carries_all(old self, self, result)
      and is_one_to_one(old @ledger, @ledger, result)
      and @ledger.size() == old @ledger.size()
      and result.granules == moved_granules(old @ledger, result, @ledger.size())
  }

  @packs += 1
  spec counted = self
  moves = @slide_all()
  spec slid = self
  @redirect_all(moves)
  proof if was_ready {
    passes_rename(counted, slid, self, moves)
    renaming_keeps_valid(counted, self, moves)
    renaming_kills_nothing(counted, self, moves)
  }

  moves
}

// Moves each public object to the lowest place that it fits in, after the one before it, unless
// it's a root or touches an owned page. Keeping them in order means that none has to wait for room,
// and that packing again moves nothing.
// forecast.stet predicts the gaps that this leaves, so the two have to change together.
fn Heap.slide_all(edit self) -> Moves {
  spec was_ready = (old self).is_valid_but_for_deaths()
  claim identical(self, Heap { ..old self, memory: @memory, space: @space, ledger: @ledger })
  claim if was_ready { has_slid(old self, self, result) }

  roots = @root_bits()
  var moves = Moves.new(), packed_to = 0, next = 0
  while @space.public.first_set(next) is some(start) {
    // The objects before `next` are where they'll stay, and the movable ones end by `packed_to`.
    invariant if was_ready { is_sliding(old self, self, moves, packed_to, next) }

    from = u32(start)
    size = @memory.granules(from)
    proof if was_ready { sliding_finds(old self, self, moves, packed_to, next, from) }
    next = start + size
    if roots.has(from) or @space.touches_owned_page(from, size) {
      proof if was_ready {
        object_stays(old self, self, moves, packed_to, from, packed_to)
      }

      continue
    }

    to = u32(@space.lowest_place(packed_to, from, size))
    spec heap_before = self
    spec moves_before = moves
    if to != from {
      @move_object(from, size, to)
      moves.add(from, size, to)
    }

    proof if was_ready {
      if to == from {
        object_stays(old self, self, moves, packed_to, from, to + size)
      } else {
        object_slides(old self, heap_before, moves_before, self, moves, packed_to, from, to)
      }
    }

    packed_to = to + size
  }

  spec slid = self
  @space.note_moves(next)
  proof if was_ready { sliding_ends(old self, slid, self, moves, packed_to, next) }
  moves
}

// Whether packing would leave a request a gap of this size, other than inside its own pages.
fn Heap.would_fit_after_pack(edit self, request: Request, size: Size) -> Bool {
  proved require @is_open(request)
  claim identical(self, Heap { ..old self, space: @space, forecast: @forecast })
  claim tried(old self, self, request.index, none)

  vacancy = @space.vacancy()
  proof if (old self).is_valid() { measuring_keeps_valid(old self, self, request.index) }
  area = @workspaces[request.index].area
  if not may_make_room(vacancy, area, size) { return false }

  var roots = List<u32>()
  @visit_roots(addresses => roots.extend(addresses))
  @forecast.finds_room(@space, @memory, vacancy, roots, area, size)
}

// The roots are the shared object, and all that the open requests have read or published. They have
// to stay, whatever page they're in, since a request may have a Ref to them. There may be repeats.
inline fn Heap.visit_roots(self, visit: fn([u32])) {
  visit([shared_address])
  for index in @roster.taken() { visit(@workspaces[index].held.addresses) }
}

// Returns a bit for the address of each root.
fn Heap.root_bits(self) -> Bitmap {
  claim if @has_valid_requests() {
    every address: u32 { result.is_set(address) == @is_root(address) }
  }

  var bits = Bitmap.new(@capacity / granule_bytes)
  @visit_roots(addresses => bits.set_each(addresses))
  bits
}

inline fn Heap.move_object(edit self, from: u32, size: Size, to: u32) {
  claim moved_object(old self, self, from, size, to)

  @memory.move_object(from, size, to)
  @space.move_public(from, size, to)
  @ledger = proof_only(@ledger.with_object(from, size, :nobody).with_object(to, size, :everyone))
}

// Points every public object's slots at where their targets are now. It never looks at a private
// object, since all that one points at is private or held, and so hasn't moved.
fn Heap.redirect_all(edit self, moves: Moves) {
  spec was_ready = (old self).is_laid_out() and moves.is_in_order()
  claim identical(self, Heap { ..old self, memory: @memory })
  claim if was_ready { redirected(old self, @memory, moves, @ledger.size()) }

  var next = 0
  while @space.public.first_set(next) is some(start) {
    // The public objects before `next` have been redirected, and no others have.
    invariant if was_ready {
      redirected(old self, @memory, moves, next) and (old self).is_boundary(next)
    }

    object = u32(start)
    spec before = @memory
    proof if was_ready { redirecting_finds(old self, before, moves, next, object) }
    next = start + @memory.granules(object)
    redirect(edit @memory, object, moves)
    proof if was_ready {
      redirecting_goes_on(old self, before, @memory, moves, object)
    }
  }
}

// Does that for one object.
inline fn redirect(edit memory: Memory, object: u32, moves: Moves) {
  spec was = (old memory).object(object)
  claim if moves.is_in_order() {
    is_redirected(was, memory.object(object), moves, was.slots.size)
      and only_changed(old memory, memory, object, was.size())
  }

  for slot in 0..memory.slot_count(object) {
    invariant if moves.is_in_order() {
      is_redirected(was, memory.object(object), moves, slot)
        and only_changed(old memory, memory, object, was.size())
    }

    if memory.target(object, slot) is some(target) {
      memory.set_target(object, slot, moves.follow(target))
    }
  }
}
