// Finds room for a new object, and makes it there.

part of request_heaps

inline fn Heap.bump(edit self, request: Request, size: Size) -> u32? {
  proved require @is_open(request) and size > 0
  claim looked_for_room(old self, self, request.index, result, size)
  claim if result is none { identical(self, old self) }

  found = @workspaces[request.index].area.filling.bump(size)
  proof if (old self).is_sound() and found is some(start) {
    bumping_grows(
      @space,
      (old @workspaces)[request.index].area,
      @workspaces[request.index].area,
      start,
      size,
    )
    growing_reserves(old self, self, request.index, start, size)
  }

  found
}

// A refusal leaves no dead object, so the pack that follows one needs no collection.
fn Heap.allocate_or_pack(edit self, request: Request, slot_count: u32, data_size: u32) -> Ref
    fails Problem {
  proved require @is_open(request)
  claim if (old self).is_valid() { at_most_collected(old self, self) }
  claim if (old self).is_valid() { keeps_handles(old self, self) and keeps_seen(old self, self) }
  claim if (old self).is_valid() {
    if succeeds {
      kept_living(result.address, old self, self)
    } else {
      kept_living(none, old self, self)
    }
  }

  @allocate_in_new_gap(request, slot_count, data_size) catch :out_of_memory {
    size = granules_for(slot_count, data_size)
    if not (@auto_pack and @would_fit_after_pack(request, size)) { fail Problem.out_of_memory }
    spec refused = self
    prove if (old self).is_valid() { @is_valid() and at_most_collected(old self, self) }
    moves = @pack_living()
    proof if (old self).is_valid() { retrying_keeps_living(old self, refused, self, moves) }
    prove if (old self).is_valid() { keeps_handles(old self, self) and keeps_seen(old self, self) }
    @allocate_in_new_gap(request, slot_count, data_size)
  }
}

fn Heap.allocate_in_new_gap(edit self, request: Request, slot_count: u32, data_size: u32) -> Ref
    fails Problem {
  proved require @is_open(request)
  claim never fails :request_ended
  claim (fails :too_large) == (granules_for(slot_count, data_size) * granule_bytes > old @capacity)
  claim same_requests(old self, self) and never_packed(old self, self)
  claim if succeeds {
    result == Ref { serial: request.serial, address: result.address, slot_count, data_size }
      and @memory.object(result.address).is_blank(slot_count, data_size)
  }

  claim if fails :out_of_memory {
    @collections == old @collections + Int(old @may_have_dead) and not @may_have_dead
  }

  claim if fails { identical(@memory, old @memory) }
  claim if (old self).is_valid() {
    @is_valid()
      and at_most_collected(old self, self)
      and if succeeds {
        @has_private(request.index, result.address) and only_made(result.address, old self, self)
      } else {
        only_made(none, old self, self) and keeps_pages(old self, self)
      }
  }

  address = @make_room(request, granules_for(slot_count, data_size))
  spec reserved = self
  object = @make_object(request, address, slot_count, data_size)
  proof if (old self).is_valid() {
    same_life(old self, reserved)
    living_stay_alive(reserved, self)
  }

  // One that had nothing to free has waited until now, so that a refusal wouldn't run it.
  if @is_collection_due() { _ = @collect() }
  object
}

inline fn Heap.make_room(edit self, request: Request, size: Size) -> u32 fails Problem {
  proved require @is_open(request) and size > 0
  claim never fails :request_ended
  claim (fails :too_large) == (size * granule_bytes > old @capacity) and @capacity == old @capacity
  claim identical(@memory, old @memory) and same_requests(old self, self)
  claim if (old self).is_valid() {
    @has_public(shared_address)
      and @ledger.size() == old @ledger.size()
      and only_made(none, old self, self)
      and @notices_deaths()
      and at_most_collected(old self, self)
      and keeps_pages(old self, self)
      and if succeeds { @has_reserved(request.index, result, size) } else { @is_sound() }
  }

  claim if fails :out_of_memory {
    @collections == old @collections + Int(old @may_have_dead) and not @may_have_dead
  }

  if size * granule_bytes > @capacity { fail Problem.too_large }
  if not (@may_have_dead and @is_collection_due()) {
    if @find_gap(request, size) is some(start) {
      if @space.prefetch_next_page() is some(page) {
        @memory.prefetch(page * page_granules, page_granules)
      }

      return start
    }
  }

  if not @may_have_dead { fail Problem.out_of_memory }
  proof same_life(old self, self)
  spec searched = self
  _ = @collect()
  proof if (old self).is_valid() { same_pages(searched, self) }
  @find_gap(request, size) else fail Problem.out_of_memory
}

inline fn Heap.find_gap(edit self, request: Request, size: Size) -> u32? {
  proved require @is_open(request) and size > 0
  claim looked_for_room(old self, self, request.index, result, size)
  claim if (old self).is_sound() { keeps_pages(old self, self) }

  found = @space.allocate(edit @workspaces[request.index].area, size)
  proof if (old self).is_sound() {
    if found is some(start) {
      growing_reserves(old self, self, request.index, start, size)
    } else {
      one_area_changes(old self, @space, @workspaces, @ledger, request.index)
    }
  }

  proof searching_kills_nothing(old self, self)
  found
}

inline fn Heap.make_object(
  edit self,
  request: Request,
  address: u32,
  slot_count: u32,
  data_size: u32,
) -> Ref {
  spec size = granules_for(slot_count, data_size)
  claim result == Ref { serial: request.serial, address, slot_count, data_size }
  claim identical(self, Heap { ..old self, memory: @memory, ledger: @ledger })
  claim @memory.object(address).is_blank(slot_count, data_size)
  claim if (old self).has_reserved(request.index, address, size) {
    @is_sound()
      and added_object(old self, self, request.index, address)
      and keeps_noticing(old self, self)
  }

  @memory.write_object(address, slot_count, data_size)
  @ledger = proof_only(@ledger.with_object(address, size, :request(request.index)))
  proof if (old self).has_reserved(request.index, address, size) {
    making_is_sound(old self, self, request.index, address)
    making_kills_nothing(old self, self, request.index, address)
  }

  Ref { serial: request.serial, address, slot_count, data_size }
}

// Waiting until the heap is full would leave requests only the smallest gaps. Waiting for the
// public data to double, and to be an eighth of the heap, spreads the cost of marking and of
// sweeping over the bytes that are published.
fn Heap.is_collection_due(self) -> Bool {
  @space.public_granules >= max(2 * @survivors, @capacity / granule_bytes / 8)
}

fn Heap.stop_fillings(edit self) {
  claim only_areas_changed(old self, self)
  claim if (old self).is_sound() { @is_sound() }

  for index in @roster.taken() {
    spec before = self
    @workspaces[index].area.filling.stop_after_current()
    proof if (old self).is_sound() { same_objects_agree(before, self, index) }
  }
}
