// Finds room for a new object, and makes it there.

part of request_heaps

// Takes some granules from the gap that a request is filling, if they fit there.
inline fn Heap.bump(edit self, request: Request, size: Size) -> u32? {
  proved require @is_open(request) and size > 0
  claim looked_for_room(old self, self, request.index, result, size)
  claim if result is none { identical(self, old self) }

  found = @workspaces[request.index].area.filling.bump(size)
  proof if (old self).has_valid_core() and found is some(start) {
    bumping_grows(
      @space,
      (old @workspaces)[request.index].area,
      @workspaces[request.index].area,
      start,
      size,
    )
    growing_reserves(old self, self, request.index, start, size)
  }

  found
}

// Makes an object that doesn't fit in the gap that its request is filling. This is the only place
// where the heap collects or packs by itself.
fn Heap.allocate_in_new_gap(edit self, request: Request, slot_count: u32, data_size: u32) -> Ref
    fails Problem {
  proved require @is_open(request)
  claim never fails :request_ended
  claim (fails :too_large) == (granules_for(slot_count, data_size) * granule_bytes > old @capacity)
  claim same_requests(old self, self)
  claim @capacity == old @capacity and @auto_pack == old @auto_pack
  claim @packs == old @packs or (old @auto_pack and @packs == old @packs + 1)
  claim if fails :too_large { @packs == old @packs }
  claim if succeeds {
    result == Ref { serial: request.serial, address: result.address, slot_count, data_size }
      and @memory.object(result.address).is_blank(slot_count, data_size)
  }

  claim if fails :out_of_memory {
    @collections == old @collections + Int(old @may_have_dead) and not @may_have_dead
  }

  claim if (old self).is_valid() {
    if succeeds {
      has_allocated(old self, self, request.index, result.address)
    } else {
      has_allocated(old self, self, request.index, none)
    }
  }

  size = granules_for(slot_count, data_size)
  if size * granule_bytes > @capacity { fail Problem.too_large }
  proof if @is_valid() { allocating_starts(self, request.index) }

  // A collection that's due runs before the search, if it could free anything.
  if @may_have_dead and @is_collection_due() { @free_dead() }
  var made = @make_if_room(request, slot_count, data_size)

  // One that isn't due runs if dead objects may be holding the room.
  if made is none and @may_have_dead {
    @free_dead()
    made = @make_if_room(request, slot_count, data_size)
  }

  // Packing is the last resort. No dead object is left by now, so it needs no collection.
  if made is none and @auto_pack and @would_fit_after_pack(request, size) {
    spec unpacked = self
    moves = @pack_living()
    proof if (old self).is_valid() {
      packing_keeps_living(old self, unpacked, self, request.index, moves)
    }

    made = @make_if_room(request, slot_count, data_size)
  }

  object = made else fail Problem.out_of_memory

  // A due collection that had nothing to free has waited, so that a refusal wouldn't run it.
  if @is_collection_due() { @free_dead() }
  object
}

// Makes an object in any gap that its request may have. This never collects or packs.
fn Heap.make_if_room(edit self, request: Request, slot_count: u32, data_size: u32) -> Ref? {
  proved require @is_open(request)
  claim same_requests(old self, self) and same_packs_and_options(old self, self)
  claim same_may_have_dead(old self, self) and tried(old self, self, request.index, result?.address)
  claim if result is some(object) {
    object == Ref { serial: request.serial, address: object.address, slot_count, data_size }
      and @memory.object(object.address).is_blank(slot_count, data_size)
  } else {
    identical(@memory, old @memory)
  }

  address = @find_gap(request, granules_for(slot_count, data_size)) else return none
  if @space.prefetch_next_page() is some(page) {
    @memory.prefetch(page * page_granules, page_granules)
  }

  object = @make_object(request, address, slot_count, data_size)
  proof trying_goes_on(old self, self, request.index, address)
  object
}

// This is `collect`, with the claims that an allocation needs of it.
inline fn Heap.free_dead(edit self) {
  claim identical(@memory, old @memory) and same_requests(old self, self)
  claim @collections == old @collections + 1 and not @may_have_dead
  claim same_packs_and_options(old self, self) and keeps_allocating(old self, self)

  bytes = @collect()
  proof collecting_goes_on(old self, self, bytes)
}

inline fn Heap.find_gap(edit self, request: Request, size: Size) -> u32? {
  proved require @is_open(request) and size > 0
  claim looked_for_room(old self, self, request.index, result, size)
  claim if (old self).has_valid_core() { keeps_pages(old self, self) }

  found = @space.allocate(edit @workspaces[request.index].area, size)
  proof if (old self).has_valid_core() {
    if found is some(start) {
      growing_reserves(old self, self, request.index, start, size)
    } else {
      one_area_changes(old self, @space, @workspaces, @ledger, request.index)
    }
  }

  proof searching_kills_nothing(old self, self)
  found
}

inline fn Heap.make_object(
  edit self,
  request: Request,
  address: u32,
  slot_count: u32,
  data_size: u32,
) -> Ref {
  spec size = granules_for(slot_count, data_size)
  claim result == Ref { serial: request.serial, address, slot_count, data_size }
  claim identical(self, Heap { ..old self, memory: @memory, ledger: @ledger })
  claim @memory.object(address).is_blank(slot_count, data_size)
  claim if (old self).has_reserved(request.index, address, size) {
    @has_valid_core()
      and added_object(old self, self, request.index, address)
      and keeps_noticing(old self, self)
  }

  @memory.write_object(address, slot_count, data_size)
  @ledger = proof_only(@ledger.with_object(address, size, :request(request.index)))
  proof if (old self).has_reserved(request.index, address, size) {
    making_keeps_core(old self, self, request.index, address)
    making_kills_nothing(old self, self, request.index, address)
  }

  Ref { serial: request.serial, address, slot_count, data_size }
}

// Waiting until the heap is full would leave requests only the smallest gaps. Waiting for the
// public data to double, and to be an eighth of the heap, spreads the cost of marking and of
// sweeping over the bytes that are published.
fn Heap.is_collection_due(self) -> Bool {
  @space.public_granules >= max(2 * @survivors, @capacity / granule_bytes / 8)
}

// Only publishing makes a collection due. It then calls this, so that no request can move on to
// another gap without going through `allocate_in_new_gap`, which runs the collection.
fn Heap.stop_fillings(edit self) {
  claim only_areas_changed(old self, self)
  claim if (old self).has_valid_core() { @has_valid_core() }

  for index in @roster.taken() {
    spec before = self
    @workspaces[index].area.filling.stop_after_current()
    proof if (old self).has_valid_core() { same_objects_agree(before, self, index) }
  }
}
