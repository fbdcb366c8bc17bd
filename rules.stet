// The definitions that the heap's claims are written in. None of them is ever compiled. An object
// is named by its address, and a request by the index of its workspace.
//
// - A request *holds* the public objects that it has read or published, until it ends.
// - The *roots* are the shared object, and all that the open requests hold.
// - A public object is *live* if a root reaches it, and otherwise *dead*.
// - It's *linked* if the shared object reaches it, so that it lives without being held.
// - A *keeper* is a request that, at the last collection, held an object that wasn't linked.
//
// So an object can only die when a public pointer is lost, or a keeper ends. Either sets
// `may_have_dead`, and a collection clears it.

part of request_heaps

// What's true between calls. It has three levels, each of which adds to the one before it:
// `has_valid_core`, `is_valid_but_for_deaths` and `is_valid`.

// This holds even before a new heap has its shared object.
spec fn Heap.has_valid_core(self) -> Bool {
  agree(@space, @workspaces, @ledger)
    and @ledger.describes(@memory)
    and @has_safe_pointers()
    and @has_valid_requests()
    and @scratch.is_clear()
}

// This is all that a collection relies on.
spec fn Heap.is_valid_but_for_deaths(self) -> Bool {
  @has_valid_core() and @has_public(shared_address) and @capacity == @ledger.size() * granule_bytes
}

// This is what the public calls rely on, and keep.
internal spec fn Heap.is_valid(self) -> Bool { @is_valid_but_for_deaths() and @notices_deaths() }

// A public object points only at public ones, and a private one only at what its request may see.
// So no pointer leads to another request's private object, or to one that has been freed.
spec fn Heap.has_safe_pointers(self) -> Bool {
  every from: u32 {
    every to: u32 {
      if @ledger.has_object(from) and points_at(@memory, from, to) {
        if @ledger.owner(from) is :request(index) { @may_see(index, to) } else { @has_public(to) }
      }
    }
  }
}

// Until `may_have_dead` is set, no public object has died, and none would if any request but a
// keeper ended.
spec fn Heap.notices_deaths(self) -> Bool {
  opaque
  @may_have_dead
    or (@has_no_dead() and every index in 0..@workspaces.size {
      every address: u32 {
        if @is_held(index, address) { @is_keeper(index) or @is_linked(address) }
      }
    })
}

// No two open requests have the same serial number or workspace, and they hold only public objects.
// The roster has just their workspaces.
spec fn Heap.has_valid_requests(self) -> Bool {
  (every index, workspace in @workspaces {
    workspace.serial <= @last_serial
      and (workspace.serial != 0
        or (workspace.held.addresses.is_empty() and not workspace.is_keeper))
      and (every address in workspace.held.addresses { @has_public(address) })
      and every other in 0..index {
        workspace.serial == 0 or workspace.serial != @workspaces[other].serial
      }
  })
    and @roster.size() == @workspaces.size
    and every index: Int { @roster.has(index) == is_active(@workspaces, index) }
}

// Whether the bitmaps, the areas and their counts say just what the ledger does, and each page
// that's taken belongs to exactly one open request.
spec fn agree(space: Space, workspaces: [Workspace], ledger: Ledger) -> Bool {
  opaque
  agree_on_public(space, ledger)
    and (every index, workspace in workspaces {
      agree_on_area(space, workspace.area, index, ledger)
    })
    and (every at: Int {
      if ledger.owner(at) is :request(index) { is_active(workspaces, index) }
    })
    and (every page: Int {
      if space.is_owned(page) {
        any index in 0..workspaces.size {
          is_active(workspaces, index) and owns(workspaces, index, page)
        }
      }
    })
    and every index, workspace in workspaces {
      every other_index, other in workspaces {
        index == other_index or are_apart(workspace.area, other.area)
      }
    }
}

spec fn agree_on_public(space: Space, ledger: Ledger) -> Bool {
  space.is_valid()
    and ledger.size() == space.granule_count()
    and ledger.count(:everyone) == space.public_granules
    and every at: Int { space.public.is_set(at) == (ledger.owner(at) is :everyone) }
}

// The ledger gives a request just the private granules that its area has, and as many as it counts.
spec fn agree_on_area(space: Space, area: Area, index: Int, ledger: Ledger) -> Bool {
  space.holds(area) and ledger.count(:request(index)) == area.private_count() and every at: Int {
    space.is_private(area, at) == (ledger.owner(at) == :request(index))
  }
}

spec fn is_active(workspaces: [Workspace], index: Int) -> Bool {
  0 <= index < workspaces.size and workspaces[index].serial != 0
}

spec fn owns(workspaces: [Workspace], index: Int, page: Int) -> Bool {
  0 <= index < workspaces.size and workspaces[index].area.owns(page)
}

// Whose an object is, and whether it's alive.

internal spec fn Heap.has_public(self, address: u32) -> Bool {
  @ledger.has_object(address) and @ledger.owner(address) is :everyone
}

internal spec fn Heap.has_private(self, index: Int, address: u32) -> Bool {
  @ledger.has_object(address) and @ledger.owner(address) == :request(index)
}

// Whether an open request has read this object from a public one, or has published it.
spec fn Heap.is_held(self, index: Int, address: u32) -> Bool {
  0 <= index < @workspaces.size and @workspaces[index].held.addresses.has(address)
}

// Whether an object is one of a request's own, or is a public one that the request keeps alive.
internal spec fn Heap.may_see(self, index: Int, address: u32) -> Bool {
  @has_private(index, address)
    or (@has_public(address) and (address == shared_address or @is_held(index, address)))
}

// Whether this is the shared object, or one that an open request has read or published.
spec fn Heap.is_root(self, address: u32) -> Bool {
  address == shared_address or any index in 0..@workspaces.size { @is_held(index, address) }
}

// A public object has died if no root reaches it.
internal spec fn Heap.is_live(self, address: u32) -> Bool {
  opaque
  any root: u32 { @is_root(root) and reaches(@memory, root, address) }
}

// Whether there's an object here that a collection would keep.
internal spec fn Heap.is_kept(self, address: u32) -> Bool {
  @ledger.has_object(address) and (@is_live(address) or not @has_public(address))
}

spec fn Heap.has_no_dead(self) -> Bool {
  every address: u32 {
    if @has_public(address) { @is_live(address) }
  }
}

// Whether the shared object leads to this one, or is this one.
spec fn Heap.is_linked(self, address: u32) -> Bool { reaches(@memory, shared_address, address) }

spec fn Heap.is_keeper(self, index: Int) -> Bool {
  0 <= index < @workspaces.size and @workspaces[index].is_keeper
}

// Whether packing may move an object.
internal spec fn Heap.is_movable(self, address: u32) -> Bool {
  @has_public(address)
    and not @is_root(address)
    and @space.is_unowned(address, @memory.object(address).size())
}

// Which Requests and Refs are good.

// Whether the request is open, and is the one that was given this reference.
pub spec fn Heap.may_use(self, request: Request, object: Ref) -> Bool {
  request.index < @workspaces.size
    and @workspaces[request.index].serial == request.serial
    and object.serial == request.serial
}

spec fn Heap.may_use_slot(self, request: Request, object: Ref, slot: Int) -> Bool {
  @may_use(request, object) and 0 <= slot < object.slot_count
}

// Whether a Ref has the sizes that are in its object's header.
spec fn Heap.matches_header(self, object: Ref) -> Bool {
  object.slot_count == @memory.object(object.address).slots.size
    and object.data_size == @memory.object(object.address).data.size
}

// Whether this heap gave out a Ref, as far as that matters: while its request is open, it's to an
// object that the request may see, and has that object's sizes.
internal spec fn Heap.is_genuine(self, object: Ref) -> Bool {
  0 < object.serial <= @last_serial and every index, workspace in @workspaces {
    if workspace.serial == object.serial {
      @may_see(index, object.address) and @matches_header(object)
    }
  }
}

internal spec fn Heap.has_ended(self, request: Request) -> Bool {
  request.serial <= @last_serial
    and not (request.index < @workspaces.size
      and @workspaces[request.index].serial == request.serial)
}

// Whether every Ref that the heap gave out is still good for as long as its request is open, and
// no request that has ended is open again.
internal spec fn keeps_handles(before: Heap, after: Heap) -> Bool {
  (every object: Ref {
    if before.is_genuine(object) { after.is_genuine(object) }
  })
    and every request: Request {
      if before.has_ended(request) { after.has_ended(request) }
    }
}

// What each call does.

// Whether a heap has no open request, and no object but a blank shared one.
spec fn Heap.has_only_shared_object(self, slots: Int) -> Bool {
  @memory.object(shared_address).is_blank(slots, 0)
    and (every address: u32 { @ledger.has_object(address) == (address == shared_address) })
    and every workspace in @workspaces { workspace.serial == 0 }
}

// Whether a request has a workspace that was idle or is new, and starts with nothing.
spec fn only_began(request: Request, before: Heap, after: Heap) -> Bool {
  not is_active(before.workspaces, request.index)
    and before.workspaces.size <= after.workspaces.size
    and (every at: Int { after.ledger.owner(at) != :request(request.index) })
    and every index, workspace in after.workspaces {
      if index == request.index {
        workspace.held.addresses.is_empty()
      } else {
        index < before.workspaces.size and identical(workspace, before.workspaces[index])
      }
    }
}

// Whether a request is closed, with no change to any object, to what's public or to another
// request.
spec fn only_ended(request: Request, before: Heap, after: Heap) -> Bool {
  not after.is_open(request)
    and identical(after.memory, before.memory)
    and identical(after.space.public, before.space.public)
    and after.last_serial == before.last_serial
    and after.capacity == before.capacity
    and after.ledger.size() == before.ledger.size()
    and after.workspaces.size == before.workspaces.size
    and every index, workspace in before.workspaces {
      index == request.index or identical(after.workspaces[index], workspace)
    }
}

// Whether just a request's private granules were freed, which had this many bytes, and just its
// pages were given back.
spec fn freed_its_own(request: Request, before: Heap, after: Heap, bytes: Int) -> Bool {
  own = Owner.request(request.index)
  bytes == before.ledger.count(own) * granule_bytes
    and (every at: Int {
      if before.ledger.owner(at) == own {
        after.ledger.owner(at) is :nobody and not after.space.is_used(at)
      } else {
        after.ledger.owner(at) == before.ledger.owner(at)
          and after.space.is_used(at) == before.space.is_used(at)
      }
    })
    and (every at: Int { after.ledger.address(at) == before.ledger.address(at) })
    and every page: Int {
      after.space.is_owned(page)
        == (before.space.is_owned(page) and not owns(before.workspaces, request.index, page))
    }
}

// Whether ending a request ran no collection, and set `may_have_dead` just if that was a keeper.
// The next request in its workspace won't be.
spec fn noted_end(request: Request, before: Heap, after: Heap) -> Bool {
  after.collections == before.collections
    and after.may_have_dead == (before.may_have_dead or before.is_keeper(request.index))
    and not after.is_keeper(request.index)
}

// Whether `serve` has only opened a request by the time that it calls its handler.
internal spec fn began_for_handler(request: Request, before: Heap, after: Heap) -> Bool {
  is_active(after.workspaces, request.index)
    and after.workspaces[request.index].serial == request.serial
    and only_began(request, before, after)
    and identical(after.memory, before.memory)
    and identical(after.ledger, before.ledger)
    and same_may_have_dead(before, after)
    and same_packs_and_options(before, after)
}

// Whether `serve` has only ended that request since the handler stopped, if it was still open.
internal spec fn ended_for_handler(request: Request, before: Heap, after: Heap) -> Bool {
  if before.has_ended(request) { return identical(after, before) }
  bytes = before.ledger.count(:request(request.index)) * granule_bytes
  only_ended(request, before, after)
    and freed_its_own(request, before, after, bytes)
    and noted_end(request, before, after)
    and same_packs_and_options(before, after)
}

// Whether every object that's alive is as it was, and there are no new ones but this.
spec fn only_made(made: u32?, before: Heap, after: Heap) -> Bool {
  every address: u32 {
    if after.ledger.has_object(address) and address != made {
      is_unchanged(address, before, after)
    } else {
      not before.ledger.has_object(address)
        or (before.has_public(address) and not before.is_live(address))
    }
  }
}

// Whether that's so, or else the heap was packed, and they're all at their destinations.
spec fn kept_living(made: u32?, before: Heap, after: Heap) -> Bool {
  if after.packs == before.packs {
    only_made(made, before, after)
  } else {
    any moves: Moves { carried_over(moves, made, before, after) }
  }
}

// Whether a load found what the slot has, which the request may see, and holds nothing else anew.
spec fn loaded(
  request: Request,
  object: u32,
  slot: Int,
  found: u32?,
  before: Heap,
  after: Heap,
) -> Bool {
  before.memory.object(object).slots.get(slot) is some(target)
    and found == target
    and (if found is some(address) { after.may_see(request.index, address) } else { true })
    and same_serials(before, after)
    and every index in 0..before.workspaces.size {
      every address: u32 {
        after.is_held(index, address)
          == (before.is_held(index, address)
            or (index == request.index and before.has_public(object) and found == address))
      }
    }
}

// Whether one slot now has this value, and no other slot or byte of any object has changed.
spec fn stored(object: u32, slot: Int, value: u32?, before: Heap, after: Heap) -> Bool {
  was = before.memory.object(object)
  0 <= slot < was.slots.size
    and after.memory.object(object).slots == was.slots.with_item_at(slot, value)
    and after.memory.object(object).data == was.data
    and every other: u32 {
      if before.ledger.has_object(other) and other != object {
        after.memory.object(other) == before.memory.object(other)
      }
    }
}

// Whether exactly the private objects that `root` reaches have become public, in place. They were
// all this request's, and it now holds them.
spec fn published_from(index: Int, root: u32?, before: Heap, after: Heap) -> Bool {
  same_serials(before, after) and every address: u32 {
    is_new = root is some(value)
      and reaches(before.memory, value, address)
      and not before.has_public(address)
    (if is_new {
      before.has_private(index, address) and after.has_public(address)
    } else {
      after.ledger.has_object(address) == before.ledger.has_object(address)
        and (after.ledger.owner(address) == before.ledger.owner(address)
          or not before.ledger.has_object(address))
    })
      and every other in 0..before.workspaces.size {
        after.is_held(other, address)
          == (before.is_held(other, address) or (is_new and other == index))
      }
  }
}

// Whether nothing has changed but one object's data.
internal spec fn only_data_changed(object: Ref, before: Heap, after: Heap) -> Bool {
  identical(after, Heap { ..before, memory: after.memory })
    and after.memory.object(object.address).slots == before.memory.object(object.address).slots
    and every other: u32 {
      if before.ledger.has_object(other) and other != object.address {
        is_unchanged(other, before, after)
      }
    }
}

// Whether just the public objects that had died were freed, and they had this many bytes.
spec fn freed_the_dead(before: Heap, after: Heap, bytes: Int) -> Bool {
  bytes == (before.ledger.count(:everyone) - after.ledger.count(:everyone)) * granule_bytes
    and every at: Int {
      after.ledger.address(at) == before.ledger.address(at)
        and if before.ledger.owner(at) is :everyone
            and not before.is_live(before.ledger.address(at)) {
              after.ledger.owner(at) is :nobody and not after.space.is_used(at)
            } else {
              after.ledger.owner(at) == before.ledger.owner(at)
            }
    }
}

// Whether, outside the requests' pages, no movable object has a free granule just before it, and
// each free run that comes before one is shorter than some movable object.
spec fn Heap.is_packed(self) -> Bool {
  every address: u32 {
    if @is_movable(address) {
      not @space.is_vacant(address - 1) and @has_only_short_runs(address)
    }
  }
}

spec fn Heap.has_only_short_runs(self, end: Int) -> Bool {
  opaque
  every start in 0..end {
    every size in 1..end - start + 1 {
      if @space.has_vacant_run(start, size) {
        any address: u32 {
          @is_movable(address) and @memory.object(address).size() > size
        }
      }
    }
  }
}

spec fn Heap.has_open_request(self) -> Bool {
  any workspace in @workspaces { workspace.serial != 0 }
}

// Whether all that comes after a free granule is free.
spec fn Heap.has_one_free_run(self) -> Bool {
  every at in 1..@ledger.size() {
    if @ledger.owner(at - 1) is :nobody { @ledger.owner(at) is :nobody }
  }
}

// Whether all that a request may have a Ref to is where it was, with the same owner and data.
spec fn keeps_seen(before: Heap, after: Heap) -> Bool {
  every index: Int {
    every address: u32 {
      if before.may_see(index, address) {
        after.may_see(index, address)
          and after.ledger.owner(address) == before.ledger.owner(address)
          and after.memory.object(address).data == before.memory.object(address).data
      }
    }
  }
}

// Counts the granules before `end` whose objects are kept, and have a new address.
spec fn Heap.count_moved(self, moves: Moves, end: Int) -> Int {
  decreases end

  if end <= 0 { return 0 }
  address = @ledger.address(end - 1)
  has_moved = @ledger.owner(end - 1) is not :nobody
    and @is_kept(address)
    and moves.destination(address) != address
  @count_moved(moves, end - 1) + Int(has_moved)
}

// Whether the objects are now just those that a collection would keep, each at a destination of its
// own, and any that was made.
spec fn carried_over(moves: Moves, made: u32?, before: Heap, after: Heap) -> Bool {
  opaque
  (every address: u32 {
    if before.is_kept(address) {
      is_carried(address, moves, before, after) and moves.destination(address) != made
    }
  })
    and (every to: u32 {
      if after.ledger.has_object(to) and to != made {
        any from: u32 { before.is_kept(from) and moves.destination(from) == to }
      }
    })
    and every first: u32 {
      every second: u32 {
        if before.is_kept(first) and before.is_kept(second) and first != second {
          moves.destination(first) != moves.destination(second)
        }
      }
    }
}

// Whether an object is at its destination, with the same owner, data and targets. It's only
// somewhere new if it was movable, and then it's in no request's page.
spec fn is_carried(address: u32, moves: Moves, before: Heap, after: Heap) -> Bool {
  was = before.memory.object(address)
  to = moves.destination(address)
  after.ledger.has_object(to)
    and after.ledger.owner(to) == before.ledger.owner(address)
    and is_redirected(was, after.memory.object(to), moves, was.slots.size)
    and (to == address or (before.is_movable(address) and before.space.is_unowned(to, was.size())))
}

// Whether an object has the same data, and its first few slots lead to where their targets went.
spec fn is_redirected(was: Object, object: Object, moves: Moves, count: Int) -> Bool {
  object.data == was.data
    and object.slots.size == was.slots.size
    and every slot, target in was.slots {
      if slot < count and target is some(address) {
        object.slots[slot] == moves.destination(address)
      } else {
        object.slots[slot] == target
      }
    }
}

// Whether the keepers are just the requests that hold an object that isn't linked.
spec fn Heap.knows_keepers(self) -> Bool {
  opaque
  every index in 0..@workspaces.size {
    @is_keeper(index) == any address: u32 { @is_held(index, address) and not @is_linked(address) }
  }
}

// Whether a store in this slot would empty a public object's pointer, or replace it with another.
spec fn Heap.would_unlink(self, object: u32, slot: Int, value: u32?) -> Bool {
  @has_public(object)
    and @memory.object(object).slots.get(slot) is some(was)
    and was is not none
    and was != value
}

// What a call leaves alone.

// Whether there has been no collection, and there are the same keepers.
spec fn same_keepers(before: Heap, after: Heap) -> Bool {
  after.collections == before.collections
    and every index: Int { after.is_keeper(index) == before.is_keeper(index) }
}

// Whether `may_have_dead` is as it was too, and so is which requests would set it by ending.
spec fn same_may_have_dead(before: Heap, after: Heap) -> Bool {
  after.may_have_dead == before.may_have_dead and same_keepers(before, after)
}

// Whether that's so, or else a collection has started afresh.
spec fn at_most_collected(before: Heap, after: Heap) -> Bool {
  same_may_have_dead(before, after)
    or (after.collections > before.collections
      and not after.may_have_dead
      and after.knows_keepers())
}

// Whether an object is in both heaps, with the same owner and the same contents.
spec fn is_unchanged(address: u32, before: Heap, after: Heap) -> Bool {
  before.ledger.has_object(address)
    and after.ledger.has_object(address)
    and after.ledger.owner(address) == before.ledger.owner(address)
    and after.memory.object(address) == before.memory.object(address)
}

spec fn same_serials(before: Heap, after: Heap) -> Bool {
  after.last_serial == before.last_serial
    and after.workspaces.size == before.workspaces.size
    and every index, workspace in before.workspaces {
      after.workspaces[index].serial == workspace.serial
    }
}

// Whether the same requests are open, and they hold the same objects.
spec fn same_requests(before: Heap, after: Heap) -> Bool {
  after.last_serial == before.last_serial
    and after.workspaces.size == before.workspaces.size
    and every index, workspace in before.workspaces {
      after.workspaces[index].serial == workspace.serial
        and identical(after.workspaces[index].held, workspace.held)
    }
}

// Whether no pack has been counted, and the heap has the same options.
internal spec fn same_packs_and_options(before: Heap, after: Heap) -> Bool {
  after.packs == before.packs
    and after.capacity == before.capacity
    and after.auto_pack == before.auto_pack
}

// Whether every public object that was alive is still at the same address.
internal spec fn moved_nothing(before: Heap, after: Heap) -> Bool {
  every address: u32 {
    if before.has_public(address) and before.is_live(address) {
      after.has_public(address) and after.end_of(address) == before.end_of(address)
    }
  }
}

// Whether no page has been given back.
spec fn keeps_pages(before: Heap, after: Heap) -> Bool {
  every page: Int {
    if before.space.is_owned(page) { after.space.is_owned(page) }
  }
}

// Whether each request has the same pages, and the same count of private granules.
spec fn same_areas(before: Heap, after: Heap) -> Bool {
  after.workspaces.size == before.workspaces.size and every index, workspace in before.workspaces {
    after.workspaces[index].area.has_pages_of(workspace.area)
      and after.workspaces[index].area.private_count() == workspace.area.private_count()
  }
}

// What proved.stet needs to know of a heap's insides.

internal spec fn Heap.packs_itself(self) -> Bool { @auto_pack }

internal spec fn Heap.has_begun(self, request: Request) -> Bool { request.serial <= @last_serial }

internal spec fn Heap.has_object(self, address: u32) -> Bool { @ledger.has_object(address) }

internal spec fn Heap.data_of(self, object: Ref) -> [u8] { @memory.object(object.address).data }

// Where an object ends, in granules.
internal spec fn Heap.end_of(self, address: u32) -> Int { address + @memory.object(address).size() }

internal spec fn Heap.points_at(self, from: u32, to: u32) -> Bool { points_at(@memory, from, to) }

internal spec fn Heap.reaches(self, from: u32, to: u32) -> Bool { reaches(@memory, from, to) }
