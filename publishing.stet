// Makes private objects public, in place, when one is stored in a public object.

part of request_heaps

// Makes an object public, and all that it reaches. A public object only leads to other public ones,
// so the search stops at each of those.
fn Heap.publish(edit self, request: Request, address: u32) {
  proved require @is_open(request)
  spec could_see = (old self).has_valid_core() and (old self).may_see(request.index, address)
  claim identical(@memory, old @memory) and @is_open(request) and @capacity == old @capacity
  claim if could_see {
    @ledger.size() == old @ledger.size() and same_may_have_dead(old self, self)
  }

  claim if could_see {
    @has_valid_core()
      and published_from(request.index, address, old self, self)
      and @has_public(address)
  }

  proof if could_see { reaches_itself(@memory, address) }

  if @space.is_public(address) {
    proof if could_see { public_reaches_public(self, address) }
    return
  }

  was_due = @is_collection_due()

  // The request has to hold what it publishes, so the end of that list is the queue to scan.
  var next = @workspaces[request.index].held.addresses.size
  @make_public(request, address)

  while @workspaces[request.index].held.addresses.get(next) is some(object) {
    invariant if could_see {
      is_publishing(old self, self, request.index, address, next) and @has_public(address)
    }

    for slot in 0..@memory.slot_count(object) {
      invariant if could_see {
        is_publishing(old self, self, request.index, address, next)
          and @has_public(address)
          and @has_public_targets(object, slot)
      }

      spec before = self
      proof if could_see {
        target_is_reached(old self, self, request.index, address, next, slot)
      }

      if @memory.target(object, slot) is some(target) and not @space.is_public(target) {
        @make_public(request, target)
        proof if could_see {
          publishing_goes_on(old self, before, self, request.index, address, target, next)
        }
      }
    }

    next += 1
  }

  proof if could_see {
    publishing_ends(old self, self, request.index, address, next)
  }

  // The collection itself is left to `allocate_in_new_gap`.
  if @is_collection_due() and not was_due { @stop_fillings() }
}

inline fn Heap.make_public(edit self, request: Request, address: u32) {
  proved require @is_open(request)
  claim made_public(old self, self, request.index, address)

  spec could_publish = @can_publish(request.index, address)

  size = @memory.granules(address)
  @space.make_public(edit @workspaces[request.index].area, address, size)
  @workspaces[request.index].held.add_new(address)
  @ledger = proof_only(@ledger.with_object(address, size, :everyone))
  proof if could_publish { making_public_agrees(old self, self, request.index, address) }
}
