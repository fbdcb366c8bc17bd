// The marking that a shared collection does, to find the public objects that are still alive.

part of request_heaps

const marking_batch = 32

fn Heap.record_all(edit self) {
  claim only_areas_changed(old self, self)
  claim if (old self).has_valid_core() {
    @has_valid_core() and @is_recorded() and same_areas(old self, self)
  }

  for done, index in @roster.taken() {
    invariant if (old self).has_valid_core() {
      agree(@space, @workspaces, @ledger)
        and same_areas(old self, self)
        and every earlier in @roster.taken()[..done] { @workspaces[earlier].area.is_recorded() }
    }

    spec before = self
    proof if (old self).has_valid_core() { area_agrees(self, index) }
    @space.record(edit @workspaces[index].area)
    proof if (old self).has_valid_core() { same_objects_agree(before, self, index) }
  }

  proof if (old self).has_valid_core() { idle_have_nothing(self) }
}

// Once all that the shared object leads to is marked, notes which requests hold anything else, and
// returns what they hold.
fn Heap.note_keepers(edit self) -> List<u32> {
  claim noted_keepers(old self, self, result, @roster.taken())

  var kept = List<u32>()
  for index in @roster.taken() {
    edit workspace = @workspaces[index]
    workspace.is_keeper = workspace.held.addresses.any(held => not @space.is_marked(held))
    if workspace.is_keeper { kept.extend(workspace.held.addresses) }
  }

  kept
}

// Marks these objects and all that they reach. Taking several from the stack at a time lets the
// processor wait for all of them at once, since few of them are in the cache.
fn Heap.mark_all(edit self, take roots: List<u32>) {
  spec was_ready = (old self).can_mark(old roots)
  claim identical(self, Heap { ..old self, space: @space })
  claim if was_ready { marked_from(old self, old roots, @space) }

  proof if was_ready { marking_starts(self, roots) }
  var pending = roots, batch = [u32(0); marking_batch]
  while not pending.is_empty() {
    // Only what the roots reach is newly marked or pending, and the pending lead to all the rest.
    invariant if was_ready { is_marking(old self, old roots, @space, pending, []) }

    count = min(pending.size, marking_batch)
    for n in 0..count {
      batch[n] = pending[pending.size - count + n]
      @memory.prefetch_object(batch[n])
    }

    proof if was_ready {
      batch_is_taken(old self, old roots, @space, pending, batch[..count])
    }

    pending.truncate(pending.size - count)
    for n, object in batch[..count] {
      invariant if was_ready {
        is_marking(old self, old roots, @space, pending, batch[n..count])
      }

      spec space_before = @space
      spec pending_before = pending
      @mark(object, edit pending)
      proof if was_ready {
        marking_goes_on(
          old self,
          old roots,
          space_before,
          pending_before,
          batch[n..count],
          @space,
          pending,
        )
      }
    }
  }

  proof if was_ready { marking_ends(old self, old roots, @space) }
}

// Marks an object if it isn't yet, and then adds the unmarked ones that it points at to `pending`.
inline fn Heap.mark(edit self, object: u32, edit pending: List<u32>) {
  claim identical(self, Heap { ..old self, space: @space })
  claim marked_one(@memory, object, old @space, old pending, @space, pending)

  if @space.is_marked(object) { return }
  @space.mark(object, @memory.granules(object))
  for slot in 0..@memory.slot_count(object) {
    if @memory.target(object, slot) is some(target) and not @space.is_marked(target) {
      pending.push(target)
    }
  }
}
