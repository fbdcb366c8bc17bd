// A record of which object each granule is in, and whose that is. It's only for proofs, and is
// never compiled. The heap is proved to keep its bitmaps, areas and headers in step with it.

import ./bitmap { Bitmap, count_both }
import ./memory { Memory, object_is_kept, only_changed }

// A request is named by the index of its workspace.
pub spec type Owner = nobody | everyone | request(Int)

// A granule of the object at this address.
spec data Entry { owner: Owner, address: u32 }

pub spec type Ledger { entries: List<Entry> } where entries.size <= 1 << 60

pub spec fn Ledger.size(self) -> Int { @entries.size }

pub spec fn Ledger.owner(self, granule: Int) -> Owner {
  opaque

  claim result is :nobody or 0 <= granule < @size()

  @entries.get(granule)?.owner else Owner.nobody
}

pub spec fn Ledger.address(self, granule: Int) -> u32 {
  opaque
  @entries.get(granule)?.address else 0
}

pub spec fn Ledger.has_object(self, address: u32) -> Bool {
  @owner(address) is not :nobody and @address(address) == address
}

// Counts the granules that have this owner.
pub spec fn Ledger.count(self, owner: Owner) -> Int {
  opaque
  @count_before(owner, @size())
}

spec fn Ledger.count_before(self, owner: Owner, end: Int) -> Int {
  decreases end

  if end <= 0 {
    0
  } else {
    @count_before(owner, end - 1) + Int(@owner(end - 1) == owner)
  }
}

pub spec fn Ledger.empty(size: Size) -> Ledger {
  opaque

  claim result.size() == size and every at: Int { result.owner(at) is :nobody }

  Ledger { entries: range_list(0, size).map(_ => Entry { owner: :nobody, address: 0 }) }
}

// The ledger after an object has been made, or has been given another owner.
pub spec fn Ledger.with_object(self, address: u32, size: Int, owner: Owner) -> Ledger {
  opaque

  claim result.size() == @size()
  claim every at: Int {
    if address <= at < min(address + size, @size()) {
      result.owner(at) == owner and result.address(at) == address
    } else {
      result.owner(at) == @owner(at) and result.address(at) == @address(at)
    }
  }

  Ledger {
    entries: range_list(0, @size()).map(at => if address <= at < address + size {
      Entry { owner, address }
    } else {
      @entries[at]
    }),
  }
}

// The ledger after all that an owner has is freed.
pub spec fn Ledger.without(self, owner: Owner) -> Ledger {
  opaque

  claim result.size() == @size()
  claim every at: Int {
    result.address(at) == @address(at)
      and result.owner(at) == if @owner(at) == owner { Owner.nobody } else { @owner(at) }
  }

  Ledger {
    entries: @entries.map(entry => if entry.owner == owner {
      Entry { ..entry, owner: :nobody }
    } else {
      entry
    }),
  }
}

// The ledger after the public granules are freed, other than these.
pub spec fn Ledger.keeping_public(self, kept: Bitmap) -> Ledger {
  opaque

  claim result.size() == @size()
  claim every at: Int {
    result.address(at) == @address(at)
      and result.owner(at)
        == if @owner(at) is :everyone and not kept.is_set(at) { Owner.nobody } else { @owner(at) }
  }

  Ledger {
    entries: range_list(0, @size()).map(at => {
      entry = @entries[at]
      if entry.owner is :everyone and not kept.is_set(at) {
        Entry { ..entry, owner: :nobody }
      } else {
        entry
      }
    }),
  }
}

// Whether the granules in use are just those of the objects, at the sizes that their headers give.
// A granule has only one entry, so no two objects overlap.
pub spec fn Ledger.describes(self, memory: Memory) -> Bool {
  opaque
  (every address: u32 {
    if @has_object(address) { @has_all_of(address, memory.object(address).size()) }
  })
    and every at: Int {
      if @owner(at) is not :nobody {
        @has_object(@address(at))
          and @address(at) <= at < @address(at) + memory.object(@address(at)).size()
      }
    }
}

pub spec fn Ledger.has_all_of(self, address: u32, size: Int) -> Bool {
  address + size <= @size() and every at in Int(address)..address + size {
    @address(at) == address and @owner(at) == @owner(address)
  }
}

pub spec fn Ledger.has_only(self, owner: Owner, start: Int, size: Int) -> Bool {
  0 <= start and start + size <= @size() and every at in start..start + size { @owner(at) == owner }
}

pub proof fn object_has_granules(ledger: Ledger, memory: Memory, address: u32) {
  require ledger.describes(memory), ledger.has_object(address)
  claim ledger.has_all_of(address, memory.object(address).size())
}

// A write inside one object, which keeps its size, leaves all the others as they were.
pub proof fn writing_keeps_others(ledger: Ledger, before: Memory, after: Memory, address: u32) {
  spec size = before.object(address).size()

  require ledger.describes(before), ledger.has_object(address)
  require only_changed(before, after, address, size), after.object(address).size() == size

  claim ledger.describes(after)
  claim every other: u32 {
    if ledger.has_object(other) and other != address { after.object(other) == before.object(other) }
  }

  prove every other: u32 {
    if ledger.has_object(other) and other != address { after.object(other) == before.object(other) }
  } by {
    object_is_kept(before, after, address, size, other)
  }
}

// So does making an object in granules that were free.
pub proof fn making_keeps_others(
  ledger: Ledger,
  before: Memory,
  after: Memory,
  address: u32,
  owner: Owner,
) {
  spec size = after.object(address).size()
  spec next = ledger.with_object(address, size, owner)

  require ledger.describes(before), ledger.has_only(:nobody, address, size), owner is not :nobody
  require only_changed(before, after, address, size)

  claim next.describes(after)
  claim every other: u32 {
    next.has_object(other) == (ledger.has_object(other) or other == address)
  }

  claim every other: u32 {
    if ledger.has_object(other) {
      after.object(other) == before.object(other) and next.owner(other) == ledger.owner(other)
    }
  }

  prove every other: u32 {
    if ledger.has_object(other) { after.object(other) == before.object(other) }
  } by {
    object_has_granules(ledger, before, other)
    prove other + before.object(other).size() <= address or address + size <= other
  }
}

// Objects stay whole if they're freed or change their owner whole.
pub proof fn whole_objects_change(before: Ledger, after: Ledger, memory: Memory) {
  require before.describes(memory), after.size() == before.size()
  require every at: Int {
    after.address(at) == before.address(at)
      and after.owner(at)
        == if before.owner(at) is :nobody { Owner.nobody } else { after.owner(before.address(at)) }
  }

  claim after.describes(memory)
}

// Counts stay as they were for an owner that keeps just the granules that it had.
pub proof fn same_count(before: Ledger, after: Ledger, owner: Owner) {
  require after.size() == before.size(),
    every at: Int { (after.owner(at) == owner) == (before.owner(at) == owner) }
  claim after.count(owner) == before.count(owner)
}

pub proof fn no_count(ledger: Ledger, owner: Owner) {
  require every at: Int { ledger.owner(at) != owner }
  claim ledger.count(owner) == 0
}

pub proof fn count_moves(ledger: Ledger, address: u32, size: Int, from: Owner, to: Owner) {
  spec next = ledger.with_object(address, size, to)

  require ledger.has_only(from, address, size), size >= 0, from != to

  claim next.count(from) == ledger.count(from) - size and next.count(to) == ledger.count(to) + size

  prove every end in 0..ledger.size() + 1 {
    moved = max(min(end - address, size), 0)
    next.count_before(from, end) == ledger.count_before(from, end) - moved
      and next.count_before(to, end) == ledger.count_before(to, end) + moved
  }
}

// A sweep frees the granules that are set in both bitmaps.
pub proof fn count_after_sweep(before: Ledger, after: Ledger, public: Bitmap, unmarked: Bitmap) {
  require after.size() == before.size()
  require every at: Int {
    (before.owner(at) is :everyone) == public.is_set(at)
      and (after.owner(at) is :everyone) == (public.is_set(at) and not unmarked.is_set(at))
  }

  claim after.count(:everyone)
    == before.count(:everyone) - count_both(public.words, unmarked.words, before.size())
}
