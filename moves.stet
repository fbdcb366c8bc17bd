// Remembers where packing has moved objects, so that the pointers to them can be changed. An entry
// for each object could take as much memory as the objects do, so neighbors share one.

part proofs/moves

const group_granules = 64

// Objects that started in the 64 granules at `from`, and now lie end to end at `to`. Bit n of
// `moved` is set if granule `from + n` was in one of them.
data Group { from: u32, to: u32, moved: u64 }

// Returns where a granule goes, if it's this far into the group and is one of those that moved.
fn Group.place_of(self, offset: Size) -> Int { @to + (@moved & low_bits(offset)).count_ones() }

fn low_bits(count: Size) -> u64 {
  if count >= 64 { u64.max_value() } else { ~(u64.max_value() <<% count) }
}

pub type Moves {
  // These are in order of `from`.
  groups: List<Group> = [],
  // The size of all the objects that have moved.
  pub readonly granules: Int = 0,
}

pub fn Moves.new() -> Moves {
  claim result.ends_by(0) and result.granules == 0
  claim every address: u32 { result.destination(address) == address }

  Moves {}
}

// Notes that an object has moved. It has to have come after all those that are here already.
pub fn Moves.add(edit self, from: u32, size: Size, to: u32) {
  claim @granules == old @granules + size
  claim if (old self).ends_by(from) and size > 0 { added_move(old self, self, from, size, to) }

  @granules += size
  if edit @groups.last() is some(group) {
    offset = Int(from) - group.from
    if offset < group_granules and group.place_of(offset) == to {
      group.moved |= low_bits(size) <<% offset
      proof if (old self).ends_by(from) and size > 0 {
        joining_keeps(old self, self, from, size, to)
      }

      return
    }
  }

  @groups.push(Group { from, to, moved: low_bits(size) })
  proof if (old self).ends_by(from) and size > 0 { pushing_keeps(old self, self, from, size, to) }
}

// Returns the address of the object that was at this one, whether or not it has moved.
pub fn Moves.follow(self, address: u32) -> u32 {
  claim if @is_in_order() { result == @destination(address) }

  after = @groups.partition_point(group => group.from <= address)
  group = @groups.get(after - 1) else return address
  offset = Int(address) - group.from
  if offset >= group_granules or (group.moved >> offset) & 1 == 0 { return address }
  u32(group.place_of(offset))
}

// The claims above are written in terms of these definitions, which are never compiled.

// Where the object that was at this address is now.
pub spec fn Moves.destination(self, address: u32) -> u32 {
  opaque
  destination_in(@groups, @groups.size, address)
}

// The last group that starts by an address is the one that says where it goes.
spec fn destination_in(groups: [Group], count: Int, address: u32) -> u32 {
  decreases count

  if not 0 < count <= groups.size { return address }
  group = groups[count - 1]
  if group.from <= address {
    group.destination(address)
  } else {
    destination_in(groups, count - 1, address)
  }
}

spec fn Group.destination(self, address: u32) -> u32 {
  offset = address - @from
  if 0 <= offset < 64 and has_bit(@moved, offset) {
    u32.of(@place_of(offset)) else address
  } else {
    address
  }
}

pub spec fn Moves.is_in_order(self) -> Bool {
  every later, group in @groups {
    every n in 0..later { @groups[n].from < group.from }
  }
}

// Whether nothing has moved from this granule or a later one.
pub spec fn Moves.ends_by(self, end: Int) -> Bool {
  @is_in_order() and every group in @groups {
    group.from < end and every n in 0..64 {
      if has_bit(group.moved, n) { group.from + n < end }
    }
  }
}

// Whether this object now has this destination, and no address outside it has a new one.
pub spec fn added_move(before: Moves, after: Moves, from: u32, size: Int, to: u32) -> Bool {
  after.ends_by(from + size) and after.destination(from) == to and every other: u32 {
    from <= other < from + size or after.destination(other) == before.destination(other)
  }
}
