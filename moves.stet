// Remembers where packing has moved objects, so that the pointers to them can be changed. An entry
// for each object could take as much memory as the objects do, so neighbors share one.

const group_granules = 64

// Objects that started in the 64 granules at `from`, and now lie end to end at `to`. Bit n of
// `moved` is set if granule `from + n` was in one of them.
data Group { from: u32, to: u32, moved: u64 }

// Returns where a granule goes, if it's this far into the group and is one of those that moved.
fn Group.place_of(self, offset: Int) -> Int { @to + (@moved & low_bits(offset)).count_ones() }

fn low_bits(count: Int) -> u64 {
  if count >= 64 { u64.max_value() } else { ~(u64.max_value() <<% count) }
}

pub type Moves {
  // These are in order of `from`.
  groups: List<Group> = [],
  // The size of all the objects that have moved.
  pub readonly granules: Int = 0,
}

pub fn Moves.new() -> Moves { Moves {} }

// Notes that an object has moved. It has to have come after all those that are here already.
pub fn Moves.add(edit self, from: u32, size: Size, to: u32) {
  @granules += size
  if edit @groups.last() is some(group) {
    offset = Int(from) - group.from
    if offset < group_granules and group.place_of(offset) == to {
      group.moved |= low_bits(size) <<% offset
      return
    }
  }

  @groups.push(Group { from, to, moved: low_bits(size) })
}

// Returns the address of the object that was at this one, whether or not it has moved.
pub fn Moves.follow(self, address: u32) -> u32 {
  after = @groups.partition_point(group => group.from <= address)
  group = @groups.get(after - 1) else return address
  offset = Int(address) - group.from
  if offset >= group_granules or (group.moved >> offset) & 1 == 0 { return address }
  u32(group.place_of(offset))
}
