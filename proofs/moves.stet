// Why noting one move changes no other.

part of moves

proof fn same_groups(before: [Group], after: [Group], count: Int) {
  require 0 <= count <= min(before.size, after.size), every n in 0..count { after[n] == before[n] }
  decreases count
  claim every address: u32 {
    destination_in(after, count, address) == destination_in(before, count, address)
  }

  if count > 0 { same_groups(before, after, count - 1) }
}

proof fn lower_bits_stay(moved: u64, size: Size, offset: Int, lower: Int) {
  require 0 <= lower <= offset < 64
  claim (moved | (low_bits(size) <<% offset)) & low_bits(lower) == moved & low_bits(lower)
}

proof fn added_bits(moved: u64, size: Size, offset: Int) {
  require 0 <= offset < 64
  claim every n in 0..64 {
    has_bit(moved | (low_bits(size) <<% offset), n)
      == (has_bit(moved, n) or offset <= n < offset + size)
  }
}

proof fn joining_keeps(before: Moves, after: Moves, from: u32, size: Size, to: u32) {
  require before.ends_by(from), size > 0, before.groups.size > 0

  spec last = before.groups.size - 1
  spec was = before.groups[last]
  spec offset = from - was.from

  require offset < 64, was.place_of(offset) == to
  require after.groups == before.groups.with_item_at(last, Group {
    ..was,
    moved: was.moved | (low_bits(size) <<% offset),
  })

  claim added_move(before, after, from, size, to)

  group = after.groups[last]
  same_groups(before.groups, after.groups, last)
  added_bits(was.moved, size, offset)
  prove every lower in 0..offset + 1 { group.place_of(lower) == was.place_of(lower) } by {
    lower_bits_stay(was.moved, size, offset, lower)
  }

  prove group.destination(from) == to

  prove every address: u32 {
    if was.from <= address {
      after.destination(address) == group.destination(address)
        and before.destination(address) == was.destination(address)
    } else {
      after.destination(address) == before.destination(address)
    }
  } by {
    unfold after.destination(address)
    unfold before.destination(address)
  }
}

proof fn pushing_keeps(before: Moves, after: Moves, from: u32, size: Size, to: u32) {
  require before.ends_by(from), size > 0
  require after.groups == before.groups + [Group { from, to, moved: low_bits(size) }]
  claim added_move(before, after, from, size, to)

  group = after.groups[before.groups.size]
  same_groups(before.groups, after.groups, before.groups.size)
  prove every n in 0..64 { has_bit(low_bits(size), n) == (n < size) }
  prove group.destination(from) == to
  prove every other: u32 { other < from or before.destination(other) == other }
}

pub proof fn later_ones_stay(moves: Moves, end: Int) {
  require moves.ends_by(end)
  claim every address: u32 { address < end or moves.destination(address) == address }
}
