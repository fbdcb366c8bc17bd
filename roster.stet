// Gives out indexes and takes them back. Listing those that are out takes no time for the others.

part proofs/roster

// The first `count` of `order` are out, and `places` says where each index is in `order`.
pub type Roster { order: List<Size> = [], places: List<Size> = [], count: Size = 0 }
  claim @count <= @order.size and @places.size == @order.size
  claim every place, index in @order { @places.get(index) == place }
  claim every index, place in @places { @order.get(place) == index }

pub fn Roster.new() -> Roster {
  claim result.size() == 0 and result.taken().is_empty()

  Roster {}
}

// Returns the indexes that are out, in no particular order.
pub fn Roster.taken(self) -> [Size] { @order[..@count] }

// Gives out the index that came back last, or a new one if they're all out.
pub inline fn Roster.take_index(edit self) -> Size {
  claim result <= (old self).size() and @size() == max((old self).size(), result + 1)
  claim not (old self).has(result)
  claim every index: Int { @has(index) == ((old self).has(index) or index == result) }

  if @count == @order.size {
    @order.push(@count)
    @places.push(@count)
  }

  @count += 1
  @order[@count - 1]
}

pub inline fn Roster.give_back(edit self, index: Size) {
  claim @size() == (old self).size()
  claim if (old self).has(index) {
    every other: Int { @has(other) == ((old self).has(other) and other != index) }
  }

  @count -= 1
  last = @order[@count]
  if last == index { return }
  @order.swap(@places[index], @count)
  @places.swap(index, last)
}

// The claims above are written in terms of these definitions, which are never compiled.

// How many different indexes it has ever given out.
pub spec fn Roster.size(self) -> Int { @order.size }

pub spec fn Roster.has(self, index: Int) -> Bool {
  any taken in @taken() { taken == index }
}
