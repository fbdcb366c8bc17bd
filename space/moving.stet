// Finds places for the public objects that packing moves, and moves their bits there.

part of space

pub fn Space.touches_owned_page(self, start: Size, size: Size) -> Bool {
  claim if size > 0 { result == not @is_unowned(start, size) }

  for page in start / page_granules..(start + size).ceil_div(page_granules) {
    prove if size > 0 { page_of(max(start, page * page_granules)) == page }
    if @has_owner(page) { return true }
  }

  false
}

// Returns the lowest place, from `earliest` on, to which the public object at `start` could move
// without touching another object or an owned page. That may overlap where it is, or be `start`.
pub fn Space.lowest_place(self, earliest: Size, start: Size, size: Size) -> Int {
  claim if earliest <= start and size > 0 { @is_lowest_place(result, earliest, start, size) }

  var place = earliest
  for at in earliest..start {
    invariant if size > 0 {
      place <= at <= place + size and @is_lowest_place(place, earliest, at, size)
    }

    if at == place + size { break }
    if @public.has(at) or @has_owner(at / page_granules) { place = at + 1 }
  }

  place
}

// Moves a public object, within pages that nobody owns. Nothing may be allocated until `note_moves`
// has been called, since those pages' gaps aren't listed again for each object.
pub fn Space.move_public(edit self, from: Int, size: Int, to: Int) {
  claim moved_public(old self, self, from, size, to)

  @public.clear_range(from, from + size)
  @used.clear_range(from, from + size)
  @public.set_range(to, to + size)
  @used.set_range(to, to + size)
  for page in to.ceil_div(page_granules)..(to + size).ceil_div(page_granules) {
    @first_objects[page] = u32(to)
  }
}

// Notes that public objects may have moved, anywhere before this granule.
pub fn Space.note_moves(edit self, end: Size) {
  claim noted_moves(old self, self, end.ceil_div(page_granules))

  for page in 0..end.ceil_div(page_granules) { @pool.note_changed(page, @public) }
}
