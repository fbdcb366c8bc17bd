fn Space.place(edit self, edit area: Area, size: Size) -> Int? {
  Int(try (area.filling.bump(size) else @allocate(edit area, size)))
}

test "two areas never allocate in the same page" {
  var space = Space.new(2), first = Area.new(), second = Area.new(), third = Area.new()
  expect space.place(edit first, 3) == 0
  expect space.place(edit second, 3) == page_granules
  expect space.place(edit first, 5) == 3
  expect space.place(edit third, 1) is none
  expect first.private_granules() == 8 and second.private_granules() == 3
}

test "the next owner of a page fills the gaps around what was made public" {
  var space = Space.new(1), area = Area.new()
  for size in [4, 2, 4] { _ = space.place(edit area, size) }
  space.make_public(edit area, 4, 2)
  expect area.private_granules() == 8
  space.release(edit area)

  expect space.place(edit area, 3) == 6
  expect space.place(edit area, page_granules - 9) == 9
  expect space.place(edit area, 3) == 0
  expect space.is_public(4) and not space.is_public(6)
}

test "a large object takes several pages, and what follows it shares the last" {
  var space = Space.new(3), area = Area.new()
  expect space.place(edit area, 3 * page_granules + 1) is none
  expect space.place(edit area, page_granules + 1) == 0
  expect space.place(edit area, 1) == page_granules + 1
  space.release(edit area)
  expect space.place(edit area, 3 * page_granules) == 0
}

test "when no page is left, an area goes back to the gaps that it passed over" {
  var space = Space.new(3), area = Area.new()
  size = page_granules - 10
  for page in 0..3 { expect space.place(edit area, size) == page * page_granules }
  expect space.place(edit area, 11) is none
  for page in [2, 0, 1] {
    expect space.place(edit area, 10) == page * page_granules + size
  }

  expect space.place(edit area, 1) is none
  expect area.private_granules() == 3 * page_granules
}

test "a page with only a small gap is taken last" {
  var space = Space.new(2), first = Area.new(), second = Area.new()
  _ = space.place(edit first, page_granules)
  space.make_public(edit first, 2, page_granules - 2)
  space.release(edit first)
  expect space.place(edit first, 2) == page_granules
  expect space.place(edit second, 2) == 0
}

test "a page that was crowded is taken first again once its objects have been freed" {
  var space = Space.new(2), area = Area.new()
  _ = space.place(edit area, page_granules)
  space.make_public(edit area, 0, page_granules)
  is_released_first = each(false, true)
  if is_released_first { space.release(edit area) } else { space.record(edit area) }
  expect space.sweep() == page_granules
  if not is_released_first { space.release(edit area) }
  expect space.place(edit area, 2) == 0
  expect space.place(edit area, 2 * page_granules) is none
  space.release(edit area)
  expect space.place(edit area, 2 * page_granules) == 0
}
