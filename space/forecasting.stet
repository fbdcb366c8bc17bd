// The lookups that only forecast.stet uses.

part of space

// Measures the free granules outside the owned pages. No area can tell that it was called.
pub fn Space.vacancy(edit self) -> Vacancy {
  claim every area: Area {
    if (old self).is_valid() and (old self).holds(area) {
      @is_valid() and @holds(area) and grew(old self, area, self, area, 0, 0)
    }
  }

  @pool.vacancy(@public)
}

// Measures the gaps in one of an area's own pages. Any other page counts as having none.
pub fn Space.own_gaps(self, area: Area, page: Int) -> Gaps {
  if 0 <= page < @size_in_pages() and @has_owner(page) { @gaps_for(area, page) } else { no_gaps }
}

// Returns where a page starts, or where a public object does if it runs on into that page. So the
// public objects can be read one after another from there.
pub fn Space.boundary_at(self, page: Int) -> Int {
  if @public.has(page * page_granules) { @first_objects[page] } else { page * page_granules }
}

// Counts the public granules in all or part of one page that nobody owns.
pub inline fn Space.count_public(self, start: Int, end: Int) -> Int {
  if end - start == page_granules and @pool.free_in(start / page_granules) is some(free) {
    return page_granules - free
  }

  @public.count(start, end)
}
