// The definitions that a space's claims are written in. None of them is ever compiled.

part of space

pub spec fn Space.granule_count(self) -> Int { @pool.page_count() * page_granules }

spec fn Space.has_sizes(self) -> Bool {
  @used.words.size == @pool.page_count() * page_words and @public.words.size == @used.words.size
}

pub spec fn Space.is_owned(self, page: Int) -> Bool { @pool.is_owned(page) }

spec fn Space.is_open_to(self, area: Area, page: Int) -> Bool {
  area.owns(page) or not @is_owned(page)
}

pub spec fn Space.is_used(self, granule: Int) -> Bool { @used.is_set(granule) }

pub spec fn Space.used_bits(self) -> Bitmap { @used }

pub spec fn Space.unmarked_count(self) -> Int {
  count_both(@public.words, @used.words, @granule_count())
}

pub spec fn Area.owns(self, page: Int) -> Bool { is_in(@runs, page) }

pub spec fn Area.has_pages_of(self, other: Area) -> Bool { @runs == other.runs }

spec fn is_in(runs: [Pages], page: Int) -> Bool {
  opaque
  any run in runs { run.start <= page < run.end }
}

// Whether the area has filled this granule since it last recorded.
spec fn Area.has_unrecorded(self, granule: Int) -> Bool {
  @filling.filled.has(granule) or is_filled_in(@unrecorded, granule)
}

spec fn is_filled_in(list: [Filled], granule: Int) -> Bool {
  opaque
  any filled in list { filled.has(granule) }
}

pub spec fn Area.is_recorded(self) -> Bool {
  every at: Int { not @has_unrecorded(at) }
}

// Whether a granule is in use for one of an area's private objects.
pub spec fn Space.is_private(self, area: Area, granule: Int) -> Bool {
  area.owns(page_of(granule))
    and (@used.is_set(granule) or area.has_unrecorded(granule))
    and not @public.is_set(granule)
}

pub spec fn Area.private_count(self) -> Int { @other_granules + @filling.filled.size() }

pub spec fn Area.is_empty(self) -> Bool {
  @runs.is_empty()
    and @filling.is_valid()
    and @private_count() == 0
    and @is_recorded()
    and (every page: Int { not @owns(page) })
    and every at: Int { not @filling.offers(at) }
}

// What's public is in use, nothing else is in a page that has no owner, and the stored lists of
// gaps are up to date.
pub spec fn Space.is_valid(self) -> Bool {
  @has_sizes()
    and @pool.is_up_to_date(@public)
    and (every at: Int {
      if @public.is_set(at) { @used.is_set(at) }
    })
    and every at: Int {
      if @used.is_set(at) { @public.is_set(at) or @is_owned(page_of(at)) }
    }
}

// Whether an area agrees with this space, so that it only ever fills what's free in its own pages.
pub spec fn Space.holds(self, area: Area) -> Bool {
  @holds_pages(area)
    and area.filling.is_valid()
    and (every at: Int {
      if area.filling.offers(at) {
        area.owns(page_of(at)) and not @used.is_set(at) and not area.has_unrecorded(at)
      }
    })
    and if area.runs.get(area.current_run) is some(run) {
      run.start * page_granules <= area.filling.frontier()
        and every at in area.filling.frontier()..run.end * page_granules {
          not area.has_unrecorded(at)
        }
    } else {
      true
    }
}

spec fn Space.holds_pages(self, area: Area) -> Bool {
  (every page: Int {
    if area.owns(page) { @is_owned(page) }
  })
    and (every at: Int {
      if area.has_unrecorded(at) { area.owns(page_of(at)) }
    })
    and (area.has_recorded or every at: Int {
      if area.owns(page_of(at)) and @used.is_set(at) { @public.is_set(at) }
    })
}

// Whether the area could be given a new filling, and lose nothing.
spec fn Space.is_ready(self, area: Area) -> Bool {
  @is_valid() and @holds(area) and area.filling.is_unused()
}

// Whether these granules are free and in the area's current run, in which `used` shows all that
// comes after them.
spec fn Space.has_room(self, area: Area, start: Int, size: Int) -> Bool {
  @is_valid()
    and @holds_pages(area)
    and area.filling.is_unused()
    and size > 0
    and @used.is_gap(start, start + size)
    and area.runs.get(area.current_run) is some(run)
    and run.start * page_granules <= start
    and start + size <= run.end * page_granules
    and every at in start..run.end * page_granules { not area.has_unrecorded(at) }
}

pub spec fn are_apart(first: Area, second: Area) -> Bool {
  every page: Int { not (first.owns(page) and second.owns(page)) }
}

// Whether nothing changed outside one area's pages, and any page that it took had no owner.
pub spec fn stayed_within(before: Space, was: Area, after: Space, area: Area) -> Bool {
  after.granule_count() == before.granule_count()
    and (every page: Int {
      if area.owns(page) and not was.owns(page) { not before.is_owned(page) }
    })
    and (every page: Int {
      after.is_owned(page) == (area.owns(page) or (before.is_owned(page) and not was.owns(page)))
    })
    and every at: Int {
      if not area.owns(page_of(at)) and not was.owns(page_of(at)) {
        after.used.is_set(at) == before.used.is_set(at)
          and after.public.is_set(at) == before.public.is_set(at)
      }
    }
}

// Whether an area has gained just these private granules, which were free.
pub spec fn grew(
  before: Space,
  was: Area,
  after: Space,
  area: Area,
  start: Int,
  size: Int,
) -> Bool {
  stayed_within(before, was, after, area)
    and identical(after.public, before.public)
    and after.public_granules == before.public_granules
    and area.private_count() == was.private_count() + size
    and (every page: Int {
      if was.owns(page) { area.owns(page) }
    })
    and (every at in start..start + size { not before.is_private(was, at) })
    and every at: Int {
      after.is_private(area, at) == (before.is_private(was, at) or start <= at < start + size)
    }
}

// Whether an area has lost just these private granules.
pub spec fn published(
  before: Space,
  was: Area,
  after: Space,
  area: Area,
  start: Int,
  size: Int,
) -> Bool {
  after.is_valid()
    and after.holds(area)
    and stayed_within(before, was, after, area)
    and every at: Int {
      after.is_private(area, at) == (before.is_private(was, at) and not start <= at < start + size)
    }
}

// Whether the only change is that these granules aren't in `used`.
pub spec fn cleared(before: Space, after: Space, start: Int, size: Int) -> Bool {
  identical(after, Space { ..before, used: after.used })
    and after.used.words.size == before.used.words.size
    and every at: Int {
      after.is_used(at) == (before.is_used(at) and not start <= at < start + size)
    }
}

// Whether the only change is to the marks, which are the public granules' bits in `used`.
pub spec fn only_marked(before: Space, after: Space) -> Bool {
  identical(after, Space { ..before, used: after.used })
    and after.used.words.size == before.used.words.size
    and every at: Int {
      before.public.is_set(at) or after.used.is_set(at) == before.used.is_set(at)
    }
}

// Whether just the marked public granules are still public and in use, and no others have changed.
pub spec fn swept(before: Space, after: Space) -> Bool {
  kept_pages(before, after) and every at: Int {
    if before.public.is_set(at) {
      after.public.is_set(at) == not before.used.is_set(at)
        and after.used.is_set(at) == after.public.is_set(at)
    } else {
      not after.public.is_set(at) and after.used.is_set(at) == before.used.is_set(at)
    }
  }
}

spec fn kept_pages(before: Space, after: Space) -> Bool {
  after.has_sizes()
    and after.granule_count() == before.granule_count()
    and (every page: Int { after.is_owned(page) == before.is_owned(page) })
    and (after.pool.is_up_to_date(after.public) or not before.pool.is_up_to_date(before.public))
}

// Whether none of these granules is in a page that an area owns.
pub spec fn Space.is_unowned(self, start: Int, size: Int) -> Bool {
  every at in start..start + size { not @is_owned(page_of(at)) }
}

// Whether a granule is free, and in a page that nobody owns.
pub spec fn Space.is_vacant(self, granule: Int) -> Bool {
  not @public.is_set(granule) and not @is_owned(page_of(granule))
}

pub spec fn Space.has_vacant_run(self, start: Int, size: Int) -> Bool {
  opaque
  every at in start..start + size { @is_vacant(at) }
}

// Whether the object at `start` would fit at this place, and nowhere lower from `earliest` on.
pub spec fn Space.is_lowest_place(self, place: Int, earliest: Int, start: Int, size: Int) -> Bool {
  earliest <= place <= start
    and (every at in place..min(place + size, start) { @is_vacant(at) })
    and (place == earliest or not @is_vacant(place - 1))
    and every lower in earliest..place { not @has_vacant_run(lower, size) }
}

// Whether the only change is that one run of public granules is now somewhere else.
pub spec fn moved_public(before: Space, after: Space, from: Int, size: Int, to: Int) -> Bool {
  same_but_for_bits(before, after) and every at: Int {
    if to <= at < to + size or from <= at < from + size {
      after.public.is_set(at) == (to <= at < to + size)
        and after.is_used(at) == after.public.is_set(at)
    } else {
      same_bits(before, after, at)
    }
  }
}

// Whether the only change is to which granules are public, before `end` and in unowned pages.
pub spec fn only_moved(before: Space, after: Space, end: Int) -> Bool {
  same_but_for_bits(before, after) and every at: Int {
    same_bits(before, after, at)
      or (at < end
        and not before.is_owned(page_of(at))
        and after.is_used(at) == after.public.is_set(at))
  }
}

spec fn same_but_for_bits(before: Space, after: Space) -> Bool {
  identical(after, Space {
    ..before,
    used: after.used,
    public: after.public,
    first_objects: after.first_objects,
  })
    and after.used.words.size == before.used.words.size
    and after.public.words.size == before.public.words.size
}

spec fn same_bits(before: Space, after: Space, granule: Int) -> Bool {
  after.is_used(granule) == before.is_used(granule)
    and after.public.is_set(granule) == before.public.is_set(granule)
}

// Whether the only change is that the pool is up to date with the first few pages.
pub spec fn noted_moves(before: Space, after: Space, count: Int) -> Bool {
  identical(after, Space { ..before, pool: after.pool })
    and after.granule_count() == before.granule_count()
    and (every page: Int { after.is_owned(page) == before.is_owned(page) })
    and every page in 0..before.pool.page_count() {
      if page < count or before.pool.is_up_to_date_at(page, before.public) {
        after.pool.is_up_to_date_at(page, before.public)
      }
    }
}

// Whether a search found room or nothing, and left every object as it was.
spec fn searched(
  before: Space,
  was: Area,
  after: Space,
  area: Area,
  found: Int?,
  size: Int,
) -> Bool {
  if not before.is_ready(was) { return true }
  grew(before, was, after, area, 0, 0)
    and if found is some(start) { after.has_room(area, start, size) } else { after.is_ready(area) }
}

spec fn only_set_aside(was: Area, area: Area) -> Bool {
  area.filling.is_unused()
    and area.runs == was.runs
    and area.current_run == was.current_run
    and area.has_recorded == was.has_recorded
    and area.private_count() == was.private_count()
    and area.filling.frontier() == was.filling.frontier()
    and (every at: Int { area.filling.offers(at) == was.filling.offers(at) })
    and every at: Int { area.has_unrecorded(at) == was.has_unrecorded(at) }
}

// Whether just what's public is in use in these pages, and all other pages are as they were.
spec fn is_freed(runs: [Pages], public: [u64], used_before: [u64], used: [u64]) -> Bool {
  used.size == used_before.size and every at, word in used {
    if any run in runs { run.start * page_words <= at < run.end * page_words } {
      public.get(at) == word
    } else {
      word == used_before[at]
    }
  }
}
