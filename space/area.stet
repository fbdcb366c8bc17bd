// An area is one request's pages, and what it has filled in them.

part of space

// The pages of one request. The page that it's filling is in `runs[current_run]`. An object that
// runs on from one of its pages gets a run of its own, so two runs may have a page in common.
pub type Area {
  pub filling: Filling = Filling.empty(),
  runs: List<Pages> = [],
  current_run: Int = 0,
  // How many of the runs it has gone back over.
  revisited: Int = 0,
  // The run at which it will next look for a gap that it has passed over.
  resume_at: Int = 0,
  // What it has filled elsewhere, and `used` doesn't show yet. Most areas end before that matters.
  unrecorded: List<Filled> = [],
  // Whether `used` may show any of its private objects.
  has_recorded: Bool = false,
  // The granules that it has allocated outside `filling`, less all that it has published.
  other_granules: Int = 0,
}

pub fn Area.new() -> Area {
  claim result.is_empty()

  Area {}
}

// Counts the granules of an area's private objects.
pub fn Area.private_granules(self) -> Int {
  claim result == @private_count()

  @other_granules + @filling.filled.total()
}

pub fn Area.has_pages(self) -> Bool { not @runs.is_empty() }

// A page is tagged with the number of the run that it's taken for, so an area can tell its own.
fn Area.next_tag(self) -> u32 { u32(@runs.size) }

fn Area.add_run(edit self, run: Pages) {
  claim identical(self, Area { ..old self, runs: @runs, current_run: @current_run })
  claim @runs.get(@current_run) == run
  claim every page: Int {
    @owns(page) == ((old self).owns(page) or run.start <= page < run.end)
  }

  @current_run = @runs.size
  @runs.push(run)
}

fn Area.set_filled_aside(edit self) {
  claim if old @filling.is_valid() { only_set_aside(old self, self) }

  filled = @filling.take_filled()
  total = filled.total()
  if total == 0 { return }
  @other_granules += total
  @unrecorded.push(filled)
}

// Whether a page is the area's own, or nobody's.
fn Space.may_fill(self, area: Area, page: Int) -> Bool {
  claim if result { @is_open_to(area, page) }

  tag = @pool.tag(page) else return true
  area.runs.get(tag) is some(run) and run.start <= page < run.end
}

// Makes `used` show all of an area's objects.
pub fn Space.record(edit self, edit area: Area) {
  claim area.has_pages_of(old area)
  claim if (old self).is_valid() and (old self).holds(old area) {
    @is_ready(area) and area.is_recorded() and grew(old self, old area, self, area, 0, 0)
  }

  area.set_filled_aside()
  for done, filled in area.unrecorded {
    invariant every at: Int {
      @used.is_set(at) == (old @used.is_set(at) or any n in 0..done { area.unrecorded[n].has(at) })
    }

    @record_filled(filled)
  }

  spec set_aside = area
  area.unrecorded.clear()
  area.has_recorded = true
  proof if (old self).is_valid() and (old self).holds(old area) {
    prove every at: Int {
      @used.is_set(at) == (old @used.is_set(at) or set_aside.has_unrecorded(at))
    }

    recording_keeps(old self, old area, self, area)
  }
}

inline fn Space.record_filled(edit self, filled: Filled) {
  claim identical(self, Space { ..old self, used: @used })
    and @used.words.size == old @used.words.size
  claim every at: Int { @used.is_set(at) == (old @used.is_set(at) or filled.has(at)) }

  page_start = Int(filled.page_start)
  for n, start in filled.starts {
    @used.set_range(page_start + start, page_start + filled.cursors[n])
  }
}

// Frees all that's private in an area, and gives back its pages. The area is then empty.
pub fn Space.release(edit self, edit area: Area) {
  claim if old area.has_recorded {
    is_freed(old area.runs, @public.words, old @used.words, @used.words)
  } else {
    identical(@used, old @used)
  }

  claim area.is_empty() and identical(@public, old @public)
  claim @public_granules == old @public_granules

  // Whether or not it has recorded, its pages are left with only their public granules in use.
  claim if (old self).is_valid() and (old self).holds(old area) {
    @is_valid() and stayed_within(old self, old area, self, area) and every at: Int {
      @is_used(at)
        == if (old area).owns(page_of(at)) { @public.is_set(at) } else { (old self).is_used(at) }
    }
  }

  for done, run in area.runs {
    invariant gave_back(old @pool, @pool, @public, area.runs[..done])

    if area.has_recorded {
      start = run.start * page_words
      end = run.end * page_words
      @used.words[start..end].copy_from(@public.words[start..end])
    }

    spec pool_before = @pool
    for page in run.start..run.end {
      invariant if pool_before.is_up_to_date(@public) { @pool.is_up_to_date(@public) }
      invariant every other: Int {
        @pool.is_owned(other) == (pool_before.is_owned(other) and not run.start <= other < page)
      }

      @pool.give_back(page, @public)
    }
  }

  proof if area.has_recorded {
    freed_bits(area.runs, @public.words, old @used.words, @used.words)
  }

  area.filling = Filling.empty()
  area.runs.clear()
  area.current_run = 0
  area.revisited = 0
  area.resume_at = 0
  area.unrecorded.clear()
  area.has_recorded = false
  area.other_granules = 0
}
