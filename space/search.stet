// The search for a gap, when an object doesn't fit in the one that its area is filling.

part of space

// An area that has filled this many pages records them, so that its list of them stays small.
const max_unrecorded = 128

// Objects of up to this size fill nine tenths of a page. A larger one runs on past the end of its
// area's page if it can, since starting another could waste half.
const max_small_size = page_granules / 10

// Finds room for an object that the area's filling couldn't bump, and returns its first granule.
// Returns none if every gap that's long enough would put it in a page of another area's.
pub fn Space.allocate(edit self, edit area: Area, size: Size) -> u32? {
  spec was_valid = (old self).is_valid() and (old self).holds(old area) and size > 0
  claim if was_valid { @is_valid() and @holds(area) }
  claim if was_valid {
    if result is some(start) {
      grew(old self, old area, self, area, start, size)
    } else {
      grew(old self, old area, self, area, 0, 0)
    }
  }

  if area.filling.bump_further(size) is some(start) { return start }
  area.set_filled_aside()
  proof if was_valid { setting_aside_keeps(self, old area, area) }
  if area.unrecorded.size >= max_unrecorded { @record(edit area) }
  @allocate_elsewhere(edit area, size)
}

// Does the same for an area that has set aside all that it has filled. It tries six kinds of gap.
// The first three are quick to find, and serve while the heap has room to spare:
//
// 1. One further on in the pages that the area is filling, since that takes no other page.
// 2. For a large object, one that runs on from those pages, so that what's left there isn't wasted.
// 3. One in a roomy page. Its gaps are listed already, and will take many more objects.
//
// The other three take a search, and are for a crowded heap or an object of several pages:
//
// 4. One in a page that the area has left, each of which it goes over once more before it takes
//    others. Leaving those gaps unfilled would have a crowded heap refuse objects sooner.
// 5. The first that's wholly in pages that nobody owns, however full they are.
// 6. Any that touches one of the area's pages. That may search them all, so it comes last.
//
// The last two cover every gap that the area may have, so it's refused only if there's none.
inline fn Space.allocate_elsewhere(edit self, edit area: Area, size: Size) -> u32? {
  spec was_ready = (old self).is_ready(old area) and size > 0
  claim if was_ready { @is_valid() and @holds(area) }
  claim if was_ready {
    if result is some(start) {
      grew(old self, old area, self, area, start, size)
    } else {
      grew(old self, old area, self, area, 0, 0)
    }
  }

  if @gap_ahead(area, size) is some(start) { return @allocate_at(edit area, start, size) }
  if @gap_running_on(edit area, size) is some(start) { return @allocate_at(edit area, start, size) }
  if @take_roomy_page(edit area, size) {
    spec unfilled = area
    found = area.filling.bump(size) else area.filling.bump_further(size)
    proof if was_ready and found is some(start) { bumping_grows(self, unfilled, area, start, size) }
    return found
  }

  start = @gap_on_revisit(edit area, size)
    else @gap_in_new_pages(edit area, size)
    else @gap_passed_over(edit area, size)
    else return none
  @allocate_at(edit area, start, size)
}

// Allocates in a gap that was searched for, and has the area fill the rest of its page next.
fn Space.allocate_at(edit self, edit area: Area, start: Int, size: Size) -> u32 {
  claim result == start
  claim if (old self).has_room(old area, start, size) {
    @is_valid() and @holds(area) and grew(old self, old area, self, area, start, size)
  }

  end = start + size
  @used.set_range(start, end)
  area.has_recorded = true
  area.other_granules += size

  page = (end - 1) / page_granules
  from = end - page * page_granules

  // Room may be short, so this lists smaller gaps too, in case the next objects are smaller.
  min_size = min(size.ceil_div(2), min_listed_gap)
  gaps = GapList.of(@used.words.chunk(page, page_words), from, min_size)
  area.filling = Filling.new(page, gaps)
  proof if (old self).has_room(old area, start, size) { gaps_of_page(gaps, @used, page) }

  u32(start)
}

fn Space.gap_ahead(self, area: Area, size: Int) -> Int? {
  claim if @is_ready(area) and result is some(start) { @has_room(area, start, size) }

  run = try area.runs.get(area.current_run)
  @used.find_gap(area.filling.listed_to, run.end * page_granules, size)
}

inline fn Space.gap_running_on(edit self, edit area: Area, size: Int) -> Int? {
  claim searched(old self, old area, self, area, result, size)

  if size <= max_small_size or area.runs.is_empty() { return none }
  @record(edit area)
  @gap_touching(edit area, area.current_run, size)
}

// Has the area fill the lowest roomy page next, if one of its listed gaps has this size.
inline fn Space.take_roomy_page(edit self, edit area: Area, size: Int) -> Bool {
  spec was_ready = (old self).is_ready(old area)
  claim if was_ready {
    @is_ready(area) and grew(old self, old area, self, area, 0, 0)
  }

  claim result or (identical(self, old self) and identical(area, old area))

  (page, gaps) = @pool.take_roomy(size, area.next_tag()) else return false
  area.add_run(Pages { start: page, end: page + 1 })
  area.filling = Filling.new(page, gaps)
  prove if was_ready { are_gaps_of(gaps, @public, page) }
  proof if was_ready {
    roomy_page_is_ready(old self, old area, self, area, page, gaps)
  }

  true
}

fn Space.gap_on_revisit(edit self, edit area: Area, size: Int) -> Int? {
  claim searched(old self, old area, self, area, result, size)

  @record(edit area)
  while area.runs.get(area.revisited) is some(run) {
    if @gap_in(run, size) is some(start) {
      area.current_run = area.revisited
      return start
    }

    area.revisited += 1
  }

  none
}

fn Space.gap_in_new_pages(edit self, edit area: Area, size: Int) -> Int? {
  claim searched(old self, old area, self, area, result, size)

  run = try @pool.take_fitting(size, @public, area.next_tag())
  area.add_run(run)
  start = @gap_in(run, size) else panic("the index only offers pages that have the gap")
  start
}

// This goes round from where it last stopped, so that filling many small gaps isn't quadratic.
fn Space.gap_passed_over(edit self, edit area: Area, size: Int) -> Int? {
  claim searched(old self, old area, self, area, result, size)

  @record(edit area)
  for step in 0..area.runs.size {
    at = (area.resume_at + step) % area.runs.size
    if @gap_touching(edit area, at, size) is some(start) {
      area.resume_at = at + 1
      return start
    }
  }

  none
}

// Finds room that's at least partly in one of a recorded area's runs, and takes any other pages
// that it's in.
fn Space.gap_touching(edit self, edit area: Area, run_number: Int, size: Int) -> Int? {
  claim if result is none { identical(self, old self) and identical(area, old area) }
  claim if (old area).is_recorded() { searched(old self, old area, self, area, result, size) }

  run = area.runs[run_number]
  start = try @used.find_gap(@limit_before(area, run, size), @limit_after(area, run, size), size)
  pages = Pages { start: start / page_granules, end: (start + size).ceil_div(page_granules) }
  if run.start <= pages.start and pages.end <= run.end {
    area.current_run = run_number
  } else {
    @pool.take_unowned(pages, area.next_tag())
    area.add_run(pages)
  }

  start
}

// Returns how early an object that reaches into this run could start. No gap goes right through a
// page that's in use, and stopping at one keeps a search of all the runs from being quadratic.
fn Space.limit_before(self, area: Area, run: Pages, size: Int) -> Int {
  claim every page in page_of(result)..run.start { @is_open_to(area, page) }

  earliest = max(run.start * page_granules + 1 - size, 0)
  var start = run.start
  while start * page_granules > earliest and @may_fill(area, start - 1) {
    start -= 1
    if not @is_blank(start) { break }
  }

  max(start * page_granules, earliest)
}

// Returns how late one could end.
fn Space.limit_after(self, area: Area, run: Pages, size: Int) -> Int {
  claim every page in run.end..page_of(result - 1) + 1 { @is_open_to(area, page) }

  latest = min(run.end * page_granules + size - 1, @size_in_pages() * page_granules)
  var end = run.end
  while end * page_granules < latest and @may_fill(area, end) {
    end += 1
    if not @is_blank(end - 1) { break }
  }

  min(end * page_granules, latest)
}

fn Space.is_blank(self, page: Int) -> Bool {
  @used.words.chunk(page, page_words).all(word => word == 0)
}

fn Space.gap_in(self, run: Pages, size: Int) -> Int? {
  claim if result is some(start) {
    size > 0
      and run.start * page_granules <= start
      and start + size <= run.end * page_granules
      and @used.is_gap(start, start + size)
  }

  @used.find_gap(run.start * page_granules, run.end * page_granules, size)
}

// Returns the page that's likely to be taken next, and fetches what's known of it into the cache.
pub fn Space.prefetch_next_page(self) -> Int? {
  page = try @pool.prefetch_next()
  for word in 0..=page_words by 8 { @public.words.prefetch(page * page_words + word) }
  page
}
