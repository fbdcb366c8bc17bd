// Decides where objects go, and frees them. It counts in granules, the unit that objects are
// aligned to, and knows nothing of what they hold.
//
// A page belongs to at most one area at a time, and only that area allocates in it. A public object
// stays where it was made until the heap is packed, so a page that's given back can have gaps,
// which its next owner fills.

part proofs/space

import ./bitmap { Bitmap, bits_of_word, count_both, is_set_in }
import ./filling { Filled, Filling, took }
import ./gap_index { Gaps, Pages, no_gaps }
import ./gap_list { GapList, page_granules, page_of, page_words }
import ./page_pool {
  PagePool, Vacancy, are_gaps_of, gaps_of_page, gave_out, min_listed_gap, only_noted,
}

// An area that has filled this many pages records them, so that its list of them stays small.
const max_unrecorded = 128

// Objects of up to this size fill nine tenths of a page. A larger one runs on past the end of its
// area's page if it can, since starting another could waste half.
const max_small_size = page_granules / 10

// `used` and `public` have a bit for every granule, and an object sets those of all its granules.
pub type Space {
  // The public objects, and the private ones that have been recorded.
  used: Bitmap,
  pub readonly public: Bitmap,
  // For each page whose first granule is public, where the object that has that granule starts.
  first_objects: List<u32>,
  pool: PagePool,
  pub readonly public_granules: Int,
}

// The pages of one request. The page that it's filling is in `runs[current_run]`. An object that
// runs on from one of its pages gets a run of its own, so two runs may have a page in common.
pub type Area {
  pub filling: Filling = Filling.empty(),
  runs: List<Pages> = [],
  current_run: Int = 0,
  // How many of the runs it has gone back over.
  revisited: Int = 0,
  // The run at which it will next look for a gap that it has passed over.
  resume_at: Int = 0,
  // What it has filled elsewhere, and `used` doesn't show yet. Most areas end before that matters.
  unrecorded: List<Filled> = [],
  // Whether `used` may show any of its private objects.
  has_recorded: Bool = false,
  // The granules that it has allocated outside `filling`, less all that it has published.
  other_granules: Int = 0,
}

pub fn Area.new() -> Area {
  claim result.is_empty()

  Area {}
}

// Counts the granules of an area's private objects.
pub fn Area.private_granules(self) -> Int {
  claim result == @private_count()

  @other_granules + @filling.filled.total()
}

pub fn Area.has_pages(self) -> Bool { not @runs.is_empty() }

// A page is tagged with the number of the run that it's taken for, so an area can tell its own.
fn Area.next_tag(self) -> u32 { u32(@runs.size) }

fn Area.add_run(edit self, run: Pages) {
  claim identical(self, Area { ..old self, runs: @runs, current_run: @current_run })
  claim @runs.get(@current_run) == run
  claim every page: Int {
    @owns(page) == ((old self).owns(page) or run.start <= page < run.end)
  }

  @current_run = @runs.size
  @runs.push(run)
}

fn Area.set_filled_aside(edit self) {
  claim if old @filling.is_valid() { only_set_aside(old self, self) }

  filled = @filling.take_filled()
  total = filled.total()
  if total == 0 { return }
  @other_granules += total
  @unrecorded.push(filled)
}

pub fn Space.new(page_count: Size) -> Space {
  claim result.is_valid() and result.granule_count() == page_count * page_granules
  claim result.public.is_clear() and result.public_granules == 0
  claim every page: Int { not result.is_owned(page) }

  size = page_count * page_granules
  Space {
    used: Bitmap.new(size),
    public: Bitmap.new(size),
    first_objects: List.filled(page_count, u32(0)),
    pool: PagePool.new(page_count),
    public_granules: 0,
  }
}

pub fn Space.size_in_pages(self) -> Int { @used.words.size / page_words }

pub fn Space.has_owner(self, page: Int) -> Bool { @pool.tag(page) is not none }

// Measures the free granules outside the owned pages. No area can tell that it was called.
pub fn Space.vacancy(edit self) -> Vacancy {
  claim every area: Area {
    if (old self).is_valid() and (old self).holds(area) {
      @is_valid() and @holds(area) and grew(old self, area, self, area, 0, 0)
    }
  }

  @pool.vacancy(@public)
}

// Finds room for an object that the area's filling couldn't bump, and returns its first granule.
// Returns none if every gap that's long enough would put it in a page of another area's.
pub fn Space.allocate(edit self, edit area: Area, size: Size) -> u32? {
  spec was_valid = (old self).is_valid() and (old self).holds(old area) and size > 0
  claim if was_valid { @is_valid() and @holds(area) }
  claim if was_valid {
    if result is some(start) {
      grew(old self, old area, self, area, start, size)
    } else {
      grew(old self, old area, self, area, 0, 0)
    }
  }

  if area.filling.bump_further(size) is some(start) { return start }
  area.set_filled_aside()
  proof if was_valid { setting_aside_keeps(self, old area, area) }
  if area.unrecorded.size >= max_unrecorded { @record(edit area) }
  @allocate_elsewhere(edit area, size)
}

// Does the same for an area that has set aside all that it has filled.
inline fn Space.allocate_elsewhere(edit self, edit area: Area, size: Size) -> u32? {
  spec was_ready = (old self).is_ready(old area) and size > 0
  claim if was_ready { @is_valid() and @holds(area) }
  claim if was_ready {
    if result is some(start) {
      grew(old self, old area, self, area, start, size)
    } else {
      grew(old self, old area, self, area, 0, 0)
    }
  }

  if @gap_ahead(area, size) is some(start) { return @allocate_at(edit area, start, size) }
  if @gap_running_on(edit area, size) is some(start) { return @allocate_at(edit area, start, size) }
  spec before = self
  spec was = area
  if @pool.take_roomy(size, area.next_tag()) is some((page, gaps)) {
    area.add_run(Pages { start: page, end: page + 1 })
    area.filling = Filling.new(page, gaps)
    spec unfilled = area
    prove if was_ready { are_gaps_of(gaps, @public, page) }
    proof if was_ready { roomy_page_is_ready(before, was, self, area, page, gaps) }

    found = area.filling.bump(size) else area.filling.bump_further(size)
    proof if was_ready and found is some(start) { bumping_grows(self, unfilled, area, start, size) }

    return found
  }

  start = try @search(edit area, size)
  @allocate_at(edit area, start, size)
}

inline fn Space.search(edit self, edit area: Area, size: Size) -> Int? {
  claim searched(old self, old area, self, area, result, size)

  @gap_on_revisit(edit area, size)
    else @gap_in_new_pages(edit area, size)
    else @gap_passed_over(edit area, size)
}

// Allocates in a gap that was searched for, and has the area fill the rest of its page next.
fn Space.allocate_at(edit self, edit area: Area, start: Int, size: Size) -> u32 {
  claim result == start
  claim if (old self).has_room(old area, start, size) {
    @is_valid() and @holds(area) and grew(old self, old area, self, area, start, size)
  }

  end = start + size
  @used.set_range(start, end)
  area.has_recorded = true
  area.other_granules += size

  page = (end - 1) / page_granules
  from = end - page * page_granules

  // Room may be short, so this lists smaller gaps too, in case the next objects are smaller.
  min_size = min(size.ceil_div(2), min_listed_gap)
  gaps = GapList.of(@used.words.chunk(page, page_words), from, min_size)
  area.filling = Filling.new(page, gaps)
  proof if (old self).has_room(old area, start, size) { gaps_of_page(gaps, @used, page) }

  u32(start)
}

fn Space.gap_ahead(self, area: Area, size: Int) -> Int? {
  claim if @is_ready(area) and result is some(start) { @has_room(area, start, size) }

  run = try area.runs.get(area.current_run)
  @used.find_gap(area.filling.listed_to, run.end * page_granules, size)
}

inline fn Space.gap_running_on(edit self, edit area: Area, size: Int) -> Int? {
  claim searched(old self, old area, self, area, result, size)

  if size <= max_small_size or area.runs.is_empty() { return none }
  @record(edit area)
  @gap_touching(edit area, area.current_run, size)
}

// When no roomy page will do, an area goes over each of its pages once more before it takes others.
// Without that, the gaps that requests pass over would have a crowded heap refuse objects sooner.
fn Space.gap_on_revisit(edit self, edit area: Area, size: Int) -> Int? {
  claim searched(old self, old area, self, area, result, size)

  @record(edit area)
  while area.runs.get(area.revisited) is some(run) {
    if @gap_in(run, size) is some(start) {
      area.current_run = area.revisited
      return start
    }

    area.revisited += 1
  }

  none
}

fn Space.gap_in_new_pages(edit self, edit area: Area, size: Int) -> Int? {
  claim searched(old self, old area, self, area, result, size)

  run = try @pool.take_fitting(size, @public, area.next_tag())
  area.add_run(run)
  start = @gap_in(run, size) else panic("the index only offers pages that have the gap")
  start
}

// This goes round from where it last stopped, so that filling many small gaps isn't quadratic.
fn Space.gap_passed_over(edit self, edit area: Area, size: Int) -> Int? {
  claim searched(old self, old area, self, area, result, size)

  @record(edit area)
  for step in 0..area.runs.size {
    at = (area.resume_at + step) % area.runs.size
    if @gap_touching(edit area, at, size) is some(start) {
      area.resume_at = at + 1
      return start
    }
  }

  none
}

// Finds room that's at least partly in one of a recorded area's runs, and takes any other pages
// that it's in.
fn Space.gap_touching(edit self, edit area: Area, run_number: Int, size: Int) -> Int? {
  claim if result is none { identical(self, old self) and identical(area, old area) }
  claim if (old area).is_recorded() { searched(old self, old area, self, area, result, size) }

  run = area.runs[run_number]
  start = try @used.find_gap(@limit_before(area, run, size), @limit_after(area, run, size), size)
  pages = Pages { start: start / page_granules, end: (start + size).ceil_div(page_granules) }
  if run.start <= pages.start and pages.end <= run.end {
    area.current_run = run_number
  } else {
    @pool.take_unowned(pages, area.next_tag())
    area.add_run(pages)
  }

  start
}

// Returns how early an object that reaches into this run could start. No gap goes right through a
// page that's in use, and stopping at one keeps a search of all the runs from being quadratic.
fn Space.limit_before(self, area: Area, run: Pages, size: Int) -> Int {
  claim every page in page_of(result)..run.start { @is_open_to(area, page) }

  earliest = max(run.start * page_granules + 1 - size, 0)
  var start = run.start
  while start * page_granules > earliest and @may_fill(area, start - 1) {
    start -= 1
    if not @is_blank(start) { break }
  }

  max(start * page_granules, earliest)
}

// Returns how late one could end.
fn Space.limit_after(self, area: Area, run: Pages, size: Int) -> Int {
  claim every page in run.end..page_of(result - 1) + 1 { @is_open_to(area, page) }

  latest = min(run.end * page_granules + size - 1, @used.words.size * 64)
  var end = run.end
  while end * page_granules < latest and @may_fill(area, end) {
    end += 1
    if not @is_blank(end - 1) { break }
  }

  min(end * page_granules, latest)
}

// Whether a page is the area's own, or nobody's.
fn Space.may_fill(self, area: Area, page: Int) -> Bool {
  claim if result { @is_open_to(area, page) }

  tag = @pool.tag(page) else return true
  area.runs.get(tag) is some(run) and run.start <= page < run.end
}

fn Space.is_blank(self, page: Int) -> Bool {
  @used.words.chunk(page, page_words).all(word => word == 0)
}

fn Space.gap_in(self, run: Pages, size: Int) -> Int? {
  claim if result is some(start) {
    size > 0
      and run.start * page_granules <= start
      and start + size <= run.end * page_granules
      and @used.is_gap(start, start + size)
  }

  @used.find_gap(run.start * page_granules, run.end * page_granules, size)
}

// Returns the size of the longest gap that touches no other area's page.
pub fn Space.longest_gap(self, area: Area) -> Int {
  // The gap that runs up to the page being looked at has `run` granules.
  var longest = 0, run = 0
  for page in 0..@size_in_pages() {
    gaps = @gaps_for(area, page)
    run += gaps.leading
    longest = max(longest, max(run, gaps.longest))
    if gaps.leading < page_granules { run = gaps.trailing }
  }

  longest
}

// Measures the gaps in one of an area's own pages. Any other page counts as having none.
pub fn Space.own_gaps(self, area: Area, page: Int) -> Gaps {
  if 0 <= page < @size_in_pages() and @has_owner(page) { @gaps_for(area, page) } else { no_gaps }
}

// Measures the gaps that an area could fill in a page, whether or not it has recorded its objects.
fn Space.gaps_for(self, area: Area, page: Int) -> Gaps {
  words = @used.words.chunk(page, page_words)
  if @pool.tag(page) is none { return Gaps.measure(words) }
  if not @may_fill(area, page) { return no_gaps }

  var used = Bitmap { words: copy words }
  set_if_in_page(edit used, area.filling.filled, page)
  for filled in area.unrecorded { set_if_in_page(edit used, filled, page) }
  Gaps.measure(used.words)
}

// Adds what has been filled to one page's bits, if that's where it lies.
inline fn set_if_in_page(edit bits: Bitmap, filled: Filled, page: Int) {
  if filled.page_start != page * page_granules { return }
  for n, start in filled.starts { bits.set_range(start, filled.cursors[n]) }
}

// Makes `used` show all of an area's objects.
pub fn Space.record(edit self, edit area: Area) {
  claim area.has_pages_of(old area)
  claim if (old self).is_valid() and (old self).holds(old area) {
    @is_ready(area) and area.is_recorded() and grew(old self, old area, self, area, 0, 0)
  }

  area.set_filled_aside()
  for done, filled in area.unrecorded {
    invariant every at: Int {
      @used.is_set(at) == (old @used.is_set(at) or any n in 0..done { area.unrecorded[n].has(at) })
    }

    @record_filled(filled)
  }

  spec set_aside = area
  area.unrecorded.clear()
  area.has_recorded = true
  proof if (old self).is_valid() and (old self).holds(old area) {
    prove every at: Int {
      @used.is_set(at) == (old @used.is_set(at) or set_aside.has_unrecorded(at))
    }

    recording_keeps(old self, old area, self, area)
  }
}

inline fn Space.record_filled(edit self, filled: Filled) {
  claim identical(self, Space { ..old self, used: @used })
    and @used.words.size == old @used.words.size
  claim every at: Int { @used.is_set(at) == (old @used.is_set(at) or filled.has(at)) }

  page_start = Int(filled.page_start)
  for n, start in filled.starts {
    @used.set_range(page_start + start, page_start + filled.cursors[n])
  }
}

// Returns the page that's likely to be taken next, and fetches what's known of it into the cache.
pub fn Space.prefetch_next_page(self) -> Int? {
  page = try @pool.prefetch_next()
  for word in 0..=page_words by 8 { @public.words.prefetch(page * page_words + word) }
  page
}

pub fn Space.is_public(self, granule: Int) -> Bool { @public.has(granule) }

// Makes a private object's granules outlast their area.
pub fn Space.make_public(edit self, edit area: Area, start: Int, size: Int) {
  claim identical(area, Area { ..old area, other_granules: old area.other_granules - size })
  claim @public_granules == old @public_granules + size
  claim every at: Int {
    @public.is_set(at) == (old @public.is_set(at) or start <= at < start + size)
  }

  spec was_private = (old self).is_valid()
    and (old self).holds(old area)
    and size > 0
    and every at in start..start + size { (old self).is_private(old area, at) }

  claim if was_private { published(old self, old area, self, area, start, size) }

  @public.set_range(start, start + size)
  @used.set_range(start, start + size)
  for page in start / page_granules..(start + size - 1) / page_granules + 1 {
    invariant only_noted(old @pool, @pool, start / page_granules, page)

    @pool.note_published(page)
    if start <= page * page_granules { @first_objects[page] = u32(start) }
  }

  @public_granules += size
  area.other_granules -= size
  proof if was_private {
    prove (old self).is_private(old area, start)
    publishing_keeps(old self, old area, self, area, start, size)
  }
}

// Returns where a page starts, or where a public object does if it runs on into that page. So the
// public objects can be read one after another from there.
pub fn Space.boundary_at(self, page: Int) -> Int {
  if @public.has(page * page_granules) { @first_objects[page] } else { page * page_granules }
}

// Counts the public granules in all or part of one page that nobody owns.
pub inline fn Space.count_public(self, start: Int, end: Int) -> Int {
  if end - start == page_granules and @pool.free_in(start / page_granules) is some(free) {
    return page_granules - free
  }

  @public.count(start, end)
}

// Frees all that's private in an area, and gives back its pages. The area is then empty.
pub fn Space.release(edit self, edit area: Area) {
  claim if old area.has_recorded {
    is_freed(old area.runs, @public.words, old @used.words, @used.words)
  } else {
    identical(@used, old @used)
  }

  claim area.is_empty() and identical(@public, old @public)
  claim @public_granules == old @public_granules

  // Whether or not it has recorded, its pages are left with only their public granules in use.
  claim if (old self).is_valid() and (old self).holds(old area) {
    @is_valid() and stayed_within(old self, old area, self, area) and every at: Int {
      @is_used(at)
        == if (old area).owns(page_of(at)) { @public.is_set(at) } else { (old self).is_used(at) }
    }
  }

  for done, run in area.runs {
    invariant gave_back(old @pool, @pool, @public, area.runs[..done])

    if area.has_recorded {
      start = run.start * page_words
      end = run.end * page_words
      @used.words[start..end].copy_from(@public.words[start..end])
    }

    spec pool_before = @pool
    for page in run.start..run.end {
      invariant if pool_before.is_up_to_date(@public) { @pool.is_up_to_date(@public) }
      invariant every other: Int {
        @pool.is_owned(other) == (pool_before.is_owned(other) and not run.start <= other < page)
      }

      @pool.give_back(page, @public)
    }
  }

  proof if area.has_recorded {
    freed_bits(area.runs, @public.words, old @used.words, @used.words)
  }

  area.filling = Filling.empty()
  area.runs.clear()
  area.current_run = 0
  area.revisited = 0
  area.resume_at = 0
  area.unrecorded.clear()
  area.has_recorded = false
  area.other_granules = 0
}

// A collection marks a public object by clearing its bits in `used`, and the sweep sets them again.
// That saves a third bitmap. Every area has to be recorded first, or a dead object would come back
// when it is.
pub fn Space.mark(edit self, start: Int, size: Int) { @used.clear_range(start, start + size) }

pub fn Space.is_marked(self, public_granule: Int) -> Bool { not @used.has(public_granule) }

// Frees the public granules that aren't marked, and returns how many there were.
pub fn Space.sweep(edit self) -> Int {
  claim @public_granules == old @public_granules - result
  claim if (old self).has_sizes() { swept(old self, self) }
  claim if (old self).has_sizes() { result == (old self).unmarked_count() }

  var freed = 0
  for page in 0..@public.words.size / page_words {
    freed_before = freed
    for word in page * page_words..(page + 1) * page_words {
      invariant if (old self).has_sizes() { swept_up_to(old self, self, word, freed) }

      spec before = self
      proof if (old self).has_sizes() { word_counts(old @public.words, old @used.words, word) }

      // Skipping a word keeps the system from having to supply memory that the heap never used.
      public = @public.words[word]
      if public == 0 { continue }
      dead = public & @used.words[word]
      @used.words[word] ^= public
      @public.words[word] = public & ~dead
      freed += dead.count_ones()
      proof clearing_keeps_gaps(@pool, before.public, @public, word, dead)
    }

    if freed > freed_before { @pool.note_changed(page, @public) }
  }

  @public_granules -= freed
  proof if (old self).has_sizes() { swept_bits(old self, self, freed) }
  freed
}

pub fn Space.touches_owned_page(self, start: Size, size: Size) -> Bool {
  claim if size > 0 { result == not @is_unowned(start, size) }

  for page in start / page_granules..(start + size).ceil_div(page_granules) {
    prove if size > 0 { page_of(max(start, page * page_granules)) == page }
    if @pool.tag(page) is not none { return true }
  }

  false
}

// Returns the lowest place, from `earliest` on, to which the public object at `start` could move
// without touching another object or an owned page. That may overlap where it is, or be `start`.
pub fn Space.lowest_place(self, earliest: Size, start: Size, size: Size) -> Int {
  claim if earliest <= start and size > 0 { @is_lowest_place(result, earliest, start, size) }

  var place = earliest
  for at in earliest..start {
    invariant if size > 0 {
      place <= at <= place + size and @is_lowest_place(place, earliest, at, size)
    }

    if at == place + size { break }
    if @public.has(at) or @pool.tag(at / page_granules) is not none { place = at + 1 }
  }

  place
}

// Moves a public object, within pages that nobody owns. Nothing may be allocated until `note_moves`
// has been called, since those pages' gaps aren't listed again for each object.
pub fn Space.move_public(edit self, from: Int, size: Int, to: Int) {
  claim moved_public(old self, self, from, size, to)

  @public.clear_range(from, from + size)
  @used.clear_range(from, from + size)
  @public.set_range(to, to + size)
  @used.set_range(to, to + size)
  for page in to.ceil_div(page_granules)..(to + size).ceil_div(page_granules) {
    @first_objects[page] = u32(to)
  }
}

// Notes that public objects may have moved, anywhere before this granule.
pub fn Space.note_moves(edit self, end: Size) {
  claim noted_moves(old self, self, end.ceil_div(page_granules))

  for page in 0..end.ceil_div(page_granules) { @pool.note_changed(page, @public) }
}

// The claims above are written in terms of these definitions, which are never compiled.

pub spec fn Space.granule_count(self) -> Int { @pool.page_count() * page_granules }

spec fn Space.has_sizes(self) -> Bool {
  @used.words.size == @pool.page_count() * page_words and @public.words.size == @used.words.size
}

pub spec fn Space.is_owned(self, page: Int) -> Bool { @pool.is_owned(page) }

spec fn Space.is_open_to(self, area: Area, page: Int) -> Bool {
  area.owns(page) or not @is_owned(page)
}

pub spec fn Space.is_used(self, granule: Int) -> Bool { @used.is_set(granule) }

pub spec fn Space.used_bits(self) -> Bitmap { @used }

pub spec fn Space.unmarked_count(self) -> Int {
  count_both(@public.words, @used.words, @granule_count())
}

pub spec fn Area.owns(self, page: Int) -> Bool { is_in(@runs, page) }

pub spec fn Area.has_pages_of(self, other: Area) -> Bool { @runs == other.runs }

spec fn is_in(runs: [Pages], page: Int) -> Bool {
  opaque
  any run in runs { run.start <= page < run.end }
}

// Whether the area has filled this granule since it last recorded.
spec fn Area.has_unrecorded(self, granule: Int) -> Bool {
  @filling.filled.has(granule) or is_filled_in(@unrecorded, granule)
}

spec fn is_filled_in(list: [Filled], granule: Int) -> Bool {
  opaque
  any filled in list { filled.has(granule) }
}

pub spec fn Area.is_recorded(self) -> Bool {
  every at: Int { not @has_unrecorded(at) }
}

// Whether a granule is in use for one of an area's private objects.
pub spec fn Space.is_private(self, area: Area, granule: Int) -> Bool {
  area.owns(page_of(granule))
    and (@used.is_set(granule) or area.has_unrecorded(granule))
    and not @public.is_set(granule)
}

pub spec fn Area.private_count(self) -> Int { @other_granules + @filling.filled.size() }

pub spec fn Area.is_empty(self) -> Bool {
  @runs.is_empty()
    and @filling.is_valid()
    and @private_count() == 0
    and @is_recorded()
    and (every page: Int { not @owns(page) })
    and every at: Int { not @filling.offers(at) }
}

// What's public is in use, nothing else is in a page that has no owner, and the stored lists of
// gaps are up to date.
pub spec fn Space.is_valid(self) -> Bool {
  @has_sizes()
    and @pool.is_up_to_date(@public)
    and (every at: Int {
      if @public.is_set(at) { @used.is_set(at) }
    })
    and every at: Int {
      if @used.is_set(at) { @public.is_set(at) or @is_owned(page_of(at)) }
    }
}

// Whether an area agrees with this space, so that it only ever fills what's free in its own pages.
pub spec fn Space.holds(self, area: Area) -> Bool {
  @holds_pages(area)
    and area.filling.is_valid()
    and (every at: Int {
      if area.filling.offers(at) {
        area.owns(page_of(at)) and not @used.is_set(at) and not area.has_unrecorded(at)
      }
    })
    and if area.runs.get(area.current_run) is some(run) {
      run.start * page_granules <= area.filling.frontier()
        and every at in area.filling.frontier()..run.end * page_granules {
          not area.has_unrecorded(at)
        }
    } else {
      true
    }
}

spec fn Space.holds_pages(self, area: Area) -> Bool {
  (every page: Int {
    if area.owns(page) { @is_owned(page) }
  })
    and (every at: Int {
      if area.has_unrecorded(at) { area.owns(page_of(at)) }
    })
    and (area.has_recorded or every at: Int {
      if area.owns(page_of(at)) and @used.is_set(at) { @public.is_set(at) }
    })
}

// Whether the area could be given a new filling, and lose nothing.
spec fn Space.is_ready(self, area: Area) -> Bool {
  @is_valid() and @holds(area) and area.filling.is_unused()
}

// Whether these granules are free and in the area's current run, in which `used` shows all that
// comes after them.
spec fn Space.has_room(self, area: Area, start: Int, size: Int) -> Bool {
  @is_valid()
    and @holds_pages(area)
    and area.filling.is_unused()
    and size > 0
    and @used.is_gap(start, start + size)
    and area.runs.get(area.current_run) is some(run)
    and run.start * page_granules <= start
    and start + size <= run.end * page_granules
    and every at in start..run.end * page_granules { not area.has_unrecorded(at) }
}

pub spec fn are_apart(first: Area, second: Area) -> Bool {
  every page: Int { not (first.owns(page) and second.owns(page)) }
}

// Whether nothing changed outside one area's pages, and any page that it took had no owner.
pub spec fn stayed_within(before: Space, was: Area, after: Space, area: Area) -> Bool {
  after.granule_count() == before.granule_count()
    and (every page: Int {
      if area.owns(page) and not was.owns(page) { not before.is_owned(page) }
    })
    and (every page: Int {
      after.is_owned(page) == (area.owns(page) or (before.is_owned(page) and not was.owns(page)))
    })
    and every at: Int {
      if not area.owns(page_of(at)) and not was.owns(page_of(at)) {
        after.used.is_set(at) == before.used.is_set(at)
          and after.public.is_set(at) == before.public.is_set(at)
      }
    }
}

// Whether an area has gained just these private granules, which were free.
pub spec fn grew(
  before: Space,
  was: Area,
  after: Space,
  area: Area,
  start: Int,
  size: Int,
) -> Bool {
  stayed_within(before, was, after, area)
    and identical(after.public, before.public)
    and after.public_granules == before.public_granules
    and area.private_count() == was.private_count() + size
    and (every page: Int {
      if was.owns(page) { area.owns(page) }
    })
    and (every at in start..start + size { not before.is_private(was, at) })
    and every at: Int {
      after.is_private(area, at) == (before.is_private(was, at) or start <= at < start + size)
    }
}

// Whether an area has lost just these private granules.
pub spec fn published(
  before: Space,
  was: Area,
  after: Space,
  area: Area,
  start: Int,
  size: Int,
) -> Bool {
  after.is_valid()
    and after.holds(area)
    and stayed_within(before, was, after, area)
    and every at: Int {
      after.is_private(area, at) == (before.is_private(was, at) and not start <= at < start + size)
    }
}

// Whether the only change is that these granules aren't in `used`.
pub spec fn cleared(before: Space, after: Space, start: Int, size: Int) -> Bool {
  identical(after, Space { ..before, used: after.used })
    and after.used.words.size == before.used.words.size
    and every at: Int {
      after.is_used(at) == (before.is_used(at) and not start <= at < start + size)
    }
}

// Whether the only change is to the marks, which are the public granules' bits in `used`.
pub spec fn only_marked(before: Space, after: Space) -> Bool {
  identical(after, Space { ..before, used: after.used })
    and after.used.words.size == before.used.words.size
    and every at: Int {
      before.public.is_set(at) or after.used.is_set(at) == before.used.is_set(at)
    }
}

// Whether just the marked public granules are still public and in use, and no others have changed.
pub spec fn swept(before: Space, after: Space) -> Bool {
  kept_pages(before, after) and every at: Int {
    if before.public.is_set(at) {
      after.public.is_set(at) == not before.used.is_set(at)
        and after.used.is_set(at) == after.public.is_set(at)
    } else {
      not after.public.is_set(at) and after.used.is_set(at) == before.used.is_set(at)
    }
  }
}

spec fn kept_pages(before: Space, after: Space) -> Bool {
  after.has_sizes()
    and after.granule_count() == before.granule_count()
    and (every page: Int { after.is_owned(page) == before.is_owned(page) })
    and (after.pool.is_up_to_date(after.public) or not before.pool.is_up_to_date(before.public))
}

// Whether none of these granules is in a page that an area owns.
pub spec fn Space.is_unowned(self, start: Int, size: Int) -> Bool {
  every at in start..start + size { not @is_owned(page_of(at)) }
}

// Whether a granule is free, and in a page that nobody owns.
pub spec fn Space.is_vacant(self, granule: Int) -> Bool {
  not @public.is_set(granule) and not @is_owned(page_of(granule))
}

pub spec fn Space.has_vacant_run(self, start: Int, size: Int) -> Bool {
  opaque
  every at in start..start + size { @is_vacant(at) }
}

// Whether the object at `start` would fit at this place, and nowhere lower from `earliest` on.
pub spec fn Space.is_lowest_place(self, place: Int, earliest: Int, start: Int, size: Int) -> Bool {
  earliest <= place <= start
    and (every at in place..min(place + size, start) { @is_vacant(at) })
    and (place == earliest or not @is_vacant(place - 1))
    and every lower in earliest..place { not @has_vacant_run(lower, size) }
}

// Whether the only change is that one run of public granules is now somewhere else.
pub spec fn moved_public(before: Space, after: Space, from: Int, size: Int, to: Int) -> Bool {
  same_but_for_bits(before, after) and every at: Int {
    if to <= at < to + size or from <= at < from + size {
      after.public.is_set(at) == (to <= at < to + size)
        and after.is_used(at) == after.public.is_set(at)
    } else {
      same_bits(before, after, at)
    }
  }
}

// Whether the only change is to which granules are public, before `end` and in unowned pages.
pub spec fn only_moved(before: Space, after: Space, end: Int) -> Bool {
  same_but_for_bits(before, after) and every at: Int {
    same_bits(before, after, at)
      or (at < end
        and not before.is_owned(page_of(at))
        and after.is_used(at) == after.public.is_set(at))
  }
}

spec fn same_but_for_bits(before: Space, after: Space) -> Bool {
  identical(after, Space {
    ..before,
    used: after.used,
    public: after.public,
    first_objects: after.first_objects,
  })
    and after.used.words.size == before.used.words.size
    and after.public.words.size == before.public.words.size
}

spec fn same_bits(before: Space, after: Space, granule: Int) -> Bool {
  after.is_used(granule) == before.is_used(granule)
    and after.public.is_set(granule) == before.public.is_set(granule)
}

// Whether the only change is that the pool is up to date with the first few pages.
pub spec fn noted_moves(before: Space, after: Space, count: Int) -> Bool {
  identical(after, Space { ..before, pool: after.pool })
    and after.granule_count() == before.granule_count()
    and (every page: Int { after.is_owned(page) == before.is_owned(page) })
    and every page in 0..before.pool.page_count() {
      if page < count or before.pool.is_up_to_date_at(page, before.public) {
        after.pool.is_up_to_date_at(page, before.public)
      }
    }
}

// Whether a search found room or nothing, and left every object as it was.
spec fn searched(
  before: Space,
  was: Area,
  after: Space,
  area: Area,
  found: Int?,
  size: Int,
) -> Bool {
  if not before.is_ready(was) { return true }
  grew(before, was, after, area, 0, 0)
    and if found is some(start) { after.has_room(area, start, size) } else { after.is_ready(area) }
}

spec fn only_set_aside(was: Area, area: Area) -> Bool {
  area.filling.is_unused()
    and area.runs == was.runs
    and area.current_run == was.current_run
    and area.has_recorded == was.has_recorded
    and area.private_count() == was.private_count()
    and area.filling.frontier() == was.filling.frontier()
    and (every at: Int { area.filling.offers(at) == was.filling.offers(at) })
    and every at: Int { area.has_unrecorded(at) == was.has_unrecorded(at) }
}

// Whether just what's public is in use in these pages, and all other pages are as they were.
spec fn is_freed(runs: [Pages], public: [u64], used_before: [u64], used: [u64]) -> Bool {
  used.size == used_before.size and every at, word in used {
    if any run in runs { run.start * page_words <= at < run.end * page_words } {
      public.get(at) == word
    } else {
      word == used_before[at]
    }
  }
}
