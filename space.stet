// Decides where objects go, and frees them. It counts in granules, the unit that objects are
// aligned to, and knows nothing of what they hold.
//
// A page belongs to at most one area at a time, and only that area allocates in it. A public object
// stays where it was made, so a page that's given back can have gaps, which its next owner fills.

import ./bitmap { Bitmap }
import ./filling { Filled, Filling }
import ./gap_index { Pages }
import ./gap_list { GapList, page_granules, page_words }
import ./page_pool { PagePool, min_listed_gap }

// An area that has filled this many pages records them, so that its list of them stays small.
const max_unrecorded = 128

// `used` and `public` have a bit for every granule, and an object sets those of all its granules.
pub type Space {
  // The public objects, and the private ones that have been recorded.
  used: Bitmap,
  pub readonly public: Bitmap,
  pool: PagePool,
  pub readonly public_granules: Int,
}

// The pages of one request. The page that it's filling is in `runs[current_run]`.
pub type Area {
  pub filling: Filling = Filling.empty(),
  runs: List<Pages> = [],
  current_run: Int = 0,
  // How many of the runs it has gone back over.
  revisited: Int = 0,
  // What it has filled elsewhere, and `used` doesn't show yet. Most areas end before that matters.
  unrecorded: List<Filled> = [],
  // Whether `used` may show any of its private objects.
  has_recorded: Bool = false,
  // The granules that it has allocated outside `filling`, less all that it has published.
  other_granules: Int = 0,
}

pub fn Area.new() -> Area { Area {} }

// Counts the granules of an area's private objects.
pub fn Area.private_granules(self) -> Int { @other_granules + @filling.filled.total() }

fn Area.add_run(edit self, run: Pages) {
  @current_run = @runs.size
  @runs.push(run)
}

fn Area.set_filled_aside(edit self) {
  filled = @filling.take_filled()
  total = filled.total()
  if total == 0 { return }
  @other_granules += total
  @unrecorded.push(filled)
}

pub fn Space.new(page_count: Size) -> Space {
  size = page_count * page_granules
  Space {
    used: Bitmap.new(size),
    public: Bitmap.new(size),
    pool: PagePool.new(page_count),
    public_granules: 0,
  }
}

// Finds room for an object that the area's filling couldn't bump, and returns its first granule.
// Returns none if there's no such gap in the area's own pages or in those that nobody owns.
pub fn Space.allocate(edit self, edit area: Area, size: Size) -> u32? {
  if area.filling.bump_further(size) is some(start) { return start }
  area.set_filled_aside()
  if area.unrecorded.size >= max_unrecorded { @record(edit area) }
  if @gap_ahead(area, size) is some(start) { return @allocate_at(edit area, start, size) }
  if @pool.take_roomy(size) is some((page, gaps)) {
    area.add_run(Pages { start: page, end: page + 1 })
    area.filling = Filling.new(page, gaps)
    return area.filling.bump(size) else area.filling.bump_further(size)
  }

  start = try (@gap_on_revisit(edit area, size)
    else @gap_in_new_pages(edit area, size)
    else @gap_passed_over(edit area, size))

  @allocate_at(edit area, start, size)
}

// Allocates in a gap that was searched for, and has the area fill the rest of its page next.
fn Space.allocate_at(edit self, edit area: Area, start: Int, size: Size) -> u32 {
  end = start + size
  @used.set_range(start, end)
  area.has_recorded = true
  area.other_granules += size

  page = (end - 1) / page_granules
  from = end - page * page_granules

  // Room may be short, so this lists smaller gaps too, in case the next objects are smaller.
  min_size = min(size.ceil_div(2), min_listed_gap)
  gaps = GapList.of(@used.words.chunk(page, page_words), from, min_size)
  area.filling = Filling.new(page, gaps)
  u32(start)
}

fn Space.gap_ahead(self, area: Area, size: Int) -> Int? {
  run = try area.runs.get(area.current_run)
  @used.find_gap(area.filling.listed_to, run.end * page_granules, size)?.start
}

// When no roomy page will do, an area goes over each of its pages once more before it takes others.
// Without that, the gaps that requests pass over would have a crowded heap refuse objects sooner.
fn Space.gap_on_revisit(edit self, edit area: Area, size: Int) -> Int? {
  @record(edit area)
  while area.runs.get(area.revisited) is some(run) {
    if @gap_in(run, size) is some(start) {
      area.current_run = area.revisited
      return start
    }

    area.revisited += 1
  }

  none
}

fn Space.gap_in_new_pages(edit self, edit area: Area, size: Int) -> Int? {
  run = try @pool.take_fitting(size, @public)
  area.add_run(run)
  start = @gap_in(run, size) else panic("the index only offers pages that have the gap")
  start
}

// This goes round from where it last stopped, so that filling many small gaps isn't quadratic.
fn Space.gap_passed_over(edit self, edit area: Area, size: Int) -> Int? {
  @record(edit area)
  for step in 1..=area.runs.size {
    at = (area.current_run + step) % area.runs.size
    if @gap_in(area.runs[at], size) is some(start) {
      area.current_run = at
      return start
    }
  }

  none
}

fn Space.gap_in(self, run: Pages, size: Int) -> Int? {
  @used.find_gap(run.start * page_granules, run.end * page_granules, size)?.start
}

// Makes `used` show all of an area's objects.
pub fn Space.record(edit self, edit area: Area) {
  area.set_filled_aside()
  for filled in area.unrecorded {
    page_start = Int(filled.page_start)
    for n, start in filled.starts {
      @used.set_range(page_start + start, page_start + filled.cursors[n])
    }
  }

  area.unrecorded.clear()
  area.has_recorded = true
}

// Returns the page that's likely to be taken next, and fetches what's known of it into the cache.
pub fn Space.prefetch_next_page(self) -> Int? {
  page = try @pool.prefetch_next()
  for word in 0..=page_words by 8 { @public.words.prefetch(page * page_words + word) }
  page
}

pub fn Space.is_public(self, granule: Int) -> Bool { @public.has(granule) }

// Makes a private object's granules outlast their area.
pub fn Space.make_public(edit self, edit area: Area, start: Int, size: Int) {
  @public.set_range(start, start + size)
  @used.set_range(start, start + size)
  for page in start / page_granules..=(start + size - 1) / page_granules {
    @pool.note_published(page)
  }

  @public_granules += size
  area.other_granules -= size
}

// Frees all that's private in an area, and gives back its pages. The area is then empty.
pub fn Space.release(edit self, edit area: Area) {
  claim if old area.has_recorded {
    is_freed(old area.runs, @public.words, old @used.words, @used.words)
  } else {
    identical(@used, old @used)
  }

  for run in area.runs {
    if area.has_recorded {
      start = run.start * page_words
      end = run.end * page_words
      @used.words[start..end].copy_from(@public.words[start..end])
    }

    for page in run.start..run.end { @pool.give_back(page, @public) }
  }

  area.filling = Filling.empty()
  area.runs.clear()
  area.current_run = 0
  area.revisited = 0
  area.unrecorded.clear()
  area.has_recorded = false
  area.other_granules = 0
}

// A collection marks a public object by clearing its bits in `used`, and the sweep sets them again.
// That saves a third bitmap. Every area has to be recorded first, or a dead object would come back
// when it is.
pub fn Space.mark(edit self, start: Int, size: Int) { @used.clear_range(start, start + size) }

pub fn Space.is_marked(self, public_granule: Int) -> Bool { not @used.has(public_granule) }

// Frees the public granules that aren't marked, and returns how many there were.
pub fn Space.sweep(edit self) -> Int {
  var freed = 0
  for page in 0..@public.words.size / page_words {
    freed_before = freed
    for word in page * page_words..(page + 1) * page_words {
      // Skipping a word keeps the system from having to supply memory that the heap never used.
      public = @public.words[word]
      if public == 0 { continue }
      dead = public & @used.words[word]
      @used.words[word] ^= public
      @public.words[word] = public & ~dead
      freed += dead.count_ones()
    }

    if freed > freed_before { @pool.note_freed(page, @public) }
  }

  @public_granules -= freed
  freed
}

// Whether just what's public is in use in these pages, and all other pages are as they were.
spec fn is_freed(runs: [Pages], public: [u64], used_before: [u64], used: [u64]) -> Bool {
  used.size == used_before.size and every at, word in used {
    if any run in runs { run.start * page_words <= at < run.end * page_words } {
      public.get(at) == word
    } else {
      word == used_before[at]
    }
  }
}
