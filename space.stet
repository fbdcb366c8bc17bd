// Decides where objects go, and frees them. It counts in granules, the unit that objects are
// aligned to, and knows nothing of what they hold.
//
// A page belongs to at most one area at a time, and only that area allocates in it. A public object
// stays where it was made, so a page that's given back can have gaps, which its next owner fills.

import ./bitmap { Bitmap, Gap }
import ./gap_index { GapIndex, Gaps, Pages, no_gaps }

pub const page_granules = 1024

const page_words = page_granules / 64

// Taking a page costs more than a few objects do, so a page that has only gaps smaller than this is
// left alone for as long as there's another.
const preferred_gap = 64

// `used` and `public` have a bit for every granule, and an object sets those of all its granules.
pub type Space {
  // What can't be allocated: every object, and the gap that each area is filling.
  used: Bitmap,
  pub readonly public: Bitmap,
  owned_pages: Bitmap,
  // The gaps in the pages that no area owns.
  unowned: GapIndex,
  pub readonly public_granules: Int,
}

// The pages of one request. It's filling the gap from `cursor` to `limit`, in `runs[current_run]`.
pub type Area { cursor: Int = 0, limit: Int = 0, runs: List<Pages> = [], current_run: Int = 0 }

pub fn Area.new() -> Area { Area {} }

// Takes some granules from the gap that's being filled, and returns the first, if they fit there.
pub inline fn Area.bump(edit self, size: Int) -> Int? {
  if @limit - @cursor < size { return none }
  @cursor += size
  @cursor - size
}

pub fn Space.new(page_count: Int) -> Space {
  size = page_count * page_granules
  var space = Space {
    used: Bitmap.new(size),
    public: Bitmap.new(size),
    owned_pages: Bitmap.new(page_count),
    unowned: GapIndex.new(page_count, page_granules),
    public_granules: 0,
  }

  space.offer(Pages { start: 0, end: page_count })
  space
}

// Moves an area on to a gap of at least this size, and returns the gap. Returns none if there's no
// such gap in the area's own pages or in those that nobody owns.
pub fn Space.open_gap(edit self, edit area: Area, size: Int) -> Gap? {
  @used.clear_range(area.cursor, area.limit)
  area.limit = area.cursor

  gap = try (@gap_ahead(area, size)
    else @gap_in_new_pages(edit area, size)
    else @gap_passed_over(edit area, size))

  @used.set_range(gap.start, gap.end)
  area.cursor = gap.start
  area.limit = gap.end
  gap
}

fn Space.gap_ahead(self, area: Area, size: Int) -> Gap? {
  run = try area.runs.get(area.current_run)
  @used.find_gap(area.cursor, run.end * page_granules, size)
}

// The lowest pages are taken first. That packs public objects together, which keeps long gaps for
// large objects, and has one request after another use memory that's still in the cache.
fn Space.gap_in_new_pages(edit self, edit area: Area, size: Int) -> Gap? {
  run = try (@unowned.find(max(size, preferred_gap)) else @unowned.find(size))
  @owned_pages.set_range(run.start, run.end)
  @unowned.update(run.start, run.end, _ => no_gaps)
  area.current_run = area.runs.size
  area.runs.push(run)
  gap = @gap_in(run, size) else panic("the index only offers pages that have the gap")
  gap
}

// This goes round from where it last stopped, so that filling many small gaps isn't quadratic.
fn Space.gap_passed_over(self, edit area: Area, size: Int) -> Gap? {
  for step in 1..=area.runs.size {
    at = (area.current_run + step) % area.runs.size
    if @gap_in(area.runs[at], size) is some(gap) {
      area.current_run = at
      return gap
    }
  }

  none
}

fn Space.gap_in(self, run: Pages, size: Int) -> Gap? {
  @used.find_gap(run.start * page_granules, run.end * page_granules, size)
}

pub fn Space.is_public(self, granule: Int) -> Bool { @public.has(granule) }

// Makes a private object's granules outlast their area.
pub fn Space.make_public(edit self, start: Int, size: Int) {
  @public.set_range(start, start + size)
  @public_granules += size
}

// Counts the granules of an area's private objects.
pub fn Space.private_granules(self, area: Area) -> Int {
  var count = 0
  for run in area.runs {
    for word in run.start * page_words..run.end * page_words {
      count += (@used.words[word] & ~@public.words[word]).count_ones()
    }
  }

  count - (area.limit - area.cursor)
}

// Frees all that's private in an area, and gives back its pages. The area is then empty.
pub fn Space.release(edit self, edit area: Area) {
  tested claim is_freed(old area.runs, @public.words, old @used.words, @used.words)

  for run in area.runs {
    start = run.start * page_words
    end = run.end * page_words
    @used.words[start..end].copy_from(@public.words[start..end])
    @offer(run)
  }

  area.runs.clear()
  area.current_run = 0
  area.cursor = 0
  area.limit = 0
}

// Frees the public granules that aren't marked, and returns how many there were. It clears the
// marks, of which only public granules may have one.
pub fn Space.sweep(edit self, edit marks: Bitmap) -> Int {
  var freed = 0
  for page in 0..marks.words.size / page_words {
    freed_before = freed
    for word in page * page_words..(page + 1) * page_words {
      // Skipping a word keeps the system from having to supply memory that the heap never used.
      if @public.words[word] == 0 { continue }
      dead = @public.words[word] & ~marks.words[word]
      @used.words[word] &= ~dead
      @public.words[word] &= ~dead
      marks.words[word] = 0
      freed += dead.count_ones()
    }

    if freed > freed_before and not @owned_pages.has(page) {
      @offer(Pages { start: page, end: page + 1 })
    }
  }

  @public_granules -= freed
  freed
}

// Lets any area take these pages.
fn Space.offer(edit self, run: Pages) {
  @owned_pages.clear_range(run.start, run.end)
  @unowned.update(run.start, run.end, page => Gaps.measure(@used.words.chunk(page, page_words)))
}

// Whether just what's public is in use in these pages, and all other pages are as they were.
spec fn is_freed(runs: [Pages], public: [u64], used_before: [u64], used: [u64]) -> Bool {
  used.size == used_before.size and every at, word in used {
    if any run in runs { run.start * page_words <= at < run.end * page_words } {
      public.get(at) == word
    } else {
      word == used_before[at]
    }
  }
}
