// Keeps the pages that no area owns, and chooses among them.
//
// Most pages come back with no more public objects than they had, and are soon taken again for
// small objects. That only flips some bits. A page's gaps are listed again only if they've changed,
// and the exact index is brought up to date only when it's asked.

import ./bitmap { Bitmap, is_set_in }
import ./gap_index { GapIndex, Gaps, Pages, no_gaps }
import ./gap_list { GapList, empty_gap_list, page_granules, page_of, page_words }
import ./page_set { PageSet }

// A smaller gap than this would often be too small for the next object, so it's only listed when
// there's nowhere better.
pub const min_listed_gap = 12

// Taking a page costs more than a few objects do, so one with less than this in its listed gaps is
// left alone for as long as there's another. A higher limit spreads objects over more memory.
const min_room = page_granules / 2

type Page {
  is_owned: Bool = false,
  // Whether its public objects have changed since `is_roomy` and its list of gaps were worked out.
  has_changed: Bool = false,
  is_roomy: Bool = true,
  // This is false until it first changes, so that the list for an unused page costs no memory.
  has_list: Bool = false,
  // While it's owned, a number that its owner gave, to know the page by.
  tag: u32 = 0,
}

pub type PagePool {
  pages: List<Page>,
  gap_lists: List<GapList>,
  // The roomy pages that nobody owns.
  roomy: PageSet,
  // Every gap in the pages that nobody owns, though it's out of date for those in `unindexed`.
  index: GapIndex,
  unindexed: PageSet,
  index_updates: Int = 0,
}

const whole_page = GapList.of([u64(0); page_words], from: 0, min_listed_gap)

pub fn PagePool.new(page_count: Size) -> PagePool {
  claim result.page_count() == page_count and every page: Int { not result.is_owned(page) }
  claim every public: Bitmap {
    if public.is_clear() { result.is_up_to_date(public) }
  }

  var pool = PagePool {
    pages: List.filled(page_count, Page {}),
    gap_lists: List.filled(page_count, empty_gap_list),
    roomy: PageSet.new(page_count),
    index: GapIndex.new(page_count, page_granules),
    unindexed: PageSet.new(page_count),
  }

  size = u32(page_granules)
  blank = Gaps { leading: size, longest: size, trailing: size, total: size }
  pool.index.update(0, page_count, _ => blank)
  for page in 0..page_count { pool.roomy.add(page) }
  pool
}

// Takes the lowest roomy page, if one of its listed gaps has this size. Taking the lowest packs
// public objects together, which keeps long gaps for large objects and leaves memory untouched.
pub fn PagePool.take_roomy(edit self, size: Int, tag: u32) -> (Int, GapList)? {
  claim if result is some((page, gaps)) {
    gave_out(old self, self, page, page + 1) and gaps == (old self).listed(page)
  } else {
    identical(self, old self)
  }

  page = try @roomy.lowest()
  gaps = if @pages[page].has_list { @gap_lists[page] } else { whole_page }
  if size > min_listed_gap and gaps.longest() < size { return none }
  @mark_owned(page, tag)
  (page, gaps)
}

// Returns the page that `take_roomy` is likely to take next, and fetches its list into the cache.
pub fn PagePool.prefetch_next(self) -> Int? {
  page = try @roomy.lowest()
  @gap_lists.prefetch(page)
  page
}

// Takes the pages that hold the start of the first gap of this size, if there's any such gap.
pub fn PagePool.take_fitting(edit self, size: Int, public: Bitmap, tag: u32) -> Pages? {
  claim if result is some(run) {
    gave_out(old self, self, run.start, run.end)
  } else {
    gave_out(old self, self, 0, 0)
  }

  @update_index(public)
  run = try @index.find(size)
  for page in run.start..run.end { @mark_owned(page, tag) }

  run
}

// Takes those of these pages that nobody owns.
pub fn PagePool.take_unowned(edit self, run: Pages, tag: u32) {
  claim took_unowned(old self, self, run.start, run.end)

  for page in run.start..run.end {
    if not @pages[page].is_owned { @mark_owned(page, tag) }
  }
}

// Returns the tag that a page was taken with, or none if nobody owns it.
pub fn PagePool.tag(self, page: Int) -> u32? {
  claim (result is none) == not @is_owned(page)

  if @pages[page].is_owned { @pages[page].tag } else { none }
}

// The free granules in the pages that nobody owns. While `version` is the same, so are those pages
// and the places of their objects.
pub data Vacancy { granules: Int, version: Int }

// This edits the pool only to bring its index up to date.
pub fn PagePool.vacancy(edit self, public: Bitmap) -> Vacancy {
  claim gave_out(old self, self, 0, 0)

  @update_index(public)
  Vacancy { granules: @index.total(), version: @index_updates }
}

// Counts the free granules of a page that nobody owns, unless the index is out of date for it.
pub fn PagePool.free_in(self, page: Int) -> Int? {
  if @unindexed.has(page) { none } else { @index.total_in(page) }
}

fn PagePool.mark_owned(edit self, page: Int, tag: u32) {
  // `roomy` and `index` only propose a page. This check is what the proofs rely on.
  if @pages[page].is_owned { panic("only a page that nobody owns is offered") }
  @pages[page].is_owned = true
  @pages[page].tag = tag
  @roomy.remove(page)
  @unindexed.add(page)
}

// This is inline so that a refusal pays little for an index that's up to date already.
inline fn PagePool.update_index(edit self, public: Bitmap) {
  while @unindexed.lowest() is some(start) { @index_pages_from(start, public) }
}

fn PagePool.index_pages_from(edit self, start: Int, public: Bitmap) {
  var end = start
  while @unindexed.has(end) {
    @unindexed.remove(end)
    end += 1
    if end == @pages.size { break }
  }

  @index_updates += 1
  @index.update(start, end, page => {
    if @pages[page].is_owned { no_gaps } else { Gaps.measure(public.words.chunk(page, page_words)) }
  })
}

// Lets any area take a page.
pub fn PagePool.give_back(edit self, page: Int, public: Bitmap) {
  claim @page_count() == (old self).page_count()
  claim every other: Int {
    @is_owned(other) == ((old self).is_owned(other) and other != page)
  }

  claim if (old self).is_up_to_date(public) { @is_up_to_date(public) }

  if @pages[page].has_changed { @list_gaps(page, public) }
  @pages[page].is_owned = false
  if @pages[page].is_roomy { @roomy.add(page) }
  @unindexed.add(page)
}

fn PagePool.list_gaps(edit self, page: Int, public: Bitmap) {
  gaps = GapList.of(public.words.chunk(page, page_words), from: 0, min_listed_gap)
  proof gaps_of_page(gaps, public, page)
  @gap_lists[page] = gaps
  @pages[page] = Page { is_roomy: gaps.total() >= min_room, has_list: true }
}

// Notes that an object in a page has become public. The page is owned, as the object was private.
pub fn PagePool.note_published(edit self, page: Int) { @pages[page].has_changed = true }

// Notes that some public objects in a page have been freed, or have moved in or out.
pub fn PagePool.note_changed(edit self, page: Int, public: Bitmap) {
  claim @page_count() == (old self).page_count()
  claim every other: Int { @is_owned(other) == (old self).is_owned(other) }
  claim if (old self).is_up_to_date(public) { @is_up_to_date(public) }
  claim every other in 0..@page_count() {
    if other == page or (old self).is_up_to_date_at(other, public) {
      @is_up_to_date_at(other, public)
    }
  }

  @pages[page].has_changed = true
  if @pages[page].is_owned { return }
  @roomy.remove(page)
  proof { unfold PagePool.give_back }
  @give_back(page, public)
}

// The claims above are written in terms of these definitions, which are never compiled.

pub spec fn PagePool.page_count(self) -> Int { @pages.size }

pub spec fn PagePool.is_owned(self, page: Int) -> Bool {
  0 <= page < @pages.size and @pages[page].is_owned
}

pub spec fn PagePool.has_changed(self, page: Int) -> Bool {
  0 <= page < @pages.size and @pages[page].has_changed
}

// The gaps that the next owner of a page would be given.
pub spec fn PagePool.listed(self, page: Int) -> GapList {
  if 0 <= page < min(@pages.size, @gap_lists.size) and @pages[page].has_list {
    @gap_lists[page]
  } else {
    whole_page
  }
}

// Whether these gaps are in order and inside the page, and have none of the bitmap's bits.
pub spec fn are_gaps_of(gaps: GapList, bitmap: Bitmap, page: Int) -> Bool {
  opaque
  gaps.is_in_order() and every at: Int {
    if gaps.has(at - page * page_granules) { page_of(at) == page and not bitmap.is_set(at) }
  }
}

// Whether no stored gap has a public granule, except in an owned page that's due to be listed
// again when it's given back.
pub spec fn PagePool.is_up_to_date(self, public: Bitmap) -> Bool {
  every page in 0..@pages.size { @is_up_to_date_at(page, public) }
}

pub spec fn PagePool.is_up_to_date_at(self, page: Int, public: Bitmap) -> Bool {
  if @has_changed(page) { @is_owned(page) } else { are_gaps_of(@listed(page), public, page) }
}

// Whether these pages had no owner and now have, with no other change to any page.
pub spec fn gave_out(before: PagePool, after: PagePool, start: Int, end: Int) -> Bool {
  took_unowned(before, after, start, end) and every page in start..end { not before.is_owned(page) }
}

// Whether all of these pages now have an owner, with no other change to any page.
pub spec fn took_unowned(before: PagePool, after: PagePool, start: Int, end: Int) -> Bool {
  after.page_count() == before.page_count()
    and (every page: Int {
      after.is_owned(page) == (before.is_owned(page) or start <= page < end)
    })
    and every page in 0..before.page_count() {
      after.has_changed(page) == before.has_changed(page)
        and after.listed(page) == before.listed(page)
    }
}

// Whether these pages are now due to be listed again, with no other change to any page.
pub spec fn only_noted(before: PagePool, after: PagePool, start: Int, end: Int) -> Bool {
  after.page_count() == before.page_count() and every page in 0..before.page_count() {
    after.has_changed(page) == (before.has_changed(page) or start <= page < end)
      and after.is_owned(page) == before.is_owned(page)
      and after.listed(page) == before.listed(page)
  }
}

pub proof fn gaps_of_page(gaps: GapList, bitmap: Bitmap, page: Int) {
  require 0 <= page, (page + 1) * page_words <= bitmap.words.size, gaps.is_in_order()
  require gaps.is_clear_in(bitmap.words[page * page_words..(page + 1) * page_words])
  claim are_gaps_of(gaps, bitmap, page)

  words = bitmap.words[page * page_words..(page + 1) * page_words]
  prove every at in page * page_granules..(page + 1) * page_granules {
    is_set_in(bitmap.words, at) == is_set_in(words, at - page * page_granules)
  }
}
