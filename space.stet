// Decides where objects go, and frees them. It counts in granules, the unit that objects are
// aligned to, and knows nothing of what they hold.
//
// A page belongs to at most one area at a time, and only that area allocates in it. A public object
// stays where it was made until the heap is packed, so a page that's given back can have gaps,
// which its next owner fills.

part space/area
part space/search
part space/room
part space/sweeping
part space/moving
part space/forecasting
part space/rules
part proofs/space

import ./bitmap { Bitmap, bits_of_word, count_both, is_set_in }
import ./filling { Filled, Filling, took }
import ./gap_index { Gaps, Pages, no_gaps }
import ./gap_list { GapList, page_granules, page_of, page_words }
import ./page_pool {
  PagePool, Vacancy, are_gaps_of, gaps_of_page, gave_out, min_listed_gap, only_noted,
}

// `used` and `public` have a bit for every granule, and an object sets those of all its granules.
pub type Space {
  // The public objects, and the private ones that have been recorded.
  used: Bitmap,
  pub readonly public: Bitmap,
  // For each page whose first granule is public, where the object that has that granule starts.
  first_objects: List<u32>,
  pool: PagePool,
  pub readonly public_granules: Int,
}

pub fn Space.new(page_count: Size) -> Space {
  claim result.is_valid() and result.granule_count() == page_count * page_granules
  claim result.public.is_clear() and result.public_granules == 0
  claim every page: Int { not result.is_owned(page) }

  size = page_count * page_granules
  Space {
    used: Bitmap.new(size),
    public: Bitmap.new(size),
    first_objects: List.filled(page_count, u32(0)),
    pool: PagePool.new(page_count),
    public_granules: 0,
  }
}

pub fn Space.size_in_pages(self) -> Int { @used.words.size / page_words }

pub fn Space.has_owner(self, page: Int) -> Bool { @pool.tag(page) is not none }

pub fn Space.is_public(self, granule: Int) -> Bool { @public.has(granule) }

// Makes a private object's granules outlast their area.
pub fn Space.make_public(edit self, edit area: Area, start: Int, size: Int) {
  claim identical(area, Area { ..old area, other_granules: old area.other_granules - size })
  claim @public_granules == old @public_granules + size
  claim every at: Int {
    @public.is_set(at) == (old @public.is_set(at) or start <= at < start + size)
  }

  spec was_private = (old self).is_valid()
    and (old self).holds(old area)
    and size > 0
    and every at in start..start + size { (old self).is_private(old area, at) }

  claim if was_private { published(old self, old area, self, area, start, size) }

  @public.set_range(start, start + size)
  @used.set_range(start, start + size)
  for page in start / page_granules..(start + size - 1) / page_granules + 1 {
    invariant only_noted(old @pool, @pool, start / page_granules, page)

    @pool.note_published(page)
    if start <= page * page_granules { @first_objects[page] = u32(start) }
  }

  @public_granules += size
  area.other_granules -= size
  proof if was_private {
    prove (old self).is_private(old area, start)
    publishing_keeps(old self, old area, self, area, start, size)
  }
}
