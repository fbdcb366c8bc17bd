part of space

pub spec fn Area.differs_in_filling(self, was: Area) -> Bool {
  identical(self, Area { ..was, filling: @filling })
}

pub proof fn bumping_grows(space: Space, was: Area, area: Area, start: u32, size: Int) {
  require space.is_valid(), space.holds(was), size > 0
  require area.differs_in_filling(was), took(was.filling, area.filling, start, size)
  claim space.holds(area) and grew(space, was, space, area, start, size)
}

proof fn setting_aside_keeps(space: Space, was: Area, area: Area) {
  require space.is_valid(), space.holds(was), only_set_aside(was, area)
  claim space.is_ready(area) and grew(space, was, space, area, 0, 0)
}

proof fn recording_keeps(before: Space, was: Area, after: Space, area: Area) {
  require before.is_valid(), before.holds(was)
  require identical(after, Space { ..before, used: after.used }),
    after.used.words.size == before.used.words.size
  require every at: Int {
    after.used.is_set(at) == (before.used.is_set(at) or was.has_unrecorded(at))
  }

  require area.has_recorded, area.is_recorded(), area.filling.is_unused()
  require area.runs == was.runs, area.current_run == was.current_run
  require area.private_count() == was.private_count()
  require area.filling.frontier() == was.filling.frontier()
  require every at: Int { area.filling.offers(at) == was.filling.offers(at) }
  claim after.is_ready(area) and grew(before, was, after, area, 0, 0)
}

proof fn roomy_page_is_ready(
  before: Space,
  was: Area,
  after: Space,
  area: Area,
  page: Int,
  gaps: GapList,
) {
  require before.is_ready(was), identical(after, Space { ..before, pool: after.pool })
  require gave_out(before.pool, after.pool, page, page + 1), are_gaps_of(gaps, before.public, page)
  require identical(area, Area {
    ..was,
    filling: area.filling,
    runs: area.runs,
    current_run: area.current_run,
  })

  require area.runs.get(area.current_run) is some(run) and run.start == page and run.end == page + 1
  require every other: Int { area.owns(other) == (was.owns(other) or other == page) }
  require area.filling.is_unused(), page * page_granules <= area.filling.frontier()
  require every at: Int {
    area.filling.offers(at) == gaps.has(at - page * page_granules)
  }

  claim after.is_ready(area) and grew(before, was, after, area, 0, 0)
}

proof fn publishing_keeps(
  before: Space,
  was: Area,
  after: Space,
  area: Area,
  start: Int,
  size: Int,
) {
  require before.is_valid(), before.holds(was), start >= 0, size > 0, after.has_sizes()
  require every at in start..start + size { before.is_private(was, at) }
  require identical(area, Area { ..was, other_granules: area.other_granules })
  require only_noted(before.pool, after.pool, page_of(start), page_of(start + size - 1) + 1)
  require every at: Int {
    after.public.is_set(at) == (before.public.is_set(at) or start <= at < start + size)
  }

  require every at: Int {
    after.used.is_set(at) == (before.used.is_set(at) or start <= at < start + size)
  }

  claim published(before, was, after, area, start, size)

  prove every page in page_of(start)..page_of(start + size - 1) + 1 { was.owns(page) } by {
    prove before.is_private(was, max(start, page * page_granules))
  }

  prove every page in 0..after.pool.page_count() {
    after.pool.has_changed(page) or are_gaps_of(after.pool.listed(page), after.public, page)
  }
}

spec fn gave_back(before: PagePool, after: PagePool, public: Bitmap, runs: [Pages]) -> Bool {
  after.page_count() == before.page_count()
    and (after.is_up_to_date(public) or not before.is_up_to_date(public))
    and every page: Int {
      after.is_owned(page) == (before.is_owned(page) and not is_in(runs, page))
    }
}

proof fn freed_bits(runs: [Pages], public: [u64], before: [u64], after: [u64]) {
  require is_freed(runs, public, before, after)
  claim if public.size == before.size {
    every at: Int {
      is_set_in(after, at) == is_set_in(if is_in(runs, page_of(at)) { public } else { before }, at)
    }
  }
}

// Whether the words before `end` have been swept, and no others.
spec fn swept_up_to(before: Space, after: Space, end: Int, freed: Int) -> Bool {
  before.has_sizes()
    and kept_pages(before, after)
    and freed == count_both(before.public.words, before.used.words, end * 64)
    and every word in 0..before.used.words.size {
      public = before.public.words[word]
      used = before.used.words[word]
      if word < end {
        after.public.words[word] == public & ~(public & used)
          and after.used.words[word] == used ^ public
      } else {
        after.public.words[word] == public and after.used.words[word] == used
      }
    }
}

proof fn clearing_keeps_gaps(pool: PagePool, before: Bitmap, after: Bitmap, word: Int, dead: u64) {
  require 0 <= word < before.words.size
  require after.words == before.words.with_item_at(word, before.words[word] & ~dead)
  claim if pool.is_up_to_date(before) { pool.is_up_to_date(after) }
}

proof fn swept_bits(before: Space, after: Space, freed: Int) {
  require swept_up_to(before, after, before.used.words.size, freed)
  claim swept(before, after)

  prove every at: Int {
    after.public.is_set(at) == (before.public.is_set(at) and not before.used.is_set(at))
      and after.used.is_set(at) == (before.used.is_set(at) != before.public.is_set(at))
  }
}

spec fn ones_from(word: u64, k: Int) -> Int {
  if 0 <= k < 64 { (word >> k).count_ones() } else { 0 }
}

proof fn one_more_bit(first: u64, second: u64, k: Int) {
  require 0 <= k < 64
  claim ones_from(first & second, k)
    == ones_from(first & second, k + 1) + Int(has_bit(first, k) and has_bit(second, k))

  lowest_bit_counts((first & second) >> k)
  prove k == 63 or ((first & second) >> k) >> 1 == (first & second) >> (k + 1)
}

proof fn lowest_bit_counts(word: u64) {
  claim word.count_ones() == (word >> 1).count_ones() + Int(word & 1) by bits
}

proof fn bits_count(first: [u64], second: [u64], word: Int, k: Int) {
  require 0 <= word < first.size, first.size == second.size, 0 <= k <= 64
  decreases 64 - k
  claim count_both(first, second, word * 64 + 64)
    == count_both(first, second, word * 64 + k) + ones_from(first[word] & second[word], k)

  if k < 64 {
    bits_count(first, second, word, k + 1)
    one_more_bit(first[word], second[word], k)
    bits_of_word(first, word)
    bits_of_word(second, word)
  }
}

proof fn word_counts(first: [u64], second: [u64], word: Int) {
  require 0 <= word < first.size, first.size == second.size
  claim count_both(first, second, word * 64 + 64)
    == count_both(first, second, word * 64) + (first[word] & second[word]).count_ones()

  bits_count(first, second, word, 0)
}

// Once the moves are noted, the space is valid again, and no area can tell that they were made.
pub proof fn moving_keeps(before: Space, moved: Space, after: Space, end: Int) {
  require before.is_valid(), only_moved(before, moved, end)
  require noted_moves(moved, after, end.ceil_div(page_granules))
  claim after.is_valid()
  claim every area: Area {
    if before.holds(area) {
      after.holds(area)
        and every at: Int { after.is_private(area, at) == before.is_private(area, at) }
    }
  }
}
