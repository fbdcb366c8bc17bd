// How far a request has filled the listed gaps of one page.

import ./gap_list {
  GapList, Position, Positions, max_gaps, no_positions, page_granules, sum_of, total_between,
}

type GapNumber = Int where 0 <= it < max_gaps

// Objects lie from `starts[n]` up to `cursors[n]`, which count from the granule `page_start`.
pub data Filled { page_start: u32, starts: Positions, cursors: Positions }

pub fn Filled.total(self) -> Int {
  claim result == @size()

  total_between(@starts, @cursors)
}

// Gaps are filled in order. What's left of one is passed over once an object doesn't fit there.
pub type Filling {
  current: GapNumber = 0,
  pub readonly filled: Filled,
  ends: Positions,
  // The granule from which there may be gaps that aren't listed. Nothing after it has been filled.
  pub readonly listed_to: Int,
}

// Returns a filling that has room for nothing.
pub fn Filling.empty() -> Filling {
  claim result.is_unused() and every at: Int { not result.offers(at) }

  filled = Filled { page_start: 0, starts: no_positions, cursors: no_positions }
  Filling { filled, ends: no_positions, listed_to: 0 }
}

pub fn Filling.new(page: Int, gaps: GapList) -> Filling {
  claim if gaps.is_in_order() { result.is_unused() }
  claim every at: Int { result.offers(at) == gaps.has(at - page * page_granules) }
  claim every from in 0..page_granules + 1 {
    if gaps.is_in_order() and gaps.starts_from(from) {
      page * page_granules + from <= result.frontier()
    }
  }

  page_start = page * page_granules
  Filling {
    filled: Filled { page_start: u32(page_start), starts: gaps.starts, cursors: gaps.starts },
    ends: gaps.ends,
    listed_to: page_start + if gaps.is_full() { gaps.ends[max_gaps - 1] } else { page_granules },
  }
}

// Takes some granules from the current gap or the next, and returns the first, if they fit there.
// In a page that has public objects, a gap may run out every few calls, so there's no branch on it.
pub inline fn Filling.bump(edit self, size: Size) -> u32? {
  claim if result is none { identical(self, old self) }
  claim if (old self).is_valid() and size > 0 { took(old self, self, result, size) }

  @bump_in(@current + Int(@filled.cursors[@current] + size > @ends[@current]), size)
}

// Does the same in the first of the later gaps that has room.
pub fn Filling.bump_further(edit self, size: Size) -> u32? {
  claim if (old self).is_valid() and size > 0 { took(old self, self, result, size) }

  for gap in @current + 1..max_gaps {
    if @ends[gap] == 0 { break }
    if @bump_in(gap, size) is some(start) { return start }
  }

  none
}

inline fn Filling.bump_in(edit self, gap: Int, size: Size) -> u32? {
  claim if result is none { identical(self, old self) }
  claim if (old self).is_valid() and size > 0 and gap >= old @current {
    took(old self, self, result, size)
  }

  start = @filled.cursors[gap]
  if start + size > @ends[gap] { return none }
  @filled.cursors[gap] = Position(start + size)
  @current = gap
  @filled.page_start + start
}

// Takes the gaps after the current one off the list, so that `bump` won't move on to them.
pub fn Filling.stop_after_current(edit self) {
  claim if (old self).is_valid() { only_stopped(old self, self) }

  if @ends[@current + 1] == 0 { return }
  @ends[@current + 1..].fill(0)
  @listed_to = Int(@filled.page_start) + @ends[@current]
}

// Returns what has been filled since the last call.
pub fn Filling.take_filled(edit self) -> Filled {
  claim identical(result, old @filled) and @listed_to == old @listed_to
  claim if (old self).is_valid() { @is_unused() and @frontier() == (old self).frontier() }
  claim if (old self).is_valid() and result.size() == 0 {
    every at: Int { not result.has(at) }
  }

  claim every at: Int { @offers(at) == (old self).offers(at) }

  filled = @filled
  @filled.starts = @filled.cursors
  filled
}

// The claims above are written in terms of these definitions, which are never compiled.

pub spec fn Filled.has(self, at: Int) -> Bool {
  opaque
  any n in 0..max_gaps + 1 { @page_start + @starts[n] <= at < @page_start + @cursors[n] }
}

pub spec fn Filled.size(self) -> Int {
  opaque
  sum_of(@cursors) - sum_of(@starts)
}

// Whether `bump` may yet give out this granule.
pub spec fn Filling.offers(self, at: Int) -> Bool {
  opaque
  any n in @current..max_gaps + 1 {
    @filled.page_start + @filled.cursors[n] <= at < @filled.page_start + @ends[n]
  }
}

// Nothing before this granule is on offer, or is left for a search to find.
pub spec fn Filling.frontier(self) -> Int {
  opaque
  if @ends[@current] == 0 { @listed_to } else { @filled.page_start + @filled.cursors[@current] }
}

// Whether what's left of the gaps is in order, and ends by `listed_to`.
pub spec fn Filling.is_valid(self) -> Bool {
  opaque
  @ends[max_gaps] == 0
    and (every n in 0..max_gaps + 1 { @filled.starts[n] <= @filled.cursors[n] })
    and (every n in @current..max_gaps + 1 {
      @ends[n] == 0
        or (@filled.cursors[n] <= @ends[n] and @filled.page_start + @ends[n] <= @listed_to)
    })
    and every later in @current..max_gaps + 1 {
      every n in @current..later { @ends[later] == 0 or 0 < @ends[n] <= @filled.cursors[later] }
    }
}

// Whether it has filled nothing since it was made, or since `take_filled`.
pub spec fn Filling.is_unused(self) -> Bool {
  @is_valid() and @filled.size() == 0 and every at: Int { not @filled.has(at) }
}

// Whether just these granules were filled, which were on offer and now aren't.
pub spec fn took(before: Filling, after: Filling, taken: u32?, size: Int) -> Bool {
  start = taken else return identical(after, before)
  after.is_valid()
    and before.frontier() <= start
    and after.frontier() == start + size
    and after.filled.size() == before.filled.size() + size
    and (every at in start..start + size { before.offers(at) })
    and (every at: Int {
      if after.offers(at) { before.offers(at) }
    })
    and every at: Int {
      after.filled.has(at) == (before.filled.has(at) or start <= at < start + size)
    }
}

// Whether the only change is that fewer granules may be on offer.
pub spec fn only_stopped(before: Filling, after: Filling) -> Bool {
  after.is_valid()
    and identical(after.filled, before.filled)
    and after.frontier() == before.frontier()
    and every at: Int {
      if after.offers(at) { before.offers(at) }
    }
}
