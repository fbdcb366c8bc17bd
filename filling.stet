// How far a request has filled the listed gaps of one page.

import ./gap_list {
  GapList, Position, Positions, max_gaps, no_positions, page_granules, total_between,
}

type GapNumber = Int where 0 <= it < max_gaps

// Objects lie from `starts[n]` up to `cursors[n]`, which count from the granule `page_start`.
pub data Filled { page_start: u32, starts: Positions, cursors: Positions }

pub fn Filled.total(self) -> Int { total_between(@starts, @cursors) }

// Gaps are filled in order. What's left of one is passed over once an object doesn't fit there.
pub type Filling {
  current: GapNumber = 0,
  pub readonly filled: Filled,
  ends: Positions,
  // The granule from which there may be gaps that aren't listed. Nothing after it has been filled.
  pub readonly listed_to: Int,
}

// Returns a filling that has room for nothing.
pub fn Filling.empty() -> Filling {
  filled = Filled { page_start: 0, starts: no_positions, cursors: no_positions }
  Filling { filled, ends: no_positions, listed_to: 0 }
}

pub fn Filling.new(page: Int, gaps: GapList) -> Filling {
  page_start = page * page_granules
  Filling {
    filled: Filled { page_start: u32(page_start), starts: gaps.starts, cursors: gaps.starts },
    ends: gaps.ends,
    listed_to: page_start + if gaps.is_full() { gaps.ends[max_gaps - 1] } else { page_granules },
  }
}

// Takes some granules from the current gap or the next, and returns the first, if they fit there.
// In a page that has public objects, a gap may run out every few calls, so there's no branch on it.
pub inline fn Filling.bump(edit self, size: Size) -> u32? {
  @bump_in(@current + Int(@filled.cursors[@current] + size > @ends[@current]), size)
}

// Does the same in the first of the later gaps that has room.
pub fn Filling.bump_further(edit self, size: Size) -> u32? {
  for gap in @current + 1..max_gaps {
    if @ends[gap] == 0 { break }
    if @bump_in(gap, size) is some(start) { return start }
  }

  none
}

inline fn Filling.bump_in(edit self, gap: Int, size: Size) -> u32? {
  start = @filled.cursors[gap]
  if start + size > @ends[gap] { return none }
  @filled.cursors[gap] = Position(start + size)
  @current = gap
  @filled.page_start + start
}

// Takes the gaps after the current one off the list, so that `bump` won't move on to them.
pub fn Filling.stop_after_current(edit self) {
  if @ends[@current + 1] == 0 { return }
  @ends[@current + 1..].fill(0)
  @listed_to = Int(@filled.page_start) + @ends[@current]
}

// Returns what has been filled since the last call.
pub fn Filling.take_filled(edit self) -> Filled {
  filled = @filled
  @filled.starts = @filled.cursors
  filled
}
