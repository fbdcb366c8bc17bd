// Lists the gaps in a page, so that filling them takes no search.

pub const page_granules = 1024
pub const page_words = page_granules / 64

// A place in a page, in granules from its start.
pub type Position = u16

// A list has room for one more gap than this, so it always ends with an empty one.
pub const max_gaps = 31

pub type Positions = [Position; max_gaps + 1]

// Gap n runs from `starts[n]` up to `ends[n]`. The gaps are in order, and are followed by zeros.
pub data GapList { starts: Positions, ends: Positions }

pub const no_positions: Positions = [0; max_gaps + 1]
pub const empty_gap_list = GapList { starts: no_positions, ends: no_positions }

pub type MinSize = Int where 1 <= it < 64

// Lists the first runs of at least `min_size` clear bits in a page's words. The bits before `from`
// count as set.
pub simd fn GapList.of(words: [u64], from: Int, min_size: MinSize) -> GapList {
  require words.size == page_words, 0 <= from <= page_granules

  // A bit is left set wherever `min_size` clear bits start. Each pass doubles the length that has
  // been checked.
  var fits = [u64(0); page_words + 1]
  for k in 0..page_words { fits[k] = ~words[k] }
  for k in 0..from / 64 { fits[k] = 0 }
  fits[from / 64] &= u64.max_value() <<% (from % 64)
  var checked = 1
  while checked < min_size {
    step = min(checked, min_size - checked)
    for k in 0..page_words { fits[k] &= (fits[k] >> step) | (fits[k + 1] <<% (64 - step)) }
    checked += step
  }

  // Each gap has left a run of set bits, so the places where the bits change come in pairs.
  var edges = [Position(0); 2 * (max_gaps + 1) + 64], edge_count = 0, carry: u64 = 0
  for k, word in fits {
    var changes = word ^ ((word <<% 1) | carry)
    carry = word >> 63

    // Writing six at a time, whether or not there are that many, saves a mispredicted branch.
    var at = edge_count
    edge_count += changes.count_ones()
    loop {
      edit six = edges[at..at + 6]
      for n in 0..6 {
        six[n] = Position(k * 64 + changes.trailing_zeros())
        changes &= changes -% 1
      }

      if changes == 0 { break }
      at += 6
    }

    if edge_count >= 2 * max_gaps { break }
  }

  var list = empty_gap_list
  for n in 0..min(edge_count / 2, max_gaps) {
    list.starts[n] = edges[2 * n]
    list.ends[n] = edges[2 * n + 1] + Position(min_size - 1)
  }

  list
}

// Whether the list has no room for another gap, so that the page may have more after its last.
pub fn GapList.is_full(self) -> Bool { @ends[max_gaps - 1] > 0 }

// Returns the granules in all the gaps.
pub fn GapList.total(self) -> Int { total_between(@starts, @ends) }

pub fn total_between(starts: Positions, ends: Positions) -> Int {
  var total: i32 = 0
  for n in 0..=max_gaps { total += i32(ends[n]) - i32(starts[n]) }
  total
}

pub fn GapList.longest(self) -> Int {
  var longest = 0
  for n in 0..=max_gaps { longest = max(longest, Int(@ends[n]) - Int(@starts[n])) }
  longest
}
