// Lists the gaps in a page, so that filling them takes no search.

part proofs/gap_list

import ./bitmap { bits_of_word, is_set_in }

pub const page_granules = 1024
pub const page_words = page_granules / 64

// A place in a page, in granules from its start.
pub type Position = u16

// A list has room for one more gap than this, so it always ends with an empty one.
pub const max_gaps = 31

pub type Positions = [Position; max_gaps + 1]

// Gap n runs from `starts[n]` up to `ends[n]`. The gaps are in order, and are followed by zeros.
pub data GapList { starts: Positions, ends: Positions }

pub const no_positions: Positions = [0; max_gaps + 1]
pub const empty_gap_list = GapList { starts: no_positions, ends: no_positions }

pub type MinSize = Int where 1 <= it < 64

// Lists the first runs of at least `min_size` clear bits in a page's words. The bits before `from`
// count as set.
pub simd fn GapList.of(words: [u64], from: Int, min_size: MinSize) -> GapList {
  require words.size == page_words, 0 <= from <= page_granules
  claim result.is_in_order() and result.is_clear_in(words) and result.starts_from(from)

  fits = fitting_starts(words, from, min_size)

  // Each gap has left a run of set bits, so the places where the bits change come in pairs.
  var edges = [Position(0); 2 * (max_gaps + 1) + 64]
  edge_count = find_edges(fits, edit edges)
  var list = empty_gap_list
  for n in 0..min(edge_count / 2, max_gaps) {
    list.starts[n] = edges[2 * n]
    list.ends[n] = edges[2 * n + 1] + Position(min_size - 1)
  }

  proof pairs_are_gaps(list, edges, min(edge_count / 2, max_gaps), fits, words, from, min_size)
  list
}

// A bit for each granule of a page, and then a word of clear ones.
type PageBits = [u64; page_words + 1]

// Sets a bit wherever `min_size` clear bits start. Each pass doubles the length that has been
// checked.
inline fn fitting_starts(words: [u64], from: Int, min_size: MinSize) -> PageBits {
  require words.size == page_words, 0 <= from <= page_granules
  claim shows_fits(result, words, from, min_size)

  var fits = [u64(0); page_words + 1]
  for k in 0..page_words { fits[k] = ~words[k] }
  for k in 0..from / 64 { fits[k] = 0 }
  fits[from / 64] &= u64.max_value() <<% (from % 64)
  proof one_bit_fits(fits, words, from)
  var checked = 1
  while checked < min_size {
    // A bit is set just where `checked` clear bits start.
    invariant shows_fits(fits, words, from, checked)

    step = min(checked, min_size - checked)
    spec before = fits
    for k in 0..page_words { fits[k] &= (fits[k] >> step) | (fits[k + 1] <<% (64 - step)) }

    proof more_bits_fit(before, fits, words, from, checked, step)
    checked += step
  }

  fits
}

// Lists the places where the bits change, until it has enough for a GapList, and returns how many.
inline fn find_edges(fits: PageBits, edit edges: [Position; 2 * (max_gaps + 1) + 64]) -> Int {
  claim lists_edges(fits, edges, result)

  var edge_count = 0, carry: u64 = 0
  for k, word in fits {
    invariant lists_edges(fits, edges, edge_count) and edges_before(fits, k * 64) == edge_count

    var changes = word ^ ((word <<% 1) | carry)
    proof edges_of_word(fits, k, carry, changes)
    carry = word >> 63

    // Writing six at a time, whether or not there are that many, saves a mispredicted branch.
    var at = edge_count
    edge_count += changes.count_ones()
    loop {
      edit six = edges[at..at + 6]
      for n in 0..6 {
        spec listed = edge_count - changes.count_ones()

        invariant listed == min(at + n, edge_count)
        invariant lists_edges(fits, edges, listed) and is_rest_of_word(fits, k, changes, listed)

        proof next_edge(fits, k, changes, edge_count - changes.count_ones())
        six[n] = Position(k * 64 + changes.trailing_zeros())
        changes &= changes -% 1
      }

      if changes == 0 { break }
      at += 6
    }

    if edge_count >= 2 * max_gaps { break }
  }

  edge_count
}

// Whether the list has no room for another gap, so that the page may have more after its last.
pub fn GapList.is_full(self) -> Bool { @ends[max_gaps - 1] > 0 }

// Returns the granules in all the gaps.
pub fn GapList.total(self) -> Int { total_between(@starts, @ends) }

pub fn total_between(starts: Positions, ends: Positions) -> Int {
  claim result == sum_of(ends) - sum_of(starts)

  var total: i32 = 0
  for n in 0..max_gaps + 1 { total += i32(ends[n]) - i32(starts[n]) }

  total
}

pub fn GapList.longest(self) -> Int {
  var longest = 0
  for n in 0..=max_gaps { longest = max(longest, Int(@ends[n]) - Int(@starts[n])) }
  longest
}

// The claims above are written in terms of these definitions, which are never compiled.

// Whether the gaps are inside a page and in order, and are followed by at least one pair of zeros.
pub spec fn GapList.is_in_order(self) -> Bool {
  @ends[max_gaps] == 0
    and (every n in 0..max_gaps + 1 {
      @starts[n] < @ends[n] <= page_granules or (@starts[n] == 0 and @ends[n] == 0)
    })
    and every later in 0..max_gaps + 1 {
      every n in 0..later { @ends[later] == 0 or 0 < @ends[n] <= @starts[later] }
    }
}

// Whether a position is in one of the gaps.
pub spec fn GapList.has(self, at: Int) -> Bool {
  opaque
  any n in 0..max_gaps + 1 { @starts[n] <= at < @ends[n] }
}

pub spec fn GapList.starts_from(self, from: Int) -> Bool {
  every n in 0..max_gaps + 1 { @ends[n] == 0 or @starts[n] >= from }
}

// Whether no gap has a bit that's set in a page's words.
pub spec fn GapList.is_clear_in(self, words: [u64]) -> Bool {
  every n in 0..max_gaps + 1 {
    every at in Int(@starts[n])..@ends[n] { not is_set_in(words, at) }
  }
}

pub spec fn sum_of(positions: [Position]) -> Int { positions.sum() }

pub spec fn page_of(granule: Int) -> Int { granule.floor_div(page_granules) }
