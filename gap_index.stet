// Finds the first gap of a given size in a row of pages, in logarithmic time. A gap may run across
// any number of pages, so small and large objects are placed by the same search.

import ./bitmap { gap_starts }

// The sizes of three gaps in a stretch of bits: the one at its start, the longest, and the one at
// its end. `total` is the size of all its gaps together.
pub data Gaps { leading: u32, longest: u32, trailing: u32, total: u32 }

pub const no_gaps = Gaps { leading: 0, longest: 0, trailing: 0, total: 0 }

// Measures the gaps in some of a bitmap's words.
pub fn Gaps.measure(words: [u64]) -> Gaps {
  var leading = 0, longest = 0, run = 0
  for index, word in words {
    run += word.trailing_zeros()
    if leading == index * 64 { leading = run }
    longest = max(longest, run)
    if word != 0 { run = word.leading_zeros() }
  }

  // That missed the gaps that lie inside one word, and those have at most 62 bits.
  longest = max(longest, run)
  if longest < 62 {
    for word in words {
      while gap_starts(word, longest + 1) != 0 { longest += 1 }
    }
  }

  total = words.sum(word => (~word).count_ones())
  Gaps { leading: u32(leading), longest: u32(longest), trailing: u32(run), total: u32(total) }
}

// Returns the gaps of two neighboring stretches, which each have `size` bits, taken together.
fn joined(left: Gaps, right: Gaps, size: Int) -> Gaps {
  Gaps {
    leading: if left.leading == size { left.leading + right.leading } else { left.leading },
    longest: max(max(left.longest, right.longest), left.trailing + right.leading),
    trailing: if right.trailing == size { left.trailing + right.trailing } else { right.trailing },
    total: left.total + right.total,
  }
}

// A complete binary tree. Node 1 is the root, node n has the children 2n and 2n + 1, and page p is
// node first_leaf + p. The leaves after the last page never have any gaps.
pub type GapIndex { nodes: List<Gaps>, first_leaf: Int, page_size: Int }

// Returns an index in which no page has a gap yet. All its pages together must have under 2^32
// bits.
pub fn GapIndex.new(page_count: Int, page_size: Int) -> GapIndex {
  var first_leaf = 1
  while first_leaf < page_count { first_leaf *= 2 }
  GapIndex { nodes: List.filled(2 * first_leaf, no_gaps), first_leaf, page_size }
}

// Records the gaps of each page from `start` up to `end`.
pub inline fn GapIndex.update(edit self, start: Int, end: Int, gaps_of: fn(Int) -> Gaps) {
  require start < end

  for page in start..end { @nodes[@first_leaf + page] = gaps_of(page) }
  @update_ancestors(@first_leaf + start, @first_leaf + end - 1)
}

fn GapIndex.update_ancestors(edit self, first_node: Int, last_node: Int) {
  var first = first_node, last = last_node, child_size = @page_size
  while first > 1 {
    first >>= 1
    last >>= 1
    for node in first..=last {
      @nodes[node] = joined(@nodes[2 * node], @nodes[2 * node + 1], child_size)
    }

    child_size *= 2
  }
}

// Returns the size of all the gaps.
pub fn GapIndex.total(self) -> Int { @nodes[1].total }

// Returns the size of those in one page.
pub fn GapIndex.total_in(self, page: Int) -> Int { @nodes[@first_leaf + page].total }

// The pages from `start` up to `end`.
pub data Pages { start: Int, end: Int }

// Returns the pages that hold the first `size` bits of the first gap that has that many.
pub fn GapIndex.find(self, size: Int) -> Pages? {
  require size > 0

  if @nodes[1].longest < size { return none }
  var node = 1, start = 0, half = @first_leaf * @page_size / 2
  while node < @first_leaf {
    left = @nodes[2 * node]
    if left.longest >= size {
      node = 2 * node
    } else if left.trailing + @nodes[2 * node + 1].leading >= size {
      gap_start = start + half - left.trailing
      return Pages { start: gap_start / @page_size, end: (gap_start + size).ceil_div(@page_size) }
    } else {
      node = 2 * node + 1
      start += half
    }

    half /= 2
  }

  Pages { start: node - @first_leaf, end: node - @first_leaf + 1 }
}
