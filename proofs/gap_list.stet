// Why the edges of the fitting starts are the edges of whole gaps.

part of gap_list

// Whether `size` clear bits start here, in the part of the page that's being listed.
spec fn has_room(words: [u64], from: Int, start: Int, size: Int) -> Bool {
  opaque
  from <= start
    and start + size <= page_granules
    and every at in start..start + size { not is_set_in(words, at) }
}

// Whether a bit is set just where `size` clear bits start.
spec fn shows_fits(fits: PageBits, words: [u64], from: Int, size: Int) -> Bool {
  opaque
  fits[page_words] == 0 and every at: Int { is_set_in(fits, at) == has_room(words, from, at, size) }
}

proof fn one_bit_fits(fits: PageBits, words: [u64], from: Int) {
  require words.size == page_words, 0 <= from <= page_granules, fits[page_words] == 0
  require every k in 0..page_words { fits[k] == clear_bits_from(words[k], from - k * 64) }
  claim shows_fits(fits, words, from, 1)
}

spec fn clear_bits_from(word: u64, first: Int) -> u64 {
  if first <= 0 { ~word } else if first >= 64 { 0 } else { ~word & (u64.max_value() <<% first) }
}

spec fn and_shifted(word: u64, next: u64, step: MinSize) -> u64 {
  word & ((word >> step) | (next <<% (64 - step)))
}

proof fn shifted_bits(before: PageBits, after: PageBits, step: MinSize, at: Int) {
  require before[page_words] == 0, after[page_words] == 0
  require every j in 0..page_words { after[j] == and_shifted(before[j], before[j + 1], step) }
  claim is_set_in(after, at) == (is_set_in(before, at) and is_set_in(before, at + step))

  if 0 <= at < page_granules { bits_of_word(after, at / 64) }
}

proof fn more_bits_fit(
  before: PageBits,
  after: PageBits,
  words: [u64],
  from: Int,
  size: Int,
  step: MinSize,
) {
  require shows_fits(before, words, from, size), step <= size < 64
  require after[page_words] == before[page_words]
  require every j in 0..page_words { after[j] == and_shifted(before[j], before[j + 1], step) }
  claim shows_fits(after, words, from, size + step)

  prove every at: Int {
    is_set_in(after, at) == has_room(words, from, at, size + step)
  } by {
    shifted_bits(before, after, step, at)
  }
}

// An edge is a bit that differs from the one before it.
spec fn is_edge(bits: [u64], at: Int) -> Bool { is_set_in(bits, at) != is_set_in(bits, at - 1) }

spec fn edges_before(bits: [u64], end: Int) -> Int {
  decreases end

  if end <= 0 { 0 } else { edges_before(bits, end - 1) + Int(is_edge(bits, end - 1)) }
}

spec fn is_edge_number(bits: [u64], at: Int, number: Int) -> Bool {
  opaque
  is_edge(bits, at) and edges_before(bits, at) == number
}

spec fn lists_edges(bits: [u64], edges: [Position], count: Int) -> Bool {
  0 <= count <= edges.size and every n in 0..count { is_edge_number(bits, edges[n], n) }
}

// Whether `changes` has the edges of word k that come after the first `count` of the page.
spec fn is_rest_of_word(bits: [u64], k: Int, changes: u64, count: Int) -> Bool {
  opaque
  edges_before(bits, k * 64 + changes.trailing_zeros()) == count
    and every j in changes.trailing_zeros()..64 { has_bit(changes, j) == is_edge(bits, k * 64 + j) }
}

// Moves on from bit j of a word to the next edge.
proof fn skip_to_edge(bits: [u64], k: Int, changes: u64, j: Int) {
  require 0 <= k, 0 <= j <= changes.trailing_zeros()
  require every i in j..64 { has_bit(changes, i) == is_edge(bits, k * 64 + i) }
  claim is_rest_of_word(bits, k, changes, edges_before(bits, k * 64 + j))

  prove every at in k * 64 + j..k * 64 + changes.trailing_zeros() { not is_edge(bits, at) }
}

proof fn edges_of_word(bits: PageBits, k: Int, carry: u64, changes: u64) {
  require 0 <= k <= page_words, carry == if k == 0 { 0 } else { bits[k - 1] >> 63 }
  require changes == bits[k] ^ ((bits[k] <<% 1) | carry)
  claim is_rest_of_word(bits, k, changes, edges_before(bits, k * 64))

  skip_to_edge(bits, k, changes, 0)
}

proof fn without_lowest_bit(word: u64) {
  require word != 0

  spec rest = word & (word -% 1)
  claim rest.count_ones() == word.count_ones() - 1
  claim rest.trailing_zeros() > word.trailing_zeros() and has_bit(word, word.trailing_zeros())
  claim every j in 0..64 {
    has_bit(rest, j) == (has_bit(word, j) and j != word.trailing_zeros())
  }
}

proof fn next_edge(bits: [u64], k: Int, changes: u64, count: Int) {
  require 0 <= k, is_rest_of_word(bits, k, changes, count)

  spec rest = changes & (changes -% 1)
  claim if changes != 0 {
    is_edge_number(bits, k * 64 + changes.trailing_zeros(), count)
      and is_rest_of_word(bits, k, rest, count + 1)
      and rest.count_ones() == changes.count_ones() - 1
  } else {
    rest == 0 and changes.count_ones() == 0
  }

  if changes != 0 {
    without_lowest_bit(changes)
    skip_to_edge(bits, k, rest, changes.trailing_zeros() + 1)
  }
}

// A bit is set exactly when an odd number of edges come up to it.
proof fn edges_alternate(bits: [u64], end: Int) {
  require end >= 0
  decreases end
  claim is_set_in(bits, end - 1) == (edges_before(bits, end) % 2 == 1)
  claim edges_before(bits, end) >= 0

  if end > 0 { edges_alternate(bits, end - 1) }
}

// The bits from an edge with an even number up to the next edge are a whole run of set ones.
proof fn run_between_edges(bits: [u64], start: Int, end: Int, n: Int) {
  require 0 <= start, 0 <= end, 0 <= n
  require is_edge_number(bits, start, 2 * n), is_edge_number(bits, end, 2 * n + 1)
  claim start < end and not is_set_in(bits, end)
  claim every at in start..end { is_set_in(bits, at) }

  prove every at in start..end { is_set_in(bits, at) } by { edges_alternate(bits, at + 1) }
}

// Whether these two edges are around a whole run of places where `size` clear bits start.
spec fn is_whole_gap(words: [u64], from: Int, start: Int, end: Int, size: Int) -> Bool {
  from <= start
    and start + size <= end <= page_granules
    and (every at in start..end { not is_set_in(words, at) })
    and (end == page_granules or is_set_in(words, end))
}

proof fn pair_is_gap(
  fits: PageBits,
  words: [u64],
  from: Int,
  size: MinSize,
  start: Int,
  end: Int,
  n: Int,
) {
  require 0 <= start < 65536, 0 <= end < 65536, 0 <= n, shows_fits(fits, words, from, size)
  require is_edge_number(fits, start, 2 * n), is_edge_number(fits, end, 2 * n + 1)
  claim is_whole_gap(words, from, start, end + size - 1, size)

  run_between_edges(fits, start, end, n)
}

// Whether a list has the gaps that the first `count` pairs of edges stand for, and then zeros.
spec fn has_pairs(list: GapList, edges: [Position], count: Int, size: Int) -> Bool {
  0 <= count <= max_gaps and 2 * count <= edges.size and every n in 0..max_gaps + 1 {
    if n < count {
      list.starts[n] == edges[2 * n] and list.ends[n] == edges[2 * n + 1] + size - 1
    } else {
      list.starts[n] == 0 and list.ends[n] == 0
    }
  }
}

proof fn pairs_are_gaps(
  list: GapList,
  edges: [Position],
  count: Int,
  fits: PageBits,
  words: [u64],
  from: Int,
  size: MinSize,
) {
  require has_pairs(list, edges, count, size), lists_edges(fits, edges, 2 * count)
  require shows_fits(fits, words, from, size)
  claim list.is_in_order() and list.is_clear_in(words) and list.starts_from(from)

  prove every n in 0..count {
    is_whole_gap(words, from, list.starts[n], list.ends[n], size)
  } by {
    pair_is_gap(fits, words, from, size, edges[2 * n], edges[2 * n + 1], n)
  }
}
