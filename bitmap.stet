// A row of bits that's searched and changed a word at a time. A range of bits is given as `start`
// and `end`, and doesn't include `end`.

part proofs/bitmap

const all_ones = u64.max_value()

pub type Bitmap { pub words: List<u64> }

// Returns a bitmap whose bits are all clear.
pub fn Bitmap.new(size: Size) -> Bitmap {
  claim result.words.size == size.ceil_div(64) and result.is_clear()

  Bitmap { words: List.filled(size.ceil_div(64), u64(0)) }
}

pub fn Bitmap.has(self, at: Int) -> Bool {
  claim result == @is_set(at)

  (@words[at >> 6] >> (at & 63)) & 1 == 1
}

pub fn Bitmap.set_range(edit self, start: Int, end: Int) {
  claim @words.size == old @words.size
  claim every at: Int { @is_set(at) == ((old self).is_set(at) or start <= at < end) }

  each_word(start, end, (index, mask) => {
    invariant every at: Int {
      @is_set(at) == ((old self).is_set(at) or start <= at < min(index * 64, end))
    }

    spec before = @words
    @words[index] |= mask
    proof masked_word(before, @words, index, mask, start, end)
  })
}

pub fn Bitmap.set_each(edit self, places: [u32]) {
  claim every at: u32 { @is_set(at) == ((old self).is_set(at) or places.has(at)) }

  for at in places { @set_range(at, Int(at) + 1) }
}

pub fn Bitmap.clear_range(edit self, start: Int, end: Int) {
  claim @words.size == old @words.size
  claim every at: Int {
    @is_set(at) == ((old self).is_set(at) and not start <= at < end)
  }

  each_word(start, end, (index, mask) => {
    invariant every at: Int {
      @is_set(at) == ((old self).is_set(at) and not start <= at < min(index * 64, end))
    }

    spec before = @words
    @words[index] &= ~mask
    proof masked_word(before, @words, index, mask, start, end)
  })
}

// Counts the bits that are set in a range.
pub fn Bitmap.count(self, start: Int, end: Int) -> Int {
  var count = 0
  each_word(start, end, (index, mask) => { count += (@words[index] & mask).count_ones() })
  count
}

// Returns the first bit that's set, from `start` on.
pub inline fn Bitmap.first_set(self, start: Size) -> Int? {
  claim if result is some(first) {
    start <= first and @is_set(first) and @is_gap(start, first)
  } else {
    every at: Int { at < start or not @is_set(at) }
  }

  var mask = bits_from(start & 63)
  for index in (start >> 6)..@words.size {
    invariant mask == bits_from(max(start - index * 64, 0)) and @is_gap(start, index * 64)

    word = @words[index] & mask
    proof bits_of_word(@words, index)
    proof zeros_at_ends(word)
    if word != 0 { return index * 64 + word.trailing_zeros() }
    mask = all_ones
  }

  none
}

// Returns the start of the first run of `size` clear bits in a range.
pub fn Bitmap.find_gap(self, start: Int, end: Int, size: Int) -> Int? {
  require size > 0
  claim if result is some(first) {
    start <= first and first + size <= end and @is_gap(first, first + size)
  }

  if end - start < size { return none }

  // The gap that runs up to the word being looked at starts at gap_start.
  var gap_start = start, before = ~bits_from(start & 63)
  for index in (start >> 6)..=((end - 1) >> 6) {
    invariant start <= gap_start <= max(start, index * 64) and @is_gap(gap_start, index * 64)

    word = @words[index] | before
    proof gaps_in_word(@words, index, word, start)
    before = 0
    first_set = index * 64 + word.trailing_zeros()
    if first_set - gap_start >= size { return if_it_fits(gap_start, size, end) }
    if word == 0 { continue }
    inner = gap_starts(word, size)
    if inner != 0 {
      return if_it_fits(index * 64 + inner.trailing_zeros(), size, end)
    }

    gap_start = (index + 1) * 64 - word.leading_zeros()
  }

  none
}

// A gap in the range's last word may run on past its end.
inline fn if_it_fits(start: Int, size: Int, end: Int) -> Int? {
  if end - start >= size { start } else { none }
}

// Returns a word with a bit set wherever `size` clear bits start in this one. Each pass doubles the
// length that has been checked, so the cost doesn't depend on how many gaps there are.
pub inline fn gap_starts(word: u64, size: Int) -> u64 {
  claim every first in 0..64 {
    if size > 0 and has_bit(result, first) {
      first + size <= 64 and every at in first..first + size { not has_bit(word, at) }
    }
  }

  if size > 64 { return 0 }
  var starts = ~word, checked = 1
  while checked < size {
    step = min(checked, size - checked)
    starts &= starts >> step
    checked += step
  }

  starts
}

// Calls visit with the index of each word that a range touches, and the range's bits in that word.
inline fn each_word(start: Int, end: Int, visit: fn(Int, u64)) {
  if start >= end { return }
  last = (end - 1) >> 6
  var mask = bits_from(start & 63)
  for index in (start >> 6)..last {
    invariant mask == bits_from(max(start - index * 64, 0))

    visit(index, mask)
    mask = all_ones
  }

  visit(last, mask & bits_through((end - 1) & 63))
}

type BitIndex = Int where 0 <= it < 64

fn bits_from(first: BitIndex) -> u64 { all_ones <<% first }

fn bits_through(last: BitIndex) -> u64 { all_ones >> (63 - last) }

// The claims above are written in terms of these definitions, which are never compiled.

// Whether a bit is set. There are none outside the words.
pub spec fn is_set_in(words: [u64], at: Int) -> Bool {
  opaque
  0 <= at < words.size * 64 and has_bit(words[at / 64], at % 64)
}

pub spec fn Bitmap.is_set(self, at: Int) -> Bool { is_set_in(@words, at) }

pub spec fn Bitmap.is_gap(self, start: Int, end: Int) -> Bool {
  every at in start..end { not @is_set(at) }
}

pub spec fn Bitmap.is_clear(self) -> Bool {
  every at: Int { not @is_set(at) }
}

// Counts the bits before `end` that are set in both.
pub spec fn count_both(first: [u64], second: [u64], end: Int) -> Int {
  decreases end

  if end <= 0 { return 0 }
  count_both(first, second, end - 1) + Int(is_set_in(first, end - 1) and is_set_in(second, end - 1))
}
