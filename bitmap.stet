// A row of bits that's searched and changed a word at a time. A range of bits is given as `start`
// and `end`, and doesn't include `end`.

const all_ones = u64.max_value()

pub type Bitmap { pub words: List<u64> }

// A run of clear bits.
pub data Gap { start: Int, end: Int }

// Returns a bitmap whose bits are all clear.
pub fn Bitmap.new(size: Size) -> Bitmap { Bitmap { words: List.filled(size.ceil_div(64), u64(0)) } }

pub fn Bitmap.has(self, at: Int) -> Bool { (@words[at >> 6] >> (at & 63)) & 1 == 1 }

pub fn Bitmap.set_range(edit self, start: Int, end: Int) {
  each_word(start, end, (index, mask) => { @words[index] |= mask })
}

pub fn Bitmap.clear_range(edit self, start: Int, end: Int) {
  each_word(start, end, (index, mask) => { @words[index] &= ~mask })
}

// Returns the first gap in a range that has at least `size` bits, cut off at the range's ends.
pub fn Bitmap.find_gap(self, start: Int, end: Int, size: Int) -> Gap? {
  require size > 0

  if end - start < size { return none }

  // The gap that runs up to the word being looked at starts at gap_start.
  var gap_start = start, before = ~bits_from(start & 63)
  for index in (start >> 6)..=((end - 1) >> 6) {
    word = @words[index] | before
    before = 0
    first_set = index * 64 + word.trailing_zeros()
    if first_set - gap_start >= size { return @gap_from(gap_start, end, size) }
    if word == 0 { continue }
    inner = gap_starts(word, size)
    if inner != 0 {
      return @gap_from(index * 64 + inner.trailing_zeros(), end, size)
    }

    gap_start = (index + 1) * 64 - word.leading_zeros()
  }

  none
}

// Returns the gap that starts here, cut off at `end`, if that leaves it `size` bits.
inline fn Bitmap.gap_from(self, start: Int, end: Int, size: Int) -> Gap? {
  if end - start < size { return none }
  var index = start >> 6
  var word = @words[index] & bits_from(start & 63)
  while word == 0 {
    index += 1
    if index * 64 >= end { return Gap { start, end } }
    word = @words[index]
  }

  Gap { start, end: min(index * 64 + word.trailing_zeros(), end) }
}

// Returns a word with a bit set wherever `size` clear bits start in this one. Each pass doubles the
// length that has been checked, so the cost doesn't depend on how many gaps there are.
pub inline fn gap_starts(word: u64, size: Int) -> u64 {
  if size > 64 { return 0 }
  var starts = ~word, checked = 1
  while checked < size {
    step = min(checked, size - checked)
    starts &= starts >> step
    checked += step
  }

  starts
}

// Calls visit with the index of each word that a range touches, and the range's bits in that word.
inline fn each_word(start: Int, end: Int, visit: fn(Int, u64)) {
  if start >= end { return }
  last = (end - 1) >> 6
  var mask = bits_from(start & 63)
  for index in (start >> 6)..last {
    visit(index, mask)
    mask = all_ones
  }

  visit(last, mask & bits_through((end - 1) & 63))
}

type BitIndex = Int where 0 <= it < 64

fn bits_from(first: BitIndex) -> u64 { all_ones <<% first }

fn bits_through(last: BitIndex) -> u64 { all_ones >> (63 - last) }
