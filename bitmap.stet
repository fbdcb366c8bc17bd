// A row of bits that's searched and changed a word at a time. A range of bits is given as `start`
// and `end`, and doesn't include `end`.

const all_ones = u64.max_value()

pub type Bitmap { pub words: List<u64> }

// A run of clear bits.
pub data Gap { start: Int, end: Int }

// Returns a bitmap whose bits are all clear.
pub fn Bitmap.new(size: Size) -> Bitmap { Bitmap { words: List.filled(size.ceil_div(64), u64(0)) } }

pub fn Bitmap.has(self, at: Int) -> Bool { (@words[at >> 6] >> (at & 63)) & 1 == 1 }

pub fn Bitmap.set_range(edit self, start: Int, end: Int) {
  each_word(start, end, (index, mask) => { @words[index] |= mask })
}

pub fn Bitmap.clear_range(edit self, start: Int, end: Int) {
  each_word(start, end, (index, mask) => { @words[index] &= ~mask })
}

// Returns the first gap in a range that has at least `size` bits, cut off at the range's ends.
pub fn Bitmap.find_gap(self, start: Int, end: Int, size: Int) -> Gap? {
  require size > 0

  var at = start
  while end - at >= size {
    gap_start = @find_bit(at, end, false)
    at = @find_bit(gap_start, end, true)
    if at - gap_start >= size { return Gap { start: gap_start, end: at } }
  }

  none
}

// Returns the position of the first bit in a range that has this value, or `end` if there's none.
inline fn Bitmap.find_bit(self, start: Int, end: Int, value: Bool) -> Int {
  if start >= end { return end }
  flip = if value { u64(0) } else { all_ones }
  var index = start >> 6
  var word = (@words[index] ^ flip) & bits_from(start & 63)
  while word == 0 {
    index += 1
    if index * 64 >= end { return end }
    word = @words[index] ^ flip
  }

  min(index * 64 + word.trailing_zeros(), end)
}

// Calls visit with the index of each word that a range touches, and the range's bits in that word.
inline fn each_word(start: Int, end: Int, visit: fn(Int, u64)) {
  if start >= end { return }
  last = (end - 1) >> 6
  var mask = bits_from(start & 63)
  for index in (start >> 6)..last {
    visit(index, mask)
    mask = all_ones
  }

  visit(last, mask & bits_through((end - 1) & 63))
}

type BitIndex = Int where 0 <= it < 64

fn bits_from(first: BitIndex) -> u64 { all_ones <<% first }

fn bits_through(last: BitIndex) -> u64 { all_ones >> (63 - last) }
