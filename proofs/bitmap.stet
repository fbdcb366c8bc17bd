part of bitmap

// Says which bits of a word a range has.
spec fn is_mask(mask: u64, index: Int, start: Int, end: Int) -> Bool {
  every k in 0..64 { has_bit(mask, k) == (start <= index * 64 + k < end) }
}

// Setting or clearing a range's bits in one word changes just those bits of the bitmap.
proof fn masked_word(before: [u64], after: [u64], index: Int, mask: u64, start: Int, end: Int) {
  require 0 <= index < before.size, is_mask(mask, index, start, end)

  spec from = max(start, index * 64)
  spec to = min(end, index * 64 + 64)
  claim if after == before.with_item_at(index, before[index] | mask) {
    every at: Int {
      is_set_in(after, at) == (is_set_in(before, at) or from <= at < to)
    }
  }

  claim if after == before.with_item_at(index, before[index] & ~mask) {
    every at: Int {
      is_set_in(after, at) == (is_set_in(before, at) and not from <= at < to)
    }
  }
}

pub proof fn bits_of_word(words: [u64], index: Int) {
  require 0 <= index < words.size
  claim every at in index * 64..index * 64 + 64 {
    is_set_in(words, at) == has_bit(words[index], at - index * 64)
  }
}

pub proof fn zeros_at_ends(word: u64) {
  claim every k in 0..64 {
    if has_bit(word, k) { word.trailing_zeros() <= k < 64 - word.leading_zeros() }
  }

  claim if word != 0 {
    has_bit(word, word.trailing_zeros()) and word.leading_zeros() < 64
  }

  claim if word == 0 { word.trailing_zeros() == 64 }
}

// What `find_gap` learns from one word, in which it has set the bits before `start`.
proof fn gaps_in_word(words: [u64], index: Int, word: u64, start: Int) {
  require start < index * 64 + 64, 0 <= index < words.size
  require word == words[index] | ~bits_from(max(start - index * 64, 0))
  claim every at in index * 64..index * 64 + 64 {
    has_bit(word, at - index * 64) == (is_set_in(words, at) or at < start)
  }

  claim every at in index * 64..index * 64 + word.trailing_zeros() { not is_set_in(words, at) }
  claim every at in index * 64 + 64 - word.leading_zeros()..index * 64 + 64 {
    not is_set_in(words, at)
  }

  claim word == 0 or start <= index * 64 + 64 - word.leading_zeros()

  zeros_at_ends(word)
}
