// A set of pages whose lowest is quick to find.

// Bit n of `summary` is set if `words[n]` isn't 0.
pub type PageSet { words: List<u64>, summary: List<u64> }

pub fn PageSet.new(page_count: Size) -> PageSet {
  word_count = page_count.ceil_div(64)
  PageSet {
    words: List.filled(word_count, u64(0)),
    summary: List.filled(word_count.ceil_div(64), u64(0)),
  }
}

pub fn PageSet.has(self, page: Int) -> Bool { @words[page >> 6] & bit(page) != 0 }

pub fn PageSet.add(edit self, page: Int) {
  @words[page >> 6] |= bit(page)
  @summary[page >> 12] |= bit(page >> 6)
}

pub fn PageSet.remove(edit self, page: Int) {
  @words[page >> 6] &= ~bit(page)
  @summary[page >> 12] &= ~(u64(@words[page >> 6] == 0) << ((page >> 6) & 63))
}

pub fn PageSet.lowest(self) -> Int? {
  group = try @summary.find_where(bits => bits != 0)
  word = group * 64 + @summary[group].trailing_zeros()
  word * 64 + @words[word].trailing_zeros()
}

fn bit(at: Int) -> u64 { u64(1) << (at & 63) }
