import ./bitmap { Bitmap }

const test_page_size = 64

type PageCount = Int where 1 <= it <= 11

// Sets or clears some bits. Its numbers are reduced to fit the bitmap.
data Change { start: u16, size: u8, is_set: Bool }

fn plain_pages(bits: Bitmap, bit_count: Int, size: Int) -> Pages? {
  var run = 0
  for at in 0..bit_count {
    run = if bits.has(at) { 0 } else { run + 1 }
    if run == size {
      return Pages { start: (at + 1 - size) / test_page_size, end: at / test_page_size + 1 }
    }
  }

  none
}

fn GapIndex.measure(edit self, bits: Bitmap, start: Int, end: Int) {
  @update(start, end, page => Gaps.measure(bits.words.chunk(page, test_page_size / 64)))
}

test "the index finds what a scan of every bit does" (pages: PageCount, changes: List<Change>) {
  bit_count = pages * test_page_size
  var bits = Bitmap.new(bit_count), index = GapIndex.new(pages, test_page_size)
  index.measure(bits, 0, pages)
  for change in changes {
    start = Int(change.start) * 37 % bit_count
    end = min(start + 1 + change.size, bit_count)
    if change.is_set { bits.set_range(start, end) } else { bits.clear_range(start, end) }
    index.measure(bits, start / test_page_size, end.ceil_div(test_page_size))
    for size in [1, 5, 63, 64, 65, 130, bit_count] {
      expect index.find(size) == plain_pages(bits, bit_count, size)
    }
  }
}

test "a gap that runs across pages is found at its exact size, and no larger" {
  var bits = Bitmap.new(5 * test_page_size), index = GapIndex.new(5, test_page_size)
  bits.set_range(0, 100)
  bits.set_range(270, 320)
  index.measure(bits, 0, 5)
  expect index.find(170) == Pages { start: 1, end: 5 }
  expect index.find(171) is none
  expect index.find(28) == Pages { start: 1, end: 2 }
}

test "measuring by words agrees with counting bits" (words: List<u64>) {
  bits = Bitmap { words }
  size = words.size * 64
  var run = 0, longest = 0, leading = 0, total = 0
  for at in 0..size {
    run = if bits.has(at) { 0 } else { run + 1 }
    longest = max(longest, run)
    if run == at + 1 { leading = run }
    if run > 0 { total += 1 }
  }

  expect Gaps.measure(words)
    == Gaps { leading: u32(leading), longest: u32(longest), trailing: u32(run), total: u32(total) }
}

test "the longest gap that fits inside a word is found beside one that's a bit shorter" {
  expect Gaps.measure([1 << 61, (1 << 63) | 1])
    == Gaps { leading: 61, longest: 62, trailing: 0, total: 125 }
}
