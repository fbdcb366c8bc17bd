import ./bitmap { Bitmap }

type From = Int where 0 <= it <= page_granules

fn plain_gap_list(bits: Bitmap, from: Int, min_size: Int) -> GapList {
  var list = empty_gap_list, count = 0, start = from
  for at in from..=page_granules {
    if at < page_granules and not bits.has(at) { continue }
    if at - start >= min_size and count < max_gaps {
      list.starts[count] = Position(start)
      list.ends[count] = Position(at)
      count += 1
    }

    start = at + 1
  }

  list
}

test "the gaps are those that a scan of every bit finds" (taken: List<(From, u8)>, from: From) {
  var bits = Bitmap.new(page_granules)
  for (start, size) in taken { bits.set_range(start, min(start + size % 16, page_granules)) }
  for min_size in [1, 2, 5, 12, 63] {
    expect GapList.of(bits.words, from, min_size) == plain_gap_list(bits, from, min_size)
  }
}

test "a page with too many gaps has its first ones listed" {
  spacing = each(2, 3, 13, 33, 34, 64, 65)
  from = each(0, 1, 63, 64, 900, page_granules)
  min_size = each(1, 2, 12, 63)
  var bits = Bitmap.new(page_granules)
  for at in 0..page_granules by spacing { bits.set_range(at, at + 1) }
  expect GapList.of(bits.words, from, min_size) == plain_gap_list(bits, from, min_size)
}

test "an empty page is one gap" {
  list = GapList.of([u64(0); page_words], from: 0, min_size: 12)
  expect list.total() == page_granules and list.longest() == page_granules and not list.is_full()
}
