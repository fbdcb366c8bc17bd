// Measures the room that an area has, without changing anything.

part of space

// Returns the size of the longest gap that touches no other area's page.
pub fn Space.longest_gap(self, area: Area) -> Int {
  // The gap that runs up to the page being looked at has `run` granules.
  var longest = 0, run = 0
  for page in 0..@size_in_pages() {
    gaps = @gaps_for(area, page)
    run += gaps.leading
    longest = max(longest, max(run, gaps.longest))
    if gaps.leading < page_granules { run = gaps.trailing }
  }

  longest
}

// Measures the gaps that an area could fill in a page, whether or not it has recorded its objects.
fn Space.gaps_for(self, area: Area, page: Int) -> Gaps {
  words = @used.words.chunk(page, page_words)
  if not @has_owner(page) { return Gaps.measure(words) }
  if not @may_fill(area, page) { return no_gaps }

  var used = Bitmap { words: copy words }
  set_if_in_page(edit used, area.filling.filled, page)
  for filled in area.unrecorded { set_if_in_page(edit used, filled, page) }
  Gaps.measure(used.words)
}

// Adds what has been filled to one page's bits, if that's where it lies.
inline fn set_if_in_page(edit bits: Bitmap, filled: Filled, page: Int) {
  if filled.page_start != page * page_granules { return }
  for n, start in filled.starts { bits.set_range(start, filled.cursors[n]) }
}
