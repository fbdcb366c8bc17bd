test "the lowest page is that of a plain set" (changes: List<(u8, Bool)>) {
  pages = [0, 1, 63, 64, 65, 4095, 4096, 4160, 8192]
  var set = PageSet.new(8193), plain = Set<Int>()
  for (pick, is_added) in changes {
    page = pages[Int(pick) % pages.size]
    if is_added {
      set.add(page)
      plain.add(page)
    } else {
      set.remove(page)
      _ = plain.swap_remove(page)
    }

    expect set.lowest() == plain.keys().min() and set.has(page) == is_added
  }
}
