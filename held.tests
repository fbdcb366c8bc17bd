test "removing repeats loses no address, keeps the list short and leaves the bitmap clear" {
  distinct_count = each(1, 100, 5000)
  var held = Held.new(), scratch = Bitmap.new(distinct_count)
  for n in 0..30_000 {
    held.add(u32(min(n, distinct_count - 1)), edit scratch)
    expect held.addresses.size <= max(2 * distinct_count, small_size)
  }

  expect Set.of(held.addresses).size == distinct_count
  expect scratch.words.all(word => word == 0)
  held.clear()
  expect held.addresses.is_empty()
}
