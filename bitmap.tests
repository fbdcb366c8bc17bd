const test_size = 256

type Position = Int where 0 <= it <= test_size
type Change = set(Position, Position) | clear(Position, Position)

// Makes the same changes to a bitmap and to a plain list of bits.
fn both_after(changes: [Change]) -> (Bitmap, List<Bool>) {
  var bitmap = Bitmap.new(test_size), plain = List.filled(test_size, false)
  for change in changes {
    match change {
      :set(start, end) => {
        bitmap.set_range(start, end)
        for at in start..end { plain[at] = true }
      }
      :clear(start, end) => {
        bitmap.clear_range(start, end)
        for at in start..end { plain[at] = false }
      }
    }
  }

  (bitmap, plain)
}

fn plain_gap(bits: [Bool], start: Int, end: Int, size: Int) -> Int? {
  for first in start..end {
    var after = first
    while after < end and not bits[after] { after += 1 }
    if after - first >= size { return first }
  }

  none
}

test "ranges are set and cleared as in a plain list" (changes: List<Change>) {
  (bitmap, plain) = both_after(changes)
  expect List.filled_by(test_size, at => bitmap.has(at)) == plain
}

test "a range may start or end at any word's edge" {
  edges: List<Position> = [0, 1, 63, 64, 65, 127, 128, 129, 255, 256]
  start = each(edges)
  end = each(edges)
  for changes in [[Change.clear(0, 256), :set(start, end)], [:set(0, 256), :clear(start, end)]] {
    (bitmap, plain) = both_after(changes)
    expect List.filled_by(test_size, at => bitmap.has(at)) == plain
    expect bitmap.find_gap(0, test_size, 1) == plain_gap(plain, 0, test_size, 1)
  }
}

test "the first gap that's long enough is found" (
  changes: List<Change>,
  start: Position,
  end: Position,
) {
  (bitmap, plain) = both_after(changes)
  for size in [1, 2, 7, 63, 64, 65, 200] {
    expect bitmap.find_gap(start, end, size) == plain_gap(plain, start, end, size)
  }
}

test "a range's bits are counted" (changes: List<Change>, start: Position, end: Position) {
  (bitmap, plain) = both_after(changes)
  expect bitmap.count(start, end) == plain[start..max(start, end)].count(bit => bit)
}

test "the first bit that's set is found" (changes: List<Change>, start: Position) {
  (bitmap, plain) = both_after(changes)
  expect bitmap.first_set(start) == plain[start..].find(true).map(at => start + at)
}
