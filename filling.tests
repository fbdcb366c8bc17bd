import ./gap_list { empty_gap_list }

// The second page, with gaps of 5, 3, 3 and 20 granules.
fn sample() -> Filling {
  var gaps = empty_gap_list
  gaps.starts[..4].copy_from([0, 10, 20, 30])
  gaps.ends[..4].copy_from([5, 13, 23, 50])
  Filling.new(1, gaps)
}

test "bumping goes on to the next gap, and only bumping further skips one" {
  var filling = sample()
  expect filling.bump(3) == 1024 and filling.bump(3) == 1034
  expect filling.bump(4) is none and filling.bump_further(21) is none
  expect filling.bump_further(4) == 1054 and filling.bump(16) == 1058
  expect filling.bump(1) is none and filling.bump_further(1) is none
  expect filling.take_filled().total() == 26 and filling.filled.total() == 0
}

test "a filling that's stopped uses up its current gap, and says where the others start" {
  var filling = sample()
  expect filling.bump(3) == 1024 and filling.listed_to == 2048
  filling.stop_after_current()
  expect filling.bump(2) == 1027 and filling.listed_to == 1029
  expect filling.bump(1) is none and filling.bump_further(1) is none
}
