part of roster

// A sum over the indexes that are out is the sum over all of them, if the others add nothing.
pub proof fn sum_of_taken(roster: Roster, amount: fn(Int) -> Int) {
  require every index in 0..roster.size() { roster.has(index) or amount(index) == 0 }
  claim roster.taken().sum(index => amount(index))
    == range_list(0, roster.size()).sum(index => amount(index))

  sum_of_first(roster, amount, roster.count)
  all_are_counted(roster, amount, roster.size())
}

// Adds up the amounts of those indexes before `end` that are among the first `count` in the order.
spec fn partial_sum(roster: Roster, amount: fn(Int) -> Int, count: Int, end: Int) -> Int {
  decreases end

  if not 0 < end <= roster.places.size { return 0 }
  partial_sum(roster, amount, count, end - 1)
    + if roster.places[end - 1] < count { amount(end - 1) } else { 0 }
}

proof fn sum_of_first(roster: Roster, amount: fn(Int) -> Int, count: Int) {
  require 0 <= count <= roster.size()
  decreases count
  claim roster.order[..count].sum(index => amount(index))
    == partial_sum(roster, amount, count, roster.size())

  if count > 0 { sum_of_first(roster, amount, count - 1) }
}

proof fn all_are_counted(roster: Roster, amount: fn(Int) -> Int, end: Int) {
  require 0 <= end <= roster.size()
  require every index in 0..end { roster.has(index) or amount(index) == 0 }
  decreases end
  claim partial_sum(roster, amount, roster.count, end)
    == range_list(0, end).sum(index => amount(index))

  if end > 0 { all_are_counted(roster, amount, end - 1) }
}
