// A step gives back one of the indexes that are out, or else takes one.
test "it lists just the indexes that are out, and reuses the others" (steps: List<u8?>) {
  var roster = Roster.new(), out = List<Size>(), most = 0
  for step in [none, none, none] + steps {
    if step is some(pick) and not out.is_empty() {
      roster.give_back(out.remove(Int(pick) % out.size))
    } else {
      index = roster.take_index()
      expect not out.has(index)
      out.push(index)
      most = max(most, out.size)
      expect index < most
    }

    expect roster.taken().sorted() == out.sorted()
  }
}
