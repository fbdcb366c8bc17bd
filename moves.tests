type Length = Int where 0 <= it <= 70

// An object, and the free granules before it. One that moves may first step over some others.
data Step { gap: Length, size: Length, stays: Bool, steps_over: Length? }

test "every object is followed to where it went, or to where it stayed" (steps: List<Step>) {
  var moves = Moves.new(), expected = Map<u32, u32>(), moved = 0
  var from = each(1000, Int(u32.max_value()) - 200 * (steps.size + 1)), to = 0
  for step in steps {
    size = step.size + 1
    from += step.gap
    if step.stays {
      expected[u32(from)] = u32(from)
    } else {
      to += step.steps_over else 0
      expected[u32(from)] = u32(to)
      moves.add(u32(from), size, u32(to))
      moved += size
      to += size
    }

    from += size
  }

  expect moves.granules == moved
  for address, new_address in expected { expect moves.follow(address) == new_address }
}

test "the smallest objects share an entry, even with gaps between them" {
  var moves = Moves.new()
  spacing = each(1, 2, 8)
  count = 6400 / spacing
  for n in 0..count { moves.add(u32(100 + n * spacing), 1, u32(n)) }
  expect moves.groups.size == 100
  for n in 0..count { expect moves.follow(u32(100 + n * spacing)) == n }
}
