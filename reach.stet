// What it means for one object to reach another. It's only for proofs, and is never compiled.

import ./memory { Memory }

pub spec fn points_at(memory: Memory, from: u32, to: u32) -> Bool {
  memory.object(from).slots.has(to)
}

// Whether following any number of pointers, or none, leads from one object to the other.
pub spec fn reaches(memory: Memory, from: u32, to: u32) -> Bool {
  opaque
  any steps: Steps { reaches_within(memory, from, to, steps.count) }
}

spec data Steps { count: Int }

spec fn reaches_within(memory: Memory, from: u32, to: u32, steps: Int) -> Bool {
  decreases steps

  from == to
    or (steps > 0 and any last: u32 {
      reaches_within(memory, from, last, steps - 1) and points_at(memory, last, to)
    })
}

proof fn reaches_by(memory: Memory, from: u32, to: u32, steps: Steps) {
  require reaches_within(memory, from, to, steps.count)
  claim reaches(memory, from, to)
}

pub proof fn reaches_itself(memory: Memory, address: u32) {
  claim reaches(memory, address, address)
}

pub proof fn reaches_further(memory: Memory, from: u32, last: u32, to: u32) {
  require reaches(memory, from, last), points_at(memory, last, to)
  claim reaches(memory, from, to)

  prove every steps: Steps {
    if reaches_within(memory, from, last, steps.count) { reaches(memory, from, to) }
  } by {
    more = max(steps.count, 0)
    prove reaches_within(memory, from, last, more)
    reaches_by(memory, from, to, Steps { count: more + 1 })
  }
}

// If no pointer leads out of a set of objects, they reach only each other.
pub proof fn stays_inside(memory: Memory, from: u32, is_inside: fn(u32) -> Bool) {
  require is_inside(from)
  require every a: u32 {
    every b: u32 {
      if is_inside(a) and points_at(memory, a, b) { is_inside(b) }
    }
  }

  claim every to: u32 {
    if reaches(memory, from, to) { is_inside(to) }
  }

  prove every steps: Steps {
    every to: u32 {
      if reaches_within(memory, from, to, steps.count) { is_inside(to) }
    }
  } by {
    stays_inside_within(memory, from, is_inside, steps.count)
  }
}

proof fn stays_inside_within(memory: Memory, from: u32, is_inside: fn(u32) -> Bool, steps: Int) {
  require is_inside(from)
  require every a: u32 {
    every b: u32 {
      if is_inside(a) and points_at(memory, a, b) { is_inside(b) }
    }
  }

  decreases steps
  claim every to: u32 {
    if reaches_within(memory, from, to, steps) { is_inside(to) }
  }

  if steps > 0 { stays_inside_within(memory, from, is_inside, steps - 1) }
}

// If they also keep all their pointers, they still reach all that they did.
pub proof fn still_reaches(before: Memory, after: Memory, from: u32, is_inside: fn(u32) -> Bool) {
  require is_inside(from)
  require every a: u32 {
    every b: u32 {
      if is_inside(a) and points_at(before, a, b) { is_inside(b) and points_at(after, a, b) }
    }
  }

  claim every to: u32 {
    if reaches(before, from, to) { reaches(after, from, to) }
  }

  prove every a: u32 {
    every b: u32 {
      if reaches(after, from, a) and points_at(after, a, b) { reaches(after, from, b) }
    }
  } by {
    reaches_further(after, from, a, b)
  }

  stays_inside(before, from, address => is_inside(address) and reaches(after, from, address))
}
