import random

fn Space.place(edit self, edit area: Area, size: Size) -> Int? {
  Int(try (area.filling.bump(size) else @allocate(edit area, size)))
}

test "two areas never allocate in the same page" {
  var space = Space.new(2), first = Area.new(), second = Area.new(), third = Area.new()
  expect space.place(edit first, 3) == 0
  expect space.place(edit second, 3) == page_granules
  expect space.place(edit first, 5) == 3
  expect space.place(edit third, 1) is none
  expect first.private_granules() == 8 and second.private_granules() == 3
}

test "the next owner of a page fills the gaps around what was made public" {
  var space = Space.new(1), area = Area.new()
  for size in [4, 2, 4] { _ = space.place(edit area, size) }
  space.make_public(edit area, 4, 2)
  expect area.private_granules() == 8
  space.release(edit area)

  expect space.place(edit area, 3) == 6
  expect space.place(edit area, page_granules - 9) == 9
  expect space.place(edit area, 3) == 0
  expect space.is_public(4) and not space.is_public(6)
}

test "a large object takes several pages, and what follows it shares the last" {
  var space = Space.new(3), area = Area.new()
  expect space.place(edit area, 3 * page_granules + 1) is none
  expect space.place(edit area, page_granules + 1) == 0
  expect space.place(edit area, 1) == page_granules + 1
  space.release(edit area)
  expect space.place(edit area, 3 * page_granules) == 0
}

test "when no page is left, an area goes back to the gaps that it passed over" {
  var space = Space.new(3), area = Area.new()
  for page in 0..3 {
    for n in 0..10 {
      expect space.place(edit area, 101) == page * page_granules + n * 101
    }
  }

  expect space.place(edit area, 15) is none
  for page in [2, 0, 1] {
    expect space.place(edit area, 14) == page * page_granules + 1010
  }

  expect space.place(edit area, 1) is none
  expect area.private_granules() == 3 * page_granules
}

test "an object may start in a free page, and end in one that its area already has" {
  var space = Space.new(2), area = Area.new(), other = Area.new()
  _ = space.place(edit other, page_granules + 20)
  expect space.place(edit other, 1) == page_granules + 20
  space.make_public(edit other, page_granules + 20, 1)
  space.release(edit other)

  expect space.place(edit other, 1) == 0
  expect space.place(edit area, 21) == page_granules + 21
  expect space.place(edit area, page_granules + 20) is none
  space.release(edit other)
  expect space.place(edit area, page_granules + 20) == 0
  expect space.place(edit other, 1) is none
}

test "a page with only a small gap is taken last" {
  var space = Space.new(2), first = Area.new(), second = Area.new()
  _ = space.place(edit first, page_granules)
  space.make_public(edit first, 2, page_granules - 2)
  space.release(edit first)
  expect space.place(edit first, 2) == page_granules
  expect space.place(edit second, 2) == 0
}

test "a page that was crowded is taken first again once its objects have been freed" {
  var space = Space.new(2), area = Area.new()
  _ = space.place(edit area, page_granules)
  space.make_public(edit area, 0, page_granules)
  is_released_first = each(false, true)
  if is_released_first { space.release(edit area) } else { space.record(edit area) }
  expect space.sweep() == page_granules
  if not is_released_first { space.release(edit area) }
  expect space.place(edit area, 2) == 0
  expect space.place(edit area, 2 * page_granules) is none
  space.release(edit area)
  expect space.place(edit area, 2 * page_granules) == 0
}

test "a page knows its public granules, and where its first object starts, as objects come and go" {
  var space = Space.new(4), area = Area.new()
  _ = space.place(edit area, 4 * page_granules)
  space.make_public(edit area, 1500, 2000)
  space.release(edit area)
  pages = [0, 1, 2, 3]
  expect pages.map(page => space.boundary_at(page)) == [0, 1024, 1500, 1500]

  space.move_public(1500, 2000, to: 48)
  space.note_moves(3500)
  expect pages.map(page => space.boundary_at(page)) == [0, 48, 2048, 3072]

  // A search brings the index up to date.
  if each(false, true) { expect space.place(edit area, 3000) is none }
  expect pages.map(page => space.count_public(page * 1024, (page + 1) * 1024)) == [976, 1024, 0, 0]
  expect space.count_public(40, 50) == 2

  expect space.sweep() == 2000
  expect space.boundary_at(1) == 1024 and space.count_public(1024, 2048) == 0
}

test "the vacancy is right whenever it's asked for, and has a new version if it has changed" {
  var space = Space.new(3), area = Area.new()
  _ = space.place(edit area, 10)
  first = space.vacancy()
  expect first.granules == 2 * page_granules

  // Nothing inside an owned page counts, until that's given back.
  space.make_public(edit area, 0, 10)
  expect space.vacancy() == first
  space.release(edit area)
  second = space.vacancy()
  expect second.granules == 3 * page_granules - 10 and second.version != first.version
}

// What each granule holds, and which area owns each page, written out plainly.
type Granule = free | private(Int) | public

data Placed { start: Int, size: Int }

type Trial {
  space: Space,
  areas: List<Area>,
  granules: List<Granule>,
  owners: List<Int?>,
  private_objects: List<List<Placed>>,
  public_objects: List<Placed> = [],
}

fn Trial.new(page_count: Size, area_count: Size) -> Trial {
  Trial {
    space: Space.new(page_count),
    areas: List.filled(area_count, Area.new()),
    granules: List.filled(page_count * page_granules, Granule.free),
    owners: List<Int?>.filled(page_count, none),
    private_objects: List.filled(area_count, List<Placed>()),
  }
}

fn Trial.set(edit self, object: Placed, to: Granule) {
  @granules[object.start..object.start + object.size].fill(to)
}

// The longest run of free granules that touches no page of another area's.
fn Trial.longest_gap(self, who: Int) -> Size {
  var run = 0, longest = 0
  for at, granule in @granules {
    run = if granule is :free and (@owners[at / page_granules] else who) == who {
      run + 1
    } else {
      0
    }

    longest = max(longest, run)
  }

  longest
}

fn Trial.compare_longest_gaps(self) {
  for who, area in @areas { expect @space.longest_gap(area) == @longest_gap(who) }
}

fn Trial.allocate(edit self, who: Int, size: Size) -> Bool {
  start = @space.place(edit @areas[who], size) else {
    expect @longest_gap(who) < size
    return false
  }

  for at in start..start + size {
    expect @granules[at] is :free and (@owners[at / page_granules] else who) == who
    @owners[at / page_granules] = who
  }

  @set(Placed { start, size }, :private(who))
  @private_objects[who].push(Placed { start, size })
  true
}

fn Trial.publish(edit self, who: Int) {
  object = @private_objects[who].pop() else return
  @space.make_public(edit @areas[who], object.start, object.size)
  @set(object, :public)
  @public_objects.push(object)
}

fn Trial.release(edit self, who: Int) {
  expect @areas[who].private_granules() == @private_objects[who].sum(object => object.size)
  @space.release(edit @areas[who])
  expect @areas[who] == Area.new()
  for object in @private_objects[who].take() { @set(object, :free) }
  for edit owner in @owners {
    if owner == who { owner = none }
  }
}

fn Trial.collect(edit self, edit rng: random.Rng) {
  for edit area in @areas { @space.record(edit area) }
  var dead_granules = 0
  for object in @public_objects.take() {
    if rng.chance(0.6) {
      @space.mark(object.start, object.size)
      @public_objects.push(object)
    } else {
      @set(object, :free)
      dead_granules += object.size
    }
  }

  expect @space.sweep() == dead_granules
}

test "areas never overlap or share a page, and are refused only when there's no gap" (seed: u32) {
  set_time_limit(120s)
  var rng = random.new(seed), trial = Trial.new(page_count: 5, area_count: 3)
  max_size = [2, 11, 30, 200][rng.below(4)]
  kept_share = [0.02, 0.2, 0.5][rng.below(3)]
  for _ in 0..30 {
    who = rng.below(3)
    for _ in 0..rng.below(3000 / max_size) {
      size = 1 + rng.below(if rng.chance(0.002) { 2 * page_granules } else { max_size })
      if not trial.allocate(who, size) { break }
      if rng.chance(kept_share) { trial.publish(who) }
    }

    trial.compare_longest_gaps()
    match rng.below(10) {
      0..=4 => trial.release(who)
      5..=6 => trial.collect(edit rng)
      7 => trial.areas[who].filling.stop_after_current()
      else => {}
    }
  }
}

// Large objects scatter the areas' pages, so the longest gap may start or end in any kind of page.
test "an area can have all of its longest gap, and no more" (seed: u32) {
  set_time_limit(120s)
  var rng = random.new(seed), trial = Trial.new(page_count: 8, area_count: 3)
  for _ in 0..60 {
    who = rng.below(3)
    match rng.below(10) {
      0..=4 => _ = trial.allocate(who, 1 + rng.below([20, 300, 1500][rng.below(3)]))
      5 => trial.publish(who)
      6 => trial.release(who)
      7 => trial.collect(edit rng)
      else => {
        longest = trial.longest_gap(who)
        expect not trial.allocate(who, longest + 1)
        if longest > 0 { expect trial.allocate(who, longest) }
      }
    }

    trial.compare_longest_gaps()
  }
}

// The space is all public, and is freed a piece at a time. So each piece is the only gap, and may
// have as little as one granule in a page that the area has already.
test "an area gets a gap that fits exactly, whichever of its pages the area has" (seed: u32) {
  page_count = 8
  var rng = random.new(seed), space = Space.new(page_count), area = Area.new()
  _ = space.place(edit area, page_count * page_granules)
  space.make_public(edit area, 0, page_count * page_granules)
  space.release(edit area)

  var cuts: List<Int> = [0], pieces = List<Placed>()
  for page in 0..page_count {
    if rng.chance(0.3) { continue }
    for at in [1, 500, page_granules - 1] {
      if rng.chance(0.6) { cuts.push(page * page_granules + at) }
    }
  }

  cuts.push(page_count * page_granules)
  for n in 1..cuts.size {
    pieces.push(Placed { start: cuts[n - 1], size: cuts[n] - cuts[n - 1] })
  }

  rng.shuffle(edit pieces)
  while pieces.pop() is some(piece) {
    space.record(edit area)
    for kept in pieces { space.mark(kept.start, kept.size) }
    expect space.sweep() == piece.size
    expect space.place(edit area, piece.size + 1) is none
    expect space.place(edit area, piece.size) == piece.start
  }
}

test "an area of many pages finds what it passed over in the first" {
  page_count = 2 * max_unrecorded
  var trial = Trial.new(page_count, area_count: 1)
  for _ in 0..10 * page_count { expect trial.allocate(0, 102) }
  expect trial.areas[0].unrecorded.size <= max_unrecorded
  for _ in 0..page_count { expect trial.allocate(0, 4) }
  expect not trial.allocate(0, 1)
  trial.release(0)
}
