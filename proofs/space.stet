part of space

pub spec fn Area.differs_in_filling(self, was: Area) -> Bool {
  identical(self, Area { ..was, filling: @filling })
}

pub proof fn bumping_grows(space: Space, was: Area, area: Area, start: u32, size: Int) {
  require space.is_valid(), space.holds(was), size > 0
  require area.differs_in_filling(was), took(was.filling, area.filling, start, size)
  claim space.holds(area) and grew(space, was, space, area, start, size)

  offers_are_ahead(area.filling)
}

proof fn setting_aside_keeps(space: Space, was: Area, area: Area) {
  require space.is_valid(), space.holds(was), only_set_aside(was, area)
  claim space.is_ready(area) and grew(space, was, space, area, 0, 0)
}

proof fn growth_adds_up(
  first: Space,
  first_area: Area,
  second: Space,
  second_area: Area,
  third: Space,
  third_area: Area,
  start: Int,
  size: Int,
) {
  require grew(first, first_area, second, second_area, 0, 0)
  require grew(second, second_area, third, third_area, start, size)
  claim grew(first, first_area, third, third_area, start, size)
}

proof fn recording_keeps(before: Space, was: Area, after: Space, area: Area) {
  require before.is_valid(), before.holds(was)
  require identical(after, Space { ..before, used: after.used }),
    after.used.words.size == before.used.words.size
  require every at: Int {
    after.used.is_set(at) == (before.used.is_set(at) or was.has_unrecorded(at))
  }

  require area.has_recorded, area.is_recorded(), area.filling.is_unused()
  require area.runs == was.runs, area.current_run == was.current_run
  require area.private_count() == was.private_count()
  require area.filling.frontier() == was.filling.frontier()
  require every at: Int { area.filling.offers(at) == was.filling.offers(at) }
  claim after.is_ready(area) and grew(before, was, after, area, 0, 0)
}

proof fn roomy_page_is_ready(
  before: Space,
  was: Area,
  after: Space,
  area: Area,
  page: Int,
  gaps: GapList,
) {
  require before.is_ready(was), identical(after, Space { ..before, pool: after.pool })
  require gave_out(before.pool, after.pool, page, page + 1), are_gaps_of(gaps, before.public, page)
  require identical(area, Area {
    ..was,
    filling: area.filling,
    runs: area.runs,
    current_run: area.current_run,
  })

  require area.runs.get(area.current_run) is some(run) and run.start == page and run.end == page + 1
  require every other: Int { area.owns(other) == (was.owns(other) or other == page) }
  require area.filling.is_unused(), page * page_granules <= area.filling.frontier()
  require every at: Int {
    area.filling.offers(at) == gaps.has(at - page * page_granules)
  }

  claim after.is_ready(area) and grew(before, was, after, area, 0, 0)

  unfold are_gaps_of(gaps, before.public, page)
}

proof fn placing_grows(before: Space, was: Area, after: Space, area: Area, start: Int, size: Int) {
  require before.has_room(was, start, size)
  require identical(after, Space { ..before, used: after.used }),
    after.used.words.size == before.used.words.size
  require every at: Int {
    after.used.is_set(at) == (before.used.is_set(at) or start <= at < start + size)
  }

  require area.runs == was.runs,
    area.current_run == was.current_run,
    identical(area.unrecorded, was.unrecorded)
  require area.has_recorded, area.other_granules == was.other_granules + size
  require area.filling.is_unused(), start + size <= area.filling.frontier()
  require every at: Int {
    if area.filling.offers(at) {
      page_of(at) == page_of(start + size - 1) and start + size <= at and not after.used.is_set(at)
    }
  }

  claim after.is_valid() and after.holds(area) and grew(before, was, after, area, start, size)

  run = was.runs[was.current_run]
  prove every page in run.start..run.end { was.owns(page) }
}
