// Works out the gaps that packing would leave, without moving anything. It has to agree exactly
// with `slide_all` in packing.stet, and tests/packing_to_fit.tests checks that it does.
//
// The owned pages and the roots, which have to stay, divide the heap into stretches. Packing fills
// each in turn with the movable objects, in order, until the next doesn't fit, and the rest of that
// stretch becomes one gap. So this only reads objects in the page where a stretch runs out.

import ./gap_list { page_granules }
import ./memory { Memory }
import ./page_pool { Vacancy }
import ./space { Area, Space }

// The granules from `start` up to `end`.
data Stretch { start: Int, end: Int }

fn Stretch.size(self) -> Int { @end - @start }

// The longest gap outside the owned pages, and those that may run on into one.
data PackedGaps { longest: Int, at_page_edges: List<Stretch> }

pub type Forecast {
  // What the rest was worked out from. Nothing that happens inside an owned page changes that.
  version: Int? = none,
  roots: List<u32> = [],
  // No larger object would fit, so the gaps aren't worked out until a smaller one asks.
  limit: Int = 0,
  gaps: PackedGaps? = none,
}

pub fn Forecast.new() -> Forecast { Forecast {} }

// Whether an object is worth a forecast. Packing only gathers the free granules outside the owned
// pages, and a gap among those can run on into an area's own at either end.
pub fn may_make_room(vacancy: Vacancy, area: Area, size: Size) -> Bool {
  vacant = vacancy.granules
  vacant >= size or (vacant > 0 and area.has_pages() and vacant + 2 * page_granules >= size)
}

// Whether packing would leave an area a gap of this size. One that's wholly inside the area's own
// pages doesn't count, since packing changes nothing there. `roots` is from `visit_roots`.
pub fn Forecast.finds_room(
  edit self,
  space: Space,
  memory: Memory,
  vacancy: Vacancy,
  take roots: List<u32>,
  area: Area,
  size: Size,
) -> Bool {
  version = vacancy.version
  if @version != version or @roots != roots {
    self = Forecast { limit: size_limit(space, roots), version, roots }
  }

  if size > @limit { return false }
  if @gaps is none { @gaps = PackedGaps.of(space, memory, @roots) }
  @gaps is some(gaps) and gaps.have_room(space, area, size)
}

// No gap goes right through a page that's owned, or in which a root starts. This reads no
// object, so it's quick even if the requests hold most of them.
fn size_limit(space: Space, roots: [u32]) -> Int {
  var has_root = List.filled(space.size_in_pages(), false), longest = 0, run = 0
  for address in roots { has_root[address / page_granules] = true }
  for page in 0..has_root.size {
    run = if has_root[page] or space.has_owner(page) { 0 } else { run + 1 }
    longest = max(longest, run)
  }

  (longest + 2) * page_granules
}

fn PackedGaps.of(space: Space, memory: Memory, roots: [u32]) -> PackedGaps {
  gaps = gaps_after_pack(space, memory, movable_stretches(space, memory, roots))
  PackedGaps {
    longest: gaps.map(gap => gap.size()).max() else 0,
    at_page_edges: gaps.filter(
      gap => gap.start % page_granules == 0 or gap.end % page_granules == 0
    ),
  }
}

fn PackedGaps.have_room(self, space: Space, area: Area, size: Size) -> Bool {
  if @longest >= size { return true }
  area.has_pages() and @at_page_edges.any(gap => size_with_own_edges(space, area, gap) >= size)
}

// Returns the size of a gap outside the owned pages, along with the free granules that it runs on
// into in an area's own. It can't go right through one of those, since each has an object of the
// area's.
fn size_with_own_edges(space: Space, area: Area, gap: Stretch) -> Int {
  var size = gap.size()
  if gap.start % page_granules == 0 {
    size += space.own_gaps(area, gap.start / page_granules - 1).trailing
  }

  if gap.end % page_granules == 0 {
    size += space.own_gaps(area, gap.end / page_granules).leading
  }

  size
}

// Returns the stretches in which objects may move, in order.
fn movable_stretches(space: Space, memory: Memory, roots: [u32]) -> List<Stretch> {
  var fixed = roots.map(address => extent_of(memory, address)), page = 0
  while page < space.size_in_pages() {
    first = page
    while page < space.size_in_pages() and space.has_owner(page) { page += 1 }
    if page > first {
      fixed.push(Stretch {
        start: space.boundary_at(first),
        end: boundary_from(space, memory, page),
      })
    }

    page += 1
  }

  heap_end = space.size_in_pages() * page_granules
  fixed.push(Stretch { start: heap_end, end: heap_end })
  fixed.sort_by_int(stretch => stretch.start)

  var movable = List<Stretch>(), start = 0
  for stretch in fixed {
    if start < stretch.start { movable.push(Stretch { start, end: stretch.start }) }
    start = max(start, stretch.end)
  }

  movable
}

// Returns where a page starts, or where a public object ends if it runs on into that page.
fn boundary_from(space: Space, memory: Memory, page: Int) -> Int {
  start = page * page_granules
  if page == space.size_in_pages() or space.boundary_at(page) == start { return start }
  extent_of(memory, space.boundary_at(page)).end
}

fn gaps_after_pack(space: Space, memory: Memory, stretches: [Stretch]) -> List<Stretch> {
  // The objects before the granule `next`, which is in or before `stretches[source]`, have a place.
  var gaps = List<Stretch>(), source = 0, next = 0
  for stretch in stretches {
    var room = stretch.size()
    while stretches.get(source) is some(from) {
      next = fit_objects(space, memory, max(next, from.start), from.end, edit room)
      if next < from.end { break }
      source += 1
    }

    if room > 0 {
      gaps.push(Stretch { start: stretch.end - room, end: stretch.end })
    }
  }

  gaps
}

// Takes the size of each public object between two boundaries off `room`, for as long as they fit.
// Returns where the first that doesn't fit starts, or else `end`.
fn fit_objects(space: Space, memory: Memory, start: Int, end: Int, edit room: Int) -> Int {
  var at = start
  loop {
    if at == end { return end }
    page_end = min((at / page_granules + 1) * page_granules, end)
    count = space.count_public(at, page_end)
    if count > room { break }
    room -= count
    at = page_end
  }

  // The room runs out in this page. An object that runs on into it has only partly been counted.
  if at > start {
    boundary = space.boundary_at(at / page_granules)
    room += at - boundary
    at = boundary
  }

  loop {
    object = extent_of(memory, space.public.first_set(at) else panic("the page has more objects"))
    if object.size() > room { return object.start }
    room -= object.size()
    at = object.end
  }
}

fn extent_of(memory: Memory, address: Int) -> Stretch {
  Stretch { start: address, end: address + memory.granules(u32(address)) }
}
