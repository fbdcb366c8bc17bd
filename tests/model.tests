// Runs interleaved requests on the package and on the plain heap, and compares them.

import random
import request_heaps { Heap, Ref, Request, Stats, page_bytes }
import ./plain { PlainHeap, shared_id, size_of }

const client_count = 3
const shared_slots = 3

// A pick chooses one of a request's references, counting back from the newest. A slot is reduced to
// one that the object has.
type Action =
  | allocate(Shape)
  | store(Pick, u8, Pick?)
  | share(u8, Pick?)
  | load(Pick, u8)
  | load_shared(u8)
  | write(Pick, u8)
  | steal(Pick)
  | end
  | abort
  | collect
  | pack

type Pick = u8
type ClientId = Int where 0 <= it < client_count
type SlotCount = Int where 0 <= it <= 4
type DataSize = Int where 0 <= it <= 3 * page_bytes

data Shape { slots: SlotCount, bytes: DataSize }
data Step { client: ClientId, action: Action }

// An object that a request has a reference to, and its id in the plain heap.
data Known { ref: Ref, id: Int }

// A client always has a request open, and knows at least the shared object. It owns the pages that
// it has allocated in.
data Client { request: Request, known: List<Known>, pages: Set<Int> = Set() }

fn Client.begin(edit heap: Heap) -> Client {
  request = heap.begin()
  Client { request, known: [Known { ref: heap.shared_object(request), id: shared_id }] }
}

fn Client.pick(self, pick: Pick) -> Known { @known[@known.size - 1 - Int(pick) % @known.size] }

type World {
  heap: Heap,
  auto_pack: Bool,
  plain: PlainHeap,
  clients: List<Client>,
  offsets: Map<Int, Int>,
  surviving_bytes: Int = 0,
  packs: Int = 0,
}

fn World.new(pages: Int, auto_pack: Bool) -> World {
  var heap = Heap.new(pages * page_bytes, shared_slots, auto_pack)
  clients = List.filled_by(client_count, _ => Client.begin(edit heap))
  offsets = Map.of_pairs([(shared_id, clients[0].known[0].ref.offset())])
  World { heap, auto_pack, plain: PlainHeap.new(shared_slots), clients, offsets }
}

fn World.apply(edit self, step: Step) {
  who = step.client
  client = copy @clients[who]
  match step.action {
    :allocate(shape) => @allocate(who, shape)
    :store(pick, slot, value) => @store(client, client.pick(pick), slot, value)
    :share(slot, value) => @store(client, client.known[0], slot, value)
    :load(pick, slot) => @load(who, client.pick(pick), slot)
    :load_shared(slot) => @load(who, client.known[0], slot)
    :write(pick, byte) => {
      @heap.data(client.request, client.pick(pick).ref).fill(byte)
      @plain.object(client.pick(pick).id).data.fill(byte)
    }
    :steal(pick) => {
      stolen = @clients[(who + 1) % client_count].pick(pick).ref
      expect @heap.data(client.request, stolen) fails :foreign_ref
      expect @heap.store(client.request, client.known[0].ref, 0, stolen) fails :foreign_ref
    }
    :end | :abort => {
      freed = if step.action is :end {
        @heap.end(client.request)
      } else {
        @heap.abort(client.request)
      }

      expect freed == @plain.end(who)
      @clients[who] = Client.begin(edit @heap)
    }
    :collect => expect @heap.collect() == @collect_plain()
    :pack => @pack()
  }
}

fn World.known_ids(self) -> List<List<Int>> {
  @clients.map(client => client.known.map(known => known.id))
}

fn World.collect_plain(edit self) -> Int {
  freed = @plain.collect(@known_ids())
  @surviving_bytes = @plain.bytes_of(none)
  freed
}

fn World.allocate(edit self, who: ClientId, shape: Shape) {
  size = size_of(shape.slots, shape.bytes)
  collections = @heap.stats().collections
  must_fit = @auto_pack and (@room(who) >= size or @room_after_pack(who) >= size)
  rooms = @clients.map(client => @heap.room(client.request))
  ref = @heap.allocate(@clients[who].request, shape.slots, shape.bytes) catch problem {
    expect problem == :out_of_memory and not must_fit
    expect @heap.stats().collections == collections + Int(@plain.may_have_dead)
    if @plain.may_have_dead { _ = @collect_plain() }

    // The offsets stay as they were noted, so `compare` would find any object that had moved.
    expect @heap.stats().packs == @packs
    for other, client in @clients { expect @heap.room(client.request) >= rooms[other] }

    // Whether or not it collected, no dead object is left to hold the room.
    var collected = copy @plain
    expect collected.collect(@known_ids()) == 0
    expect @room(who) < size
    return
  }

  if @heap.stats().collections > collections {
    expect @heap.stats().collections == collections + 1
    is_due = @plain.bytes_of(none) >= max(2 * @surviving_bytes, @heap.capacity / 8)
    expect is_due or (@plain.may_have_dead and @room(who) < size)
    _ = @collect_plain()
  }

  @follow_any_auto_pack(who, size)
  id = @plain.allocate(who, shape.slots, shape.bytes)
  @offsets[id] = ref.offset()
  @clients[who].known.push(Known { ref, id })
  for page in ref.offset() / page_bytes..(ref.offset() + size).ceil_div(page_bytes) {
    expect @owner_of(page) is none or @owner_of(page) == who
    @clients[who].pages.add(page)
  }
}

fn World.room_after_pack(self, who: ClientId) -> Int {
  var heap = copy @heap
  _ = heap.pack()
  heap.room(@clients[who].request)
}

// An allocation may pack once, if its object doesn't fit even with every dead object freed.
fn World.follow_any_auto_pack(edit self, who: ClientId, size: Int) {
  if @heap.stats().packs == @packs { return }
  var collected = copy @plain
  expect @auto_pack and collected.collect(@known_ids()) == 0 and @room(who) < size
  _ = @follow_pack()
}

fn World.owner_of(self, page: Int) -> Int? { @clients.find_where(client => client.pages.has(page)) }

// The longest run of free bytes that touches no page that another request owns.
fn World.room(self, who: ClientId) -> Int {
  var start = 0, longest = 0
  for (end, next_start) in @extents() + [(@heap.capacity, @heap.capacity)] {
    var run = 0
    for page in start / page_bytes..end.ceil_div(page_bytes) {
      free = min(end, (page + 1) * page_bytes) - max(start, page * page_bytes)
      run = if (@owner_of(page) else who) == who { run + free } else { 0 }
      longest = max(longest, run)
    }

    start = next_start
  }

  longest
}

fn World.pack(edit self) {
  var collected = copy @heap
  _ = collected.collect()
  moved_bytes = @heap.pack()
  expect @heap.stats() == Stats { ..collected.stats(), packs: collected.stats().packs + 1 }
  _ = @collect_plain()
  expect moved_bytes == @follow_pack()

  var again = copy @heap
  expect again.pack() == 0
  @compare()
}

// The objects' order isn't promised, so this finds out where they went, and judges that. It returns
// the bytes of those that moved.
fn World.follow_pack(edit self) -> Int {
  @packs += 1
  expect @heap.stats().packs == @packs

  movable = @plain.objects.keys().filter(id => @is_movable(id))
  before = copy @offsets
  for who in 0..client_count {
    for found in @walk_view(who) { @offsets[found.id] = found.ref.offset() }
  }

  moved = @plain.objects.keys().filter(id => before.get(id) != @offset_of(id))
  expect moved.all(id => movable.has(id) and not @touches_owned_page(id))

  largest = movable.map(id => @plain.object(id).size()).max() else 0
  for (start, end) in @unowned_gaps() {
    expect movable.all(id => @offset_of(id) != end)
    if end - start >= largest { expect movable.all(id => @offset_of(id) < start) }
  }

  moved.sum(id => @plain.object(id).size())
}

fn World.is_movable(self, id: Int) -> Bool {
  @plain.object(id).owner is none
    and not @known_ids().any(ids => ids.has(id))
    and not @touches_owned_page(id)
}

fn World.touches_owned_page(self, id: Int) -> Bool {
  start = @offset_of(id)
  end = start + @plain.object(id).size()
  @clients.any(client => {
    client.pages.any(page => start < (page + 1) * page_bytes and page * page_bytes < end)
  })
}

// Where each run of free bytes outside the requests' pages starts and ends.
fn World.unowned_gaps(self) -> List<(Int, Int)> {
  var taken = @extents() + [(@heap.capacity, @heap.capacity)]
  for client in @clients {
    for page in client.pages { taken.push((page * page_bytes, (page + 1) * page_bytes)) }
  }

  var gaps = List<(Int, Int)>(), free_from = 0
  for (start, end) in taken.sorted() {
    if free_from < start { gaps.push((free_from, start)) }
    free_from = max(free_from, end)
  }

  gaps
}

fn World.store(edit self, client: Client, object: Known, any_slot: u8, pick: Pick?) {
  slot = Int(any_slot) % max(@plain.object(object.id).slots.size, 1)
  value = pick.map(chosen => client.pick(chosen))
  if @plain.object(object.id).slots.is_empty() {
    expect @heap.store(client.request, object.ref, slot, value?.ref) fails :no_such_slot
    return
  }

  @heap.store(client.request, object.ref, slot, value?.ref)
  @plain.store(object.id, slot, value?.id)
}

fn World.load(edit self, who: ClientId, object: Known, any_slot: u8) {
  slots = @plain.object(object.id).slots
  if slots.is_empty() { return }
  slot = Int(any_slot) % slots.size
  found = @heap.load(@clients[who].request, object.ref, slot)
  expect found.map(ref => ref.offset()) == slots[slot].map(id => @offset_of(id))
  if found is some(ref) and slots[slot] is some(id) { @clients[who].known.push(Known { ref, id }) }
}

fn World.offset_of(self, id: Int) -> Int { @offsets.get(id) else panic("every id has an offset") }

// Where each living object starts and ends, in order.
fn World.extents(self) -> List<(Int, Int)> {
  @plain.objects.map((id, object) => (@offset_of(id), @offset_of(id) + object.size())).sorted()
}

fn World.compare(self) {
  stats = @heap.stats()
  expect stats.public_bytes == @plain.bytes_of(none)
  expect stats.private_bytes == List.filled_by(client_count, who => @plain.bytes_of(who)).sum()
  expect stats.open_requests == client_count and stats.packs == @packs

  extents = @extents() + [(@heap.capacity, @heap.capacity)]
  for at in 1..extents.size { expect extents[at - 1].1 <= extents[at].0 }
  for who, client in @clients {
    expect @heap.room(client.request) == @room(who)
    for found in @walk_view(who) { expect found.ref.offset() == @offset_of(found.id) }
  }
}

// Compares all that a request can reach with the plain heap, and returns each Ref that it came by,
// whose offset is left to the caller. It uses a copy of the heap, since reading an object keeps it
// alive, and that would hide a collection that frees too much.
fn World.walk_view(self, who: ClientId) -> List<Known> {
  request = @clients[who].request
  var heap = copy @heap, pending = copy @clients[who].known, seen = Set<Int>()
  var walked = List<Known>()
  while pending.pop() is some(Known { ref, id }) {
    walked.push(Known { ref, id })
    if seen.has(id) { continue }
    seen.add(id)

    object = @plain.object(id)
    is_public = heap.is_public(request, ref)
    expect object.owner == if is_public { none } else { who }
    expect heap.data(request, ref) == object.data
    expect heap.slot_count(request, ref) == object.slots.size
    for slot, expected in object.slots {
      found = heap.load(request, ref, slot)
      expect (found is none) == (expected is none)
      if found is some(target) and expected is some(target_id) {
        expect heap.is_public(request, target) or not is_public
        pending.push(Known { ref: target, id: target_id })
      }
    }
  }

  walked
}

test "any steps give the plain heap's results" (steps: List<Step>) {
  var world = World.new(6, auto_pack: each(false, true))
  for step in steps {
    world.apply(step)
    world.compare()
  }
}

fn random_action(edit rng: random.Rng, max_bytes: Int) -> Action {
  pick = u8(rng.below(if rng.chance(0.7) { 4 } else { 256 }))
  slot = u8(rng.below(12))
  value: Pick? = if rng.chance(0.85) { u8(rng.below(5)) } else { none }
  match rng.below(100) {
    0..=29 => :allocate(Shape { slots: rng.below(5), bytes: rng.below(1 + rng.below(max_bytes)) })
    30..=59 => :store(pick, slot, value)
    60..=63 => :share(slot, value)
    64..=76 => :load(pick, slot)
    77..=81 => :load_shared(slot)
    82..=93 => :write(pick, u8(1 + rng.below(255)))
    94 => :steal(pick)
    95..=96 => :end
    97..=98 => :abort
    else => :collect
  }
}

// Generated lists are too short to fill a heap, break it up into gaps and reuse those.
test "long runs give the plain heap's results, with objects of every size" (seed: u32) {
  set_time_limit(120s)
  var rng = random.new(seed)
  (pages, max_bytes) = [(4, 40), (4, 1500), (12, 4000), (9, 3 * page_bytes)][Int(seed) % 4]
  var world = World.new(pages, auto_pack: each(false, true)), client: ClientId = 0
  for count in 1..=1500 {
    if rng.chance(0.2) { client = rng.below(client_count) }
    world.apply(Step { client, action: random_action(edit rng, max_bytes) })
    if count % 25 == 0 { world.compare() }
  }
}

// Those runs seldom have just one change between two refusals, so a later one would hide a mistake.
test "a refusal after any step collects just if an object may have died" (seed: u32) {
  set_time_limit(120s)
  var rng = random.new(seed)
  var world = World.new(3, auto_pack: each(false, true))
  var client: ClientId = 0
  whole_heap = Shape { slots: 0, bytes: 3 * page_bytes - 8 }
  for _ in 0..400 {
    if rng.chance(0.2) { client = rng.below(client_count) }
    world.apply(Step { client, action: random_action(edit rng, max_bytes: 40) })
    if rng.chance(0.01) { world.pack() }
    if rng.chance(0.5) { world.apply(Step { client, action: :allocate(whole_heap) }) }
  }

  world.compare()
}

// Adds a record to the front of one of the shared object's chains.
fn World.add_record(edit self, who: ClientId, bytes: DataSize, slot: u8) {
  known_count = @clients[who].known.size
  @load(who, @clients[who].known[0], slot)
  previous: Pick? = if @clients[who].known.size > known_count { 1 } else { none }
  if @room(who) < size_of(2, bytes) { return }
  @allocate(who, Shape { slots: 2, bytes })
  for action in [
    Action.write(0, u8.wrap(@plain.objects.size)),
    :store(0, 0, previous),
    :share(slot, 0),
  ] {
    @apply(Step { client: who, action })
  }
}

// The other runs keep few public objects. These build up records for packing to move around those
// that have to stay.
test "packing between any two steps leaves the records together, and intact" (seed: u32) {
  set_time_limit(120s)
  var rng = random.new(seed)
  (pages, max_bytes) = [(5, 40), (8, 600), (16, 4000), (24, 2 * page_bytes)][Int(seed) % 4]
  var world = World.new(pages, auto_pack: each(false, true)), client: ClientId = 0
  for _ in 0..600 {
    if rng.chance(0.2) { client = rng.below(client_count) }
    match rng.below(100) {
      0..=24 => world.add_record(client, rng.below(1 + rng.below(max_bytes)), u8(rng.below(3)))
      25..=32 => world.apply(Step { client, action: :end })
      33..=35 => world.pack()
      36 => {
        for who in 0..client_count { world.apply(Step { client: who, action: :end }) }
        world.pack()
        expect world.heap.room(world.clients[0].request) == world.heap.stats().free_bytes
      }
      else => world.apply(Step { client, action: random_action(edit rng, max_bytes) })
    }
  }

  world.compare()
}

// Asks for an object that only just fits after packing, or only just doesn't.
fn World.ask_for_packed_room(edit self, who: ClientId, extra_bytes: Int) {
  bytes = DataSize.of(@room_after_pack(who) - 8 + extra_bytes) else return
  @allocate(who, Shape { slots: 0, bytes })
  @compare()
}

test "a heap that packs itself gives just the objects that would fit after a pack" (seed: u32) {
  set_time_limit(120s)
  var rng = random.new(seed)
  (pages, max_bytes) = [(3, 40), (4, 300), (5, 1500), (7, 4000)][Int(seed) % 4]
  var world = World.new(pages, auto_pack: true), client: ClientId = 0
  for _ in 0..600 {
    if rng.chance(0.2) { client = rng.below(client_count) }
    match rng.below(100) {
      0..=24 => world.add_record(client, rng.below(1 + rng.below(max_bytes)), u8(rng.below(3)))
      25..=39 => world.apply(Step { client, action: :end })
      40..=45 => world.ask_for_packed_room(client, extra_bytes: rng.below(2))
      else => world.apply(Step { client, action: random_action(edit rng, max_bytes) })
    }
  }

  world.compare()
}
