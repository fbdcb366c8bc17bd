// A slow and obvious heap, written from the rules alone. It has no pages, bitmaps or addresses, and
// never reuses an id.

// An object with no owner is public.
pub data Object { owner: Int?, slots: List<Int?>, data: List<u8> }

pub fn size_of(slots: Int, bytes: Int) -> Int { (8 + 4 * slots + bytes).round_up(8) }

pub fn Object.size(self) -> Int { size_of(@slots.size, @data.size) }

pub const shared_id = 0

pub type PlainHeap {
  pub objects: Map<Int, Object>,
  last_id: Int,
  // Whether, since the last collection, a public pointer has been lost or a keeper has ended.
  pub readonly may_have_dead: Bool = false,
  // The requests that, at the last collection, knew a public object that wasn't shared any more.
  keepers: Set<Int> = Set(),
}

pub fn PlainHeap.new(shared_slots: Int) -> PlainHeap {
  shared = Object { owner: none, slots: List<Int?>.filled(shared_slots, none), data: [] }
  PlainHeap { objects: Map.of_pairs([(shared_id, shared)]), last_id: shared_id }
}

pub fn PlainHeap.object(self, id: Int) -> edit Object {
  @objects.get(id) else panic("object {id} was freed")
}

pub fn PlainHeap.allocate(edit self, owner: Int, slots: Int, bytes: Int) -> Int {
  @last_id += 1
  @objects[@last_id] = Object {
    owner,
    slots: List<Int?>.filled(slots, none),
    data: List.filled(bytes, u8(0)),
  }

  @last_id
}

pub fn PlainHeap.store(edit self, id: Int, slot: Int, value: Int?) {
  if @object(id).owner is none and @object(id).slots[slot] is some(was) and was != value {
    @may_have_dead = true
  }

  @object(id).slots[slot] = value
  if @object(id).owner is none and value is some(target) {
    for reached in @reachable([target]) { @object(reached).owner = none }
  }
}

// The bytes of a request's private objects, or of the public ones.
pub fn PlainHeap.bytes_of(self, owner: Int?) -> Int {
  @objects.values().sum(object => if object.owner == owner { object.size() } else { 0 })
}

pub fn PlainHeap.end(edit self, owner: Int) -> Int {
  if @keepers.has(owner) { @may_have_dead = true }
  freed = @bytes_of(owner)
  @objects.retain((_, object) => object.owner != owner)
  freed
}

// `known` lists, for each owner, every object that its request has been given a reference to.
pub fn PlainHeap.collect(edit self, known: [List<Int>]) -> Int {
  before = @bytes_of(none)
  live = @reachable(known.flat_map(ids => ids) + [shared_id])
  @objects.retain((id, object) => object.owner is not none or live.has(id))

  still_shared = @reachable([shared_id])
  @may_have_dead = false
  @keepers = Set()
  for owner, ids in known {
    if ids.any(id => @object(id).owner is none and not still_shared.has(id)) { @keepers.add(owner) }
  }

  before - @bytes_of(none)
}

fn PlainHeap.reachable(self, roots: [Int]) -> Set<Int> {
  var found = Set<Int>(), pending = roots.list()
  while pending.pop() is some(id) {
    if found.has(id) { continue }
    found.add(id)
    pending.append(@object(id).slots.filter_map(target => target))
  }

  found
}
