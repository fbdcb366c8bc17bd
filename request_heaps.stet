// A simulated heap in which each request allocates from a private area of its own. Storing a
// private object in a public one makes it public, in place, along with all that it reaches. Ending
// the request frees the rest, and a rare shared collection frees the public objects that have died.
//
// This file has the public calls. Their longer steps are in the first four parts, and rules.stet
// defines the words that their claims use.

pub module

part allocation
part publishing
part collection
part packing
part rules
part proofs/request_heaps
part proofs/collection
part proofs/allocation
part proofs/pointers
part proofs/deaths
part proofs/sliding
part proofs/redirecting
part proofs/packing
part proofs/tightness
part proofs/making_room

import clock
import ./bitmap { Bitmap }
import ./forecast { Forecast, may_make_room }
import ./gap_list { page_granules, page_of }
import ./held { Held }
import ./ledger {
  Ledger, Owner, count_after_sweep, count_moves, making_keeps_others, no_count, object_has_granules,
  same_count, whole_objects_change, writing_keeps_others,
}
import ./memory { Memory, Object, data_written, granule_bytes, granules_for, only_changed }
import ./moves { Moves, added_move, later_ones_stay }
import ./reach { points_at, reaches, reaches_further, reaches_itself, stays_inside, still_reaches }
import ./roster { Roster, sum_of_taken }
import ./space {
  Area, Space, are_apart, bumping_grows, cleared, grew, moved_public, moving_keeps, noted_moves,
  only_marked, only_moved, published, stayed_within, swept,
}

// Requests take memory a page at a time.
pub const page_bytes = page_granules * granule_bytes

// A pointer is 32 bits and counts granules, so a heap has just under 32 GiB at most.
pub const max_capacity = (1 << 32) * granule_bytes - page_bytes

pub type Capacity = Int where 1 <= it <= max_capacity

// The shared object is the first that a heap makes.
const shared_address: u32 = 0

pub type Problem = out_of_memory | too_large | request_ended | foreign_ref | no_such_slot

Problem is Shown {
  fn text(self) -> Text {
    match self {
      :out_of_memory => "the heap has no room for the object"
      :too_large => "the object is larger than this heap could ever hold"
      :request_ended => "the request isn't open on this heap"
      :foreign_ref => "the reference was given to another request"
      :no_such_slot => "the object has no such slot"
    }
  }
}

// Names a request. No two of a heap's requests have the same serial number, so once a request has
// ended, this is refused for good.
pub type Request { index: Size, serial: u64 } where serial > 0

// One request's reference to an object. It's good until that request ends, and every other request
// is refused it. Two Refs of a request are equal exactly when they're to the same object.
// It has a copy of the object's header, which never changes, so using it needn't wait for that.
pub type Ref { serial: u64, address: u32, slot_count: u32, data_size: u32 }

pub Request is Equal
pub Ref is Equal

// Returns the object's offset in the heap, in bytes. That never changes while the Ref's request is
// open. After that, packing may move the object.
pub fn Ref.offset(self) -> Int { Int(@address) * granule_bytes }

// The state of an open request. When that ends, it's kept for the next, with a serial number of 0.
type Workspace {
  serial: u64,
  area: Area,
  held: Held,
  // A keeper is a request that, at the last collection, held an object that the shared object
  // didn't lead to. That object may die when it ends.
  is_keeper: Bool = false,
}

// It's unique because a copy would give out the same serial numbers, for other requests.
pub unique type Heap {
  pub readonly capacity: Int,
  auto_pack: Bool,
  memory: Memory,
  space: Space,
  // A bit for each granule, which is only ever set in the course of one call.
  scratch: Bitmap,
  workspaces: List<Workspace> = [],
  // Which workspaces have an open request. Loop over these, since a burst leaves many idle ones.
  roster: Roster = Roster.new(),
  last_serial: u64,
  aborted_requests: Int = 0,
  collections: Int = 0,
  packs: Int = 0,
  // The public granules that the last collection left.
  survivors: Int = 0,
  // Whether a public object may have died since then. That takes a public pointer being lost, or
  // the end of a keeper.
  may_have_dead: Bool = false,
  // What a pack would do. It's kept so that a run of refusals only has to work it out once.
  forecast: Forecast = Forecast.new(),
  // Who owns each granule. Only the proofs have this, and rules.stet ties it to the other fields.
  ledger: ProofOnly<Ledger>,
}
  // `load` and `store` claim this too, of the Refs that the heap gave out. proved.stet has it for
  // `data` and `serve`.
  claim every pub method except [load, store, data, serve] {
    if (old self).is_valid() { @is_valid() and keeps_handles(old self, self) }
  }

// The sizes are in bytes, include headers and padding, and add up to the heap's capacity.
pub data Stats {
  private_bytes: Int,
  public_bytes: Int,
  free_bytes: Int,
  open_requests: Int,
  aborted_requests: Int,
  collections: Int,
  packs: Int,
}

// Makes a heap of this many bytes, rounded up to whole pages, whose shared object has this many
// slots. With `auto_pack`, it packs itself whenever that saves an object from being refused.
pub fn Heap.new(capacity: Capacity, shared_slots: Size = 1, auto_pack: Bool = false) -> Heap
    fails Problem uses Random {
  claim if succeeds {
    result.is_valid() and result.has_only_shared_object(shared_slots)
  }

  claim if succeeds {
    not result.may_have_dead and every index: Int { not result.is_keeper(index) }
  }

  claim if succeeds { result.capacity == capacity.round_up(page_bytes) }
  claim if succeeds { result.auto_pack == auto_pack and result.packs == 0 }

  // Its serial numbers start at random, so that it refuses another heap's Requests and Refs. The
  // chance that one of those has the number that it's compared with is about 1 in 2^63.
  claim if succeeds {
    last clock.random_id(limit) returned start
      and limit == (1 << 63) - 1
      and result.last_serial == start + 1
  }

  page_count = capacity.ceil_div(page_bytes)
  var heap = Heap {
    capacity: page_count * page_bytes,
    auto_pack,
    memory: Memory.new(page_count * page_granules),
    space: Space.new(page_count),
    scratch: Bitmap.new(page_count * page_granules),
    last_serial: u64(clock.random_id(Int.max_value())),
    ledger: proof_only(Ledger.empty(page_count * page_granules)),
  }

  proof empty_has_valid_core(heap)
  slot_count = u32.of(shared_slots) else fail Problem.too_large
  setup = heap.begin()
  address = heap.find_gap(setup, granules_for(slot_count, 0)) else fail Problem.too_large
  if address != shared_address { panic("an empty heap's first gap is at its start") }
  _ = heap.make_object(setup, address, slot_count, data_size: 0)
  heap.publish(setup, address)
  _ = heap.end(setup)
  heap
}

// Opens a request. It takes no pages until it allocates.
pub fn Heap.begin(edit self) -> Request {
  claim @is_open(result) and result.serial == @last_serial and @last_serial > old @last_serial
  claim identical(@memory, old @memory) and identical(@space, old @space)
  claim identical(@ledger, old @ledger) and same_may_have_dead(old self, self)
  claim if (old self).has_valid_core() { @has_valid_core() and only_began(result, old self, self) }

  index = @roster.take_index()
  if index == @workspaces.size {
    @workspaces.push(Workspace { serial: 0, area: Area.new(), held: Held.new() })
  }

  @last_serial += 1
  @workspaces[index].serial = @last_serial
  proof if (old self).has_valid_core() { beginning_keeps_core(old self, self, index) }
  proof if (old self).is_valid() { nothing_dies(old self, self) }
  Request { index, serial: @last_serial }
}

// Ends a request and frees its private objects, without looking at any of them. Returns how many
// bytes that freed.
pub fn Heap.end(edit self, request: Request) -> Int fails Problem {
  claim fails == (not (old self).is_open(request))
  claim only_ended(request, old self, self)
  claim if fails { identical(self, old self) } else { noted_end(request, old self, self) }
  claim if succeeds and (old self).has_valid_core() {
    @has_valid_core() and freed_its_own(request, old self, self, result)
  }

  @check_open(request)
  @end_open(request)
}

// Ends a request that has failed, just as `end` does, and counts it in the stats. What it has
// published stays, since other requests may have seen that.
pub fn Heap.abort(edit self, request: Request) -> Int fails Problem {
  claim fails == (not (old self).is_open(request))
  claim only_ended(request, old self, self)
  claim if fails { identical(self, old self) } else { noted_end(request, old self, self) }
  claim if succeeds and (old self).has_valid_core() {
    @has_valid_core() and freed_its_own(request, old self, self, result)
  }

  @check_open(request)
  @abort_open(request)
}

// Runs a handler in a new request, which is ended if the handler returns and aborted if it fails.
pub fn Heap.serve<T, E>(edit self, handle: fn(edit Heap, Request) -> T fails E) -> T fails E {
  request = @begin()
  response = handle(edit self, request) catch failure {
    if @is_open(request) { _ = @abort_open(request) }
    fail failure
  }

  // The handler may have ended the request itself.
  if @is_open(request) { _ = @end_open(request) }
  response
}

pub fn Heap.is_open(self, request: Request) -> Bool {
  @workspaces.get(request.index) is some(workspace) and workspace.serial == request.serial
}

// Returns the shared object. It's public, lasts as long as the heap, and is how one request finds
// what another has published.
pub fn Heap.shared_object(self, request: Request) -> Ref fails Problem {
  claim succeeds == @is_open(request)
  claim if succeeds { @may_use(request, result) and @matches_header(result) }
  claim if succeeds and @is_valid() { result.address == shared_address and @is_genuine(result) }

  @check_open(request)
  @ref_to(request, shared_address)
}

// Makes a private object whose pointer slots are empty, and whose bytes of data are 0. It runs a
// shared collection if one is due. Before it fails for lack of memory, it runs one just if a public
// object may have died. With `auto_pack`, it then packs the heap if that makes the object fit.
pub inline fn Heap.allocate(edit self, request: Request, slots: Size = 0, bytes: Size = 0) -> Ref
    fails Problem {
  claim (fails :request_ended) == (not (old self).is_open(request))
  claim if (old self).is_valid() and (old self).is_open(request) {
    (fails :too_large) == (max(slots, bytes) >= 1 << 32 or 8 + 4 * slots + bytes > old @capacity)
  }

  claim if succeeds { @may_use(request, result) and @matches_header(result) }
  claim if succeeds { @memory.object(result.address).is_blank(slots, bytes) }
  claim same_requests(old self, self)
  claim if succeeds and (old self).is_valid() { @is_genuine(result) }

  // A refusal collects just if an object may have died, and yet it never leaves a dead one.
  claim if fails :out_of_memory {
    @collections == old @collections + Int(old @may_have_dead) and not @may_have_dead
  }

  claim if (fails :out_of_memory) and (old self).is_valid() { @has_no_dead() }
  claim if (old self).is_valid() { at_most_collected(old self, self) }

  // It packs at most once, if it may, and only for lack of memory.
  claim @packs == old @packs or (old @auto_pack and @packs == old @packs + 1)
  claim if (fails :too_large) or (fails :request_ended) { @packs == old @packs }

  // The object is the request's own, and doesn't take the place of any that's still alive. Those
  // only move if it packs, and even then no open request finds that one of its objects has gone.
  claim if (old self).is_valid() {
    @is_valid()
      and keeps_seen(old self, self)
      and if succeeds {
        @has_private(request.index, result.address) and kept_living(result.address, old self, self)
      } else {
        kept_living(none, old self, self)
      }
  }

  @check_open(request)
  slot_count = u32.of(slots) else fail Problem.too_large
  data_size = u32.of(bytes) else fail Problem.too_large
  address = @bump(request, granules_for(slot_count, data_size)) else {
    // Making the Ref here lets the caller's code rely on its other fields, whichever way it went.
    made = @allocate_in_new_gap(request, slot_count, data_size)
    return Ref { serial: request.serial, address: made.address, slot_count, data_size }
  }

  @make_object(request, address, slot_count, data_size)
}

// Returns the length, in bytes, of the longest run of free bytes that touches no other request's
// page. The request can have an object of that size, counting its header and padding. This never
// collects, so a dead object's bytes don't count.
pub fn Heap.room(self, request: Request) -> Int fails Problem {
  claim if @is_open(request) { succeeds } else { fails :request_ended }

  @check_open(request)
  @space.longest_gap(@workspaces[request.index].area) * granule_bytes
}

// Returns the object that a slot points at, or none if the slot is empty.
pub inline fn Heap.load(edit self, request: Request, object: Ref, slot: Int) -> Ref? fails Problem {
  claim succeeds == (old self).may_use_slot(request, object, slot)
  claim if succeeds and result is some(found) {
    @may_use(request, found) and @matches_header(found)
  }

  claim identical(self, Heap { ..old self, workspaces: @workspaces, scratch: @scratch })
  claim if fails { identical(self, old self) }
  claim same_may_have_dead(old self, self)
  claim if succeeds and (old self).is_valid() and (old self).is_genuine(object) {
    @is_valid() and loaded(request, object.address, slot, result?.address, old self, self)
  }

  claim if succeeds and (old self).is_valid() and (old self).is_genuine(object) {
    keeps_handles(old self, self) and if result is some(found) { @is_genuine(found) } else { true }
  }

  @check_slot(request, object, slot)
  address = try @memory.target(object.address, slot)

  // Another request may unlink what this one has just found. Whatever a private object points at
  // was stored there by this request, so if it's public, it's held already.
  if @space.is_public(object.address) {
    @workspaces[request.index].held.add(address, edit @scratch)
  }

  proof if (old self).is_valid() and (old self).is_genuine(object) {
    loading_keeps_core(old self, self, request.index, object.address, address)
    loading_kills_nothing(old self, self, request.index, object.address, address)
  }

  @ref_to(request, address)
}

// Points a slot at a value, or empties it. If the slot is a public object's, the value and all that
// it reaches become public.
pub inline fn Heap.store(edit self, request: Request, object: Ref, slot: Int, value: Ref?)
    fails Problem {
  spec may_use_value = if value is some(target) {
    (old self).may_use(request, target)
  } else {
    true
  }

  spec was_valid_with_refs = (old self).is_valid()
    and (old self).is_genuine(object)
    and if value is some(target) { (old self).is_genuine(target) } else { true }

  claim succeeds == ((old self).may_use_slot(request, object, slot) and may_use_value)
  claim if fails { identical(self, old self) }
  claim if succeeds and was_valid_with_refs {
    spec root: u32? = if (old self).has_public(object.address) { value?.address } else { none }
    @is_valid()
      and stored(object.address, slot, value?.address, old self, self)
      and published_from(request.index, root, old self, self)
  }

  claim if succeeds and was_valid_with_refs {
    keeps_handles(old self, self) and same_keepers(old self, self)
  }

  claim if succeeds and was_valid_with_refs {
    @may_have_dead
      == (old @may_have_dead or (old self).would_unlink(object.address, slot, value?.address))
  }

  @check_slot(request, object, slot)
  proof if was_valid_with_refs { public_agrees(self) }
  if value is some(target) { check_owner(request, target) }
  if @space.is_public(object.address) {
    if value is some(target) { @publish(request, target.address) }
    if @memory.target(object.address, slot) is some(lost) and lost != value?.address {
      @may_have_dead = true
    }
  }

  spec before = self
  @memory.set_target(object.address, slot, value?.address)
  proof if was_valid_with_refs {
    storing_keeps_core(before, self, request.index, object.address, slot, value?.address)
    storing_kills_nothing(old self, self, request.index, object.address, slot, value?.address)
  }
}

pub fn Heap.is_public(self, request: Request, object: Ref) -> Bool fails Problem {
  claim succeeds == @may_use(request, object)
  claim if succeeds and @is_valid() and @is_genuine(object) {
    if result { @has_public(object.address) } else { @has_private(request.index, object.address) }
  }

  proof if @is_valid() { public_agrees(self) }
  @check_ref(request, object)
  @space.is_public(object.address)
}

// Lends an object's data, to read or to change in place. It's never taken for a pointer.
pub inline fn Heap.data(self, request: Request, object: Ref) -> edit [u8] fails Problem {
  @check_ref(request, object)
  @memory.data(object.address, object.slot_count, object.data_size)
}

pub fn Heap.slot_count(self, request: Request, object: Ref) -> Int fails Problem {
  claim succeeds == @may_use(request, object)
  claim if succeeds and @is_genuine(object) { result == @memory.object(object.address).slots.size }

  @check_ref(request, object)
  object.slot_count
}

// Frees the public objects that can't be reached from the shared object, or from one that an open
// request has read or published. Returns how many bytes that freed. It never looks at a private
// object, since a request holds every public object that its private ones point at.
pub fn Heap.collect(edit self) -> Int {
  claim identical(@memory, old @memory) and same_requests(old self, self)
  claim @capacity == old @capacity and @collections == old @collections + 1 and not @may_have_dead
  claim if (old self).is_valid() { @is_valid() and freed_the_dead(old self, self, result) }
  claim if (old self).is_valid() { @knows_keepers() }

  // Each request keeps its pages and its count of private bytes, and those bytes stay in use.
  claim if (old self).is_valid() {
    same_areas(old self, self) and every at: Int {
      if old @ledger.owner(at) is :request(_) { @space.is_used(at) }
    }
  }

  @record_all()
  spec recorded = self
  @mark_all([shared_address])
  spec linked = self
  kept = @note_keepers()
  spec noted = self
  spec roots = kept
  proof if (old self).is_valid() { keepers_are_noted(recorded, linked, noted, kept) }
  @mark_all(kept)
  spec marked = @space
  spec unmarked = Heap { ..noted, space: recorded.space }
  proof if (old self).is_valid() { living_are_marked(unmarked, noted, roots, marked) }
  freed = @space.sweep()
  @ledger = proof_only(@ledger.keeping_public(@space.public))
  @collections += 1
  @survivors = @space.public_granules
  @may_have_dead = false
  proof if (old self).is_valid() {
    sweeping_keeps_valid(unmarked, marked, self, freed)
    same_life(old self, unmarked)
    collecting_leaves_no_dead(unmarked, self, freed * granule_bytes)
  }

  freed * granule_bytes
}

// Runs a shared collection, and then moves public objects together, toward the start of the heap.
// Returns the bytes of those that moved. It leaves alone all that an open request may have a Ref
// to, and all that's even partly in such a request's pages.
pub fn Heap.pack(edit self) -> Int {
  claim same_requests(old self, self) and @capacity == old @capacity
  claim @collections == old @collections + 1 and @packs == old @packs + 1 and not @may_have_dead
  claim if (old self).is_valid() {
    @is_valid() and @knows_keepers() and same_areas(old self, self) and @is_packed()
  }

  claim if (old self).is_valid() {
    any moves: Moves {
      carried_over(moves, none, old self, self)
        and result == (old self).count_moved(moves, @ledger.size()) * granule_bytes
    }
  }

  // Whatever the rules for moving are, no open request finds that one of its objects has gone, and
  // a heap with none is left with one free run.
  claim if (old self).is_valid() {
    keeps_seen(old self, self) and (@has_open_request() or @has_one_free_run())
  }

  freed = @collect()
  spec collected = self
  moves = @pack_living()
  proof if (old self).is_valid() {
    living_are_carried(old self, collected, self, moves, freed)
    same_moved_count(old self, collected, moves, freed, @ledger.size())
    packed_has_one_run(self)
  }

  moves.granules * granule_bytes
}

// Takes time in proportion to the requests that are open.
pub fn Heap.stats(self) -> Stats {
  claim if @is_valid() {
    result.public_bytes == @ledger.count(:everyone) * granule_bytes
      and result.private_bytes
        == range_list(0, @workspaces.size).sum(index => @ledger.count(:request(index)))
          * granule_bytes
  }

  claim result.private_bytes + result.public_bytes + result.free_bytes == @capacity
  claim result.packs == @packs

  proof if @is_valid() { counts_agree(self) }
  private_granules = @roster.taken().sum(index => @workspaces[index].area.private_granules())
  private_bytes = private_granules * granule_bytes
  public_bytes = @space.public_granules * granule_bytes
  Stats {
    private_bytes,
    public_bytes,
    free_bytes: @capacity - private_bytes - public_bytes,
    open_requests: @roster.taken().size,
    aborted_requests: @aborted_requests,
    collections: @collections,
    packs: @packs,
  }
}

fn Heap.end_open(edit self, request: Request) -> Int {
  proved require @is_open(request)
  claim only_ended(request, old self, self) and noted_end(request, old self, self)
  claim if (old self).is_valid() { @is_valid() and keeps_handles(old self, self) }
  claim if (old self).has_valid_core() {
    @has_valid_core() and freed_its_own(request, old self, self, result)
  }

  proof if @has_valid_core() { area_agrees(self, request.index) }
  edit workspace = @workspaces[request.index]
  freed = workspace.area.private_granules()
  @space.release(edit workspace.area)
  workspace.held.clear()
  workspace.serial = 0
  if workspace.is_keeper { @may_have_dead = true }
  workspace.is_keeper = false
  @roster.give_back(request.index)
  @ledger = proof_only(@ledger.without(:request(request.index)))
  proof if (old self).has_valid_core() { ending_keeps_core(old self, self, request.index) }
  proof if (old self).is_valid() { nothing_dies(old self, self) }
  freed * granule_bytes
}

fn Heap.abort_open(edit self, request: Request) -> Int {
  proved require @is_open(request)
  claim if (old self).is_valid() { @is_valid() and keeps_handles(old self, self) }

  @aborted_requests += 1
  proof if (old self).is_valid() { nothing_dies(old self, self) }
  @end_open(request)
}

inline fn Heap.ref_to(self, request: Request, address: u32) -> Ref {
  slot_count = @memory.slot_count(address)
  Ref { serial: request.serial, address, slot_count, data_size: @memory.data_size(address) }
}

inline fn Heap.check_open(self, request: Request) fails Problem {
  if not @is_open(request) { fail Problem.request_ended }
}

inline fn check_owner(request: Request, object: Ref) fails Problem {
  if object.serial != request.serial { fail Problem.foreign_ref }
}

inline fn Heap.check_ref(self, request: Request, object: Ref) fails Problem {
  @check_open(request)
  check_owner(request, object)
}

inline fn Heap.check_slot(self, request: Request, object: Ref, slot: Int) fails Problem {
  @check_ref(request, object)
  if not 0 <= slot < object.slot_count { fail Problem.no_such_slot }
}
