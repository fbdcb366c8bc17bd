test "an object keeps its pointers and its data" {
  var heap = Heap.new(page_bytes)
  request = heap.begin()
  form = heap.allocate(request, slots: 3, bytes: 5)
  name = heap.allocate(request, bytes: 3)
  heap.data(request, form).fill(255)
  heap.data(request, name).copy_from("Ann")
  heap.store(request, form, 2, name)

  expect heap.slot_count(request, form) == 3
  expect heap.load(request, form, 0) is none and heap.load(request, form, 2) == name
  expect heap.data(request, form) == [255; 5] and heap.data(request, name) == "Ann".bytes
  heap.store(request, form, 2, none)
  expect heap.load(request, form, 2) is none
}

test "a slot outside the object is refused" {
  var heap = Heap.new(page_bytes)
  request = heap.begin()
  object = heap.allocate(request, slots: 2, bytes: 8)
  slot = each(-1, 2, Int.max_value(), Int.min_value())
  expect heap.load(request, object, slot) fails :no_such_slot
  expect heap.store(request, object, slot, object) fails :no_such_slot
}

test "ending or aborting a request frees its bytes, and no other request's" {
  var heap = Heap.new(4 * page_bytes)
  request = heap.begin()
  other = heap.begin()
  _ = heap.allocate(other, slots: 1)
  for _ in 0..1000 { _ = heap.allocate(request, slots: 2, bytes: 1) }
  expect heap.stats().private_bytes == 24_016

  is_aborted = each(false, true)
  expect (if is_aborted { heap.abort(request) } else { heap.end(request) }) == 24_000
  stats = heap.stats()
  expect stats.private_bytes == 16 and stats.open_requests == 1
  expect stats.aborted_requests == Int(is_aborted)
}

test "a request can't use another's reference" {
  var heap = Heap.new(4 * page_bytes)
  owner = heap.begin()
  secret = heap.allocate(owner, slots: 1, bytes: 1)
  if each(false, true) { _ = heap.end(owner) }

  // If the owner has ended, this object is at the secret's address.
  thief = heap.begin()
  own = heap.allocate(thief, slots: 1, bytes: 1)
  expect heap.data(thief, secret) fails :foreign_ref
  expect heap.is_public(thief, secret) fails :foreign_ref
  expect heap.store(thief, heap.shared_object(thief), 0, secret) fails :foreign_ref
  expect heap.slot_count(thief, secret) fails :foreign_ref
  expect heap.load(thief, secret, 0) fails :foreign_ref
  expect heap.store(thief, secret, 0, own) fails :foreign_ref
  expect heap.store(thief, own, 0, secret) fails :foreign_ref
}

test "a request that has ended is refused, even once another has its place" {
  var heap = Heap.new(4 * page_bytes)
  request = heap.begin()
  object = heap.allocate(request, slots: 1)
  _ = heap.end(request)
  if each(false, true) { expect heap.is_open(heap.begin()) }

  expect not heap.is_open(request)
  expect heap.allocate(request) fails :request_ended
  expect heap.load(request, object, 0) fails :request_ended
  expect heap.store(request, object, 0, none) fails :request_ended
  expect heap.data(request, object) fails :request_ended
  expect heap.shared_object(request) fails :request_ended
  expect heap.end(request) fails :request_ended
  expect heap.abort(request) fails :request_ended
}

test "a store checks its request, its object, its slot and its value, in that order" {
  var heap = Heap.new(1 << 20)
  request = heap.begin()
  other = heap.begin()
  own = heap.allocate(request, slots: 1)
  foreign = heap.allocate(other, slots: 1)
  expect heap.store(request, foreign, 5, own) fails :foreign_ref
  expect heap.store(request, own, 5, foreign) fails :no_such_slot
  expect heap.store(request, own, 0, foreign) fails :foreign_ref

  _ = heap.end(request)
  expect heap.store(request, foreign, 5, own) fails :request_ended
  expect heap.allocate(request, bytes: 2 << 20) fails :request_ended
}

test "each problem is shown in words" {
  expect "{Problem.out_of_memory}" == "the heap has no room for the object"
  expect "{Problem.too_large}" == "the object is larger than this heap could ever hold"
  expect "{Problem.request_ended}" == "the request isn't open on this heap"
  expect "{Problem.foreign_ref}" == "the reference was given to another request"
  expect "{Problem.no_such_slot}" == "the object has no such slot"
}

test "a new object shows nothing of what was there before" {
  var heap = Heap.new(2 * page_bytes)
  earlier = heap.begin()
  heap.data(earlier, heap.allocate(earlier, bytes: 12_000)).fill(255)
  _ = heap.abort(earlier)

  request = heap.begin()
  for _ in 0..100 {
    object = heap.allocate(request, slots: 1, bytes: 100)
    expect heap.load(request, object, 0) is none
    expect heap.data(request, object) == [0; 100]
  }
}

test "a request that runs out of memory can go on" {
  var heap = Heap.new(2 * page_bytes)
  request = heap.begin()
  _ = heap.allocate(request, bytes: page_bytes + 100)
  expect heap.allocate(request, bytes: page_bytes) fails :out_of_memory
  expect heap.allocate(request, bytes: 2 * page_bytes) fails :too_large
  expect heap.allocate(request, bytes: 1 << 32) fails :too_large
  expect heap.allocate(request, slots: 1 << 48) fails :too_large
  expect heap.allocate(request, bytes: 100) succeeds
}

// Makes an object that points at these, and takes 8 bytes more than its slots and data do.
fn Heap.node(edit self, request: Request, targets: [Ref], label: Str = "") -> Ref {
  object = @allocate(request, targets.size, label.size)
  for slot, target in targets { @store(request, object, slot, target) }
  @data(request, object).copy_from(label)
  object
}

fn Heap.share(edit self, request: Request, value: Ref?) {
  @store(request, @shared_object(request), 0, value)
}

fn Heap.follow(edit self, request: Request, object: Ref, slot: Int = 0) -> Ref {
  @load(request, object, slot) else panic("the slot is empty")
}

test "publishing makes public what the value reaches, and not what points at it" {
  var heap = Heap.new(page_bytes)
  request = heap.begin()
  leaf = heap.node(request, [])
  left = heap.node(request, [leaf])
  right = heap.node(request, [leaf, leaf])
  record = heap.node(request, [left, right])
  heap.store(request, right, 1, record)
  form = heap.node(request, [record])
  note = heap.node(request, [leaf])
  expect not heap.is_public(request, record)

  heap.share(request, record)
  expect [record, left, right, leaf].all(object => heap.is_public(request, object))
  expect not heap.is_public(request, form) and not heap.is_public(request, note)
  expect heap.stats().public_bytes == 16 + 3 * 16 + 8
  expect heap.end(request) == 2 * 16
}

test "a store in an object that has become public publishes too" {
  var heap = Heap.new(page_bytes)
  request = heap.begin()
  record = heap.allocate(request, slots: 1)
  heap.share(request, record)
  later = heap.node(request, [])
  heap.store(request, record, 0, later)
  expect heap.is_public(request, later)
}

test "a published object outlasts its request, in the same place" {
  var heap = Heap.new(2 * page_bytes)
  writer = heap.begin()
  _ = heap.allocate(writer, bytes: 100)
  record = heap.node(writer, [heap.node(writer, [], "Ann")], "permit")
  heap.share(writer, record)
  _ = if each(false, true) { heap.abort(writer) } else { heap.end(writer) }

  reader = heap.begin()
  for _ in 0..1000 { heap.data(reader, heap.allocate(reader, bytes: 8)).fill(255) }
  found = heap.follow(reader, heap.shared_object(reader))
  expect found.offset() == record.offset()
  expect heap.data(reader, found) == "permit".bytes
  expect heap.data(reader, heap.follow(reader, found)) == "Ann".bytes
}

test "a store that's refused publishes nothing" {
  var heap = Heap.new(page_bytes)
  request = heap.begin()
  object = heap.node(request, [])
  expect heap.store(request, heap.shared_object(request), 1, object) fails :no_such_slot
  expect not heap.is_public(request, object)
}

test "the shared object has the slots that were asked for, if they fit" {
  var heap = Heap.new(1, shared_slots: 2046)
  request = heap.begin()
  expect heap.slot_count(request, heap.shared_object(request)) == 2046
  expect heap.capacity == page_bytes and heap.stats().free_bytes == 0
  expect Heap.new(page_bytes, shared_slots: 2047) fails :too_large
}

test "a capacity is rounded up to whole pages, and a shared object with no slots takes 8 bytes" {
  var heap = Heap.new(8193, shared_slots: 0)
  expect heap.capacity == 16_384 and heap.stats().public_bytes == 8
  request = heap.begin()
  expect heap.load(request, heap.shared_object(request), 0) fails :no_such_slot
  expect heap.allocate(request, bytes: 16_377) fails :too_large
  expect heap.allocate(request, bytes: 16_376) fails :out_of_memory
  expect heap.allocate(request, bytes: 16_368).offset() == 8 and heap.stats().free_bytes == 0
}

// Publishes an object of 16 bytes, in a request that then ends.
fn Heap.share_label(edit self, label: Str) {
  request = @begin()
  @share(request, @node(request, [], label))
  _ = @end(request)
}

test "a collection frees a dead cycle, and keeps what's still shared" {
  var heap = Heap.new(page_bytes)
  writer = heap.begin()
  first = heap.allocate(writer, slots: 1)
  heap.store(writer, first, 0, heap.node(writer, [first]))
  heap.share(writer, first)
  _ = heap.end(writer)
  expect heap.collect() == 0

  heap.share_label("kept")
  expect heap.collect() == 32
  expect heap.stats().public_bytes == 32
  reader = heap.begin()
  expect heap.data(reader, heap.follow(reader, heap.shared_object(reader))) == "kept".bytes
}

test "an object that's unlinked lives until the request that read it ends" {
  var heap = Heap.new(4 * page_bytes)
  heap.share_label("old")
  reader = heap.begin()
  found = heap.follow(reader, heap.shared_object(reader))
  heap.share_label("new")
  expect heap.collect() == 0

  heap.share_label("newer")
  expect heap.collect() == 16
  expect heap.data(reader, found) == "old".bytes
  _ = heap.end(reader)
  expect heap.collect() == 16
}

test "an object that's unlinked lives until the request that published it ends" {
  var heap = Heap.new(4 * page_bytes)
  writer = heap.begin()
  name = heap.node(writer, [], "Ann")
  heap.share(writer, heap.node(writer, [name]))

  vandal = heap.begin()
  heap.store(vandal, heap.follow(vandal, heap.shared_object(vandal)), 0, none)
  _ = heap.end(vandal)
  expect heap.collect() == 0
  _ = heap.end(writer)
  expect heap.collect() == 16
}

test "a request that keeps replacing a record keeps every old one alive until it ends" {
  var heap = Heap.new(1 << 20)
  request = heap.begin()
  for _ in 0..1000 { heap.share(request, heap.allocate(request, bytes: 1000)) }
  expect heap.collect() == 0 and heap.stats().public_bytes == 1_008_016
  expect heap.end(request) == 0
  expect heap.collect() == 1_006_992 and heap.stats().public_bytes == 1024
}

test "a collection leaves private objects alone, and a page with its owner" {
  var heap = Heap.new(page_bytes)
  for label in ["dead", "live"] { heap.share_label(label) }
  owner = heap.begin()
  draft = heap.node(owner, [], "draft")
  expect heap.collect() == 16
  expect heap.data(owner, draft) == "draft".bytes and heap.stats().private_bytes == 16
  expect heap.allocate(heap.begin()) fails :out_of_memory
}

test "a heap collects by itself, and rarely" {
  var heap = Heap.new(16 * page_bytes)
  for _ in 0..10_000 { heap.share_label("permit") }
  expect heap.stats().collections == 9
  expect heap.stats().public_bytes <= heap.capacity / 8
}

test "the next collection is due when the public bytes are twice what the last one left" {
  var heap = Heap.new(16 * page_bytes)
  request = heap.begin()
  heap.share(request, heap.allocate(request, bytes: 4 * page_bytes))
  _ = heap.collect()
  survivors = heap.stats().public_bytes

  shortfall = each(0, 8)
  heap.share(request, heap.allocate(request, bytes: survivors - shortfall - 8))
  expect heap.stats().public_bytes == 2 * survivors - shortfall
  _ = heap.end(request)
  expect heap.stats().collections == 1
  _ = heap.allocate(heap.begin())
  expect heap.stats().collections == if shortfall == 0 { 2 } else { 1 }
}

test "requests that publish nothing cause no collection" {
  var heap = Heap.new(2 * page_bytes)
  for _ in 0..100 {
    request = heap.begin()
    for _ in 0..500 { _ = heap.allocate(request, slots: 2, bytes: 16) }
    expect heap.end(request) == 16_000
  }

  expect heap.stats().collections == 0
}

test "dead objects are cleared before an allocation is refused" {
  var heap = Heap.new(4 * page_bytes)
  heap.share_label("dead")
  request = heap.begin()
  heap.share(request, none)
  expect heap.allocate(request, bytes: heap.capacity - 24) succeeds
  expect heap.stats().free_bytes == 0 and heap.stats().collections == 1
}

data Rejected {}

test "serve ends its request, or aborts it and passes on the failure" {
  var heap = Heap.new(2 * page_bytes)
  expect heap.serve((edit inner, request) => inner.allocate(request).offset()) == 16
  expect heap.serve((edit inner, request) => {
    if inner.allocate(request).offset() == 16 { fail Rejected {} }
  }) fails Rejected {}

  expect heap.serve(
    (edit inner, request) => inner.allocate(request, bytes: 1 << 20)
  ) fails :too_large

  stats = heap.stats()
  expect stats.open_requests == 0 and stats.private_bytes == 0 and stats.aborted_requests == 2
}

test "a handler may call serve, and goes on if the inner handler fails" {
  var heap = Heap.new(1 << 20)
  heap.serve((edit outer, request) => {
    draft = outer.allocate(request, bytes: 24)
    outer.data(request, draft).fill(7)
    expect outer.serve((edit inner, nested) => {
      inner.share(nested, inner.node(nested, [], "Ann"))
      _ = inner.allocate(nested, bytes: 100)
      fail Rejected {}
    }) fails Rejected {}

    stats = outer.stats()
    expect stats.open_requests == 1 and stats.aborted_requests == 1
    expect stats.private_bytes == 32 and stats.public_bytes == 32
    expect outer.data(request, draft) == [7; 24]
    expect outer.data(request, outer.follow(request, outer.shared_object(request))) == "Ann".bytes
  })

  stats = heap.stats()
  expect stats.open_requests == 0 and stats.aborted_requests == 1 and stats.private_bytes == 0
}

test "a handler may end its own request" {
  var heap = Heap.new(page_bytes)
  expect heap.serve((edit inner, request) => inner.abort(request)) == 0
  expect heap.stats().open_requests == 0 and heap.stats().aborted_requests == 1
}

test "serve doesn't end the request that took the place of one that its handler ended" {
  var heap = Heap.new(page_bytes), next: Request? = none
  is_rejected = each(false, true)
  outcome = heap.serve((edit inner, request) => {
    _ = inner.end(request)
    next = inner.begin()
    if is_rejected { fail Rejected {} }
    "served"
  }) catch Rejected(_) {
    "rejected"
  }

  expect outcome == if is_rejected { "rejected" } else { "served" }
  expect next is some(request) and heap.is_open(request)
  expect heap.stats().open_requests == 1 and heap.stats().aborted_requests == 0
}

test "a collection that's due runs as soon as any request needs a new gap" {
  var heap = Heap.new(8 * page_bytes)
  earlier = heap.begin()
  _ = heap.allocate(earlier, bytes: 232)
  heap.share(earlier, heap.allocate(earlier))
  _ = heap.end(earlier)

  // This request is filling the 240 bytes before that object when the other makes a collection due.
  request = heap.begin()
  expect heap.allocate(request, bytes: 112).offset() == 16
  other = heap.begin()
  heap.share(other, heap.allocate(other, bytes: page_bytes))
  expect heap.allocate(request, bytes: 112).offset() == 136 and heap.stats().collections == 0
  expect heap.allocate(request).offset() < page_bytes and heap.stats().collections == 1
}
