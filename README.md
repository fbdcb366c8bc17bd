# request_heaps

A simulated heap that gives each web request a private area. Storing a private object in shared data
makes it public, in place, along with everything that it reaches. Ending the request frees the rest
with a few bitmap operations for each page that it used, and no tracing. A rare shared collection
frees the public objects that have died.

Add it to a program with `stet add PATH/TO/THIS/FOLDER local/request_heaps`, and then:

```stet
import local/request_heaps { Heap }

fn main() {
  var heap = Heap.new(1 << 20, shared_slots: 1)

  heap.serve((edit inner, request) => {
    for _ in 0..5000 { _ = inner.allocate(request, bytes: 24) }  // These are temporary.
    name = inner.allocate(request, bytes: 3)
    inner.data(request, name).copy_from("Ann")
    inner.store(request, inner.shared_object(request), 0, name)  // This publishes the name.
  })

  heap.serve((edit inner, request) => {
    if inner.load(request, inner.shared_object(request), 0) is some(name) {
      Console.print(inner.data(request, name).utf8_lossy())  // Ann
    }
  })

  Console.print("{heap.stats().private_bytes} private bytes")  // 0 private bytes
}
```

demo/main.stet is a small permit counter. Build it with `stet build demo/main.stet -o tmp/demo`, and
run `tmp/demo`.

## Calls
An object has some pointer slots and some bytes of data. A `Ref` to one belongs to the request that
was given it, and is good until that request ends. Requests pass objects to each other through the
shared object, and never as Refs.

| Call | What it does |
|-|-|
| `Heap.new(capacity, shared_slots, id)` | Makes a heap. **If you have several, give each its own `id`,** or they can't tell their Requests and Refs apart. |
| `serve(handler)` | Runs a handler in a new request, and ends that, or aborts it if the handler fails. |
| `begin()`, `is_open(request)` | Opens a request yourself, so that several can be open at once. |
| `end(request)`, `abort(request)` | Frees its private objects, and returns their bytes. What it published stays. |
| `allocate(request, slots, bytes)` | Makes a private object, with empty slots and zeroed data. |
| `shared_object(request)` | Returns the public object that all lasting data hangs from. |
| `load(request, object, slot)` | Follows a pointer, or returns none. |
| `store(request, object, slot, value)` | Sets or empties a slot. If the object is public, this publishes the value. |
| `data(request, object)` | Lends the object's bytes, to read or change. |
| `is_public(request, object)`, `slot_count(request, object)`, `object.offset()` | Describe an object. |
| `collect()` | Runs a shared collection now, and returns the bytes freed. `allocate` runs one when it's needed. |
| `stats()` | Counts the private, public and free bytes, the open and aborted requests, and the collections. |

A call that's refused fails with a `Problem`: `:out_of_memory`, `:too_large`, `:request_ended`,
`:foreign_ref` or `:no_such_slot`. The request can go on after any but `:request_ended`.

An object takes 8 bytes, plus 4 for each slot, plus its data, rounded up to 8. A request that
allocates owns at least one page of 8 KiB, so allow a page for each that's open. Objects never move,
so a large one can be refused when the free bytes are scattered. A heap takes one call at a time, and
tasks can share one through a port, as in tests/concurrent.tests.

## What's proved
These hold for the calls that don't panic.
- Reading, changing or describing an object through the heap succeeds exactly when the request is
  open, the Refs are its own, and the slot, if there is one, is one of those that the Ref
  counts. Every Ref that a request is given is marked as its own, and has the slot count and data
  size that its object has at that moment. That those never change is only tested.
- A store that's refused changes nothing.
- Ending or aborting an open request never fails, and closes it. It changes no object's bytes, no
  other request, and nothing about what's public.
- Giving back a request's pages changes no other page's record of the bytes in use. If the request
  has written to that record, it leaves only the pages' public bytes in use. That the others have
  nothing there to clear, and that ending a request gives back all its pages, is only tested.
- A collection changes no object's bytes.

## What's only tested
The rest is tested, mostly by running interleaved requests against a plain heap (tests/plain.tests),
against a plain list of what each 8 bytes hold (space.tests), and at large sizes (test/large.stet):
- No public object points at a private one, and exactly what a published value reaches becomes public.
- No request can reach another's private objects by following pointers, or see bytes left behind.
- Requests never share a page, objects never overlap, and the byte counts are exact.
- An object is refused only when there's no gap for it.
- A collection frees all the dead public objects, and none that's still in use.
- No two requests, open or ended, are mistaken for each other.

Indexes and sums that aren't proved safe are checked at run time.

## Speed
These times are from one core of a shared x86-64 machine, where they vary by a quarter.

bench/busy_counter.stet serves 100,000 forms of about 3,000 objects each, with 64 open at once and
20,000 records in a heap of 64 MiB. It takes about 8.5 s, or 28 ns an object including its own work,
and 59 MB of memory. Requests leave a page alone once less than half of it is in useful gaps, for as
long as there's another, so a heap trades its spare capacity for speed. A smaller one is filled more
tightly.

In bench/main.stet, each form makes 4,000 objects in a heap of 128 MiB, and the time for an object
includes linking it, writing to it and freeing it.

| Load | An object | Ending a request |
|-|-:|-:|
| Forms that keep nothing | 8 ns | 0.25 µs |
| Forms that keep about 8 objects | 9 ns | 1.6 µs |
| The same, with 100 open at once | 11 ns | 2 µs |
| Forms that keep about 40, until half the heap is scattered records | 29 ns | 5 µs |

A whole request with one object takes about 80 ns. Publishing takes about 11 ns an object and
collecting about 18 ns, on a chain of ten million.
