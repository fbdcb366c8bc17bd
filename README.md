# request_heaps

A simulated heap that gives each web request a private area. Storing a private object in shared data
makes it public, in place, along with everything that it reaches. Ending the request frees the rest
with a few bitmap operations for each page that it used, and no tracing. A rare shared collection
frees the public objects that have died, and `pack` moves the rest together. With
`auto_pack`, the heap packs itself when a request needs the room.

Add it to a program with `stet add PATH/TO/THIS/FOLDER local/request_heaps`, and put the line
`may use Random` under its entry in package.stet, as that command says. Each heap draws one random
number, to tell its own Requests and Refs from another heap's.

```stet
import local/request_heaps { Heap }

fn main() {
  var heap = Heap.new(1 << 20, shared_slots: 1)

  heap.serve((edit inner, request) => {
    for _ in 0..5000 { _ = inner.allocate(request, bytes: 24) }  // These are temporary.
    name = inner.allocate(request, bytes: 3)
    inner.data(request, name).copy_from("Ann")
    inner.store(request, inner.shared_object(request), 0, name)  // This publishes the name.
  })

  heap.serve((edit inner, request) => {
    if inner.load(request, inner.shared_object(request), 0) is some(name) {
      Console.print(inner.data(request, name).utf8_lossy())  // Ann
    }
  })

  Console.print("{heap.stats().private_bytes} private bytes")  // 0 private bytes
}
```

demo/main.stet is a small permit counter. Build it with `stet build demo/main.stet -o tmp/demo`, and
run `tmp/demo`.

## Calls
An object has some pointer slots and some bytes of data. A `Ref` to one belongs to the request that
was given it, and is good until that request ends. Requests pass objects to each other through the
shared object, and never as Refs.

| Call | What it does |
|-|-|
| `Heap.new(capacity, shared_slots, auto_pack)` | Makes a heap, which only packs itself if you ask. It refuses another heap's Requests and Refs, and can't be copied. |
| `serve(handler)` | Runs a handler in a new request, and ends that, or aborts it if the handler fails. |
| `begin()`, `is_open(request)` | Opens a request yourself, so that several can be open at once. |
| `end(request)`, `abort(request)` | Frees its private objects, and returns their bytes. What it published stays. |
| `allocate(request, slots, bytes)` | Makes a private object, with empty slots and zeroed data. |
| `shared_object(request)` | Returns the public object that all lasting data hangs from. |
| `load(request, object, slot)` | Follows a pointer, or returns none. |
| `store(request, object, slot, value)` | Sets or empties a slot. If the object is public, this publishes the value. |
| `data(request, object)` | Lends the object's bytes, to read or change. |
| `is_public(request, object)`, `slot_count(request, object)`, `object.offset()` | Describe an object. |
| `collect()` | Runs a shared collection now, and returns the bytes freed. `allocate` runs one when it's needed. |
| `pack()` | Runs one too, then moves public objects together, and returns the bytes that moved. |
| `room(request)` | Returns the bytes in the longest free run that touches no other request's page. |
| `stats()` | Counts the private, public and free bytes, the open and aborted requests, the collections and the packs. |

A call that's refused fails with a `Problem`: `:out_of_memory`, `:too_large`, `:request_ended`,
`:foreign_ref` or `:no_such_slot`. The request can go on after any but `:request_ended`.

Nothing is refused while dead objects hold the room. But `allocate` only collects before
`:out_of_memory` if something may have died since the last collection, so a heap that's full of
living records refuses cheaply. Refusals can still be slow while records are being replaced, since
the first one after each replacement runs a whole collection.

An object takes 8 bytes, plus 4 for each slot, plus its data, rounded up to 8. A request that
allocates owns at least one page of 8 KiB, so allow a page for each that's open. A large object can be
refused when the free bytes are scattered, until the heap is packed. A capacity that the machine
can't provide stops the program.

An object can lie across its request's own pages and free ones. A request that's alone in a new heap
gets at least nine tenths, rounded down, of as many objects of one size as would fit end to end. But
no object touches another request's page, so requests that take turns at allocating chunks of 4 KiB
or 8 KiB can hem each other in, and leave half of their bytes unused.

## Sharing a heap between tasks
A heap takes one call at a time, and tasks can share one through a port. But **a panic inside that
port's method ends the whole program, and loses every record,** even if its task is isolated. That's
Stet's rule for shared values, and this package can't prevent it. So don't call `serve` there, or run
any of a form's own code. Even `copy_from` panics, if the sizes differ.

Run the form outside the port instead. A request from `begin` keeps its pages until it's ended, even
if its task has panicked, so have a cleanup abort it:

```stet
import local/request_heaps { Heap, Problem, Ref, Request, Stats }
import tasks

type Counter { heap: Heap }

shared port Permits = Counter { begin, end, abort, new_object, file, record, stats }

// Dropping a Form aborts its request if that's still open, and a panic drops it too.
unique type Form { request: Request } cleanup Permits.abort(request)

fn serve_form(handle: concurrent fn(Request) fails Problem) {
  tasks.isolated(() => {
    form = Permits.begin()
    handle(form.request)
    Permits.end(form.request)
  })
}

fn Counter.begin(edit self) -> Form { Form { request: @heap.begin() } }
fn Counter.end(edit self, request: Request) fails Problem { _ = @heap.end(request) }
fn Counter.stats(self) -> Stats { @heap.stats() }

fn Counter.abort(edit self, request: Request) {
  _ = @heap.abort(request) catch _ { return }  // It has ended already.
}

fn Counter.new_object(edit self, request: Request, data: [u8]) -> Ref fails Problem {
  object = @heap.allocate(request, bytes: data.size)
  @heap.data(request, object).copy_from(data)
  object
}

fn Counter.file(edit self, request: Request, record: Ref) fails Problem {
  @heap.store(request, @heap.shared_object(request), 0, record)
}

fn Counter.record(edit self, request: Request) -> Text? fails Problem {
  @heap.data(request, try @heap.load(request, @heap.shared_object(request), 0)).utf8_lossy()
}

fn main() {
  attachment = List.filled(600_000, u8(1))
  with Permits = Counter { heap: Heap.new(1 << 20, auto_pack: true) } {
    serve_form(request => Permits.file(request, Permits.new_object(request, "Ann")))
    serve_form(request => {
      _ = Permits.new_object(request, attachment)
      panic("this form has a bug")
    }) catch tasks.StopReport(_) {
      stats = Permits.stats()
      Console.print("{stats.open_requests} open")  // 0 open
      Console.print("{stats.aborted_requests} aborted")  // 1 aborted
      Console.print("{stats.private_bytes} private bytes")  // 0 private bytes
    }

    serve_form(request => {
      Console.print(Permits.record(request) else "no record")  // Ann
      _ = Permits.new_object(request, attachment)
    })
  }
}
```

## Packing
After a day's work, every page may have a few records in it. Then there's no room for an attachment,
however many bytes are free, until the records are moved together. Call `pack()` when it suits you,
or have the heap do that for you:

```stet
import local/request_heaps { Heap }

fn main() {
  var heap = Heap.new(1 << 20, auto_pack: true)

  heap.serve((edit inner, request) => {
    // If the free bytes were too scattered for this, it would pack the heap first.
    attachment = inner.allocate(request, bytes: 65_536)
    inner.data(request, attachment).fill(1)
  })

  Console.print("{heap.stats().packs} packs")  // 0 packs
}
```

With `auto_pack` on, an allocation that's about to fail with `:out_of_memory` works out whether a
pack would make its object fit, and packs just if it would. So an object is never refused if it would
fit after `pack()`, and a refusal moves nothing and leaves no request less room. It doesn't pack for
an object that fits already, or once the dead objects are freed, and no other call packs by itself.

`stats().packs` counts each time that the heap was packed, by your call or by itself, even if nothing
moved. A pack that runs by itself adds no collection, since no dead object is left by then.

An object as large as `room(request)`, counting its header and padding, isn't refused for lack of
memory. A larger one is, unless a collection or `auto_pack` makes room. `room` describes the heap as
it is, so a dead object's bytes don't count until they're freed.

**An offset only changes in `pack()`, or in any request's `allocate` if `auto_pack` is on,** and then
only if that succeeds. You can call `pack` between any two calls, with any requests open, and it never
fails. Either way these objects stay where they are, and a request that's allocating counts as open:
- the shared object, and every private object
- every public object that an open request has read or published
- every object that lies even partly in an open request's page.

So every Ref stays good, with the same offset. Any other public object may move, in any order. Slots
still lead to it, and a request that loads it later sees its new offset. Packing never changes
data, so an offset that you keep there, or anywhere else, may be out of date once the request that
read it has ended.

With no request open, packing leaves all the free bytes in one run at the heap's end. **With requests
open, `pack()` can leave less room than there was.** It always packs, so it may fill a long run, and
free only short ones between the objects that stay. Pack before a form reads many records, if you can.

## What's proved
These hold of a heap from `Heap.new`, after any calls by any number of requests in any order, with
`auto_pack` on or off. An object is *dead* if it's public, and can't be reached from the shared
object or from one that an open request has read or published. All other objects are *living*.

- **No public object points at a private one.**
- **No request can see another's private objects.** Every Ref that a request is given, and every
  object that it can reach from one, is its own or is public. Every other request is refused that
  Ref. A new object has empty slots and zeroed data, whatever was there before.
- **Exactly what a published value reaches becomes public,** at the same address. A store in a
  private object publishes nothing.
- **Ending or aborting a request frees all its private bytes, and no others.** It returns how many
  there were, and gives back just that request's pages. It never fails for an open request, and
  changes no object's bytes, no other request and nothing that's public. A request that has ended is
  never open again.
- **`serve` ends its request whether the handler returns or fails.** Apart from what the handler
  does, it changes no other request and nothing that's public.
- **A collection frees exactly the dead objects,** and returns their size in bytes. It changes no
  object's bytes, and each request keeps its pages and its private objects.
- **No dead object is left when `allocate` fails with `:out_of_memory`.**
- **Before it fails that way, `allocate` runs one collection if an object may have died since the
  last, and otherwise none.** Only two things count as "may have died":
  - A store emptied a public object's pointer, or replaced it with a different one.
  - A request ended that, at the last collection, was keeping alive an object that the shared object
    no longer led to.
- **Nothing that can still be reached is freed or overwritten.** Objects never overlap, and requests
  never share a page. Unless it packs, `allocate` leaves every living object as it was, even if it
  collects or fails.
- **Packing keeps exactly the living objects,** whether you call `pack()` or an allocation packs.
  Each has the same owner and data, and slots that lead to the same objects. Every Ref stays good,
  none of the objects listed under Packing moves, and nothing moves into an open request's page.
- **`pack()` returns the bytes that moved,** and counts as one collection. Each request keeps its
  pages.
- **After `pack()` with no request open, the free bytes are one run, at the heap's end.** With some
  open, gaps can remain. But outside those requests' pages, no movable object comes straight after a
  gap, and any gap that comes before one is shorter than the largest movable object.
- **With `auto_pack` off, only `pack()` moves an object.** With it on, `allocate` may too, and no
  other call does. `allocate` packs at most once, and never when it fails with `:too_large` or
  `:request_ended`. `packs` goes up by one for each `pack()`, and for each allocation that moves an
  object.
- **Each call reads or changes just what it names.** `load` returns what the slot holds. `store`
  changes that slot, and no other slot or byte of any object. `data` lends exactly the object's
  data, and writing there changes nothing else. `is_public` and `slot_count` give the right answers.
- **Reading or changing an object succeeds exactly when** the request is open, the Refs are its own,
  and the slot, if the call names one, exists. Such a call changes nothing if it's refused.
- **An open request gets `:too_large` exactly when** the object is larger than the heap, or has 2^32
  or more slots or data bytes.
- **`room` changes nothing,** and fails exactly when the request isn't open.
- **The private, public and free bytes in `stats()` are exact.** A dead object counts as public
  until it's freed.

The claims are on the calls in request_heaps.stet, in words that rules.stet defines. proved.stet has
those for `data` and `serve`, and shows that any list of calls meets their conditions.

### Where the proofs stop
- **Nothing proves that `allocate` finds the room that's there.** A heap that refused objects too
  soon with `:out_of_memory` could still meet every rule above. That this one doesn't is only
  tested.
- **Nothing proves when `allocate` packs.** That it does so just if the object then fits, so that a
  refusal moves nothing, is only tested.
- **The proofs only cover Refs that this heap gave out.** Another heap's Request or Ref is refused
  because each heap numbers its requests from a random start, so one gets through by a chance of
  about 1 in 2^63.
- They say nothing about a call that panics or never returns, including a handler's. That no call
  does is only tested. Indexes and sums that aren't proved safe are checked at run time.
- `serve` is proved only for handlers that make a series of the other calls, and stop at the first
  that fails.
- The search for a free page isn't proved. Instead, the heap checks that nobody owns a page each
  time that it takes one, and `Heap.new` checks that the shared object is at the start. If either
  check failed, the call would panic.

## What's only tested
The tests run interleaved requests against a plain heap (tests/model.tests), against a plain list of
what each 8 bytes hold (space.tests), against a packed copy (tests/packing_to_fit.tests), as tasks
(tests/concurrent.tests) and at large sizes (test/large.stet). They cover the rules above again, and
these as well:
- `allocate` fails with `:out_of_memory` only when no run of free bytes is long enough outside other
  requests' pages, so freed bytes do get used again. `Heap.new` fails only when the shared object
  doesn't fit.
- The number that `room` returns, and that an object of that size isn't refused.
- That packing again at once moves nothing, and that `stats()` is as after the collection alone, but
  for `packs`.
- With `auto_pack` on, that an object is never refused if it would fit after `pack()`, and that one
  which fits without a pack doesn't run one.
- That a refusal moves nothing, leaves `packs` as it was, and leaves no request less room.
- That refusals are quick (test/refusals.stet), and that requests which have ended don't slow later
  calls (test/burst.stet).
- That the examples here run, and that a form which panics there is aborted alone (test/readme.sh).
- How many objects a request gets when it's alone in a new heap (tests/placing.tests).
- When an allocation that succeeds runs a collection.
- Which `Problem` a refused read or change fails with.
- `offset()`, the other numbers in `stats()`, and that `serve` passes on its handler's result or
  failure, and counts a failure as an abort.
- Two heaps refuse each other's Requests and Refs (tests/several_heaps.tests), and a program that
  copies a heap doesn't compile (test/no_copies.sh).
- A request that reads the same objects over and over doesn't keep taking memory.

## Speed
These times are from one core of a shared x86-64 machine, where they vary by a quarter.

bench/busy_counter.stet serves 100,000 forms of about 3,000 objects each, with 64 open at once and
20,000 records in a heap of 64 MiB. It takes about 8.5 s, or 28 ns an object including its own work,
and 59 MB of memory. Requests leave a page alone once less than half of it is in useful gaps, for as
long as there's another, so a heap trades its spare capacity for speed. A smaller one is filled more
tightly.

In bench/main.stet, each form makes 4,000 objects in a heap of 128 MiB, and the time for an object
includes linking it, writing to it and freeing it.

| Load | An object | Ending a request |
|-|-:|-:|
| Forms that keep nothing | 8 ns | 0.25 µs |
| Forms that keep about 8 objects | 9 ns | 1.6 µs |
| The same, with 100 open at once | 11 ns | 2 µs |
| Forms that keep about 40, until half the heap is scattered records | 29 ns | 5 µs |

A whole request with one object takes about 80 ns. Publishing takes about 11 ns an object and
collecting about 18 ns, on a chain of ten million.

An object of over 816 bytes that runs on into the next page takes about 0.2 µs to place. With 32 MiB
of living records, a form that reads one, is refused and aborts takes about 1 µs. A refusal does
search all of the request's own pages, which takes about 0.3 ms if it has 32 MiB of them. The
first search after many pages have changed hands also measures those, at up to 10 µs for each MiB.

bench/packing.stet times `pack`, including its collection, on heaps in which every record has to move.

| Heap | `pack()` | Packing again | `collect()` alone | `room(request)` |
|-|-:|-:|-:|-:|
| 100,000 records of 376 bytes, in 96 MiB | 40 ms | 15 ms | 4 ms | 0.5 ms |
| A chain of ten million objects, in 256 MiB | 1.1 s | 0.4 s | 0.2 s | 3 ms |

An allocation that packs takes about as long as `pack()`. Ordinary forms take the same time with
`auto_pack` on or off, and `stats()` takes time only for the requests that are open.

With `auto_pack` on, a refusal has to find out that a pack wouldn't help. If too few bytes are free
outside the requests' pages, that costs nothing. Otherwise it goes over the pages, and the objects
that open requests have read or published. Later refusals use the same answer, until a page changes
hands or those objects change.

| The heap | A refusal |
|-|-:|
| 100,000 records in 96 MiB, whose gaps 64 open forms have filled | 0.1 µs |
| The same, if they each read a record, and left gaps that were too small for them | 0.2 µs |
| The same again, if each form reads another record before it's refused | 30 µs |
| A million records in 384 MiB, as forms come and go (bench/refusals.stet) | 0.3 ms |
| A million records, most of which one open request has read, and a large object | 1 ms |

In that last heap, an object of only a few pages can take up to 80 ms, if it can't use an earlier
answer. Packs that do help still take time: bench/refusals.stet serves 30,000 forms in 11 s, with 140
packs and 220 refusals. With the option off, it takes 2 s, and refuses 10,800.

Objects move within the heap. Besides what its collection needs, `pack` borrows a sixty-fourth of the
heap's size to note which objects are held, and a table of the moves. That has 16 bytes for each 512
from which something moved, and 16 more each time that an object steps over one that stays.
The answer that refusals share takes 4 bytes for each object that was held, and up to 32 for a page.
