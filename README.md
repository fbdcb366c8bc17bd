# request_heaps

This package is a simulated heap for a server that makes many temporary objects for each request,
and keeps only a few. An online permit counter, for example, builds thousands to check one form, and
then files one small record.

Each request allocates in a private area of its own. Storing a private object in shared data makes
it public, in place, along with everything that it reaches. Ending the request frees the rest with a
few bitmap operations for each page that it used, and no tracing. A rare shared collection frees the
public objects that have died.

## Serving a form
Add the package to a program with `stet add PATH/TO/THIS/FOLDER local/request_heaps`, and put the
line `may use Random` under its entry in package.stet, as that command says. Each heap draws one
random number, to tell its own Requests and Refs from another heap's.

This program serves one form that files a name, and then another that reads it:

```stet
import local/request_heaps { Heap }

fn main() {
  var heap = Heap.new(1 << 20, shared_slots: 1)

  heap.serve((edit inner, request) => {
    for _ in 0..5000 { _ = inner.allocate(request, bytes: 24) }  // These are temporary.
    name = inner.allocate(request, bytes: 3)
    inner.data(request, name).copy_from("Ann")
    inner.store(request, inner.shared_object(request), 0, name)  // This publishes the name.
  })

  heap.serve((edit inner, request) => {
    if inner.load(request, inner.shared_object(request), 0) is some(name) {
      Console.print(inner.data(request, name).utf8_lossy())  // Ann
    }
  })

  Console.print("{heap.stats().private_bytes} private bytes")  // 0 private bytes
}
```

`serve` runs a handler in a new request. It ends that request if the handler returns, and aborts it
if the handler fails.

An object has some pointer slots and some bytes of data. A `Ref` to one belongs to the request that
was given it, and is good until that request ends. So requests never pass Refs to each other. They
store what should last in the *shared object*, or in something that it leads to. A public object is
*dead* once it can't be reached from the shared object, or from one that an open request has read or
published. All other objects are *living*.

demo/main.stet is a small permit counter. Build it with `stet build demo/main.stet -o tmp/demo`, and
run `tmp/demo`.

## Calls
| Call | What it does |
|-|-|
| `Heap.new(capacity, shared_slots, auto_pack)` | Makes a heap, whose shared object has that many slots. `auto_pack` is off unless you ask, and is explained under Packing. |
| `serve(handler)` | Runs a handler in a new request, and then ends or aborts that. |
| `begin()`, `is_open(request)` | Opens a request yourself, so that several can be open at once, or says if one still is. |
| `end(request)`, `abort(request)` | Frees its private objects, and returns their bytes. What it published stays. |
| `allocate(request, slots, bytes)` | Makes a private object, with empty slots and zeroed data. |
| `shared_object(request)` | Returns the public object that all lasting data hangs from. |
| `load(request, object, slot)` | Follows a pointer, or returns none. |
| `store(request, object, slot, value)` | Sets or empties a slot. If the object is public, this publishes the value. |
| `data(request, object)` | Lends the object's bytes, to read or change. |
| `is_public(request, object)`, `slot_count(request, object)`, `object.offset()` | Describe an object. |
| `collect()` | Frees the dead objects now, and returns their bytes. `allocate` does this when it's needed. |
| `pack()` | Collects too, then moves public objects together, and returns the bytes that moved. |
| `room(request)` | Returns the size of the largest object that the request could have, without a collection or a pack. |
| `stats()` | Counts the private, public and free bytes, the open and aborted requests, the collections and the packs. |

A call that's refused fails with a `Problem`: `:out_of_memory`, `:too_large`, `:request_ended`,
`:foreign_ref` or `:no_such_slot`. The request can go on after any but `:request_ended`. A heap
refuses another heap's Requests and Refs, and can't be copied.

An object's size is 8 bytes, plus 4 for each slot, plus its data, rounded up to 8. A heap's capacity
is rounded up to whole pages of 8 KiB, includes the shared object, and is at most one page under
32 GiB. A request owns each page that it allocates in until it ends, and requests never share a
page. An object may lie across its request's own pages and free ones.

## Packing
After a day's work, every page may have a few records in it. Then there's no room for an attachment,
however many bytes are free, until the records are moved together. You can call `pack()` between any
two calls, with any requests open, and it never fails. Or make the heap with
`Heap.new(1 << 20, auto_pack: true)`, and it packs itself whenever that saves an object from being
refused. `stats().packs` counts both kinds of pack, even if nothing moved.

These objects always stay where they are, and a request that's allocating counts as open:
- the shared object, and every private object
- every public object that an open request has read or published
- every object that lies even partly in an open request's page.

So every Ref stays good, with the same offset. Any other public object may move, in any order. Slots
still lead to it, and a request that loads it later sees its new offset. With no request open,
packing leaves all the free bytes in one run at the heap's end.

## When an object is refused
`allocate` looks for a run of free bytes that's long enough, and touches no other request's page.
`room` returns the length of the longest. If there's no such run, `allocate` does this:

1. It runs a collection and looks again, but only if an object may have died since the last one. So
   nothing is refused while dead objects hold the room.
2. With `auto_pack` on, it works out whether a pack would make the object fit, and packs just if it
   would. So nothing is refused that would fit after `pack()`. This pack needs no collection of its
   own, and takes about as long as `pack()`.
3. Otherwise it fails with `:out_of_memory`. It has then moved nothing, and has left no request less
   room than it had.

Most refusals are cheap. In a heap that open forms have filled, one takes 0.1 to 0.2 µs, whether
`auto_pack` is on or off. With a million records and forms that come and go, it takes about 0.3 ms.
These are the slow ones:
- While records are being replaced, the first refusal after each replacement runs a whole
  collection. That takes about 10 ms with 500,000 records.
- A refusal searches all of its request's own pages, which takes about 0.3 ms for 32 MiB of them.
  The first search after many pages have changed hands also measures those, at up to 10 µs for each
  MiB.
- Ruling out a pack goes over the pages, and the objects that open requests have read or published.
  Later refusals use the same answer, until a page changes hands or those objects change. So in a
  filled heap of 96 MiB that still has small gaps, a form that reads another record first takes
  about 30 µs to refuse, and longer if open forms have read thousands.
- If open requests have read most of a million records, ruling out a pack takes about 1 ms for a
  large object, and **up to 80 ms for an object of a few pages.**

## Limits that could hurt you
- **Aborting a request doesn't take back what it has published.** A form that's refused between two
  stores leaves half of its change. So build a record in private, and publish it last.
- **An open request keeps all that it has read or published alive, and in its place.** One that
  keeps replacing a record keeps every old one, and can fill the heap. One that has read many
  scattered records can have large objects refused while most bytes are free. So end every request
  soon.
- **With requests open, `pack()` can leave less room than there was.** It always packs, so it may
  fill a long run, and free only short ones between the objects that stay. Pack before a form reads
  many records, if you can.
- **An offset that you keep may be out of date once its request has ended.** Offsets change in
  `pack()`, and in any request's `allocate` that succeeds with `auto_pack` on. Packing never changes
  an object's data, so it doesn't mend an offset that you keep there.
- **Each open request that allocates needs at least a page.** Requests that take turns at allocating
  chunks of 4 KiB or 8 KiB can hem each other in, and be refused with half of the bytes free.
  Packing doesn't help, since the chunks are private.
- **A nearly full heap with `auto_pack` on can spend most of its time packing.** bench/refusals.stet
  serves 30,000 forms in 11 to 25 s, with 140 packs and 220 refusals. With the option off, it takes
  2 to 3 s, and refuses 10,800.
- **A capacity that the machine can't provide stops the program.**

## Sharing a heap between tasks
A heap takes one call at a time, and tasks can share one through a port. But **a panic inside that
port's method ends the whole program, and loses every record,** even if its task is isolated. That's
Stet's rule for shared values, and this package can't prevent it. So don't call `serve` there, or
run any of a form's own code. Even `copy_from` panics, if the sizes differ.

Run the form outside the port instead. A request from `begin` keeps its pages until it's ended, even
if its task has panicked, so have a cleanup abort it:

```stet
import local/request_heaps { Heap, Problem, Ref, Request, Stats }
import tasks

type Counter { heap: Heap }

shared port Permits = Counter { begin, end, abort, new_object, file, record, stats }

// Dropping a Form aborts its request if that's still open, and a panic drops it too.
unique type Form { request: Request } cleanup Permits.abort(request)

fn serve_form(handle: concurrent fn(Request) fails Problem) {
  tasks.isolated(() => {
    form = Permits.begin()
    handle(form.request)
    Permits.end(form.request)
  })
}

fn Counter.begin(edit self) -> Form { Form { request: @heap.begin() } }
fn Counter.end(edit self, request: Request) fails Problem { _ = @heap.end(request) }
fn Counter.stats(self) -> Stats { @heap.stats() }

fn Counter.abort(edit self, request: Request) {
  _ = @heap.abort(request) catch _ { return }  // It has ended already.
}

fn Counter.new_object(edit self, request: Request, data: [u8]) -> Ref fails Problem {
  object = @heap.allocate(request, bytes: data.size)
  @heap.data(request, object).copy_from(data)
  object
}

fn Counter.file(edit self, request: Request, record: Ref) fails Problem {
  @heap.store(request, @heap.shared_object(request), 0, record)
}

fn Counter.record(edit self, request: Request) -> Text? fails Problem {
  @heap.data(request, try @heap.load(request, @heap.shared_object(request), 0)).utf8_lossy()
}

fn main() {
  attachment = List.filled(600_000, u8(1))
  with Permits = Counter { heap: Heap.new(1 << 20, auto_pack: true) } {
    serve_form(request => Permits.file(request, Permits.new_object(request, "Ann")))
    serve_form(request => {
      _ = Permits.new_object(request, attachment)
      panic("this form has a bug")
    }) catch tasks.StopReport(_) {
      stats = Permits.stats()
      Console.print("{stats.open_requests} open")  // 0 open
      Console.print("{stats.aborted_requests} aborted")  // 1 aborted
      Console.print("{stats.private_bytes} private bytes")  // 0 private bytes
    }

    serve_form(request => {
      Console.print(Permits.record(request) else "no record")  // Ann
      _ = Permits.new_object(request, attachment)
    })
  }
}
```

## What's proved
These hold of a heap from `Heap.new`, after any calls by any number of requests in any order, with
`auto_pack` on or off.

- **No public object points at a private one.**
- **No request can see another's private objects.** Every Ref that a request is given, and every
  object that it can reach from one, is its own or is public. Every other request is refused that
  Ref. A new object has empty slots and zeroed data, whatever was there before.
- **Exactly what a published value reaches becomes public,** at the same address. A store in a
  private object publishes nothing.
- **Ending or aborting a request frees all its private bytes, and no others.** It returns how many
  there were, and gives back just that request's pages. It never fails for an open request, and
  changes no object's bytes, no other request and nothing that's public. A request that has ended is
  never open again.
- **`serve` ends its request whether the handler returns or fails.** Apart from what the handler
  does, it changes no other request and nothing that's public.
- **A collection frees exactly the dead objects,** and returns their size in bytes. It changes no
  object's bytes, and each request keeps its pages and its private objects.
- **No dead object is left when `allocate` fails with `:out_of_memory`.**
- **Before it fails that way, `allocate` runs one collection if an object may have died since the
  last, and otherwise none.** Only two things count as "may have died":
  - A store emptied a public object's pointer, or replaced it with a different one.
  - A request ended that, at the last collection, was keeping alive an object that the shared object
    no longer led to.
- **Nothing that can still be reached is freed or overwritten.** Objects never overlap, and requests
  never share a page. Unless it packs, `allocate` leaves every living object as it was, even if it
  collects or fails.
- **Packing keeps exactly the living objects,** whether you call `pack()` or an allocation packs.
  Each has the same owner and data, and slots that lead to the same objects. Every Ref stays good,
  none of the objects listed under Packing moves, and nothing moves into an open request's page.
- **`pack()` returns the bytes that moved,** and counts as one collection. Each request keeps its
  pages.
- **After `pack()` with no request open, the free bytes are one run, at the heap's end.** With some
  open, gaps can remain. But outside those requests' pages, no movable object comes straight after a
  gap, and any gap that comes before one is shorter than the largest movable object.
- **With `auto_pack` off, only `pack()` moves an object.** With it on, `allocate` may too, and no
  other call does. `allocate` packs at most once, and never when it fails with `:too_large` or
  `:request_ended`. `packs` goes up by one for each `pack()`, and for each allocation that moves an
  object.
- **Each call reads or changes just what it names.** `load` returns what the slot holds. `store`
  changes that slot, and no other slot or byte of any object. `data` lends exactly the object's
  data, and writing there changes nothing else. `is_public` and `slot_count` give the right answers.
- **Reading or changing an object succeeds exactly when** the request is open, the Refs are its own,
  and the slot, if the call names one, exists. Such a call changes nothing if it's refused.
- **An open request gets `:too_large` exactly when** the object is larger than the heap, or has 2^32
  or more slots or data bytes.
- **`room` changes nothing,** and fails exactly when the request isn't open.
- **The private, public and free bytes in `stats()` are exact.** A dead object counts as public
  until it's freed.

The claims are on the calls in request_heaps.stet, in words that rules.stet defines. proved.stet has
those for `data` and `serve`, and shows that any list of calls meets their conditions.

### Where the proofs stop
- **Nothing proves that `allocate` finds the room that's there.** A heap that refused objects too
  soon with `:out_of_memory` could still meet every rule above. That this one doesn't is only
  tested.
- **Nothing proves when `allocate` packs.** That it does so just if the object then fits, so that a
  refusal moves nothing, is only tested.
- **The proofs only cover Refs that this heap gave out.** Another heap's Request or Ref is refused
  because each heap numbers its requests from a random start, so one gets through by a chance of
  about 1 in 2^63.
- They say nothing about a call that panics or never returns, including a handler's. That no call
  does is only tested. Indexes and sums that aren't proved safe are checked at run time.
- `serve` is proved only for handlers that make a series of the other calls, and stop at the first
  that fails.
- The search for a free page isn't proved. Instead, the heap checks that nobody owns a page each
  time that it takes one, and `Heap.new` checks that the shared object is at the start. If either
  check failed, the call would panic.

## What's only tested
The tests run interleaved requests against a plain heap (tests/model.tests), against a plain list of
what each 8 bytes hold (space.tests), against a packed copy (tests/packing_to_fit.tests), as tasks
(tests/concurrent.tests) and at large sizes (test/large.stet). They cover the rules above again, and
these as well:
- `allocate` fails with `:out_of_memory` only when no run of free bytes is long enough outside other
  requests' pages, so freed bytes do get used again. `room` returns the longest such run, and an
  object of that size isn't refused. `Heap.new` fails only when the shared object doesn't fit.
- A request that's alone in a new heap gets at least nine tenths, rounded down, of as many objects
  of one size as would fit end to end.
- With `auto_pack` on, an object is never refused if it would fit after `pack()`, and one that fits
  without a pack doesn't run one.
- A refusal moves nothing, leaves `packs` as it was, and leaves no request less room.
- Packing again at once moves nothing. After `pack()`, `stats()` is as after the collection alone,
  but for `packs`.
- An allocation that succeeds collects only if a collection is due, or its object needs the room.
- A read or a change that's refused fails with the right `Problem`.
- `offset()` and the other numbers in `stats()` are right. `serve` passes on its handler's result or
  failure, and counts a failure as an abort.
- Two heaps refuse each other's Requests and Refs, and a program that copies a heap doesn't compile.
- Refusals are quick, apart from the slow ones above. Requests that have ended don't slow later
  calls, however many were open together.
- A request that reads the same objects over and over doesn't keep taking memory.
- The examples here run, and the form that panics in one is aborted alone.

## Speed
All the times on this page are from one core of a shared x86-64 machine, where they vary by a
quarter or more. Ordinary forms take the same time with `auto_pack` on or off.

bench/busy_counter.stet serves 100,000 forms of about 3,000 objects each, with 64 open at once and
20,000 records in a heap of 64 MiB. It takes about 8.5 s, or 28 ns an object including its own work,
and 59 MB of memory. A heap trades its spare capacity for speed, so a smaller one is filled more
tightly.

In bench/main.stet, each form makes 4,000 objects in a heap of 128 MiB, and the time for an object
includes linking it, writing to it and freeing it.

| Load | An object | Ending a request |
|-|-:|-:|
| Forms that keep nothing | 8 ns | 0.25 µs |
| Forms that keep about 8 objects | 9 ns | 1.6 µs |
| The same, with 100 open at once | 11 ns | 2 µs |
| Forms that keep about 40, until half the heap is scattered records | 29 ns | 5 µs |

A whole request with one object takes about 80 ns. Publishing takes about 11 ns an object and
collecting about 18 ns, on a chain of ten million.

bench/packing.stet times `pack`, including its collection, on heaps in which every record has to
move.

| Heap | `pack()` | Packing again | `collect()` alone | `room(request)` |
|-|-:|-:|-:|-:|
| 100,000 records of 376 bytes, in 96 MiB | 40 ms | 15 ms | 4 ms | 0.5 ms |
| A chain of ten million objects, in 256 MiB | 1.1 s | 0.4 s | 0.2 s | 3 ms |

Objects move within the heap. Besides what its collection needs, `pack` borrows a sixty-fourth of
the heap's size, and 16 bytes for each 512 from which something moved or each time that an object
steps over one that stays. The answer that refusals share takes 4 bytes for each object that open
requests have read or published, and up to 32 for each page.

## Finding your way in the code
- request_heaps.stet has the public calls. Their longer steps are in allocation.stet,
  publishing.stet, collection.stet and packing.stet.
- forecast.stet predicts what a pack would do, so it has to change whenever packing does.
- space.stet and the folder space/ decide where objects go, and memory.stet holds their bytes.
- rules.stet explains the words of the claims, and the folder proofs/ says why they hold.
