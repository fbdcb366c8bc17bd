# Reviews

## 2027-01-07, at 1701bd2
**No bug found.**

### What I tried
All of it ran in built programs that added the package with `stet add`.
- 4,000 random runs against a model of my own, with ten million allocations, 1 to 300 pages, 1 to 40
  open requests, and `auto_pack` on and off. They asked for exactly `room` and a byte more, and
  checked data, slots, owners, freed bytes, and that `pack()` couldn't have saved a refused object.
- The nine-tenths rule, for every size up to 25 KiB, in 35 new heaps of different shapes.
- A capacity of 1, a shared object that fills the heap or has no slots, and sizes of 2^32 - 1 and
  2^56. In a heap of 18 GiB, a record past 16 GiB was published, packed and read back.
- Filling heaps of 128 MiB to 2 GiB with mixed sizes, which took time in proportion to their size.
- README.md's two examples, and the demo.

I couldn't try a heap of `max_capacity`. The machine has 24 GiB, so `Heap.new` stopped the program,
as README.md says that it will.

### For the owner to decide
SPEC.md, README.md and NOTES.md allow all of these, but each could hurt a user. The worst is first.

1. **With `auto_pack` on, a nearly full heap can spend minutes on packs that don't help.** I put a
   million records of 376 bytes in 384 MiB, and served 50,000 forms with 64 open at once. Each read a
   record, made up to 3,000 temporary objects and filed a new record. Every tenth asked for 1 MiB,
   and a form aborted at its first refusal.

   | `auto_pack` | Time | Forms refused | Packs | Packs in a form that was still refused |
   |-|-:|-:|-:|-:|
   | off | 4 s | 3,101 | 0 | 0 |
   | on | 164 s | 1,523 | 1,293 | 1,243 |

   With no attachments, 60,000 forms that filled 378 MiB took 3 s with it off, and 76 s with it on.
   Is that pause worth the forms that it saves?
2. **A refused allocation can leave less room than there was.** README.md says that a pack may not
   make enough room, but not that it can take room away. In 1 MiB with `auto_pack` on and 600 shared
   slots, one request allocates 430,000 temporary bytes, stores a record of 1,000 bytes in each slot,
   and ends. A second loads every 50th record, and stays open. A third has a room of 430,008. It asks
   for 435,000 bytes, which packs the heap, and is refused. Its room is now 60,752, so it's also
   refused 400,000 bytes, which fitted before, until the reader ends.
3. **One open request can keep the others from getting memory.** While a request that had read all
   1,000 scattered records stayed open, another was refused 64 KiB, with 97% of a 1 MiB heap free
   and `auto_pack` on. A request that keeps replacing one record of 1,000 bytes fills such a heap
   after 1,040 stores, since it keeps every old one alive. If nobody ends a request, that's for good.
4. **Aborting doesn't take back what was published.** The next request found a record that an aborted
   one had stored. So a form that's refused between two stores leaves half of its change.
5. **Refusals are slow while records are being replaced.** With 500,000 records, 1,000 forms that each
   replaced one and were then refused an attachment took 11 s, and ran 1,000 collections.
6. **Two requests that take turns can be refused with half of the heap free.** With chunks of 4,096 or
   8,192 bytes, that happened at 8 MiB of 16. `auto_pack` doesn't help, since the chunks are private.

## 2027-01-07, at 7108c23
**One bug found,** in how long a refusal takes. I found no wrong answer and no lost data.

### The bug
**With `auto_pack` on, a heap that open forms have filled spends minutes on refusals that pack
nothing.** This isn't the first or fifth item above, since no pack and no collection runs.

The input, which starts from the 100,000 records of bench/packing.stet, but in order:
1. Make `Heap.new(96 << 20, shared_slots: 100_000, auto_pack: true)`.
2. For each slot, one request allocates a temporary with 560 bytes of data, and then a record with
   368, which it stores there. It ends.
3. 64 requests take turns at allocating objects with 40 bytes of data, until one is refused. They
   stay open.
4. 10,000 forms in turn each begin, are refused an object with 24 bytes of data, and abort.

Step 4 should take seconds at most. README.md says that a refusal which skips the pack "takes 1 to
2 ms in these heaps", and this is one of them. The ticket "Refuse cheaply" called it a fault when 200
refusals took over a second, since "an overloaded counter is the last place to spend that time".

**It took 150 s, or 15 ms for each refusal, against 1 ms in all with `auto_pack` off.** `packs` stayed
at 0, and `collections` at 2. A heap takes one call at a time, so the 64 forms whose ending would
free the memory have to wait too. bench/packing.stet's own refusal took 1 ms on the same machine.

| The full heap | Each refusal, with `auto_pack` on | With it off |
|-|-:|-:|
| As above | 10 to 16 ms | 0.1 µs |
| The same, with one request in step 3 | 13 ms | 0.1 µs |
| The same as the first, with a million records in 960 MiB | 146 ms | under 1 µs |
| 1 GiB, with only 1,000 records and two open uploads | 245 ms | under 1 µs |

For the last row, one request allocates 900 MiB and stays open. Another files 1,000 records with 368
bytes of data and ends, and `pack()` is called. A third allocates 100 bytes less than its `room`, and
stays open. Then 500 forms like those in step 4 took 122 s.

### What I tried
I looked where the last review didn't. All of it ran in built programs, and only the bug came of it.
- 200 random runs in heaps of 1,000 to 10,000 pages, with up to 500 open requests, objects of up to
  3 MB, and `auto_pack` on and off. That was 31 million allocations, 12,200 refusals and 7,800 packs.
  A model of my own checked each refusal, `room`, who owns each page, the data and the freed bytes.
- The arithmetic at `max_capacity`, by calling space.stet and moves.stet directly, with no bytes
  behind them. The very last granule was given out, published, kept by a sweep and moved. A whole
  `Heap` of that size is still untried.
- `serve` inside `serve`, a handler that aborts its own request or swaps the heap for another, slots
  such as -1 and 2^32, and holding `data` across a change, which doesn't compile without a copy.
- An object with 20 million slots in a cycle, 100,000 requests open at once, and tasks that panic.
- 300,000 forms that each replace a record, in heaps 30% to 90% full of living ones. None was
  refused, and `auto_pack` cost nothing. They took 3 s at 30%, 11 s at 55% and 15 s at 90%.

### For the owner to decide
The six items above still stand. These two are new, and the worse is first.

7. **A handler's panic can end the whole program, and lose every record.** README.md says that tasks
   can share a heap through a port. I called `serve` in such a port's method, with a handler that
   copied "Anne" into 3 bytes. The program exited with 101, even inside `tasks.isolated`. That's
   Stet's rule for shared values, but README.md doesn't warn of it. A task that panics between the
   port's calls stops alone, but its request's 600,008 bytes stayed taken, as README.md says.
8. **One burst of requests slows `stats()` for good.** After 100,000 requests had been open at once,
   and had all ended, each call took 6 ms in a heap of 1 MiB, against well under 1 µs with no burst.
   After 10,000 it took 0.13 ms. With `auto_pack` on, each refusal took that long too, even with no
   byte free. Only a comment on `stats` mentions its cost.
