# Reviews

## 2027-01-07, at 1701bd2
**No bug found.**

### What I tried
All of it ran in built programs that added the package with `stet add`.
- 4,000 random runs against a model of my own, with ten million allocations, 1 to 300 pages, 1 to 40
  open requests, and `auto_pack` on and off. They asked for exactly `room` and a byte more, and
  checked data, slots, owners, freed bytes, and that `pack()` couldn't have saved a refused object.
- The nine-tenths rule, for every size up to 25 KiB, in 35 new heaps of different shapes.
- A capacity of 1, a shared object that fills the heap or has no slots, and sizes of 2^32 - 1 and
  2^56. In a heap of 18 GiB, a record past 16 GiB was published, packed and read back.
- Filling heaps of 128 MiB to 2 GiB with mixed sizes, which took time in proportion to their size.
- README.md's two examples, and the demo.

I couldn't try a heap of `max_capacity`. The machine has 24 GiB, so `Heap.new` stopped the program,
as README.md says that it will.

### For the owner to decide
SPEC.md, README.md and NOTES.md allow all of these, but each could hurt a user. The worst is first.

1. **With `auto_pack` on, a nearly full heap can spend minutes on packs that don't help.** I put a
   million records of 376 bytes in 384 MiB, and served 50,000 forms with 64 open at once. Each read a
   record, made up to 3,000 temporary objects and filed a new record. Every tenth asked for 1 MiB,
   and a form aborted at its first refusal.

   | `auto_pack` | Time | Forms refused | Packs | Packs in a form that was still refused |
   |-|-:|-:|-:|-:|
   | off | 4 s | 3,101 | 0 | 0 |
   | on | 164 s | 1,523 | 1,293 | 1,243 |

   With no attachments, 60,000 forms that filled 378 MiB took 3 s with it off, and 76 s with it on.
   Is that pause worth the forms that it saves?
2. **A refused allocation can leave less room than there was.** README.md says that a pack may not
   make enough room, but not that it can take room away. In 1 MiB with `auto_pack` on and 600 shared
   slots, one request allocates 430,000 temporary bytes, stores a record of 1,000 bytes in each slot,
   and ends. A second loads every 50th record, and stays open. A third has a room of 430,008. It asks
   for 435,000 bytes, which packs the heap, and is refused. Its room is now 60,752, so it's also
   refused 400,000 bytes, which fitted before, until the reader ends.
3. **One open request can keep the others from getting memory.** While a request that had read all
   1,000 scattered records stayed open, another was refused 64 KiB, with 97% of a 1 MiB heap free
   and `auto_pack` on. A request that keeps replacing one record of 1,000 bytes fills such a heap
   after 1,040 stores, since it keeps every old one alive. If nobody ends a request, that's for good.
4. **Aborting doesn't take back what was published.** The next request found a record that an aborted
   one had stored. So a form that's refused between two stores leaves half of its change.
5. **Refusals are slow while records are being replaced.** With 500,000 records, 1,000 forms that each
   replaced one and were then refused an attachment took 11 s, and ran 1,000 collections.
6. **Two requests that take turns can be refused with half of the heap free.** With chunks of 4,096 or
   8,192 bytes, that happened at 8 MiB of 16. `auto_pack` doesn't help, since the chunks are private.
