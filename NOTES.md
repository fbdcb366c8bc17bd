# Notes

## Rules that must always hold
1. No public object ever points at a private one.
2. No request can see another's private objects, or the bytes that they leave behind.
3. Exactly the private objects that a published value reaches become public, in place.
4. Ending or aborting a request frees all its remaining private bytes, and nothing else, wherever
   its objects lie.
5. An object that shared data or an open request can still reach is never freed or overwritten.
6. A shared collection frees every public object that has died.
7. A heap accepts only the Requests and Refs that it gave out.
8. An object is never refused if it would fit once the dead public objects were freed.
9. While nothing in shared data is unlinked or let go of, any number of refusals run no collection.
10. Only `pack` moves an object, or `allocate` if `auto_pack` is on. Packing changes nothing that any
    request can read, except the offsets of objects that no open request has a Ref to.
11. After packing with no request open, all the free bytes are one run.
12. No request can see the bytes that a moved object leaves behind.
13. With `auto_pack` on, an object is never refused if it would fit after `pack()`.
14. An allocation that's refused moves nothing, and never leaves any request less room than it had.

## Other rules
- Aborting a request doesn't take back what it has published. A caller that wants all or nothing
  builds its record in private, and publishes it last.
- A public object lives until every request that has read or published it has ended, even if shared
  data no longer leads to it.
- No call takes time for each request that has ended, however many were open together.
- A heap has no id, starts its serial numbers at random, and can't be copied.
- A collection runs by itself when a request needs a new gap, and the public bytes are both an eighth
  of the heap and twice what the last collection left. Ending a request never runs one.
- A refusal doesn't run a collection that's due but couldn't free anything. That stays due, and runs
  for the next object that needs a new gap and gets one.
- `allocate` collects before `:out_of_memory` just if one of these has happened since the last
  collection, or since the heap was made:
  - A pointer in a public object was emptied, or replaced by a different one.
  - A request ended or aborted that, at the last collection, was keeping alive a public object that
    the shared object no longer led to. If several kept the same object, each of them counts.
- `:out_of_memory` means that no run of free bytes is long enough for the object without touching a
  page that another request owns. An object may lie partly in its request's own pages and partly in
  pages that nobody owned, which then become that request's. Requests never share a page.
- A request that's alone in a new heap, and allocates objects of any one size until it's refused,
  gets at least nine tenths, rounded down, of as many as would fit end to end.
- Beyond that, which gap an object gets isn't promised. A request passes over gaps of under 96 bytes,
  and pages that are more than half used, while it has somewhere better to go.
- `pack` runs one collection, which counts like any other. It then moves every public object that it
  can, but never the shared object, one that an open request has read or published, or one that lies
  even partly in an open request's page. Nothing moves into such a page, and no request gains or
  loses one.
- After `pack`, counting only the free bytes outside open requests' pages, no movable object has a
  free byte just before it, or a free run as long as the largest movable object anywhere before it.
  The objects' order isn't promised, but packing again at once moves nothing.
- With `auto_pack` on, an allocation packs just if its object doesn't fit once the dead are freed, and
  does fit after the pack. One that's refused leaves `packs` as it was. A pack that runs by itself
  adds no collection. The same objects stay as in `pack`, including those of the request that's
  allocating.
- Finding out that a pack wouldn't help takes a small part of the time that packing does. In a heap
  that open requests have filled, a refusal is nearly as cheap with `auto_pack` on as with it off.
- `packs` counts each time that the heap was packed, by `pack` or by itself, even if nothing moved.
- `room` is the longest run of free bytes that touches no other request's page. It changes nothing
  and never collects, so a dead object's bytes don't count until they're freed.
- `:too_large` means that the object is larger than the heap, or has 2^32 or more slots or data bytes.
- A public object never becomes private again, and any request that reaches it may change it.
- A heap's capacity is rounded up to whole pages, and is at most one page under 32 GiB. The shared
  object counts toward it.
