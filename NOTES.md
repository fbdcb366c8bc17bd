# Notes

## Rules that must always hold
1. No public object ever points at a private one.
2. No request can see another's private objects, or the bytes that a freed or moved object leaves
   behind.
3. Exactly the private objects that a published value reaches become public, in place.
4. Ending or aborting a request frees all its remaining private bytes, and nothing else, wherever
   its objects lie.
5. An object that shared data or an open request can still reach is never freed or overwritten, and
   a shared collection frees every other public object.
6. A heap accepts only the Requests and Refs that it gave out.
7. An object is never refused if it would fit once the dead public objects were freed or, with
   `auto_pack` on, after `pack()`.
8. While nothing in shared data is unlinked or let go of, any number of refusals run no collection.
9. An allocation that's refused never leaves any request less room than it had.
10. Only `pack` moves an object, or an `allocate` that succeeds with `auto_pack` on. Packing changes
    nothing that any request can read, except the offsets of objects that no open request has a Ref
    to.
11. After packing with no request open, all the free bytes are one run.

## Other rules
- A collection is due when the public bytes are both an eighth of the heap and twice what the last
  collection left. It runs when a request next needs a new gap, and never when one ends. If it
  couldn't free anything, it waits for an object that needs a new gap and gets one.
- Which gap an object gets isn't promised. A request passes over gaps of under 96 bytes, and pages
  that are more than half used, while it has somewhere better to go.
- Ruling out a pack takes a small part of the time that packing does, and in a heap that open
  requests have filled, a refusal is nearly as cheap with `auto_pack` on as with it off. The slow
  refusals that README.md lists are exceptions, which the owner accepts.
- A public object never becomes private again, and any request that reaches it may change it.
