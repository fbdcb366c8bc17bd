// This file is only here for its proofs, and the package's users can't import it.

import ./request_heaps { Heap, Ref, Request }

// `data` lends a place, so it can't have a claim of its own.
pub fn data_size(heap: Heap, request: Request, object: Ref) -> Int {
  claim succeeds == heap.may_use(request, object)

  heap.data(request, object).size
}
