// The public objects that a request may have a Ref to, because it has read or published them.

import ./bitmap { Bitmap }

// A list as short as this costs too little to tidy or to free.
const small_size = 4096

// Adding an address is just a push. Repeats are removed each time that the list has doubled, so a
// request that reads the same objects over and over doesn't keep growing it.
pub type Held { pub readonly addresses: List<u32>, tidy_at: Int }

pub fn Held.new() -> Held { Held { addresses: [], tidy_at: small_size } }

// Adds an address that's known not to be here yet.
pub fn Held.add_new(edit self, address: u32) { @addresses.push(address) }

// Adds an address that may be here already. The scratch bitmap has to be clear, and is left so.
pub inline fn Held.add(edit self, address: u32, edit scratch: Bitmap) {
  claim if (old scratch).is_clear() {
    scratch.is_clear() and every other: u32 {
      @addresses.has(other) == (old @addresses.has(other) or other == address)
    }
  }

  @addresses.push(address)
  if @addresses.size >= @tidy_at { @remove_repeats(edit scratch) }
}

fn Held.remove_repeats(edit self, edit seen: Bitmap) {
  claim if (old seen).is_clear() {
    seen.is_clear()
      and every address: u32 { @addresses.has(address) == old @addresses.has(address) }
  }

  var kept = 0
  for at in 0..@addresses.size {
    invariant every later in at..@addresses.size { @addresses[later] == (old @addresses)[later] }
    invariant if (old seen).is_clear() {
      every bit: Int {
        seen.is_set(bit) == any n in 0..kept { @addresses[n] == bit }
      }
    }

    invariant if (old seen).is_clear() {
      every bit: Int {
        seen.is_set(bit) == any n in 0..at { (old @addresses)[n] == bit }
      }
    }

    address = @addresses[at]
    if seen.has(address) { continue }
    seen.set_range(address, Int(address) + 1)
    @addresses[kept] = address
    kept += 1
  }

  @addresses.truncate(kept)
  for done, address in @addresses {
    invariant if (old seen).is_clear() {
      every bit: Int {
        if seen.is_set(bit) {
          any n in done..@addresses.size { @addresses[n] == bit }
        }
      }
    }

    seen.clear_range(address, Int(address) + 1)
  }

  @tidy_at = max(2 * @addresses.size, small_size)
}

pub fn Held.clear(edit self) {
  if max(@addresses.size, @tidy_at) > small_size { self = Held.new() } else { @addresses.clear() }
}
