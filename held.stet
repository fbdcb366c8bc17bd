// The public objects that a request may have a Ref to, because it has read or published them.

import ./bitmap { Bitmap }

// A list as short as this costs too little to tidy or to free.
const small_size = 4096

// Adding an address is just a push. Repeats are removed each time that the list has doubled, so a
// request that reads the same objects over and over doesn't keep growing it.
pub type Held { pub readonly addresses: List<u32>, tidy_at: Int }

pub fn Held.new() -> Held { Held { addresses: [], tidy_at: small_size } }

// Adds an address that's known not to be here yet.
pub fn Held.add_new(edit self, address: u32) { @addresses.push(address) }

// Adds an address that may be here already. The scratch bitmap has to be clear, and is left so.
pub inline fn Held.add(edit self, address: u32, edit scratch: Bitmap) {
  @addresses.push(address)
  if @addresses.size >= @tidy_at { @remove_repeats(edit scratch) }
}

fn Held.remove_repeats(edit self, edit seen: Bitmap) {
  @addresses.retain(address => {
    is_first = not seen.has(address)
    seen.set_range(address, Int(address) + 1)
    is_first
  })

  for address in @addresses { seen.clear_range(address, Int(address) + 1) }
  @tidy_at = max(2 * @addresses.size, small_size)
}

pub fn Held.clear(edit self) {
  if max(@addresses.size, @tidy_at) > small_size { self = Held.new() } else { @addresses.clear() }
}
