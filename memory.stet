// The bytes of the simulated heap, and how an object is laid out in them:
//
//   4 bytes       how many pointer slots it has
//   4 bytes       how many bytes of data it has
//   4 bytes each  the slots. An empty one holds 0, and any other its target's address plus 1
//   the rest      the data, padded to a whole granule
//
// An object's address is the number of its first granule.

pub const granule_bytes = 8

const header_bytes = 8
const slot_bytes = 4

pub type Memory { bytes: List<u8> }

pub fn Memory.new(granules: Size) -> Memory {
  Memory { bytes: List.filled(granules * granule_bytes, u8(0)) }
}

// Returns the size of an object, in granules.
pub fn granules_for(slot_count: u32, data_size: u32) -> Int {
  (header_bytes + Int(slot_count) * slot_bytes + Int(data_size) + granule_bytes - 1) / granule_bytes
}

// Makes an object with empty slots and zeroed data, over whatever was there.
pub inline fn Memory.write_object(edit self, address: u32, slot_count: u32, data_size: u32) {
  size = granules_for(slot_count, data_size)
  start = offset_of(address)
  edit object = @bytes[start..start + size * granule_bytes]
  if 2 <= size <= 12 {
    // Sizes are hard to predict, so a small object always takes six stores, which overlap.
    last = (size - 2) * granule_bytes
    step = (size - 2) * 3 / 2
    for count in 0..6 { object[last - count * step..][..16].copy_from([u8(0); 16]) }
  } else {
    object.fill(0)
  }

  object.store_le64(0, u64(slot_count) | (u64(data_size) << 32))
}

pub fn Memory.slot_count(self, address: u32) -> u32 { @bytes.load_le32(offset_of(address)) }

fn Memory.data_size(self, address: u32) -> u32 { @bytes.load_le32(offset_of(address) + 4) }

pub fn Memory.granules(self, address: u32) -> Int {
  granules_for(@slot_count(address), @data_size(address))
}

pub fn Memory.target(self, address: u32, slot: Int) -> u32? {
  link = @bytes.load_le32(slot_offset(address, slot))
  if link == 0 { none } else { link - 1 }
}

pub fn Memory.set_target(edit self, address: u32, slot: Int, target: u32?) {
  @bytes.store_le32(slot_offset(address, slot), if target is some(to) { to + 1 } else { 0 })
}

pub fn Memory.data(self, address: u32) -> edit [u8] {
  start = slot_offset(address, @slot_count(address))
  @bytes[start..start + @data_size(address)]
}

fn offset_of(address: u32) -> Int { Int(address) * granule_bytes }

fn slot_offset(address: u32, slot: Int) -> Int {
  offset_of(address) + header_bytes + slot * slot_bytes
}
