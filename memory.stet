// The bytes of the simulated heap, and how an object is laid out in them:
//
//   4 bytes       how many pointer slots it has
//   4 bytes       how many bytes of data it has
//   4 bytes each  the slots. An empty one holds 0, and any other its target's address plus 1
//   the rest      the data, padded to a whole granule
//
// An object's address is the number of its first granule.

pub const granule_bytes = 8

const header_bytes = 8
const slot_bytes = 4

const cache_line_bytes = 64

// The next objects are fetched into the cache from this far ahead of the latest.
const lookahead_lines = 16

pub type Memory { bytes: List<u8> }

pub fn Memory.new(granules: Size) -> Memory {
  Memory { bytes: List.filled(granules * granule_bytes, u8(0)) }
}

// Returns the size of an object, in granules.
pub fn granules_for(slot_count: u32, data_size: u32) -> Int {
  (header_bytes + Int(slot_count) * slot_bytes + Int(data_size) + granule_bytes - 1) / granule_bytes
}

// Makes an object with empty slots and zeroed data, over whatever was there.
pub inline fn Memory.write_object(edit self, address: u32, slot_count: u32, data_size: u32) {
  size = granules_for(slot_count, data_size)
  start = offset_of(address)

  // Objects step over public ones, so it takes more than a line for each to keep ahead of them.
  for line in 0..4 {
    @bytes.prefetch(start + (lookahead_lines + line) * cache_line_bytes)
  }

  edit object = @bytes[start..start + size * granule_bytes]
  if 3 <= size <= 11 {
    // Sizes are hard to predict, so a small object always takes five stores, which may overlap.
    step = 2 * (size - 3)
    for count in 0..5 {
      object[header_bytes + count * step..][..16].copy_from([u8(0); 16])
    }
  } else if size <= 2 {
    object.store_le64(object.size - 8, 0)
  } else {
    object.fill(0)
  }

  object.store_le64(0, u64(slot_count) | (u64(data_size) << 32))
}

// Fetches the lines that `write_object` won't, if objects are about to be made in these granules.
// The middle and the end are for the processor to look up their addresses in good time.
pub fn Memory.prefetch(self, start: Int, size: Int) {
  for line in 0..lookahead_lines {
    @bytes.prefetch(start * granule_bytes + line * cache_line_bytes)
  }

  @bytes.prefetch((start + size / 2) * granule_bytes)
  @bytes.prefetch((start + size - 1) * granule_bytes)
}

pub fn Memory.prefetch_object(self, address: u32) { @bytes.prefetch(offset_of(address)) }

pub fn Memory.slot_count(self, address: u32) -> u32 { @bytes.load_le32(offset_of(address)) }

pub fn Memory.data_size(self, address: u32) -> u32 { @bytes.load_le32(offset_of(address) + 4) }

pub fn Memory.granules(self, address: u32) -> Int {
  granules_for(@slot_count(address), @data_size(address))
}

pub fn Memory.target(self, address: u32, slot: Int) -> u32? {
  link = @bytes.load_le32(slot_offset(address, slot))
  if link == 0 { none } else { link - 1 }
}

pub fn Memory.set_target(edit self, address: u32, slot: Int, target: u32?) {
  @bytes.store_le32(slot_offset(address, slot), if target is some(to) { to + 1 } else { 0 })
}

pub fn Memory.data(self, address: u32, slot_count: u32, data_size: u32) -> edit [u8] {
  start = slot_offset(address, slot_count)
  @bytes[start..start + data_size]
}

fn offset_of(address: u32) -> Int { Int(address) * granule_bytes }

fn slot_offset(address: u32, slot: Int) -> Int {
  offset_of(address) + header_bytes + slot * slot_bytes
}
