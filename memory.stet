// The bytes of the simulated heap, and how an object is laid out in them:
//
//   4 bytes       how many pointer slots it has
//   4 bytes       how many bytes of data it has
//   4 bytes each  the slots. An empty one holds 0, and any other its target's address plus 1
//   the rest      the data, padded to a whole granule
//
// An object's address is the number of its first granule.

part proofs/memory

pub const granule_bytes = 8

const header_bytes = 8
const slot_bytes = 4

const cache_line_bytes = 64

// The next objects are fetched into the cache from this far ahead of the latest.
const lookahead_lines = 16

pub type Memory { bytes: List<u8> }

pub fn Memory.new(granules: Size) -> Memory {
  Memory { bytes: List.filled(granules * granule_bytes, u8(0)) }
}

// Returns the size of an object, in granules.
pub fn granules_for(slot_count: u32, data_size: u32) -> Int {
  (header_bytes + Int(slot_count) * slot_bytes + Int(data_size) + granule_bytes - 1) / granule_bytes
}

// Makes an object with empty slots and zeroed data, over whatever was there.
pub inline fn Memory.write_object(edit self, address: u32, slot_count: u32, data_size: u32) {
  claim @object(address).is_blank(slot_count, data_size)
  claim only_changed(old self, self, address, granules_for(slot_count, data_size))

  size = granules_for(slot_count, data_size)
  start = offset_of(address)

  // Objects step over public ones, so it takes more than a line for each to keep ahead of them.
  for line in 0..4 {
    @bytes.prefetch(start + (lookahead_lines + line) * cache_line_bytes)
  }

  write_blank(edit @bytes[start..start + size * granule_bytes], size, slot_count, data_size)
}

inline fn write_blank(edit object: [u8], size: Int, slot_count: u32, data_size: u32) {
  proved require size >= 1 and object.size == size * granule_bytes
  claim object.load_le32(0) == slot_count and object.load_le32(4) == data_size
  claim every at in header_bytes..object.size { object[at] == 0 }

  if 3 <= size <= 11 {
    // Sizes are hard to predict, so a small object always takes five stores, which may overlap.
    step = 2 * (size - 3)
    for count in 0..5 {
      object[header_bytes + count * step..][..16].copy_from([u8(0); 16])
    }
  } else if size <= 2 {
    object.store_le64(object.size - 8, 0)
  } else {
    object.fill(0)
  }

  object.store_le64(0, u64(slot_count) | (u64(data_size) << 32))
}

// Copies an object of this size to another address. The two places may overlap.
pub fn Memory.move_object(edit self, from: u32, size: Size, to: u32) {
  claim if size == (old self).object(from).size() {
    @object(to) == (old self).object(from) and only_changed(old self, self, to, size)
  }

  @bytes.copy_items(offset_of(from), offset_of(to), size * granule_bytes)
}

// Fetches the lines that `write_object` won't, if objects are about to be made in these granules.
// The middle and the end are for the processor to look up their addresses in good time.
pub fn Memory.prefetch(self, start: Int, size: Int) {
  for line in 0..lookahead_lines {
    @bytes.prefetch(start * granule_bytes + line * cache_line_bytes)
  }

  @bytes.prefetch((start + size / 2) * granule_bytes)
  @bytes.prefetch((start + size - 1) * granule_bytes)
}

pub fn Memory.prefetch_object(self, address: u32) { @bytes.prefetch(offset_of(address)) }

pub fn Memory.slot_count(self, address: u32) -> u32 {
  claim result == @object(address).slots.size

  @bytes.load_le32(offset_of(address))
}

pub fn Memory.data_size(self, address: u32) -> u32 {
  claim result == @object(address).data.size

  @bytes.load_le32(offset_of(address) + 4)
}

pub fn Memory.granules(self, address: u32) -> Int {
  claim result == @object(address).size()

  granules_for(@slot_count(address), @data_size(address))
}

pub fn Memory.target(self, address: u32, slot: Int) -> u32? {
  claim if 0 <= slot < @object(address).slots.size { result == @object(address).slots[slot] }

  link = @bytes.load_le32(slot_offset(address, slot))
  if link == 0 { none } else { link - 1 }
}

pub fn Memory.set_target(edit self, address: u32, slot: Int, target: u32?) {
  spec was = (old self).object(address)
  claim if 0 <= slot < was.slots.size {
    @object(address).slots == was.slots.with_item_at(slot, target)
      and @object(address).data == was.data
      and only_changed(old self, self, address, was.size())
  }

  @bytes.store_le32(slot_offset(address, slot), if target is some(to) { to + 1 } else { 0 })
}

pub fn Memory.data(self, address: u32, slot_count: u32, data_size: u32) -> edit [u8] {
  start = slot_offset(address, slot_count)
  @bytes[start..start + data_size]
}

fn offset_of(address: u32) -> Int { Int(address) * granule_bytes }

fn slot_offset(address: u32, slot: Int) -> Int {
  offset_of(address) + header_bytes + slot * slot_bytes
}

// The claims above are written in terms of these definitions, which are never compiled.

// What an object holds.
pub spec data Object { slots: List<u32?>, data: List<u8> }

// Its size in granules.
pub spec fn Object.size(self) -> Int { (8 + 4 * @slots.size + @data.size).ceil_div(8) }

pub spec fn Object.is_blank(self, slot_count: Int, data_size: Int) -> Bool {
  @slots.size == slot_count
    and @data.size == data_size
    and (every target in @slots { target is none })
    and every byte in @data { byte == 0 }
}

// Reads the object at an address, by the layout at the top of this file.
pub spec fn Memory.object(self, address: u32) -> Object {
  opaque
  start = Int(address) * 8
  slot_count = @number_at(start)
  Object {
    slots: range_list(0, slot_count).map(slot => @link_at(start + 8 + 4 * slot)),
    data: range_list(0, @number_at(start + 4)).map(n => @byte_at(start + 8 + 4 * slot_count + n)),
  }
}

spec fn Memory.byte_at(self, at: Int) -> u8 { @bytes.get(at) else 0 }

spec fn Memory.number_at(self, at: Int) -> u32 {
  if 0 <= at <= @bytes.size - 4 { @bytes.load_le32(at) } else { 0 }
}

spec fn Memory.link_at(self, at: Int) -> u32? {
  if @number_at(at) == 0 { none } else { u32(@number_at(at) - 1) }
}

// Whether no byte has changed outside these granules.
pub spec fn only_changed(before: Memory, after: Memory, start: Int, size: Int) -> Bool {
  same_outside(before, after, start * 8, (start + size) * 8)
}

spec fn same_outside(before: Memory, after: Memory, start: Int, end: Int) -> Bool {
  opaque
  after.bytes.size == before.bytes.size and every at in 0..before.bytes.size {
    start <= at < end or after.bytes[at] == before.bytes[at]
  }
}
