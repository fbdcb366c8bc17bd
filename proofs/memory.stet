part of memory

// What `object` is, a part at a time.
proof fn object_parts(memory: Memory, address: u32) {
  spec object = memory.object(address)
  spec start = Int(address) * 8
  claim object.slots.size == memory.number_at(start)
    and object.data.size == memory.number_at(start + 4)
  claim every slot, target in object.slots { target == memory.link_at(start + 8 + 4 * slot) }
  claim every n, byte in object.data {
    byte == memory.byte_at(start + 8 + 4 * object.slots.size + n)
  }

  unfold memory.object(address)
}

proof fn same_number(before: Memory, after: Memory, start: Int, end: Int, at: Int) {
  require same_outside(before, after, start, end), at + 4 <= start or end <= at
  claim after.number_at(at) == before.number_at(at)
}

proof fn same_byte(before: Memory, after: Memory, start: Int, end: Int, at: Int) {
  require same_outside(before, after, start, end), at < start or end <= at
  claim after.byte_at(at) == before.byte_at(at)
}

// A write leaves alone any object that has none of its granules.
pub proof fn object_is_kept(before: Memory, after: Memory, start: Int, size: Int, other: u32) {
  require only_changed(before, after, start, size)
  require other + before.object(other).size() <= start or start + size <= other
  claim after.object(other) == before.object(other)

  from = start * 8
  to = (start + size) * 8
  at = Int(other) * 8
  was = before.object(other)
  object_parts(before, other)
  object_parts(after, other)
  same_number(before, after, from, to, at)
  same_number(before, after, from, to, at + 4)
  prove every slot in 0..was.slots.size { after.object(other).slots[slot] == was.slots[slot] } by {
    same_number(before, after, from, to, at + 8 + 4 * slot)
  }

  prove every n in 0..was.data.size { after.object(other).data[n] == was.data[n] } by {
    same_byte(before, after, from, to, at + 8 + 4 * was.slots.size + n)
  }
}

proof fn blank_bytes(memory: Memory, address: u32, slot_count: u32, data_size: u32) {
  spec start = Int(address) * 8
  spec end = start + 8 + 4 * slot_count + data_size

  require memory.number_at(start) == slot_count, memory.number_at(start + 4) == data_size
  require every at in start + 8..end { memory.byte_at(at) == 0 }

  claim memory.object(address).is_blank(slot_count, data_size)

  object_parts(memory, address)
  prove every slot in 0..slot_count { memory.number_at(start + 8 + 4 * slot) == 0 } by {
    zero_number(memory, start + 8 + 4 * slot)
  }
}

proof fn zero_number(memory: Memory, at: Int) {
  require memory.byte_at(at) == 0, memory.byte_at(at + 1) == 0
  require memory.byte_at(at + 2) == 0, memory.byte_at(at + 3) == 0
  claim memory.number_at(at) == 0
}

proof fn slot_written(before: Memory, after: Memory, address: u32, slot: Int, target: u32?) {
  spec was = before.object(address)
  spec start = Int(address) * 8
  spec at = start + 8 + 4 * slot

  require 0 <= slot < was.slots.size,
    same_outside(before, after, at, at + 4),
    after.link_at(at) == target

  claim after.object(address).slots == was.slots.with_item_at(slot, target)
  claim after.object(address).data == was.data
  claim only_changed(before, after, address, was.size())

  object_parts(before, address)
  object_parts(after, address)
  same_number(before, after, at, at + 4, start)
  same_number(before, after, at, at + 4, start + 4)
  prove every other in 0..was.slots.size {
    other == slot or after.object(address).slots[other] == was.slots[other]
  } by {
    if other != slot {
      same_number(before, after, at, at + 4, start + 8 + 4 * other)
    }
  }

  prove every n in 0..was.data.size { after.object(address).data[n] == was.data[n] } by {
    same_byte(before, after, at, at + 4, start + 8 + 4 * was.slots.size + n)
  }
}

// What `data` lends is the object's data, and a write there changes nothing else.
pub proof fn data_written(before: Memory, after: Memory, address: u32, data: [u8]) {
  spec was = before.object(address)
  spec start = Int(address) * 8
  spec from = start + 8 + 4 * was.slots.size
  spec to = from + was.data.size

  require before.has_written(after, address, data)

  claim after.object(address).slots == was.slots and after.object(address).data == data
  claim only_changed(before, after, address, was.size())

  object_parts(before, address)
  object_parts(after, address)
  same_number(before, after, from, to, start)
  same_number(before, after, from, to, start + 4)
  prove every slot in 0..was.slots.size {
    after.object(address).slots[slot] == was.slots[slot]
  } by {
    same_number(before, after, from, to, start + 8 + 4 * slot)
  }
}

pub spec fn Memory.has_written(self, after: Memory, address: u32, data: [u8]) -> Bool {
  was = @object(address)
  from = Int(address) * 8 + 8 + 4 * was.slots.size
  data.size == was.data.size
    and same_outside(self, after, from, from + data.size)
    and every n, byte in data { after.byte_at(from + n) == byte }
}

pub proof fn data_is_read(memory: Memory, address: u32) {
  claim memory.shows_data(address)

  object_parts(memory, address)
}

pub spec fn Memory.shows_data(self, address: u32) -> Bool {
  object = @object(address)
  every n, byte in object.data {
    byte == @byte_at(Int(address) * 8 + 8 + 4 * object.slots.size + n)
  }
}
