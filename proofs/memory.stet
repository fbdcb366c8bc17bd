part of memory

// A write leaves alone any object that has none of its granules.
pub proof fn object_is_kept(before: Memory, after: Memory, start: Int, size: Int, other: u32) {
  require only_changed(before, after, start, size)
  require other + before.object(other).size() <= start or start + size <= other
  claim after.object(other) == before.object(other)
}

// What `data` lends is the object's data, and a write there changes nothing else.
pub proof fn data_written(before: Memory, after: Memory, address: u32, data: [u8]) {
  spec was = before.object(address)

  require before.has_written(after, address, data)

  claim after.object(address).slots == was.slots and after.object(address).data == data
  claim only_changed(before, after, address, was.size())
}

pub spec fn Memory.has_written(self, after: Memory, address: u32, data: [u8]) -> Bool {
  was = @object(address)
  from = Int(address) * 8 + 8 + 4 * was.slots.size
  data.size == was.data.size
    and same_outside(self, after, from, from + data.size)
    and every n, byte in data { after.byte_at(from + n) == byte }
}
