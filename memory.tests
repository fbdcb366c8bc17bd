test "a new object of any small size is zeroed, and its neighbors are left alone" {
  data_size = u32(each(0..130))
  var memory = Memory.new(32)
  memory.bytes.fill(255)
  memory.write_object(2, slot_count: 0, data_size)

  end = offset_of(2) + memory.granules(2) * granule_bytes
  expect memory.slot_count(2) == 0 and memory.data_size(2) == data_size
  expect memory.bytes[offset_of(2) + header_bytes..end].all(byte => byte == 0)
  expect concat([memory.bytes[..offset_of(2)], memory.bytes[end..]]).all(byte => byte == 255)
}
