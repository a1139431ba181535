test "small blocks fill a zone before another is opened" {
  var allocator = Allocator.new(1 << 20, max_zones)
  for at in 0..130 {
    ref = allocator.allocate(8)
    expect ref.bits == 64 + at and allocator.offset(ref) == 8 * at
  }

  expect allocator.spare_zones == max_zones - 3
}

test "a freed block's place is used again" {
  var allocator = Allocator.new(1 << 20, max_zones)
  first = allocator.allocate(30)
  _ = allocator.allocate(30)
  allocator.free(first)
  expect not allocator.has(first)
  expect allocator.allocate(30) == first
}

test "an empty zone is retired, and can come back with other granules" {
  var allocator = Allocator.new(1 << 16, 1)
  small = allocator.allocate(2)
  expect allocator.granule_size(small) == 2
  allocator.free(small)
  expect allocator.spare_zones == 1 and allocator.free_bytes == 1 << 16
  large = allocator.allocate(500)
  expect large == small and allocator.granule_size(large) == 512
}

test "a large block gets exactly the bytes that it asks for" {
  var allocator = Allocator.new(1_000_000, max_zones)
  first = allocator.allocate(530_001)
  second = allocator.allocate(469_999)
  expect allocator.block_end(first) == 530_001 and allocator.offset(second) == 530_001
  expect allocator.allocate(1) fails :bytes
}

test "the largest heap can be one block" {
  var allocator = Allocator.new(zone.max_capacity, max_zones)
  expect allocator.allocate(zone.max_capacity + 1) fails :bytes
  expect allocator.block_end(allocator.allocate(zone.max_capacity)) == zone.max_capacity
}
