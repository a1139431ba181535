// A zone of eight-byte granules from offset 100 up to `end`, with a block at its base.
fn zone_up_to(end: Offset, size: BlockSize) -> Zone {
  var zone = Zone.unopened()
  _ = zone.open(100, end, 3, size)
  zone
}

test "a block ends at the next block, a free granule or the zone's end" {
  var zone = zone_up_to(100 + 64 * 8, 16)
  _ = zone.add_block(2, 24)
  _ = zone.add_block(60, 32)
  expect zone.block_end(0) == 116 and zone.block_end(2) == 140 and zone.block_end(60) == 612
  expect zone.has_block(2) and not zone.has_block(3) and not zone.has_block(5)
}

test "freeing a block leaves its neighbors as they were" {
  var zone = zone_up_to(148, 16)
  for granule in [2, 4] { _ = zone.add_block(granule, 16) }
  expect zone.remove_block(2) == 16
  expect zone.free == 0b001100 and zone.block_end(0) == 116 and zone.block_end(4) == 148
}

test "a short granule goes when its block does" {
  var zone = zone_up_to(116, 8)
  expect zone.grow_up(1, 17, 127) == 19
  expect zone.block_end(1) == 127
  expect zone.remove_block(1) == 19
  expect zone.end == 124 and zone.free == 0b110 and zone.block_end(0) == 108
}

test "moving the edges changes only which granules are free" {
  var zone = zone_up_to(164, 8)
  _ = zone.add_block(3, 16)
  _ = zone.remove_block(0)
  zone.hold(3, 140)
  expect zone.free == 0 and zone.start() == 124 and zone.block_end(3) == 140
  zone.hold(1, 156)
  expect zone.free == 0b110_0110 and zone.address(3) == 124 and zone.block_end(3) == 140
}

test "a zone can be opened again once it's empty" {
  var zone = zone_up_to(164, 8)
  _ = zone.remove_block(0)
  expect zone.open(0, 64, 5, 20) == 32
  expect zone.free == 0b10 and zone.address(1) == 32
}

test "a zone can move so far down that its base is before the heap" {
  var zone = zone_up_to(164, 8)
  _ = zone.add_block(3, 16)
  _ = zone.remove_block(0)
  zone.hold(3, 140)
  zone.move_by(-124)
  expect zone.base == -24 and zone.address(3) == 0 and zone.block_end(3) == 16
}
