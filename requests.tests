test "a block before a zone's first needs whole granules, and one after its last doesn't" {
  var zone = Zone.unopened()
  _ = zone.open(0, 512, 3, 8)
  _ = zone.add_block(2, 8)
  _ = zone.remove_block(0)
  request = Request { size: 9, coarsest: 3, can_open: false }
  expect request.room_needed(Zone.ring_end(512), zone) == 16
  expect request.room_needed(zone, Zone.ring_end(512)) == 9
  expect Request { ..request, size: 17 }.room_needed(Zone.ring_end(512), zone) == out_of_reach
}
