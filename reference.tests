test "zero is never a reference" { expect Ref.from_bits(0) is none }

test "the references run from zone 1 to the end of sixteen bits" {
  expect join(1, 0).bits == 64
  expect join(max_zones, 63).bits == 0xffff
}

test "a reference comes back from its bits" (zone: ZoneNumber, granule: Granule) {
  if zone == 0 { return }
  ref = join(zone, granule)
  expect Ref.from_bits(ref.bits) == ref
  expect zone_of(ref) == zone and granule_of(ref) == granule
}
