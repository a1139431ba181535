// Measures the room that packing may leave beside a span.
//
// A span's margin is the room that its zone's free references lead to, below its first block or
// above its last. If another span slid onto that room, those references would be of no use.

import ./reference { ZoneNumber, zone_granules }
import ./ring { ZoneCount, is_open, is_ring }
import ./zone { Offset, Zone }

// Only a block that's smaller than this has a margin. Larger ones would fill half of the heap even
// with a zone each, or are an eighth of it, so their room is worth more than their references.
pub fn size_limit(capacity: Offset, zones: ZoneCount) -> Offset { capacity / max(2 * zones, 8) }

// The two margins that face each other across a seam, added together.
pub fn between(below: Zone, above: Zone, limit: Offset) -> Int {
  upper_margin(below, limit) + lower_margin(above, limit)
}

fn upper_margin(zone: Zone, limit: Offset) -> Int {
  if zone.is_empty() or zone.has_short_granule() { return 0 }
  end = zone.blocks_end()
  size = end - zone.address(zone.starts.bit_width() - 1)
  if size < limit { zone.address(zone_granules) - end } else { 0 }
}

fn lower_margin(zone: Zone, limit: Offset) -> Int {
  if zone.is_empty() { return 0 }
  start = zone.blocks_start()
  size = zone.block_end(zone.starts.trailing_zeros()) - start
  if size < limit { start - zone.base } else { 0 }
}

// The length of the seam that this one's room is gathered in, which is the first that ends at a
// pinned span or at the heap's end.
internal fn end_room(zones: [Zone], pins: [u64], seam: ZoneNumber) -> Offset {
  proved require is_ring(zones) and is_open(zones, seam) and pins.size == zones.size

  var last = seam
  for _ in 0..zones.size {
    next = Int(zones[last].above)
    if next == 0 or pins[next] != 0 { return zones[next].blocks_start() - zones[last].blocks_end() }
    last = next
  }

  never  // The walk meets no zone twice.
}
