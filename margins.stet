// Measures the room that packing may leave beside a span.
//
// A span's margin is the room that its zone's free references lead to, below its first block or
// above its last. If another span slid onto that room, those references would be of no use.

part proofs/margins

import ./reference { ZoneNumber, zone_granules }
import ./ring { is_open, is_ring, position, seam_size }
import ./zone { Offset, Reach, Zone, blocks_are_inside, is_whole }

// Only a block that's smaller than this has a margin. Larger ones would fill half of the heap even
// with a zone each, or are an eighth of it, so their room is worth more than their references.
internal fn size_limit(zones: [Zone]) -> Offset {
  proved require is_ring(zones)
  claim never panics
  claim result == limit_in(zones)

  zones[0].base / max(2 * (zones.size - 1), 8)
}

// The two margins that face each other across a seam, added together.
internal inline fn around(zones: [Zone], seam: ZoneNumber, limit: Offset) -> Size {
  proved require is_ring(zones) and is_open(zones, seam) and limit == limit_in(zones)
  claim never panics
  claim result == in_seam(zones, seam)

  upper_margin(zones[seam], limit) + lower_margin(zones[zones[seam].above], limit)
}

fn upper_margin(below: Zone, limit: Offset) -> Reach {
  claim never panics
  claim result == reach_above(below, limit)

  proof if below.starts != 0 {
    blocks_are_inside(below)
    zone.short_granule_is_last(below)
  }

  if below.is_empty() or below.has_short_granule() { return 0 }
  end = below.blocks_end()
  size = end - below.address(below.starts.bit_width() - 1)
  if size < limit { below.address(zone_granules) - end } else { 0 }
}

fn lower_margin(above: Zone, limit: Offset) -> Reach {
  claim never panics
  claim result == reach_below(above, limit)

  if above.is_empty() { return 0 }
  start = above.blocks_start()
  size = above.block_end(above.starts.trailing_zeros()) - start
  if size < limit { start - above.base } else { 0 }
}

// The length of the seam that this one's room is gathered in, which is the first that ends at a
// pinned span or at the heap's end.
internal fn measure_room_ahead(zones: [Zone], pins: [u64], seam: ZoneNumber) -> Offset {
  proved require is_ring(zones) and is_open(zones, seam) and pins.size == zones.size
  claim never panics
  claim terminates
  claim result == room_ahead(zones, pins, seam)

  var last = seam
  for passed in 0..zones.size {
    // No dead end has been passed, so the same one is still ahead.
    invariant room_ahead(zones, pins, last) == room_ahead(zones, pins, seam)
    invariant is_open(zones, last) and passed <= position(zones, last)

    proof ring.next_seam(zones, last)
    proof ring.next_position(zones, last)
    proof looks_ahead(zones, pins, last)
    next = Int(zones[last].above)
    if next == 0 or pins[next] != 0 { return zones[next].blocks_start() - zones[last].blocks_end() }
    last = next
  }

  never  // The walk meets no zone twice.
}
