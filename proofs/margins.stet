// What margins are, and why moving a span doesn't change them.

part of margins

pub spec fn limit_in(zones: [Zone]) -> Int {
  opaque

  if zones.size > 0 { zones[0].base / max(2 * (zones.size - 1), 8) } else { 0 }
}

pub spec fn reach_above(zone: Zone, limit: Int) -> Int {
  if zone.starts == 0 { return 0 }
  size = zone.size_of(zone.last_block())
  if size < limit and is_whole(size, zone.shift) {
    zone.place(64) - zone.top_of_blocks()
  } else {
    0
  }
}

pub spec fn reach_below(zone: Zone, limit: Int) -> Int {
  is_small = zone.starts != 0 and zone.size_of(zone.first_block()) < limit
  if is_small { zone.bottom_of_blocks() - zone.base } else { 0 }
}

// The two margins in the seam above a zone.
pub spec fn in_seam(zones: [Zone], seam: Int) -> Int {
  opaque

  claim result >= 0 by {
    if is_open(zones, seam) and zones[seam].starts != 0 { blocks_are_inside(zones[seam]) }
  }

  if is_open(zones, seam) and zones[seam].above < zones.size {
    limit = limit_in(zones)
    reach_above(zones[seam], limit) + reach_below(zones[zones[seam].above], limit)
  } else {
    0
  }
}

// Whether the span above a seam can't move, or there's none.
pub spec fn is_dead_end(zones: [Zone], pins: [u64], seam: Int) -> Bool {
  not is_open(zones, seam)
    or zones[seam].above == 0
    or zones[seam].above >= pins.size
    or pins[zones[seam].above] != 0
}

// The room in the first dead end, from this seam on.
pub spec fn room_ahead(zones: [Zone], pins: [u64], seam: Int) -> Int {
  opaque

  claim result >= 0
  decreases max(zones.size - position(zones, seam), 0)

  // In a ring, the second test always passes. It shows that the recursion ends in any list.
  if not is_dead_end(zones, pins, seam)
      and position(zones, seam) < position(zones, zones[seam].above) {
    room_ahead(zones, pins, zones[seam].above)
  } else {
    max(seam_size(zones, seam), 0)
  }
}

pub proof fn looks_ahead(zones: [Zone], pins: [u64], seam: Int) {
  require is_ring(zones), is_open(zones, seam)
  claim room_ahead(zones, pins, seam)
    == if is_dead_end(zones, pins, seam) {
      seam_size(zones, seam)
    } else {
      room_ahead(zones, pins, zones[seam].above)
    }

  ring.next_seam(zones, seam)
  ring.next_position(zones, seam)
}

pub proof fn stay(before: [Zone], after: [Zone], seam: Int) {
  require is_ring(before), ring.keeps_spans(before, after), is_open(before, seam)
  claim in_seam(after, seam) == in_seam(before, seam)

  zone.same_span(before[seam], after[seam])
  if seam != 0 { blocks_are_inside(before[seam]) }
}
