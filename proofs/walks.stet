// The terms for seams and their order, and what a walk along the ring can rely on.

part of ring

import ../seams

// Where the seam above a zone starts. This also puts the open zones in order.
pub spec fn seam_start(zones: [Zone], seam: Int) -> Int {
  opaque

  if 0 <= seam < zones.size { zones[seam].top_of_blocks() } else { 0 }
}

pub spec fn seam_end(zones: [Zone], seam: Int) -> Int {
  opaque

  if 0 <= seam < zones.size and zones[seam].above < zones.size {
    zones[zones[seam].above].bottom_of_blocks()
  } else {
    0
  }
}

// The length of the seam above a zone, or 0 if the zone isn't open.
pub spec fn seam_size(zones: [Zone], seam: Int) -> Int {
  if is_open(zones, seam) { seam_end(zones, seam) - seam_start(zones, seam) } else { 0 }
}

pub spec fn span_of(zones: [Zone], number: Int) -> Int {
  opaque

  if 0 <= number < zones.size { zones[number].span_length() } else { 0 }
}

// The bytes of all the spans that are below a seam.
pub spec fn spanned(zones: [Zone], seam: Int) -> Int {
  opaque

  range_list(0, zones.size).sum(number => span_below(zones, number, seam))
}

pub spec fn span_below(zones: [Zone], number: Int, seam: Int) -> Int {
  is_below = is_open(zones, number) and seam_start(zones, number) <= seam_start(zones, seam)
  if is_below { span_of(zones, number) } else { 0 }
}

// How many seams come before this one.
pub spec fn position(zones: [Zone], seam: Int) -> Int {
  opaque

  claim 0 <= result and (not is_open(zones, seam) or result < zones.size) by {
    if is_open(zones, seam) {
      count_differs_at(
        range_list(0, zones.size),
        seam,
        other => comes_before(zones, other, seam),
        other => other == seam or comes_before(zones, other, seam),
      )
    }
  }

  range_list(0, zones.size).count(other => comes_before(zones, other, seam))
}

spec fn comes_before(zones: [Zone], seam: Int, later: Int) -> Bool {
  is_open(zones, seam) and seam_start(zones, seam) < seam_start(zones, later)
}

// The free bytes of the seams from `first` to `last`.
pub spec fn room_in(zones: [Zone], first: Int, last: Int) -> Int {
  seam_end(zones, last) - spanned(zones, last) - (seam_start(zones, first) - spanned(zones, first))
}

// Whether a seam is one of those from `first` to `last`.
pub spec fn is_among(zones: [Zone], seam: Int, first: Int, last: Int) -> Bool {
  is_open(zones, first)
    and is_open(zones, seam)
    and is_open(zones, last)
    and seam_start(zones, first) <= seam_start(zones, seam) <= seam_start(zones, last)
}

// Whether a zone's span is between two of those seams.
pub spec fn is_between(zones: [Zone], number: Int, first: Int, last: Int) -> Bool {
  is_open(zones, number)
    and seam_start(zones, first) < seam_start(zones, number) <= seam_start(zones, last)
}

pub proof fn seam_is_free(zones: [Zone], number: Int) {
  require is_ring(zones), is_open(zones, number)

  spec below = zones[number]
  spec above = zones[below.above]
  claim below.blocks_end() == below.top_of_blocks()
    and above.blocks_start() == above.bottom_of_blocks()
  claim 0
    <= below.top_of_blocks()
    <= below.end
    <= above.start()
    <= above.bottom_of_blocks()
    <= zones[0].base
  claim is_free(zones, below.top_of_blocks(), above.bottom_of_blocks())
  claim every size in 1..=seam_size(zones, number) { has_room(zones, size) }

  if below.starts != 0 { blocks_are_inside(below) }
  if above.starts != 0 { blocks_are_inside(above) }
  prove every other in 0..zones.size, granule in 0..64 {
    zone = zones[other]
    if has_bit(zone.starts, granule) {
      zone.end_of(granule) <= below.top_of_blocks()
        or above.bottom_of_blocks() <= zone.place(granule)
    }
  } by {
    blocks_are_inside(zones[other])
  }
}

// A seam reaches the next zone's span, and the next seam follows that.
proof fn seam_meets_span(zones: [Zone], seam: Int) {
  require is_ring(zones), is_open(zones, seam)

  spec next = Int(zones[seam].above)
  claim 0 <= seam_start(zones, seam) <= seam_end(zones, seam) <= zones[0].base
  claim if next != 0 {
    span_of(zones, next) > 0
      and seam_start(zones, next) == seam_end(zones, seam) + span_of(zones, next)
  }

  claim every other in 0..zones.size {
    if is_open(zones, other) and other != seam {
      seam_start(zones, other) < seam_start(zones, seam)
        or (next != 0 and seam_start(zones, next) <= seam_start(zones, other))
    }
  } by {
    if other != 0 { blocks_are_inside(zones[other]) }
    if seam != 0 { blocks_are_inside(zones[seam]) }
  }

  seam_is_free(zones, seam)
  if next != 0 { blocks_are_inside(zones[next]) }
}

// All that a walk along the ring needs to know for one step.
pub proof fn next_seam(zones: [Zone], seam: Int) {
  require is_ring(zones), is_open(zones, seam)

  spec next = Int(zones[seam].above)
  claim is_open(zones, next) and zones[next].below == seam
  claim zones[seam].blocks_end() == seam_start(zones, seam)
    and zones[next].blocks_start() == seam_end(zones, seam)
  claim 0 <= seam_start(zones, seam) <= seam_end(zones, seam) <= zones[0].base
  claim if next != 0 {
    zones[next].span_size() == span_of(zones, next)
      and span_of(zones, next) > 0
      and seam_start(zones, next) == seam_end(zones, seam) + span_of(zones, next)
      and spanned(zones, next) == spanned(zones, seam) + span_of(zones, next)
  }

  claim every other in 0..zones.size {
    if is_open(zones, other) and other != seam {
      seam_start(zones, other) < seam_start(zones, seam)
        or (next != 0 and seam_start(zones, next) <= seam_start(zones, other))
    }
  }

  seam_is_free(zones, seam)
  seam_meets_span(zones, seam)
  if next != 0 {
    blocks_are_inside(zones[next])
    seam_meets_span(zones, next)
    sum_differs_at(
      range_list(0, zones.size),
      next,
      number => span_below(zones, number, next),
      number => span_below(zones, number, seam),
    )
  }
}

pub proof fn next_position(zones: [Zone], seam: Int) {
  require is_ring(zones), is_open(zones, seam)

  spec next = Int(zones[seam].above)
  claim next == 0 or position(zones, next) == position(zones, seam) + 1

  seam_meets_span(zones, seam)
  if next != 0 {
    count_differs_at(
      range_list(0, zones.size),
      seam,
      other => comes_before(zones, other, seam),
      other => comes_before(zones, other, next),
    )
  }
}

// A later seam has more bytes of spans below it, and more bytes of seams.
spec fn is_no_later(zones: [Zone], low: Int, high: Int) -> Bool {
  low == high
    or (seam_start(zones, low) < seam_start(zones, high)
      and spanned(zones, low) <= spanned(zones, high)
      and seam_end(zones, low) - spanned(zones, low)
        <= seam_start(zones, high) - spanned(zones, high))
}

proof fn walks_up(zones: [Zone], low: Int, high: Int) {
  require is_ring(zones), is_open(zones, low), is_open(zones, high)
  require seam_start(zones, low) <= seam_start(zones, high)
  claim is_no_later(zones, low, high)
  decreases seam_start(zones, high) - seam_start(zones, low)

  next_seam(zones, low)
  if low != high {
    next_seam(zones, zones[low].above)
    walks_up(zones, zones[low].above, high)
  }
}

pub proof fn seams_are_in_order(zones: [Zone]) {
  require is_ring(zones)
  claim seam_start(zones, 0) == 0
  claim every seam in 0..zones.size {
    if is_open(zones, seam) {
      0 <= seam_start(zones, seam) <= seam_end(zones, seam) <= zones[0].base
    }
  } by {
    seam_meets_span(zones, seam)
  }

  claim every low in 0..zones.size, high in 0..zones.size {
    if is_among(zones, low, low, high) { is_no_later(zones, low, high) }
  } by {
    walks_up(zones, low, high)
  }
}

// Of two zones, the one whose seam is first has all its blocks before the other's.
pub proof fn blocks_are_as_seams(
  zones: [Zone],
  low: Int,
  low_granule: Int,
  high: Int,
  high_granule: Int,
) {
  require is_ring(zones), 0 <= low < zones.size, 0 <= high < zones.size, low != high
  require has_bit(zones[low].starts, low_granule), has_bit(zones[high].starts, high_granule)
  claim seam_start(zones, low) != seam_start(zones, high) and seam_start(zones, low) > 0
  claim (zones[low].place(low_granule) < zones[high].place(high_granule))
    == (seam_start(zones, low) < seam_start(zones, high))

  blocks_are_inside(zones[low])
  blocks_are_inside(zones[high])
  zone.blocks_are_in_order(zones[low])
  zone.blocks_are_in_order(zones[high])
  prove zones[low].end <= zones[high].start() or zones[high].end <= zones[low].start()
}
