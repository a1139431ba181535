// What a window is, and why the search misses none that's cheaper.

part of windows

// Where the seam above a zone starts. This also puts the open zones in order.
pub spec fn seam_start(zones: [Zone], seam: Int) -> Int {
  opaque

  if 0 <= seam < zones.size { zones[seam].top_of_blocks() } else { 0 }
}

pub spec fn seam_end(zones: [Zone], seam: Int) -> Int {
  opaque

  if 0 <= seam < zones.size and zones[seam].above < zones.size {
    zones[zones[seam].above].bottom_of_blocks()
  } else {
    0
  }
}

pub spec fn span_of(zones: [Zone], number: Int) -> Int {
  opaque

  if 0 <= number < zones.size { zones[number].span_length() } else { 0 }
}

// The bytes of all the spans that are below a seam.
pub spec fn spanned(zones: [Zone], seam: Int) -> Int {
  opaque

  range_list(0, zones.size).sum(number => span_below(zones, number, seam))
}

pub spec fn span_below(zones: [Zone], number: Int, seam: Int) -> Int {
  is_below = is_open(zones, number) and seam_start(zones, number) <= seam_start(zones, seam)
  if is_below { span_of(zones, number) } else { 0 }
}

// How many seams come before this one.
pub spec fn position(zones: [Zone], seam: Int) -> Int {
  opaque

  claim 0 <= result and (not is_open(zones, seam) or result < zones.size) by {
    if is_open(zones, seam) {
      count_differs_at(
        range_list(0, zones.size),
        seam,
        other => comes_before(zones, other, seam),
        other => other == seam or comes_before(zones, other, seam),
      )
    }
  }

  range_list(0, zones.size).count(other => comes_before(zones, other, seam))
}

spec fn comes_before(zones: [Zone], seam: Int, later: Int) -> Bool {
  is_open(zones, seam) and seam_start(zones, seam) < seam_start(zones, later)
}

// The free bytes of the seams from `first` to `last`.
pub spec fn room_in(zones: [Zone], first: Int, last: Int) -> Int {
  seam_end(zones, last) - spanned(zones, last) - (seam_start(zones, first) - spanned(zones, first))
}

// Whether a seam is one of those from `first` to `last`.
pub spec fn is_among(zones: [Zone], seam: Int, first: Int, last: Int) -> Bool {
  is_open(zones, first)
    and is_open(zones, seam)
    and is_open(zones, last)
    and seam_start(zones, first) <= seam_start(zones, seam) <= seam_start(zones, last)
}

// Whether a zone's span is between two of those seams.
pub spec fn is_between(zones: [Zone], number: Int, first: Int, last: Int) -> Bool {
  is_open(zones, number)
    and seam_start(zones, first) < seam_start(zones, number) <= seam_start(zones, last)
}

pub spec fn has_no_pins(zones: [Zone], pins: [u64], first: Int, last: Int) -> Bool {
  every number in 0..pins.size {
    if is_between(zones, number, first, last) { pins[number] == 0 }
  }
}

// Whether the block could go in the seam `target`, once the room of these seams was gathered there.
pub spec fn is_way(
  zones: [Zone],
  pins: [u64],
  request: Request,
  first: Int,
  target: Int,
  last: Int,
) -> Bool {
  is_among(zones, target, first, last)
    and has_no_pins(zones, pins, first, last)
    and request.need(zones, target) <= room_in(zones, first, last)
}

pub spec fn Window.is_measured(self, zones: [Zone]) -> Bool {
  is_among(zones, @target, @first, @last)
    and @span_bytes == spanned(zones, @last) - spanned(zones, @first)
}

spec fn Window.is_sound(self, zones: [Zone], request: Request) -> Bool {
  @is_measured(zones) and @needed == request.need(zones, @target) and every seam in 0..zones.size {
    if is_among(zones, seam, @first, @last) { @needed <= request.need(zones, seam) }
  }
}

pub spec fn Window.is_a_way(self, zones: [Zone], pins: [u64], request: Request) -> Bool {
  @is_measured(zones) and is_way(zones, pins, request, @first, @target, @last)
}

pub spec fn costs_at_most(best: Window?, bytes: Int) -> Bool {
  best is some(window) and window.span_bytes <= bytes
}

pub spec fn is_cheapest(zones: [Zone], pins: [u64], request: Request, best: Window?) -> Bool {
  every first in 0..zones.size, target in 0..zones.size, last in 0..zones.size {
    if is_way(zones, pins, request, first, target, last) {
      costs_at_most(best, spanned(zones, last) - spanned(zones, first))
    }
  }
}

// Any way that's cheaper than the best so far starts at `from` or later, and ends at `to` or later.
spec fn has_searched(
  zones: [Zone],
  pins: [u64],
  request: Request,
  best: Window?,
  from: Int,
  to: Int,
) -> Bool {
  every first in 0..zones.size, target in 0..zones.size, last in 0..zones.size {
    if is_way(zones, pins, request, first, target, last) {
      costs_at_most(best, spanned(zones, last) - spanned(zones, first))
        or (seam_start(zones, from) <= seam_start(zones, first)
          and seam_start(zones, to) <= seam_start(zones, last))
    }
  }
}

// A seam reaches the next zone's span, and the next seam follows that.
proof fn seam_meets_span(zones: [Zone], seam: Int) {
  require is_ring(zones), is_open(zones, seam)

  spec next = Int(zones[seam].above)
  claim 0 <= seam_start(zones, seam) <= seam_end(zones, seam) <= zones[0].base
  claim if next != 0 {
    span_of(zones, next) > 0
      and seam_start(zones, next) == seam_end(zones, seam) + span_of(zones, next)
  }

  claim every other in 0..zones.size {
    if is_open(zones, other) and other != seam {
      seam_start(zones, other) < seam_start(zones, seam)
        or (next != 0 and seam_start(zones, next) <= seam_start(zones, other))
    }
  } by {
    if other != 0 { blocks_are_inside(zones[other]) }
    if seam != 0 { blocks_are_inside(zones[seam]) }
  }

  seams.seam_is_free(zones, seam)
  if next != 0 { blocks_are_inside(zones[next]) }
}

// All that a walk along the ring needs to know for one step.
pub proof fn next_seam(zones: [Zone], seam: Int) {
  require is_ring(zones), is_open(zones, seam)

  spec next = Int(zones[seam].above)
  claim is_open(zones, next) and zones[next].below == seam
  claim zones[seam].blocks_end() == seam_start(zones, seam)
    and zones[next].blocks_start() == seam_end(zones, seam)
  claim 0 <= seam_start(zones, seam) <= seam_end(zones, seam) <= zones[0].base
  claim if next != 0 {
    zones[next].span_size() == span_of(zones, next)
      and span_of(zones, next) > 0
      and seam_start(zones, next) == seam_end(zones, seam) + span_of(zones, next)
      and spanned(zones, next) == spanned(zones, seam) + span_of(zones, next)
  }

  claim every other in 0..zones.size {
    if is_open(zones, other) and other != seam {
      seam_start(zones, other) < seam_start(zones, seam)
        or (next != 0 and seam_start(zones, next) <= seam_start(zones, other))
    }
  }

  seams.seam_is_free(zones, seam)
  seam_meets_span(zones, seam)
  if next != 0 {
    blocks_are_inside(zones[next])
    seam_meets_span(zones, next)
    sum_differs_at(
      range_list(0, zones.size),
      next,
      number => span_below(zones, number, next),
      number => span_below(zones, number, seam),
    )
  }
}

pub proof fn next_position(zones: [Zone], seam: Int) {
  require is_ring(zones), is_open(zones, seam)

  spec next = Int(zones[seam].above)
  claim next == 0 or position(zones, next) == position(zones, seam) + 1

  seam_meets_span(zones, seam)
  if next != 0 {
    count_differs_at(
      range_list(0, zones.size),
      seam,
      other => comes_before(zones, other, seam),
      other => comes_before(zones, other, next),
    )
  }
}

// A later seam has more bytes of spans below it, and more bytes of seams.
spec fn is_no_later(zones: [Zone], low: Int, high: Int) -> Bool {
  low == high
    or (seam_start(zones, low) < seam_start(zones, high)
      and spanned(zones, low) <= spanned(zones, high)
      and seam_end(zones, low) - spanned(zones, low)
        <= seam_start(zones, high) - spanned(zones, high))
}

proof fn walks_up(zones: [Zone], low: Int, high: Int) {
  require is_ring(zones), is_open(zones, low), is_open(zones, high)
  require seam_start(zones, low) <= seam_start(zones, high)
  claim is_no_later(zones, low, high)
  decreases seam_start(zones, high) - seam_start(zones, low)

  next_seam(zones, low)
  if low != high {
    next_seam(zones, zones[low].above)
    walks_up(zones, zones[low].above, high)
  }
}

pub proof fn seams_are_in_order(zones: [Zone]) {
  require is_ring(zones)
  claim seam_start(zones, 0) == 0
  claim every seam in 0..zones.size {
    if is_open(zones, seam) {
      0 <= seam_start(zones, seam) <= seam_end(zones, seam) <= zones[0].base
    }
  } by {
    seam_meets_span(zones, seam)
  }

  claim every low in 0..zones.size, high in 0..zones.size {
    if is_among(zones, low, low, high) { is_no_later(zones, low, high) }
  } by {
    walks_up(zones, low, high)
  }
}

// A window that has enough room is the cheapest that starts at its first seam.
proof fn passes_first(
  zones: [Zone],
  pins: [u64],
  request: Request,
  previous: Window?,
  best: Window?,
  window: Window,
) {
  require is_ring(zones), window.is_measured(zones)
  require has_searched(zones, pins, request, previous, window.first, window.last)
  require costs_at_most(best, window.span_bytes)
  require if previous is some(rival) { costs_at_most(best, rival.span_bytes) }
  claim if window.first == window.last {
    is_cheapest(zones, pins, request, best)
  } else {
    has_searched(zones, pins, request, best, zones[window.first].above, window.last)
  }

  seams_are_in_order(zones)
  next_seam(zones, window.first)
}

// If a window hasn't enough room, nor has a shorter one that ends at the same seam.
proof fn passes_last(zones: [Zone], pins: [u64], request: Request, best: Window?, window: Window) {
  require is_ring(zones), pins.size == zones.size, window.is_sound(zones, request)
  require has_searched(zones, pins, request, best, window.first, window.last)
  require room_in(zones, window.first, window.last) < window.needed

  spec next = Int(zones[window.last].above)
  claim if next == 0 {
    is_cheapest(zones, pins, request, best)
  } else {
    has_searched(
      zones,
      pins,
      request,
      best,
      if pins[next] != 0 { next } else { window.first },
      next,
    )
  }

  seams_are_in_order(zones)
  next_seam(zones, window.last)
  prove every first in 0..zones.size, target in 0..zones.size {
    if seam_start(zones, window.first) <= seam_start(zones, first) {
      not is_way(zones, pins, request, first, target, window.last)
    }
  }
}
