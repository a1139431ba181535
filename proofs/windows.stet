// What a window is, and why the search misses none that's cheaper.

part of windows

pub spec fn has_no_pins(zones: [Zone], pins: [u64], first: Int, last: Int) -> Bool {
  every number in 0..pins.size {
    if is_between(zones, number, first, last) { pins[number] == 0 }
  }
}

// Whether the block could go in the seam `target`, once the room of these seams was gathered there.
pub spec fn is_way(
  zones: [Zone],
  pins: [u64],
  request: Request,
  first: Int,
  target: Int,
  last: Int,
) -> Bool {
  is_among(zones, target, first, last)
    and has_no_pins(zones, pins, first, last)
    and request.need(zones, target) <= room_in(zones, first, last)
}

pub spec fn Window.is_measured(self, zones: [Zone]) -> Bool {
  is_among(zones, @target, @first, @last)
    and @span_bytes == spanned(zones, @last) - spanned(zones, @first)
}

spec fn Window.is_sound(self, zones: [Zone], request: Request) -> Bool {
  @is_measured(zones) and @needed == request.need(zones, @target) and every seam in 0..zones.size {
    if is_among(zones, seam, @first, @last) { @needed <= request.need(zones, seam) }
  }
}

pub spec fn Window.is_a_way(self, zones: [Zone], pins: [u64], request: Request) -> Bool {
  @is_measured(zones) and is_way(zones, pins, request, @first, @target, @last)
}

pub spec fn costs_at_most(best: Window?, bytes: Int) -> Bool {
  best is some(window) and window.span_bytes <= bytes
}

pub spec fn is_cheapest(zones: [Zone], pins: [u64], request: Request, best: Window?) -> Bool {
  every first in 0..zones.size, target in 0..zones.size, last in 0..zones.size {
    if is_way(zones, pins, request, first, target, last) {
      costs_at_most(best, spanned(zones, last) - spanned(zones, first))
    }
  }
}

// Any way that's cheaper than the best so far starts at `from` or later, and ends at `to` or later.
spec fn has_searched(
  zones: [Zone],
  pins: [u64],
  request: Request,
  best: Window?,
  from: Int,
  to: Int,
) -> Bool {
  every first in 0..zones.size, target in 0..zones.size, last in 0..zones.size {
    if is_way(zones, pins, request, first, target, last) {
      costs_at_most(best, spanned(zones, last) - spanned(zones, first))
        or (seam_start(zones, from) <= seam_start(zones, first)
          and seam_start(zones, to) <= seam_start(zones, last))
    }
  }
}

// A window that has enough room is the cheapest that starts at its first seam.
proof fn passes_first(
  zones: [Zone],
  pins: [u64],
  request: Request,
  previous: Window?,
  best: Window?,
  window: Window,
) {
  require is_ring(zones), window.is_measured(zones)
  require has_searched(zones, pins, request, previous, window.first, window.last)
  require costs_at_most(best, window.span_bytes)
  require if previous is some(rival) { costs_at_most(best, rival.span_bytes) }
  claim if window.first == window.last {
    is_cheapest(zones, pins, request, best)
  } else {
    has_searched(zones, pins, request, best, zones[window.first].above, window.last)
  }

  seams_are_in_order(zones)
  next_seam(zones, window.first)
}

// If a window hasn't enough room, nor has a shorter one that ends at the same seam.
proof fn passes_last(zones: [Zone], pins: [u64], request: Request, best: Window?, window: Window) {
  require is_ring(zones), pins.size == zones.size, window.is_sound(zones, request)
  require has_searched(zones, pins, request, best, window.first, window.last)
  require room_in(zones, window.first, window.last) < window.needed

  spec next = Int(zones[window.last].above)
  claim if next == 0 {
    is_cheapest(zones, pins, request, best)
  } else {
    has_searched(
      zones,
      pins,
      request,
      best,
      if pins[next] != 0 { next } else { window.first },
      next,
    )
  }

  seams_are_in_order(zones)
  next_seam(zones, window.last)
  prove every first in 0..zones.size, target in 0..zones.size {
    if seam_start(zones, window.first) <= seam_start(zones, first) {
      not is_way(zones, pins, request, first, target, window.last)
    }
  }
}
