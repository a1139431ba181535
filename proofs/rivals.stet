// Why no other moves, to anywhere, would make room with fewer bytes than the cheapest window's.

part of gatherer

// Compares the spans that have moved with those between two seams.
proof fn moved_and_between(before: [Zone], after: [Zone], first: Int, last: Int) {
  require is_ring(before), is_among(before, first, first, last)

  spec between = spanned(before, last) - spanned(before, first)
  claim if every number in 0..before.size {
    if distance_moved(before, after, number) != 0 { is_between(before, number, first, last) }
  } {
    bytes_moved(before, after) <= between
  }

  claim if every number in 0..before.size {
    if is_between(before, number, first, last) { distance_moved(before, after, number) != 0 }
  } {
    between <= bytes_moved(before, after)
  }

  prove every number in 0..before.size { span_of(before, number) >= 0 } by {
    if before[number].starts != 0 { blocks_are_inside(before[number]) }
  }

  numbers = range_list(0, before.size)
  prove between
    == numbers.sum(number => ring.span_below(before, number, last))
      - numbers.sum(number => ring.span_below(before, number, first))
  prove bytes_moved(before, after) == numbers.sum(number => span_moved(before, after, number))
}

pub proof fn gathered_fits(
  before: [Zone],
  after: [Zone],
  pins: [u64],
  request: Request,
  window: Window,
) {
  require is_ring(before), keeps_spans(before, after), pins.size == before.size
  require window.is_a_way(before, pins, request), is_gathered(before, after, window)
  claim request.fits_seam(after, window.target) and keeps_pinned(before, after, pins)
  claim bytes_moved(before, after) <= window.span_bytes

  requests.need_stays(before, after, window.target, request)
  moved_and_between(before, after, window.first, window.last)
}

// Widens a window until the rival has left the span on each side of it in place. It's then a way,
// and the rival has moved all of its spans.
proof fn widens_to_a_way(
  zones: [Zone],
  rival: [Zone],
  pins: [u64],
  request: Request,
  best: Window?,
  first: Int,
  target: Int,
  last: Int,
) {
  require is_ring(zones), is_ring(rival), keeps_spans(zones, rival), pins.size == zones.size
  require keeps_pinned(zones, rival, pins), windows.is_cheapest(zones, pins, request, best)
  require is_among(zones, target, first, last)
  require every number in 0..zones.size {
    if is_between(zones, number, first, last) { distance_moved(zones, rival, number) != 0 }
  }

  require request.need(zones, target)
    <= room_in(zones, first, last)
      + distance_moved(zones, rival, zones[last].above)
      - distance_moved(zones, rival, first)
  claim windows.costs_at_most(best, bytes_moved(zones, rival))
  decreases seam_start(zones, first) + zones[0].base - seam_start(zones, last)

  below = Int(zones[first].below)
  above = Int(zones[last].above)
  next_seam(zones, first)
  next_seam(zones, last)
  if distance_moved(zones, rival, first) != 0 {
    next_seam(zones, below)
    seam_moves(zones, rival, below)
    next_seam(rival, below)
    widens_to_a_way(zones, rival, pins, request, best, below, target, last)
  } else if distance_moved(zones, rival, above) != 0 {
    next_seam(zones, above)
    seam_moves(zones, rival, above)
    next_seam(rival, above)
    widens_to_a_way(zones, rival, pins, request, best, first, target, above)
  } else {
    prove windows.is_way(zones, pins, request, first, target, last)
    moved_and_between(zones, rival, first, last)
  }
}

pub proof fn no_cheaper_way(
  zones: [Zone],
  rival: [Zone],
  pins: [u64],
  request: Request,
  best: Window?,
) {
  require is_ring(zones), is_ring(rival), keeps_spans(zones, rival), pins.size == zones.size
  require keeps_pinned(zones, rival, pins), windows.is_cheapest(zones, pins, request, best)
  require not request.fits_hole(zones), request.fits(rival)
  claim windows.costs_at_most(best, bytes_moved(zones, rival))

  prove every seam in 0..zones.size {
    if request.fits_seam(rival, seam) { windows.costs_at_most(best, bytes_moved(zones, rival)) }
  } by {
    seam_moves(zones, rival, seam)
    requests.need_stays(zones, rival, seam, request)
    widens_to_a_way(zones, rival, pins, request, best, seam, seam, seam)
  }

  prove every number in 0..zones.size, granule in 0..64 {
    home = rival[number]
    if home.has_hole(granule, request.size)
        and (request.can_open or home.shift <= request.coarsest) {
      request.fits_seam(rival, number) or request.fits_seam(rival, home.below)
    }
  } by {
    requests.hole_is_inside(rival, number, granule, request)
    if seams.is_enclosed(rival[number], rival[number].place(granule), request.size) {
      seams.hole_was_there(zones[number], rival[number], granule, request.size)
    }
  }
}

// A window's room is some of the free bytes that are below its end.
proof fn room_is_counted(zones: [Zone], first: Int, last: Int) {
  require is_ring(zones), is_among(zones, first, first, last)
  claim room_in(zones, first, last)
    <= ring.count_free(zones, seam_end(zones, last))
      - ring.count_free(zones, seam_start(zones, first))
  decreases seam_start(zones, last) - seam_start(zones, first)

  next_seam(zones, first)
  ring.seam_is_free(zones, first)
  ring.counts_more(zones, seam_start(zones, first), seam_end(zones, first))
  if first != last {
    next = Int(zones[first].above)
    ring.counts_more(zones, seam_end(zones, first), seam_start(zones, next))
    room_is_counted(zones, next, last)
  }
}

pub proof fn no_way_without_bytes(zones: [Zone], pins: [u64], request: Request) {
  require is_ring(zones), request.size > ring.count_free(zones, zones[0].base)
  claim windows.is_cheapest(zones, pins, request, none)

  prove every first in 0..zones.size, target in 0..zones.size, last in 0..zones.size {
    if is_among(zones, target, first, last) {
      room_in(zones, first, last) < request.need(zones, target)
    }
  } by {
    room_is_counted(zones, first, last)
    next_seam(zones, last)
    ring.counts_more(zones, seam_end(zones, last), zones[0].base)
  }
}
