// Why packing closes every seam that it may, counts what it moves, and loses no room.

part of mover

// Whether the span above a seam is as low as it can go, if there is one.
pub spec fn is_settled(zones: [Zone], pins: [u64], seam: Int) -> Bool {
  0 <= seam < zones.size
    and zones[seam].above < pins.size
    and (zones[seam].above == 0
      or pins[zones[seam].above] != 0
      or seam_start(zones, seam) == seam_end(zones, seam))
}

pub spec fn are_all_settled(zones: [Zone], pins: [u64]) -> Bool {
  every seam in 0..zones.size {
    if is_open(zones, seam) { is_settled(zones, pins, seam) }
  }
}

pub spec fn only_moves_down(before: [Zone], after: [Zone]) -> Bool {
  every number in 0..before.size { distance_moved(before, after, number) <= 0 }
}

// The spans below this seam are in their places, and those above it haven't moved.
spec fn has_settled_up_to(before: [Zone], after: [Zone], pins: [u64], seam: Int) -> Bool {
  is_open(before, seam)
    and keeps_pinned(before, after, pins)
    and only_moves_down(before, after)
    and every other in 0..before.size {
      if is_open(before, other) and other != seam {
        if seam_start(before, other) < seam_start(before, seam) {
          is_settled(after, pins, other)
        } else {
          distance_moved(before, after, other) == 0
        }
      }
    }
}

// One step of the walk, whether or not the next span has moved.
proof fn settles_next(before: [Zone], so_far: [Zone], after: [Zone], pins: [u64], seam: Int) {
  require is_ring(before), keeps_spans(before, so_far), keeps_spans(before, after)
  require pins.size == before.size, has_settled_up_to(before, so_far, pins, seam)

  spec next = Int(before[seam].above)
  spec distance = if pins[next] != 0 {
    0
  } else {
    seam_start(so_far, seam) - seam_end(so_far, seam)
  }

  require next != 0, distance <= 0, ring.moves_one(so_far, after, next, distance)

  claim has_settled_up_to(before, after, pins, next)
  claim bytes_moved(before, after)
    == bytes_moved(before, so_far) + if distance != 0 { span_of(before, next) } else { 0 }

  next_seam(before, seam)
  next_seam(before, next)
  distances_add_up(before, so_far, after)
  prove every other in 0..before.size {
    if is_open(before, other) and seam_start(before, other) < seam_start(before, next) {
      is_settled(after, pins, other)
    }
  } by {
    seam_moves(before, so_far, other)
    seam_moves(before, after, other)
  }

  sum_differs_at(
    range_list(0, before.size),
    next,
    number => span_moved(before, after, number),
    number => span_moved(before, so_far, number),
  )
}

proof fn can_slide_down(zones: [Zone], seam: Int) {
  require is_ring(zones), is_open(zones, seam), zones[seam].above != 0
  claim ring.is_between_spans(zones, zones[seam].above, seam_start(zones, seam))
  claim zones[zones[seam].above].bottom_of_blocks() == seam_end(zones, seam)

  seams.seam_is_free(zones, seam)
  seams.seam_is_free(zones, zones[seam].above)
}

proof fn nothing_moved(zones: [Zone]) {
  require is_ring(zones)
  claim bytes_moved(zones, zones) == 0
}

// A seam's room is passed up from span to span, until one is pinned or the heap ends.
proof fn room_is_passed_up(
  before: [Zone],
  after: [Zone],
  pins: [u64],
  seam: Int,
  request: Request,
) {
  require is_ring(before), keeps_spans(before, after), pins.size == before.size
  require keeps_pinned(before, after, pins), are_all_settled(after, pins)
  require is_open(before, seam), request.can_open
  require request.size
    <= seam_end(before, seam) - seam_start(before, seam) - distance_moved(before, after, seam)
  claim request.fits(after)
  decreases before[0].base - seam_start(before, seam)

  next = Int(before[seam].above)
  next_seam(before, seam)
  next_seam(before, next)
  seam_moves(before, after, seam)
  if next == 0 or pins[next] != 0 {
    // Nothing above this seam has moved, so the room ends up here.
    prove request.fits_seam(after, seam)
  } else {
    room_is_passed_up(before, after, pins, next, request)
  }
}

// While a zone is spare, a request that fitted before packing still does.
pub proof fn still_fits(before: [Zone], after: [Zone], pins: [u64], request: Request) {
  require is_ring(before), keeps_spans(before, after), pins.size == before.size
  require keeps_pinned(before, after, pins), only_moves_down(before, after)
  require are_all_settled(after, pins), request.can_open, request.fits(before)
  claim request.fits(after)

  prove every seam in 0..before.size {
    if request.fits_seam(before, seam) { request.fits(after) }
  } by {
    room_is_passed_up(before, after, pins, seam, request)
  }

  prove every number in 0..before.size, granule in 0..64 {
    if before[number].has_hole(granule, request.size) {
      request.fits_seam(before, number)
        or request.fits_seam(before, before[number].below)
        or request.fits_hole(after)
    }
  } by {
    windows.hole_is_inside(before, number, granule, request)
    if seams.is_enclosed(before[number], before[number].place(granule), request.size) {
      hole_was_there(after[number], before[number], granule, request.size)
    }
  }
}
