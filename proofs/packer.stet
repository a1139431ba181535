// Why packing leaves no more than margins, counts what it moves, and loses no room.

part of packer

// Whether the span above a seam is as low as it has to go, if there is one.
pub spec fn is_settled(zones: [Zone], pins: [u64], seam: Int) -> Bool {
  is_dead_end(zones, pins, seam) or seam_size(zones, seam) <= margins.in_seam(zones, seam)
}

pub spec fn are_all_settled(zones: [Zone], pins: [u64]) -> Bool {
  every seam in 0..zones.size { is_settled(zones, pins, seam) }
}

// How far the span above a seam slides down, if the one below it slid this far.
spec fn next_slide(zones: [Zone], pins: [u64], seam: Int, slide: Int) -> Int {
  room = seam_size(zones, seam)
  margin = margins.in_seam(zones, seam)
  if is_dead_end(zones, pins, seam) {
    0
  } else if room <= margin {
    slide
  } else {
    slide + room - min(margin, slide + margins.room_ahead(zones, pins, seam))
  }
}

// The span below a seam hasn't gone up, and the one above it has slid as far as the rule says.
spec fn has_slid(before: [Zone], after: [Zone], pins: [u64], seam: Int) -> Bool {
  slide = -distance_moved(before, after, seam)
  is_open(before, seam)
    and slide >= 0
    and -distance_moved(before, after, before[seam].above) == next_slide(before, pins, seam, slide)
}

pub spec fn have_all_slid(before: [Zone], after: [Zone], pins: [u64]) -> Bool {
  every seam in 0..before.size {
    if is_open(before, seam) { has_slid(before, after, pins, seam) }
  }
}

// The spans below this seam are in their places, and those above it haven't moved.
spec fn has_settled_up_to(before: [Zone], after: [Zone], pins: [u64], seam: Int) -> Bool {
  is_open(before, seam)
    and keeps_pinned(before, after, pins)
    and distance_moved(before, after, seam) <= 0
    and every other in 0..before.size {
      if is_open(before, other) and other != seam {
        if seam_start(before, other) < seam_start(before, seam) {
          has_slid(before, after, pins, other)
        } else {
          distance_moved(before, after, other) == 0
        }
      }
    }
}

spec fn Slide.knows_room_ahead(self, zones: [Zone], pins: [u64], seam: Int) -> Bool {
  if @room_ahead is some(room) { room == margins.room_ahead(zones, pins, seam) }
}

// What the walk measures at a seam is as it was, apart from the room that's been passed up.
proof fn sees_next(before: [Zone], so_far: [Zone], pins: [u64], seam: Int) {
  require is_ring(before), is_ring(so_far), keeps_spans(before, so_far)
  require has_settled_up_to(before, so_far, pins, seam), before[seam].above != 0

  spec next = Int(before[seam].above)
  claim so_far[seam].above == next and span_of(so_far, next) == span_of(before, next)
  claim seam_size(so_far, seam) == seam_size(before, seam) - distance_moved(before, so_far, seam)
  claim margins.in_seam(so_far, seam) == margins.in_seam(before, seam)
  claim margins.room_ahead(so_far, pins, next) == margins.room_ahead(before, pins, next)

  next_seam(before, seam)
  seam_moves(before, so_far, seam)
  seam_moves(before, so_far, next)
  margins.stay(before, so_far, seam)
  room_ahead_stays(before, so_far, pins, next)
}

proof fn room_ahead_stays(before: [Zone], after: [Zone], pins: [u64], seam: Int) {
  require is_ring(before), is_ring(after), keeps_spans(before, after), is_open(before, seam)
  require every other in 0..before.size {
    if seam_start(before, seam) <= seam_start(before, other) {
      distance_moved(before, after, other) == 0
    }
  }

  claim margins.room_ahead(after, pins, seam) == margins.room_ahead(before, pins, seam)
  decreases before[0].base - seam_start(before, seam)

  next = Int(before[seam].above)
  next_seam(before, seam)
  seam_moves(before, after, seam)
  margins.looks_ahead(before, pins, seam)
  if next != 0 { room_ahead_stays(before, after, pins, next) }
}

// One step of the walk, whether or not the next span has moved.
proof fn settles_next(before: [Zone], so_far: [Zone], after: [Zone], pins: [u64], seam: Int) {
  require is_ring(before), keeps_spans(before, so_far), keeps_spans(before, after)
  require pins.size == before.size, has_settled_up_to(before, so_far, pins, seam)

  spec next = Int(before[seam].above)
  spec slide = next_slide(before, pins, seam, -distance_moved(before, so_far, seam))

  require next != 0, ring.moves_one(so_far, after, next, -slide)

  claim has_settled_up_to(before, after, pins, next)
    and distance_moved(before, after, next) == -slide
  claim bytes_moved(before, after)
    == bytes_moved(before, so_far) + if slide != 0 { span_of(before, next) } else { 0 }

  next_seam(before, seam)
  next_seam(before, next)
  distances_add_up(before, so_far, after)
  prove every other in 0..before.size {
    if is_open(before, other) and seam_start(before, other) < seam_start(before, next) {
      has_slid(before, after, pins, other)
    }
  }

  sum_differs_at(
    range_list(0, before.size),
    next,
    number => span_moved(before, after, number),
    number => span_moved(before, so_far, number),
  )
}

proof fn may_slide_down(zones: [Zone], seam: Int, distance: Int) {
  require is_ring(zones), is_open(zones, seam), zones[seam].above != 0
  require 0 <= distance <= seam_size(zones, seam)

  spec next = Int(zones[seam].above)
  claim ring.is_between_spans(zones, next, zones[next].bottom_of_blocks() - distance)

  ring.seam_is_free(zones, zones[seam].above)
}

// A seam is left with at most its margins, and with all of them if there's as much room ahead.
pub proof fn leaves_margins(before: [Zone], after: [Zone], pins: [u64], seam: Int) {
  require is_ring(before), keeps_spans(before, after), have_all_slid(before, after, pins)
  require is_open(before, seam)

  spec room = seam_size(before, seam)
  spec margin = margins.in_seam(before, seam)
  claim is_settled(after, pins, seam)
  claim if not is_dead_end(before, pins, seam)
      and (room <= margin or margin <= margins.room_ahead(before, pins, seam)) {
    seam_size(after, seam) == min(room, margin)
  }

  seam_moves(before, after, seam)
  margins.stay(before, after, seam)
}

// Room that's passed up goes from span to span, until one is pinned or the heap ends.
proof fn room_is_passed_up(
  before: [Zone],
  after: [Zone],
  pins: [u64],
  seam: Int,
  request: Request,
) {
  require is_ring(before), keeps_spans(before, after), have_all_slid(before, after, pins)
  require is_open(before, seam), request.can_open
  require request.size
    <= margins.room_ahead(before, pins, seam) - distance_moved(before, after, seam)
  claim request.fits(after)
  decreases before[0].base - seam_start(before, seam)

  next = Int(before[seam].above)
  next_seam(before, seam)
  seam_moves(before, after, seam)
  margins.looks_ahead(before, pins, seam)
  prove has_slid(before, after, pins, seam)
  if is_dead_end(before, pins, seam) {
    // Nothing above this seam has moved, so the room ends up here.
    prove request.fits_seam(after, seam)
  } else {
    room_is_passed_up(before, after, pins, next, request)
  }
}

// A seam is either left as long as it was, or makes the one ahead at least that long.
proof fn seam_is_made_up_for(
  before: [Zone],
  after: [Zone],
  pins: [u64],
  seam: Int,
  request: Request,
) {
  require is_ring(before), keeps_spans(before, after), have_all_slid(before, after, pins)
  require request.can_open, request.fits_seam(before, seam)
  claim request.fits(after)

  seam_moves(before, after, seam)
  margins.looks_ahead(before, pins, seam)
  prove has_slid(before, after, pins, seam)
  if not is_settled(before, pins, seam) {
    room_is_passed_up(before, after, pins, before[seam].above, request)
  }
}

// While a zone is spare, a request that fitted before packing still does.
pub proof fn still_fits(before: [Zone], after: [Zone], pins: [u64], request: Request) {
  require is_ring(before), keeps_spans(before, after), have_all_slid(before, after, pins)
  require request.can_open, request.fits(before)
  claim request.fits(after)

  prove every seam in 0..before.size {
    if request.fits_seam(before, seam) { request.fits(after) }
  } by {
    seam_is_made_up_for(before, after, pins, seam, request)
  }

  prove every number in 0..before.size, granule in 0..64 {
    if before[number].has_hole(granule, request.size) {
      request.fits_seam(before, number)
        or request.fits_seam(before, before[number].below)
        or request.fits_hole(after)
    }
  } by {
    requests.hole_is_inside(before, number, granule, request)
    if seams.is_enclosed(before[number], before[number].place(granule), request.size) {
      seams.hole_was_there(after[number], before[number], granule, request.size)
    }
  }
}

// With no pins, the room ahead of any seam is the free stretch at the heap's end.
pub proof fn end_is_ahead(zones: [Zone], pins: [u64], seam: Int, bytes: Int) {
  require is_ring(zones), is_open(zones, seam), pins.size == zones.size
  require every number in 1..zones.size { pins[number] == 0 }
  require bytes <= zones[0].base, ring.is_free(zones, zones[0].base - bytes, zones[0].base)
  claim bytes <= margins.room_ahead(zones, pins, seam)
  decreases zones[0].base - seam_start(zones, seam)

  next = Int(zones[seam].above)
  next_seam(zones, seam)
  margins.looks_ahead(zones, pins, seam)
  if next != 0 {
    end_is_ahead(zones, pins, next, bytes)
  } else if seam != 0 {
    blocks_are_inside(zones[seam])
    ring.stands_apart(zones, seam, zones[seam].last_block())
  }
}
