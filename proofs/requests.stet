// The room that a request needs, and why that's just what an ordinary request is granted by.

part of requests

spec fn Request.may_follow(self, below: Zone) -> Bool {
  below.starts != 0
    and below.shift <= @coarsest
    and is_whole(below.size_of(below.last_block()), below.shift)
    and below.top_of_blocks() + @size <= below.place(64)
}

pub spec fn Request.need_between(self, below: Zone, above: Zone) -> Int {
  length = granules_for(@size, above.shift)
  if @can_open or @may_follow(below) {
    @size
  } else if above.starts != 0 and above.shift <= @coarsest and length <= above.first_block() {
    length << above.shift
  } else {
    out_of_reach
  }
}

// How long a seam has to be to take the block.
pub spec fn Request.need(self, zones: [Zone], seam: Int) -> Int {
  opaque

  if 0 <= seam < zones.size and zones[seam].above < zones.size {
    @need_between(zones[seam], zones[zones[seam].above])
  } else {
    out_of_reach
  }
}

pub spec fn Request.fits_seam(self, zones: [Zone], seam: Int) -> Bool {
  is_open(zones, seam) and @need(zones, seam) <= seam_size(zones, seam)
}

// With a zone spare, even a hole that's too coarse will do.
pub spec fn Request.fits_hole(self, zones: [Zone]) -> Bool {
  any zone in zones, granule in 0..64 {
    zone.has_hole(granule, @size) and (@can_open or zone.shift <= @coarsest)
  }
}

pub spec fn Request.fits(self, zones: [Zone]) -> Bool {
  @fits_hole(zones) or any seam in 0..zones.size { @fits_seam(zones, seam) }
}

// The nearest place before a zone's first block is a whole number of granules away.
proof fn room_to_grow_down(below: Zone, above: Zone, size: BlockSize) {
  require above.starts != 0

  spec length = granules_for(size, above.shift)
  claim seams.can_grow_down(below, above, size)
    == (length <= above.first_block()
      and length << above.shift <= above.bottom_of_blocks() - below.top_of_blocks())

  prove every granule in 0..64 {
    (above.place(granule) + size <= above.bottom_of_blocks())
      == (granule <= above.first_block() - length)
  }
}

// This is what the search in seams.stet looks for.
proof fn needs_agree(zones: [Zone], seam: Int, request: Request) {
  require is_ring(zones), is_open(zones, seam)
  claim request.fits_seam(zones, seam)
    == ((request.can_open and seam_size(zones, seam) >= request.size)
      or seams.can_grow_into(zones, seam, request))
  claim if request.fits_seam(zones, seam) { seam_size(zones, seam) >= request.size }

  below = zones[seam]
  above = zones[below.above]
  ring.seam_is_free(zones, seam)
  if above.starts != 0 { room_to_grow_down(below, above, request.size) }
}

pub proof fn plan_fits(zones: [Zone], plan: Plan, request: Request) {
  require is_ring(zones), plan.is_sound(zones, request.size, request.can_open)
  require plan.shift(zones) <= request.coarsest
  claim request.fits_seam(zones, plan.below)

  below = zones[plan.below]
  above = zones[below.above]
  match plan.action {
    :open(_) => {}
    :grow_up(granule) => zone.ends_at_a_granule(below, granule)
    :grow_down(_) => room_to_grow_down(below, above, request.size)
  }
}

pub proof fn no_seam_fits(zones: [Zone], request: Request, outcome: Outcome) {
  require is_ring(zones), outcome is not :found(_)
  require seams.is_outcome(zones, zones.size, request, outcome)
  claim every seam in 0..zones.size { not request.fits_seam(zones, seam) } by {
    if is_open(zones, seam) { needs_agree(zones, seam, request) }
  }
}

// What a seam needs doesn't depend on where its two zones are.
pub proof fn need_stays(before: [Zone], after: [Zone], seam: Int, request: Request) {
  require is_ring(before), keeps_spans(before, after), is_open(before, seam)
  claim request.need(after, seam) == request.need(before, seam)

  zone.same_span(before[seam], after[seam])
  prove request.may_follow(after[seam]) == request.may_follow(before[seam])
}

// A zone's free granules are inside its span, or else in a seam that the zone can reach.
pub proof fn hole_is_inside(zones: [Zone], number: Int, granule: Int, request: Request) {
  require is_ring(zones), 0 <= number < zones.size, 0 <= granule < 64

  spec home = zones[number]

  require home.has_hole(granule, request.size), request.can_open or home.shift <= request.coarsest

  claim seams.is_enclosed(home, home.place(granule), request.size)
    or request.fits_seam(zones, number)
    or request.fits_seam(zones, home.below)

  zone.hole_is_clear(home, granule, request.size)
  zone.blocks_are_in_order(home)
  blocks_are_inside(home)
  ring.seam_is_free(zones, number)
  ring.seam_is_free(zones, home.below)
  needs_agree(zones, number, request)
  needs_agree(zones, home.below, request)
  if home.place(granule) >= home.top_of_blocks() {
    zone.ends_at_a_granule(home, home.stop(home.last_block()))
  }
}

// A seam that a request fits is room for it, and no zone has blocks on both sides of it.
pub proof fn seam_is_open_room(zones: [Zone], seam: Int, request: Request) {
  require is_ring(zones), request.fits_seam(zones, seam)

  spec from = seam_start(zones, seam)
  claim 0 <= from
    and from + request.size <= zones[0].base
    and ring.is_free(zones, from, from + request.size)
  claim every number in 0..zones.size {
    not seams.is_enclosed(zones[number], from, request.size)
  } by {
    if zones[number].starts != 0 { blocks_are_inside(zones[number]) }
    if seam != 0 { blocks_are_inside(zones[seam]) }
    if zones[seam].above != 0 { blocks_are_inside(zones[zones[seam].above]) }
  }

  needs_agree(zones, seam, request)
  ring.seam_is_free(zones, seam)
}

// A request only fits if its bytes are free.
pub proof fn fit_is_counted(zones: [Zone], request: Request) {
  require is_ring(zones)
  claim if request.fits(zones) { request.size <= ring.count_free(zones, zones[0].base) }

  prove every seam in 0..zones.size {
    if request.fits_seam(zones, seam) { ring.has_room(zones, request.size) }
  } by {
    ring.seam_is_free(zones, seam)
  }

  prove every number in 0..zones.size, granule in 0..64 {
    if zones[number].has_hole(granule, request.size) { ring.has_room(zones, request.size) }
  } by {
    seams.hole_is_room(zones, number, granule, request.size)
  }

  prove every from in 0..=zones[0].base - request.size {
    if ring.is_free(zones, from, from + request.size) {
      request.size <= ring.count_free(zones, zones[0].base)
    }
  } by {
    ring.counts_stretch(zones, from, from + request.size, zones[0].base)
  }
}
