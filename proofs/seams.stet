// Why the search's plans can be carried out, and why it misses no room.

part of seams

// No zone whose shift is in `from..to` has a hole for the block.
pub spec fn has_no_hole_in_rows(zones: [Zone], from: Int, to: Int, size: BlockSize) -> Bool {
  every zone in zones, granule in 0..64 {
    if from <= zone.shift < to { not zone.has_hole(granule, size) }
  }
}

// Whether these bytes are somewhere between a zone's first block and its last.
pub spec fn is_enclosed(zone: Zone, from: Int, size: Int) -> Bool {
  zone.starts != 0 and zone.bottom_of_blocks() <= from and from + size <= zone.top_of_blocks()
}

// Every free stretch that's long enough is inside a zone whose shift is over `coarsest`.
pub spec fn has_only_coarse_room(zones: [Zone], size: Int, coarsest: Int) -> Bool {
  zones.size > 0 and every from in 0..=zones[0].base - size {
    if is_free(zones, from, from + size) {
      any zone in zones { is_enclosed(zone, from, size) and zone.shift > coarsest }
    }
  }
}

pub spec fn shift_at(zones: [Zone], number: Int) -> Int {
  if 0 <= number < zones.size { zones[number].shift } else { 0 }
}

// The shift of the zone that a plan puts its block in.
pub spec fn Plan.shift(self, zones: [Zone]) -> Int {
  match @action {
    :open(shift) => shift
    :grow_up(_) => shift_at(zones, @below)
    :grow_down(_) => if @below < zones.size { shift_at(zones, zones[@below].above) } else { 0 }
  }
}

// Whether a block could start at this granule, with only free bytes between it and its neighbor.
pub spec fn fits_beside(
  zones: [Zone],
  number: Int,
  neighbor: Int,
  granule: Int,
  size: Int,
) -> Bool {
  require 0 <= number < zones.size

  zone = zones[number]
  from = zone.place(granule)
  has_bit(zone.starts, neighbor)
    and 0 <= granule < 64
    and 0 <= from
    and from + size <= min(zone.place(64), Int(zones[0].base))
    and if granule < neighbor {
      from + size <= zone.place(neighbor) and is_free(zones, from, zone.place(neighbor))
    } else {
      is_whole(zone.size_of(neighbor), zone.shift)
        and zone.end_of(neighbor) <= from
        and is_free(zones, zone.end_of(neighbor), from + size)
    }
}

// Whether a plan keeps clear of its neighbors' blocks, and makes room for one of this size.
pub spec fn Plan.fits(self, below: Zone, above: Zone, size: BlockSize) -> Bool {
  match @action {
    :open(_) => @opens_within(below.top_of_blocks(), above.bottom_of_blocks(), size)
    :grow_up(granule) => below.can_grow_up(granule, size, @to) and @to <= above.bottom_of_blocks()
    :grow_down(granule) => {
      above.starts != 0
        and granule + granules_for(size, above.shift) == above.first_block()
        and max(below.top_of_blocks(), Int(above.base)) <= @from <= above.place(granule)
        and is_whole(@from - above.base, above.shift)
    }
  }
}

pub spec fn Plan.opens_within(self, low: Int, high: Int, size: BlockSize) -> Bool {
  @action is :open(shift)
    and shift <= u64(size).bit_width()
    and low <= @from
    and @to <= high
    and is_fit(@from, shift, 0, size, @to)
}

pub spec fn Plan.is_sound(self, zones: [Zone], size: BlockSize, can_open: Bool) -> Bool {
  is_open(zones, @below)
    and zones[@below].above < zones.size
    and @fits(zones[@below], zones[zones[@below].above], size)
    and (can_open or @action is not :open(_))
}

pub spec fn can_grow_up(below: Zone, above: Zone, size: Int) -> Bool {
  below.starts != 0
    and is_whole(below.size_of(below.last_block()), below.shift)
    and below.top_of_blocks() + size <= min(above.bottom_of_blocks(), below.place(64))
}

pub spec fn can_grow_down(below: Zone, above: Zone, size: Int) -> Bool {
  above.starts != 0 and any granule in 0..64 {
    below.top_of_blocks() <= above.place(granule)
      and above.place(granule) + size <= above.bottom_of_blocks()
  }
}

spec fn Seam.lies_between(self, below: Zone, above: Zone) -> Bool {
  @low == below.top_of_blocks()
    and @high == above.bottom_of_blocks()
    and @low <= below.end <= above.start() <= @high
}

pub spec fn can_grow_into(zones: [Zone], number: Int, request: Request) -> Bool {
  is_open(zones, number) and zones[number].above < zones.size and {
    below = zones[number]
    above = zones[below.above]
    (below.shift <= request.coarsest and can_grow_up(below, above, request.size))
      or (above.shift <= request.coarsest and can_grow_down(below, above, request.size))
  }
}

// What a search of the first zones' seams has to report.
pub spec fn is_outcome(zones: [Zone], searched: Int, request: Request, outcome: Outcome) -> Bool {
  match outcome {
    :found(plan) =>
      plan.is_sound(zones, request.size, request.can_open) and plan.shift(zones) <= request.coarsest
    :unreachable => {
      not request.can_open
        and has_room(zones, request.size)
        and every number in 0..searched { not can_grow_into(zones, number, request) }
    }
    :too_short => every number in 0..searched {
      seam_size(zones, number) < request.size and not can_grow_into(zones, number, request)
    }
  }
}

// A free stretch is in a seam or inside a zone. This walks up the ring to find it.
proof fn stretch_is_found(zones: [Zone], number: Int, from: Int, size: BlockSize) {
  require is_ring(zones), is_open(zones, number)
  require zones[number].top_of_blocks() <= from,
    from + size <= zones[0].base,
    is_free(zones, from, from + size)
  claim (any below in 0..zones.size { seam_size(zones, below) >= size }) or any zone in zones {
    is_enclosed(zone, from, size) and any granule in 0..64 { zone.has_hole(granule, size) }
  }

  decreases from - zones[number].top_of_blocks()

  next = Int(zones[number].above)
  above = zones[next]
  if from + size > above.bottom_of_blocks() {
    blocks_are_inside(above)
    blocks_are_in_order(above)
    if above.top_of_blocks() <= from {
      stretch_is_found(zones, next, from, size)
    } else {
      stretch_is_hole(above, from, size)
    }
  }
}

pub proof fn no_seam(zones: [Zone], request: Request) {
  require is_ring(zones),
    has_no_hole_in_rows(zones, 0, request.coarsest + 1, request.size),
    is_outcome(zones, zones.size, request, :too_short)
  claim has_only_coarse_room(zones, request.size, request.coarsest)

  prove every from in 0..=zones[0].base - request.size {
    if is_free(zones, from, from + request.size) {
      any zone in zones {
        is_enclosed(zone, from, request.size) and zone.shift > request.coarsest
      }
    }
  } by {
    stretch_is_found(zones, 0, from, request.size)
  }
}

pub proof fn no_room(zones: [Zone], request: Request) {
  require is_ring(zones),
    has_no_hole_in_rows(zones, 0, 33, request.size),
    is_outcome(zones, zones.size, request, :too_short)
  claim not has_room(zones, request.size)

  prove every from in 0..=zones[0].base - request.size {
    not is_free(zones, from, from + request.size)
  } by {
    stretch_is_found(zones, 0, from, request.size)
  }
}

pub proof fn hole_is_room(zones: [Zone], number: Int, granule: Int, size: BlockSize) {
  require is_ring(zones), 0 <= number < zones.size, zones[number].has_hole(granule, size)
  claim has_room(zones, size)

  home = zones[number]
  from = home.place(granule)
  hole_is_clear(home, granule, size)
  prove is_free(zones, from, from + size) by {
    prove every other in 0..zones.size, at in 0..64 {
      zone = zones[other]
      if has_bit(zone.starts, at) { zone.end_of(at) <= from or from + size <= zone.place(at) }
    } by {
      blocks_are_in_order(zones[other])
    }
  }
}

// A hole that's inside a span was there before the span moved.
pub proof fn hole_was_there(before: Zone, after: Zone, granule: Int, size: BlockSize) {
  require after.has_same_span(before), after.has_hole(granule, size), 0 <= granule < 64
  require is_enclosed(after, after.place(granule), size)
  claim before.shift == after.shift and any at in 0..64 { before.has_hole(at, size) }

  zone.same_span(before, after)
  hole_is_clear(after, granule, size)
  stretch_is_hole(before, before.place(granule), size)
}

// If no hole has room, then a place beside a block is in the seam above or below its zone.
proof fn beside_is_in_seam(
  zones: [Zone],
  number: Int,
  neighbor: Int,
  granule: Int,
  request: Request,
) {
  require is_ring(zones), has_no_hole_in_rows(zones, 0, request.coarsest + 1, request.size)
  require 0 <= number < zones.size, zones[number].shift <= request.coarsest
  require fits_beside(zones, number, neighbor, granule, request.size)
  claim can_grow_into(zones, number, request) or can_grow_into(zones, zones[number].below, request)

  zone = zones[number]
  from = zone.place(granule)
  blocks_are_in_order(zone)
  blocks_are_inside(zone)
  if granule < neighbor {
    if neighbor == zone.first_block() {
      below = zones[zone.below]
      if below.starts != 0 {
        blocks_are_inside(below)
        blocks_are_in_order(below)
      }
    } else {
      stretch_is_hole(zone, from, request.size)
    }
  } else if neighbor == zone.last_block() {
    above = zones[zone.above]
    if above.starts != 0 { blocks_are_in_order(above) }
  } else {
    stretch_is_hole(zone, from, request.size)
  }
}

// No zone whose shift is at most `coarsest` has a reference that leads to room for the block.
pub spec fn fits_beside_nothing(zones: [Zone], size: Int, coarsest: Int) -> Bool {
  every number in 0..zones.size, neighbor in 0..64, granule in 0..64 {
    if zones[number].shift <= coarsest { not fits_beside(zones, number, neighbor, granule, size) }
  }
}

pub proof fn no_reference(zones: [Zone], request: Request, outcome: Outcome) {
  require is_ring(zones),
    has_no_hole_in_rows(zones, 0, request.coarsest + 1, request.size),
    outcome is not :found(_),
    is_outcome(zones, zones.size, request, outcome)
  claim fits_beside_nothing(zones, request.size, request.coarsest)

  prove every number in 0..zones.size, neighbor in 0..64, granule in 0..64 {
    if zones[number].shift <= request.coarsest {
      not fits_beside(zones, number, neighbor, granule, request.size)
    }
  } by {
    if fits_beside(zones, number, neighbor, granule, request.size) {
      beside_is_in_seam(zones, number, neighbor, granule, request)
    }
  }
}
