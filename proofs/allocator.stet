// The terms of the allocator's claims, and why its bins lead to every hole.

part of allocator

// The bin that a zone belongs in, or -1 if it has no holes.
spec fn hole_bin(zone: Zone) -> Int {
  if zone.starts == 0 or zone.run_limit == 0 {
    -1
  } else {
    64 * Int(zone.shift) + zone.run_limit - 1
  }
}

spec fn is_hole(ring: Ring, ref: Ref, size: BlockSize) -> Bool {
  zone_of(ref) < ring.zones.size
    and ring.zones[zone_of(ref)].has_hole(reference.granule_of(ref), size)
}

spec fn Place.is_sound(self, ring: Ring, size: BlockSize) -> Bool {
  match self {
    :hole(ref) => is_hole(ring, ref, size)
    :seam(plan) => plan.is_sound(ring.zones, size, ring.spare_zones > 0)
  }
}

spec fn Place.shift(self, ring: Ring) -> Int {
  match self {
    :hole(ref) => shift_of(ring, ref)
    :seam(plan) => plan.shift(ring.zones)
  }
}

spec fn shift_of(ring: Ring, ref: Ref) -> Int { seams.shift_at(ring.zones, zone_of(ref)) }

// The largest shift that isn't too coarse for a block.
pub spec fn coarsest_for(ring: Ring, size: Int) -> Int {
  if 1 <= size <= zone.max_capacity { policy.coarsest_shift(size, small_share(ring)) } else { 32 }
}

pub spec fn request_for(ring: Ring, size: BlockSize) -> Request {
  Request { size, coarsest: coarsest_for(ring, size), can_open: ring.spare_zones > 0 }
}

pub spec fn would_grant(ring: Ring, size: Int) -> Bool {
  1 <= size <= zone.max_capacity and request_for(ring, size).fits(ring.zones)
}

proof fn place_is_a_fit(ring: Ring, place: Place, size: BlockSize) {
  require place.is_sound(ring, size)
  require place.shift(ring) <= coarsest_for(ring, size)
    or (place is :hole(_) and ring.spare_zones > 0)
  claim would_grant(ring, size)

  match place {
    :hole(_) => prove request_for(ring, size).fits_hole(ring.zones)
    :seam(plan) => requests.plan_fits(ring.zones, plan, request_for(ring, size))
  }
}

// Neither a hole that the request may use nor a seam has a place for it.
spec fn found_nothing(ring: Ring, request: Request, outcome: Outcome) -> Bool {
  request == request_for(ring, request.size)
    and request.size <= ring.capacity()
    and has_no_hole_in_rows(ring.zones, 0, request.coarsest + 1, request.size)
    and seams.is_outcome(ring.zones, ring.zones.size, request, outcome)
    and outcome is not :found(_)
}

// There's room for the block, but no zone is spare, and no open one that it may use can reach that
// room.
pub spec fn lacks_references(ring: Ring, size: Int) -> Bool {
  has_room(ring.zones, size)
    and ring.spare_zones == 0
    and fits_beside_nothing(ring.zones, size, coarsest_for(ring, size))
}

// Whether a block may go in a zone that's too coarse for it.
pub spec fn is_last_resort(ring: Ring, size: Int) -> Bool {
  ring.spare_zones > 0 and seams.has_only_coarse_room(ring.zones, size, coarsest_for(ring, size))
}

// A new block's zone isn't too coarse for the request, unless it was the last resort.
pub spec fn limits_rounding(before: Ring, after: Ring, ref: Ref, size: Int) -> Bool {
  shift_of(after, ref) <= coarsest_for(before, size)
    or (is_last_resort(before, size) and fills_a_granule(after, ref))
}

spec fn fills_a_granule(ring: Ring, ref: Ref) -> Bool {
  ring.zones.get(zone_of(ref)) is some(home)
    and home.size_of(reference.granule_of(ref)) >= 1 << home.shift
}

// No zone is too coarse for a request of the size that one of its blocks has.
pub spec fn zones_suit_blocks(ring: Ring) -> Bool {
  every home in ring.zones, granule in 0..64 {
    if has_bit(home.starts, granule) { home.shift <= coarsest_for(ring, home.size_of(granule)) }
  }
}

pub proof fn new_block_suits(before: Ring, after: Ring, ref: Ref, size: Int) {
  require zones_suit_blocks(before), size >= 1
  require after.adds_block(before, ref, size), limits_rounding(before, after, ref, size)
  claim zones_suit_blocks(after)

  prove small_share(after) == small_share(before)
  prove every number in 0..after.zones.size, granule in 0..64 {
    (number == zone_of(ref) and granule == reference.granule_of(ref))
      or after.zones[number].has_same_block(before.zones[number], granule)
  }

  home = after.zones[zone_of(ref)]
  prove home.shift <= coarsest_for(after, home.size_of(reference.granule_of(ref)))
}

pub proof fn other_blocks_suit(before: Ring, after: Ring, ref: Ref) {
  require zones_suit_blocks(before), after.removes_block(before, ref)
  claim zones_suit_blocks(after)

  prove every number in 0..after.zones.size, granule in 0..64 {
    if has_bit(after.zones[number].starts, granule) {
      after.zones[number].has_same_block(before.zones[number], granule)
    }
  }
}

pub proof fn moved_blocks_suit(before: Ring, after: Ring) {
  require zones_suit_blocks(before), ring.keeps_spans(before.zones, after.zones)
  claim zones_suit_blocks(after)
}

// Whether a zone of this row could have a block of this size.
spec fn is_row_for(holes: Bins, row: Int, size: BlockSize) -> Bool {
  0 <= row < holes.rows() and row <= 32 and granules_for(size, row) <= 64
}

spec fn are_rows_for(holes: Bins, rows: u64, size: BlockSize) -> Bool {
  every row in 0..64 {
    if has_bit(rows, row) { is_row_for(holes, row, size) }
  }
}

spec fn keeps_links(before: Ring, after: Ring) -> Bool {
  after.zones.size == before.zones.size
    and after.spare_zones == before.spare_zones
    and every number, zone in after.zones {
      zone.below == before.zones[number].below and zone.above == before.zones[number].above
    }
}

spec fn keeps_seams(before: Ring, after: Ring) -> Bool {
  keeps_links(before, after) and keeps_blocks(before.zones, after.zones)
}

spec fn changes_only_limits(before: Ring, after: Ring) -> Bool {
  keeps_links(before, after)
    and every number, zone in after.zones { zone.has_same_granules(before.zones[number]) }
}

// A zone that has a hole for a block is where a search for that block looks.
proof fn holes_are_filed(allocator: Allocator, shift: Shift, size: BlockSize) {
  claim every number, zone in allocator.ring.zones, granule in 0..64 {
    if zone.shift == shift and zone.has_hole(granule, size) {
      allocator.holes.is_from(number, shift, granules_for(size, shift) - 1)
    }
  }
}

proof fn kept_then_added(first: Ring, second: Ring, third: Ring, ref: Ref, size: Int) {
  require keeps_blocks(first.zones, second.zones), third.adds_block(second, ref, size)
  claim third.adds_block(first, ref, size)
}

// A plan only depends on where the blocks are, and not on the zones' edges.
proof fn plan_stays_sound(before: Ring, after: Ring, plan: Plan, size: BlockSize) {
  require keeps_seams(before, after), plan.is_sound(before.zones, size, before.spare_zones > 0)
  claim plan.is_sound(after.zones, size, after.spare_zones > 0)

  above = before.zones[plan.below].above
  zone.same_blocks(before.zones[plan.below], after.zones[plan.below])
  zone.same_blocks(before.zones[above], after.zones[above])
}

// A zone can only take its outer granules along on the way down.
pub spec fn can_move_span(zones: [Zone], number: Int, to: Int, outer: OuterGranules) -> Bool {
  ring.is_between_spans(zones, number, to)
    and (outer is :given_up or to <= zones[number].bottom_of_blocks())
}

// Trimming leaves a zone's span, and its neighbors', where they were.
proof fn same_seams(before: Ring, after: Ring, number: Int) {
  require keeps_seams(before, after), is_open(before.zones, number)

  spec home = before.zones[number]
  claim after.zones[number].top_of_blocks() == home.top_of_blocks()
    and after.zones[number].bottom_of_blocks() == home.bottom_of_blocks()
  claim after.zones[home.below].top_of_blocks() == before.zones[home.below].top_of_blocks()
  claim after.zones[home.above].bottom_of_blocks() == before.zones[home.above].bottom_of_blocks()

  zone.same_blocks(home, after.zones[number])
  zone.same_blocks(before.zones[home.below], after.zones[home.below])
  zone.same_blocks(before.zones[home.above], after.zones[home.above])
}

proof fn kept_then_moved(first: Ring, second: Ring, third: Ring, number: Int) {
  require keeps_seams(first, second), ring.changes_one(second.zones, third.zones, number)
  require third.zones[number].has_same_span(second.zones[number])

  spec distance = third.zones[number].base - second.zones[number].base
  claim ring.moves_one(first.zones, third.zones, number, distance)

  prove every other in 0..first.zones.size {
    second.zones[other].has_same_span(first.zones[other])
      and ring.distance_moved(first.zones, second.zones, other) == 0
  } by {
    if first.zones[other].starts != 0 { zone.same_blocks(first.zones[other], second.zones[other]) }
  }
}
