// Hands out references and offsets. It never sees the heap's bytes, so nothing that's written in a
// block can damage it.
//
// A free byte is either in a hole, which is a run of free granules in a zone, or in a gap, which
// lies between two zones.

import ./bins { Bins }
import ./policy
import ./reference { Granule, Ref, ZoneNumber, zone_of }
import ./ring { Ring, ZoneCount }
import ./runs
import ./seams { Move, Plan }
import ./zone { BlockSize, Offset, Shift, Zone, granules_for }

// What ran out. If several did, it's the first of them.
pub type Refusal = bytes | contiguous_room | references

Refusal is Shown {
  fn text(self) -> Text {
    match self {
      :bytes => "the heap has too few free bytes"
      :contiguous_room => "the heap has enough free bytes, but not in one piece"
      :references => "the heap has room, but no free reference leads to it"
    }
  }
}

data Offer { ref: Ref, cost: Int }

// Where a block will go. Finding one changes nothing, so nor does a refusal.
type Place = hole(Ref) | seam(Plan)

pub type Allocator {
  pub readonly ring: Ring,

  // Zones by shift and `run_limit`. A zone whose limit is too high is stale, and is filed again
  // once a search that passed it succeeds.
  holes: Bins,

  // Zones by the size of the gap above them, with a bin for each power of two.
  gaps: Bins,

  // This takes a division, so it's only worked out when the best holes run out or a zone retires.
  price: Shift,
}

pub fn Allocator.new(capacity: Offset, zone_count: ZoneCount) -> Allocator {
  var allocator = Allocator {
    ring: Ring.new(capacity, zone_count),
    holes: Bins.new(zone_count + 1, u64(capacity).bit_width() + 1),
    gaps: Bins.new(zone_count + 1, 1),
    price: 0,
  }

  allocator.file_gap(0)
  allocator.update_price()
  allocator
}

pub fn Allocator.allocate(edit self, wanted: Size) -> Ref fails Refusal {
  size = max(wanted, 1)
  if size > @ring.free_bytes { fail :bytes }

  var stale_rows = u64(0)
  if @find_hole(policy.shared_shift(size, @price), size, edit stale_rows) is some(hole) {
    if stale_rows != 0 { @refile(stale_rows, size) }
    @add_block(hole, size)
    return hole
  }

  place = @find_place(size, edit stale_rows)
  @refile(stale_rows, size)
  ref = match place {
    :hole(hole) => {
      @add_block(hole, size)
      hole
    }
    :seam(plan) => @carry_out(plan, size)
  }

  @update_price()  // The block may have taken much of the heap.
  ref
}

inline fn Allocator.add_block(edit self, ref: Ref, size: BlockSize) {
  @ring.add_block(ref, size)
  if @ring.zones[zone_of(ref)].run_limit == 0 { @holes.remove(zone_of(ref)) }
}

pub fn Allocator.free(edit self, ref: Ref) {
  require @ring.has(ref)

  number = zone_of(ref)
  Zone { below, end, run_limit, .. } = @ring.zones[number]
  @ring.remove_block(ref)

  home = @ring.zones[number]
  if home.is_empty() {
    @holes.remove(number)
    @gaps.remove(number)
    @file_gap(below)
    @update_price()
  } else if home.end != end {
    @file_gap(number)
    @file_holes(number)
  } else if home.run_limit != run_limit {
    @file_holes(number)
  }
}

// Prefers the zones with the shortest runs, so that the emptier ones can drain. If it passes a
// stale zone, it adds this shift to the set `stale_rows`.
inline fn Allocator.find_hole(self, shift: Shift, size: BlockSize, edit stale_rows: u64) -> Ref? {
  length = granules_for(size, shift)
  var number = try @holes.first_from(shift, length - 1)
  loop {
    starts = runs.starts(@ring.zones[number].free, length)
    if starts != 0 { return reference.join(number, starts.trailing_zeros()) }
    stale_rows |= u64(1) << shift
    number = try @holes.after(number)
  }
}

// Lowers the limits of the stale zones that a search for this size would pass.
fn Allocator.refile(edit self, stale_rows: u64, size: BlockSize) {
  var rows = stale_rows
  while rows != 0 {
    shift = rows.trailing_zeros()
    length = granules_for(size, shift)
    while @holes.first_from(shift, length - 1) is some(number) {
      if runs.starts(@ring.zones[number].free, length) != 0 { break }
      @ring.lower_run_limit(number)
      @file_holes(number)
    }

    rows &= rows - 1
  }
}

// Finds a place for a block that has no hole of its best granule size. It tries the quick ways
// first, and settles for a dearer hole as it goes.
fn Allocator.find_place(self, size: BlockSize, edit stale_rows: u64) -> Place fails Refusal {
  price = policy.price(@ring.free_bytes, @ring.free_references)
  layout = policy.layout(size, price)
  fair_cost = layout.cost(size, price)
  hole = @cheapest_hole(size, price, edit stale_rows)
  if hole is some(offer) and offer.cost <= fair_cost { return :hole(offer.ref) }

  if @ring.spare_zones > 0 and @find_gap(layout.bytes) is some(below) {
    from = Int(@ring.zones[below].end)
    move = Move.open(layout.shift)
    return :seam(Plan { below, move, from, to: from + layout.bytes, cost: fair_cost })
  }

  if hole is some(offer) and offer.cost <= 2 * fair_cost { return :hole(offer.ref) }

  match seams.cheapest_plan(@ring.zones, size, price, @ring.spare_zones > 0) {
    :found(plan) => {
      if hole is some(offer) and offer.cost <= plan.cost { :hole(offer.ref) } else { :seam(plan) }
    }
    :unreachable => :hole(hole?.ref else fail :references)
    :too_short => :hole(hole?.ref else fail :contiguous_room)
  }
}

fn Allocator.cheapest_hole(self, size: BlockSize, price: Shift, edit stale_rows: u64) -> Offer? {
  var best: Offer? = none
  for shift in policy.finest_shift(size)..@holes.rows() {
    if @holes.is_row_empty(shift) { continue }
    cost = policy.cost(size, shift, price)
    if best is some(offer) and offer.cost <= cost { continue }
    if @find_hole(shift, size, edit stale_rows) is some(ref) { best = Offer { ref, cost } }
  }

  best
}

fn Allocator.carry_out(edit self, plan: Plan, size: BlockSize) -> Ref {
  below = plan.below
  above = @ring.zones[below].above
  match plan.move {
    :open(shift) => {
      @trim_top(below, plan.from)
      @trim_bottom(above, plan.to)
      ref = @ring.open(below, plan.from, plan.to, shift, size)
      @file(zone_of(ref))
      ref
    }
    :grow_up(granule) => {
      @trim_bottom(above, plan.to)
      ref = reference.join(below, granule)
      @ring.grow_up(ref, size, plan.to)
      @file(below)
      ref
    }
    :grow_down(granule) => {
      @trim_top(below, plan.from)
      @hold(above, @ring.zones[above].granule_at(plan.from), @ring.zones[above].end)
      ref = reference.join(above, granule)
      @add_block(ref, size)
      ref
    }
  }
}

// Takes away a zone's free granules that reach past the limit.
fn Allocator.trim_top(edit self, number: ZoneNumber, limit: Offset) {
  trimmed = @ring.zones[number]
  if trimmed.end > limit {
    @hold(number, trimmed.first, trimmed.address(trimmed.granule_at(limit)))
  }
}

fn Allocator.trim_bottom(edit self, number: ZoneNumber, limit: Offset) {
  trimmed = @ring.zones[number]
  if trimmed.start() < limit { @hold(number, trimmed.granule_from(limit), trimmed.end) }
}

// Returns a zone that has a gap of at least this size above it, and prefers a small gap.
fn Allocator.find_gap(self, size: Size) -> ZoneNumber? {
  require size > 0

  var number = try @gaps.first_from(0, u64(size).bit_width() - 1)
  while @ring.gap_above(number) < size { number = try @gaps.after(number) }
  number
}

fn Allocator.hold(edit self, number: ZoneNumber, first: Granule, end: Offset) {
  @ring.hold(number, first, end)
  @file(number)
}

// Files a zone whose edges have moved, and the gaps on both sides of it.
fn Allocator.file(edit self, number: ZoneNumber) {
  @file_holes(number)
  @file_gap(number)
  @file_gap(@ring.zones[number].below)
}

inline fn Allocator.file_holes(edit self, number: ZoneNumber) {
  Zone { shift, run_limit, .. } = @ring.zones[number]
  if run_limit == 0 { @holes.remove(number) } else { @holes.put(number, shift, run_limit - 1) }
}

fn Allocator.file_gap(edit self, number: ZoneNumber) {
  gap = @ring.gap_above(number)
  if gap == 0 { @gaps.remove(number) } else { @gaps.put(number, 0, u64(gap).bit_width() - 1) }
}

fn Allocator.update_price(edit self) {
  @price = policy.price(@ring.free_bytes, @ring.free_references)
}
