// Hands out references and offsets. It never sees the heap's bytes, so nothing that's written in a
// block can damage it.
//
// A free byte is either in a hole, which is a run of free granules in a zone, or in a gap, which
// lies between two zones.

part proofs/allocator

import ./bins { Bins }
import ./policy { Layout, Quote }
import ./reference { Granule, Ref, ZoneNumber, zone_of }
import ./requests { Request }
import ./ring { Ring, ZoneCount, has_room, is_open, keeps_blocks }
import ./runs { Length }
import ./seams { Outcome, Plan, fits_beside_nothing, has_no_hole_in_rows }
import ./windows { Window }
import ./zone { BlockSize, Offset, Shift, Zone, blocks_are_inside, granules_for, outer_blocks }

// What ran out. If several did, it's the first of them.
pub type Refusal = bytes | contiguous_room | references

Refusal is Shown {
  fn text(self) -> Text {
    match self {
      :bytes => "the heap has too few free bytes"
      :contiguous_room => "the heap has enough free bytes, but not in one piece"
      :references => "the heap has room, but no free reference leads to it"
    }
  }
}

// What becomes of the free granules outside a span that moves. A moving request gives them up,
// since it's after their room. Packing takes along as many as there's room for, or a new zone could
// open on the span's margins.
pub type OuterGranules = given_up | taken_along

data Offer { ref: Ref, cost: Int }

// Where a block will go. Finding one changes nothing, so nor does a refusal.
type Place = hole(Ref) | seam(Plan)

pub type Allocator {
  pub readonly ring: Ring,

  // Zones by shift and `run_limit`. A zone whose limit is too high is stale, and is filed again
  // once a search that passed it succeeds.
  holes: Bins,

  // Zones by the size of the gap above them, with a bin for each power of two.
  gaps: Bins,

  // This takes a division, so it's only worked out when the best holes run out or a zone retires.
  price: Shift,
}
  claim @holes.zones() == @ring.zones.size and @gaps.zones() == @ring.zones.size
  claim @holes.rows() == u64(@ring.zones[0].base).bit_width() + 1 and @gaps.rows() == 1
  claim every number, zone in @ring.zones {
    (zone.starts == 0 or zone.shift < @holes.rows()) and @holes.bin(number) == hole_bin(zone)
  }
  claim every number in 0..@ring.zones.size {
    if @gaps.has(number) { is_open(@ring.zones, number) }
  }

pub fn Allocator.new(capacity: Offset, zone_count: ZoneCount) -> Allocator {
  claim never panics
  claim result.ring.capacity() == capacity and result.ring.zones.size == zone_count + 1
  claim every zone in result.ring.zones { zone.starts == 0 }

  var allocator = Allocator {
    ring: Ring.new(capacity, zone_count),
    holes: Bins.new(zone_count + 1, u64(capacity).bit_width() + 1),
    gaps: Bins.new(zone_count + 1, 1),
    price: 0,
  }

  allocator.file_gap(0)
  allocator.update_price()
  allocator
}

pub fn Allocator.allocate(edit self, wanted: Size) -> Ref fails Refusal {
  claim never panics
  claim terminates
  claim if succeeds {
    @ring.adds_block(old @ring, result, max(wanted, 1))
  } else {
    identical(self, old self)
  }

  claim if succeeds { limits_rounding(old @ring, @ring, result, max(wanted, 1)) }

  claim succeeds == would_grant(old @ring, max(wanted, 1))
  claim (fails :bytes) == (max(wanted, 1) > old @ring.free_bytes)
  claim if fails :contiguous_room { not has_room(@ring.zones, max(wanted, 1)) }
  claim if fails :references { lacks_references(@ring, max(wanted, 1)) }

  size = max(wanted, 1)
  proof if size <= zone.max_capacity {
    requests.fit_is_counted(@ring.zones, request_for(@ring, size))
  }

  if size > @ring.free_bytes { fail :bytes }

  spec before = @ring
  var stale_rows = u64(0)
  if @find_hole(policy.shared_shift(size, @price), size, edit stale_rows) is some(hole) {
    if stale_rows != 0 { @refile(stale_rows, size) }
    spec refiled = @ring
    @add_block(hole, size)
    proof kept_then_added(before, refiled, @ring, hole, size)
    return hole
  }

  place = @find_place(size, edit stale_rows)
  proof place_is_a_fit(@ring, place, size)
  @refile(stale_rows, size)
  prove keeps_seams(before, @ring)
  proof if place is :seam(plan) { plan_stays_sound(before, @ring, plan, size) }
  ref = match place {
    :hole(hole) => {
      @add_block(hole, size)
      hole
    }
    :seam(plan) => @carry_out(plan, size)
  }

  @update_price()  // The block may have taken much of the heap.
  ref
}

inline fn Allocator.add_block(edit self, ref: Ref, size: BlockSize) {
  proved require is_hole(@ring, ref, size)
  claim never panics
  claim @ring.adds_block(old @ring, ref, size) and fills_a_granule(@ring, ref)
  claim shift_of(@ring, ref) == shift_of(old @ring, ref)

  @ring.add_block(ref, size)
  if @ring.zones[zone_of(ref)].run_limit == 0 { @holes.remove(zone_of(ref)) }
}

internal fn Allocator.free(edit self, ref: Ref) {
  proved require @ring.has(ref)
  claim never panics
  claim terminates
  claim @ring.removes_block(old @ring, ref)

  number = zone_of(ref)
  Zone { below, end, run_limit, .. } = @ring.zones[number]
  @ring.remove_block(ref)

  home = @ring.zones[number]
  if home.is_empty() {
    @holes.remove(number)
    @gaps.remove(number)
    @file_gap(below)
    @update_price()
  } else if home.end != end {
    file_holes(edit @holes, number, @ring.zones[number])
    @file_gap(number)
  } else if home.run_limit != run_limit {
    file_holes(edit @holes, number, @ring.zones[number])
  }
}

// The cheapest window whose room, once it's gathered, would take a block of this size.
internal fn Allocator.find_window(self, size: BlockSize, pins: [u64]) -> Window? {
  proved require pins.size == @ring.zones.size
  claim never panics
  claim terminates

  spec request = request_for(@ring, size)
  claim if result is some(window) { window.is_a_way(@ring.zones, pins, request) }
  claim windows.is_cheapest(@ring.zones, pins, request, result)

  windows.cheapest(@ring.zones, pins, @request(size))
}

// Moves a zone's span so that it starts at `to`, which has to keep it clear of its neighbors'
// spans. The caller copies the bytes.
internal inline fn Allocator.move_span(
  edit self,
  number: ZoneNumber,
  to: Offset,
  outer: OuterGranules,
) {
  proved require can_move_span(@ring.zones, number, to, outer)
  claim never panics
  claim terminates
  claim ring.moves_one(
    old @ring.zones,
    @ring.zones,
    number,
    to - old @ring.zones[number].bottom_of_blocks(),
  )
  claim @ring.spare_zones == old @ring.spare_zones and @ring.free_bytes == old @ring.free_bytes

  moving = @ring.zones[number]
  distance = to - moving.blocks_start()
  proof blocks_are_inside(moving)
  proof ring.seam_is_free(@ring.zones, number)
  proof ring.seam_is_free(@ring.zones, moving.below)

  // Each trim files its zone again, so their order decides where later blocks go.
  match outer {
    :given_up => {
      @trim_top(number, moving.blocks_end())
      @trim_top(moving.below, to)
      @trim_bottom(number, moving.blocks_start())
      proof same_seams(old @ring, @ring, number)
      @trim_bottom(moving.above, to + moving.span_size())
    }
    :taken_along => {
      @trim_top(moving.below, to)
      proof same_seams(old @ring, @ring, number)
      @trim_bottom(number, @ring.zones[moving.below].end - distance)
    }
  }

  proof same_seams(old @ring, @ring, number)
  spec trimmed = @ring
  @ring.move_by(number, distance)
  @file_gaps(number)
  proof kept_then_moved(old @ring, trimmed, @ring, number)
}

// Prefers the zones with the shortest runs, so that the emptier ones can drain. If it passes a
// stale zone, it adds this shift to the set `stale_rows`.
inline fn Allocator.find_hole(self, shift: Shift, size: BlockSize, edit stale_rows: u64) -> Ref? {
  proved require is_row_for(@holes, shift, size) and are_rows_for(@holes, stale_rows, size)
  claim never panics
  claim terminates
  claim are_rows_for(@holes, stale_rows, size)
  claim if result is some(ref) {
    is_hole(@ring, ref, size) and shift_of(@ring, ref) == shift
  } else {
    has_no_hole_in_rows(@ring.zones, shift, shift + 1, size)
  }

  length = granules_for(size, shift)
  proof holes_are_filed(self, shift, size)
  var number = try @holes.first_from(shift, length - 1)
  for passed in 0..@ring.zones.size {
    invariant @holes.is_from(number, shift, length - 1) and are_rows_for(@holes, stale_rows, size)
    invariant passed + @holes.count_behind(number) < @ring.zones.size
    invariant every other, zone in @ring.zones, granule in 0..64 {
      if zone.shift == shift and zone.has_hole(granule, size) {
        other == number or @holes.is_before(number, other)
      }
    }

    starts = runs.starts(@ring.zones[number].free, length)
    proof runs.lowest_and_highest(starts)
    if starts != 0 { return reference.join(number, starts.trailing_zeros()) }
    proof runs.with_granule(stale_rows, shift)
    stale_rows |= u64(1) << shift
    number = try @holes.after(number)
  }

  never  // The walk meets no zone twice.
}

// Lowers the limits of the stale zones that a search for this size would pass.
fn Allocator.refile(edit self, stale_rows: u64, size: BlockSize) {
  proved require are_rows_for(@holes, stale_rows, size)
  claim never panics
  claim terminates
  claim changes_only_limits(old @ring, @ring)

  var rows = stale_rows
  while rows != 0 {
    decreases rows

    shift = rows.trailing_zeros()
    @refile_row(shift, granules_for(size, shift))
    rows &= rows - 1
  }
}

// A zone moves to an earlier bin once its limit is right, so none comes up twice.
fn Allocator.refile_row(edit self, shift: Shift, length: Length) {
  proved require shift < @holes.rows()
  claim never panics
  claim terminates
  claim changes_only_limits(old @ring, @ring)

  for _ in 0..@ring.zones.size {
    invariant changes_only_limits(old @ring, @ring)

    number = @holes.first_from(shift, length - 1) else return
    if runs.starts(@ring.zones[number].free, length) != 0 { return }
    @ring.lower_run_limit(number)
    file_holes(edit @holes, number, @ring.zones[number])
  }
}

// Finds a place for a block that has no hole of its best granule size. This is the order of
// preference, which tries the quick ways first, and settles for a dearer hole as it goes.
fn Allocator.find_place(self, size: BlockSize, edit stale_rows: u64) -> Place fails Refusal {
  proved require size <= @ring.capacity() and are_rows_for(@holes, stale_rows, size)
  claim never panics
  claim terminates
  claim if succeeds {
    result.is_sound(@ring, size) and are_rows_for(@holes, stale_rows, size)
  }

  claim if succeeds and result.shift(@ring) > coarsest_for(@ring, size) {
    result is :hole(_) and is_last_resort(@ring, size)
  }

  claim if fails { not would_grant(@ring, size) }
  claim never fails :bytes
  claim if fails :contiguous_room { not has_room(@ring.zones, size) }
  claim if fails :references { lacks_references(@ring, size) }

  request = @request(size)
  quote = policy.quote(size, @ring, small_share(@ring))
  hole = @cheapest_hole(size, 0, request.coarsest + 1, quote.price, edit stale_rows)
  if hole is some(offer) and offer.cost <= quote.fair_cost { return :hole(offer.ref) }
  if request.can_open and @plan_in_gap(size, quote) is some(plan) { return :seam(plan) }
  if hole is some(offer) and offer.cost <= quote.tolerable_cost() { return :hole(offer.ref) }

  outcome = seams.cheapest_plan(@ring.zones, request, quote)
  if outcome is :found(plan) {
    if hole is some(offer) and offer.cost <= plan.cost { return :hole(offer.ref) }
    return :seam(plan)
  }

  if hole is some(offer) { return :hole(offer.ref) }
  :hole(@last_resort(request, outcome, quote.price, edit stale_rows))
}

// Opens the quote's zone whole, at the bottom of a gap.
inline fn Allocator.plan_in_gap(self, size: BlockSize, quote: Quote) -> Plan? {
  proved require quote.layout.suits(size)
  claim never panics
  claim terminates
  claim if result is some(plan) {
    plan.is_sound(@ring.zones, size, true) and plan.action == :open(quote.layout.shift)
  }

  Layout { shift, bytes } = quote.layout
  below = try @find_gap(bytes)
  proof ring.seam_is_free(@ring.zones, below)
  from = Int(@ring.zones[below].end)
  Plan { below, action: :open(shift), from, to: from + bytes, cost: quote.fair_cost }
}

// Refuses a request that has no place within the limit on rounding, or makes the one exception to
// that limit. If there's room anywhere, the block lacks a reference that it may use. But with a
// zone spare, references aren't short, so no refusal would be true, and the block gets that room.
inline fn Allocator.last_resort(
  self,
  request: Request,
  outcome: Outcome,
  price: Shift,
  edit stale_rows: u64,
) -> Ref fails Refusal {
  spec size = request.size
  proved require found_nothing(@ring, request, outcome) and are_rows_for(@holes, stale_rows, size)
  claim never panics
  claim terminates
  claim if succeeds {
    is_hole(@ring, result, size)
      and is_last_resort(@ring, size)
      and are_rows_for(@holes, stale_rows, size)
  }

  claim if fails { not would_grant(@ring, size) }
  claim never fails :bytes
  claim if fails :contiguous_room { not has_room(@ring.zones, size) }
  claim if fails :references { lacks_references(@ring, size) }

  proof seams.no_reference(@ring.zones, request, outcome)
  proof requests.no_seam_fits(@ring.zones, request, outcome)
  if outcome is :unreachable { fail :references }

  // No seam is long enough, so any room is between two blocks of a zone that's too coarse.
  proof seams.no_seam(@ring.zones, request)
  coarse = @cheapest_hole(request.size, request.coarsest + 1, @holes.rows(), price, edit stale_rows)
  proof if coarse is none { seams.no_room(@ring.zones, request) }
  ref = coarse?.ref else fail :contiguous_room
  proof seams.hole_is_room(@ring.zones, zone_of(ref), reference.granule_of(ref), size)
  if not request.can_open { fail :references }
  ref
}

fn Allocator.request(self, size: BlockSize) -> Request {
  claim never panics
  claim result == request_for(@ring, size)

  coarsest = policy.coarsest_shift(size, small_share(@ring))
  Request { size, coarsest, can_open: @ring.spare_zones > 0 }
}

fn small_share(ring: Ring) -> Offset {
  claim never panics

  policy.small_share(ring.zones[0].base, ring.zones.size - 1)
}

// Looks in the zones whose shifts are in `from..to`.
fn Allocator.cheapest_hole(
  self,
  size: BlockSize,
  from: Size,
  to: Size,
  price: Shift,
  edit stale_rows: u64,
) -> Offer? {
  proved require size <= @ring.capacity() and are_rows_for(@holes, stale_rows, size)
  claim never panics
  claim terminates
  claim are_rows_for(@holes, stale_rows, size)
  claim if result is some(offer) {
    is_hole(@ring, offer.ref, size) and from <= shift_of(@ring, offer.ref) < to
  } else {
    has_no_hole_in_rows(@ring.zones, from, to, size)
  }

  var best: Offer? = none
  for shift in max(from, policy.finest_shift(size))..min(to, @holes.rows()) {
    invariant if best is some(offer) {
      is_hole(@ring, offer.ref, size) and from <= shift_of(@ring, offer.ref) < to
    } else {
      has_no_hole_in_rows(@ring.zones, from, shift, size)
    }

    if @holes.is_row_empty(shift) { continue }
    cost = policy.cost(size, shift, price)
    if best is some(offer) and offer.cost <= cost { continue }
    if @find_hole(shift, size, edit stale_rows) is some(ref) { best = Offer { ref, cost } }
  }

  best
}

fn Allocator.carry_out(edit self, plan: Plan, size: BlockSize) -> Ref {
  proved require size <= @ring.capacity()
    and plan.is_sound(@ring.zones, size, @ring.spare_zones > 0)
  claim never panics
  claim @ring.adds_block(old @ring, result, size)
  claim shift_of(@ring, result) == plan.shift(old @ring.zones)

  match plan.action {
    :open(shift) => @open(plan, shift, size)
    :grow_up(granule) => @grow_up(plan, granule, size)
    :grow_down(granule) => @grow_down(plan, granule, size)
  }
}

fn Allocator.open(edit self, plan: Plan, shift: Shift, size: BlockSize) -> Ref {
  proved require plan.is_sound(@ring.zones, size, @ring.spare_zones > 0)
    and plan.action == :open(shift)
  proved require size <= @ring.capacity()
  claim never panics
  claim @ring.adds_block(old @ring, result, size)
  claim shift_of(@ring, result) == plan.shift(old @ring.zones)

  above = @ring.zones[plan.below].above
  @trim_top(plan.below, plan.from)
  proof plan_stays_sound(old @ring, @ring, plan, size)
  @trim_bottom(above, plan.to)

  spec trimmed = @ring
  prove u64(size).bit_width() <= u64(@ring.zones[0].base).bit_width()
  ref = @ring.open(plan.below, plan.from, plan.to, shift, size)
  file_holes(edit @holes, zone_of(ref), @ring.zones[zone_of(ref)])
  @file_gaps(zone_of(ref))
  proof kept_then_added(old @ring, trimmed, @ring, ref, size)
  ref
}

fn Allocator.grow_up(edit self, plan: Plan, granule: Granule, size: BlockSize) -> Ref {
  proved require plan.is_sound(@ring.zones, size, false) and plan.action == :grow_up(granule)
  claim never panics
  claim @ring.adds_block(old @ring, result, size)
  claim shift_of(@ring, result) == plan.shift(old @ring.zones)

  @trim_bottom(@ring.zones[plan.below].above, plan.to)
  proof plan_stays_sound(old @ring, @ring, plan, size)

  spec trimmed = @ring
  ref = reference.join(plan.below, granule)
  @ring.grow_up(ref, size, plan.to)
  file_holes(edit @holes, plan.below, @ring.zones[plan.below])
  @file_gaps(plan.below)
  proof kept_then_added(old @ring, trimmed, @ring, ref, size)
  ref
}

fn Allocator.grow_down(edit self, plan: Plan, granule: Granule, size: BlockSize) -> Ref {
  proved require plan.is_sound(@ring.zones, size, false) and plan.action == :grow_down(granule)
  claim never panics
  claim @ring.adds_block(old @ring, result, size)
  claim shift_of(@ring, result) == plan.shift(old @ring.zones)

  above = @ring.zones[plan.below].above
  @trim_top(plan.below, plan.from)
  proof plan_stays_sound(old @ring, @ring, plan, size)
  proof blocks_are_inside(@ring.zones[above])
  prove 0 <= @ring.zones[above].granule_at(plan.from) <= granule
  @hold(above, @ring.zones[above].granule_at(plan.from), @ring.zones[above].end)
  proof outer_blocks(@ring.zones[above])

  spec grown = @ring
  ref = reference.join(above, granule)
  @add_block(ref, size)
  proof kept_then_added(old @ring, grown, @ring, ref, size)
  ref
}

// Takes away a zone's free granules that reach past the limit.
fn Allocator.trim_top(edit self, number: ZoneNumber, limit: Offset) {
  proved require is_open(@ring.zones, number) and @ring.zones[number].top_of_blocks() <= limit
  claim never panics
  claim keeps_seams(old @ring, @ring) and @ring.zones[number].end <= limit
  claim every other, zone in @ring.zones { other == number or zone == old @ring.zones[other] }

  trimmed = @ring.zones[number]
  if trimmed.end > limit {
    proof blocks_are_inside(trimmed)
    @hold(number, trimmed.first, trimmed.address(trimmed.granule_at(limit)))
  }
}

fn Allocator.trim_bottom(edit self, number: ZoneNumber, limit: Offset) {
  proved require is_open(@ring.zones, number) and limit <= @ring.zones[number].bottom_of_blocks()
  claim never panics
  claim keeps_seams(old @ring, @ring) and limit <= @ring.zones[number].start()
  claim every other, zone in @ring.zones { zone.end == old @ring.zones[other].end }
  claim every other, zone in @ring.zones { other == number or zone == old @ring.zones[other] }

  trimmed = @ring.zones[number]
  if trimmed.start() < limit {
    proof blocks_are_inside(trimmed)
    @hold(number, trimmed.granule_from(limit), trimmed.end)
  }
}

// Returns a zone that has a gap of at least this size above it, and prefers a small gap.
fn Allocator.find_gap(self, size: Size) -> ZoneNumber? {
  require size > 0
  claim never panics
  claim terminates
  claim if result is some(below) {
    is_open(@ring.zones, below) and @ring.gap_above(below) >= size
  }

  var number = try @gaps.first_from(0, u64(size).bit_width() - 1)
  for passed in 0..@ring.zones.size {
    invariant @gaps.has(number) and passed + @gaps.count_behind(number) < @ring.zones.size

    if @ring.gap_above(number) >= size { return number }
    number = try @gaps.after(number)
  }

  never  // The walk meets no zone twice.
}

fn Allocator.hold(edit self, number: ZoneNumber, first: Granule, end: Offset) {
  proved require ring.can_hold(@ring.zones, number, first, end)
  claim never panics
  claim keeps_seams(old @ring, @ring) and ring.changes_one(old @ring.zones, @ring.zones, number)
  claim @ring.zones[number].holds(old @ring.zones[number], first, end)

  @ring.hold(number, first, end)
  file_holes(edit @holes, number, @ring.zones[number])
  @file_gaps(number)
}

// This isn't a method, since the allocator's claims don't hold until it has been called.
inline fn file_holes(edit holes: Bins, number: ZoneNumber, zone: Zone) {
  proved require number < holes.zones() and zone.starts != 0 and zone.shift < holes.rows()
  claim never panics
  claim holes.bin(number) == hole_bin(zone) and holes.keeps_others(old holes, number)

  if zone.run_limit == 0 {
    holes.remove(number)
  } else {
    holes.put(number, zone.shift, zone.run_limit - 1)
  }
}

// Files the gaps on both sides of a zone whose edges have moved.
fn Allocator.file_gaps(edit self, number: ZoneNumber) {
  proved require is_open(@ring.zones, number)
  claim never panics

  @file_gap(number)
  @file_gap(@ring.zones[number].below)
}

fn Allocator.file_gap(edit self, number: ZoneNumber) {
  proved require is_open(@ring.zones, number)
  claim never panics

  gap = @ring.gap_above(number)
  if gap == 0 { @gaps.remove(number) } else { @gaps.put(number, 0, u64(gap).bit_width() - 1) }
}

fn Allocator.update_price(edit self) {
  @price = policy.price(@ring.free_bytes, @ring.free_references)
}
