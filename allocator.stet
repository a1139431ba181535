// Hands out references and offsets. It never sees the heap's bytes, so nothing that's written in a
// block can damage it.
//
// A free byte is either in a hole, which is a run of free granules in a zone, or in a gap, which
// lies between two zones.

import ./bins { Bins }
import ./policy { BlockSize }
import ./reference { Granule, Ref, ZoneNumber, granule_of, max_zones, zone_granules, zone_of }
import ./runs { Edge }
import ./seams { Move, Plan }
import ./zone { Offset, Shift, Zone, granules_for }

pub type ZoneCount = Int where 1 <= it <= max_zones

// What ran out. If several did, it's the first of them.
pub type Refusal = bytes | contiguous_room | references

Refusal is Shown {
  fn text(self) -> Text {
    match self {
      :bytes => "the heap has too few free bytes"
      :contiguous_room => "the heap has enough free bytes, but not in one piece"
      :references => "the heap has room, but no free reference leads to it"
    }
  }
}

data Offer { ref: Ref, cost: Int }

// Where a block will go. Finding one changes nothing, so nor does a refusal.
type Place = hole(Ref) | seam(Plan)

pub type Allocator {
  // Zone 0 closes the ring of open zones. It ends at offset 0 and starts at the heap's capacity.
  zones: List<Zone>,

  // Zones by shift and `run_limit`. Allocating leaves the limit as it was, to save time. A zone
  // whose limit is too high is stale, and is filed again once a search that passed it succeeds.
  holes: Bins,

  // Zones by the size of the gap above them, with a bin for each power of two.
  gaps: Bins,

  // The zones that aren't open are linked by `above`, and 0 ends the list.
  next_spare: ZoneNumber,
  pub readonly spare_zones: Size,
  pub readonly free_bytes: Offset,

  // One for each free granule, and 64 for each spare zone.
  pub readonly free_references: Size,

  // This takes a division, so it's only worked out when the best holes run out or a zone retires.
  price: Shift,
}
  claim every method except [allocate, add_block, free] { keeps_blocks(old @zones, @zones) }

pub fn Allocator.new(capacity: Offset, zone_count: ZoneCount) -> Allocator {
  var zones = List.filled(zone_count + 1, Zone.unopened())
  zones[0] = Zone.ring_end(capacity)
  for number in 1..zone_count { zones[number].above = u16(number + 1) }

  var allocator = Allocator {
    zones,
    holes: Bins.new(zone_count + 1, u64(capacity).bit_width() + 1),
    gaps: Bins.new(zone_count + 1, 1),
    next_spare: 1,
    spare_zones: zone_count,
    free_bytes: capacity,
    free_references: zone_count * zone_granules,
    price: 0,
  }

  allocator.file_gap(0)
  allocator.update_price()
  allocator
}

pub fn Allocator.open_zones(self) -> Size { @zones.size - 1 - @spare_zones }

pub fn Allocator.has(self, ref: Ref) -> Bool {
  zone_of(ref) < @zones.size and @zones[zone_of(ref)].has_block(granule_of(ref))
}

pub fn Allocator.offset(self, ref: Ref) -> Int { @zones[zone_of(ref)].address(granule_of(ref)) }

pub fn Allocator.block_end(self, ref: Ref) -> Int {
  @zones[zone_of(ref)].block_end(granule_of(ref))
}

pub fn Allocator.granule_size(self, ref: Ref) -> Int { 1 << @zones[zone_of(ref)].shift }

pub fn Allocator.allocate(edit self, wanted: Size) -> Ref fails Refusal {
  size = max(wanted, 1)
  if size > @free_bytes { fail :bytes }

  var stale_rows = u64(0)
  if @find_hole(policy.shared_shift(size, @price), size, edit stale_rows) is some(hole) {
    if stale_rows != 0 { @refile(stale_rows, size) }
    @add_block(hole, size)
    return hole
  }

  place = @find_place(size, edit stale_rows)
  @refile(stale_rows, size)
  ref = match place {
    :hole(hole) => hole
    :seam(plan) => @carry_out(plan)
  }

  @add_block(ref, size)
  @update_price()  // The block may have taken much of the heap.
  ref
}

inline fn Allocator.add_block(edit self, ref: Ref, size: BlockSize) {
  edit home = @zones[zone_of(ref)]
  taken = home.add_block(granule_of(ref), size)
  @free_bytes -= taken
  @free_references -= taken >> home.shift
  if home.free == 0 { @file_holes(zone_of(ref), 0) }
}

pub fn Allocator.free(edit self, ref: Ref) {
  require @has(ref)

  number = zone_of(ref)
  granule = granule_of(ref)
  edit home = @zones[number]
  end_before = home.end
  freed = home.remove_block(granule)
  @free_bytes += freed
  @free_references += freed >> home.shift

  if home.is_empty() {
    @retire(number)
  } else if home.end != end_before {
    @file_gap(number)
    @file_holes(number, runs.longest(@zones[number].free))
  } else {
    run = runs.length_around(home.free, granule)
    if run > home.run_limit { @file_holes(number, run) }
  }
}

// Prefers the zones with the shortest runs, so that the emptier ones can drain. If it passes a
// stale zone, it adds this shift to the set `stale_rows`.
inline fn Allocator.find_hole(self, shift: Shift, size: BlockSize, edit stale_rows: u64) -> Ref? {
  length = granules_for(size, shift)
  var number = try @holes.first_from(shift, length - 1)
  loop {
    starts = runs.starts(@zones[number].free, length)
    if starts != 0 { return reference.join(number, starts.trailing_zeros()) }
    stale_rows |= u64(1) << shift
    number = try @holes.after(number)
  }
}

// Lowers the limits of the stale zones that a search for this size would pass.
fn Allocator.refile(edit self, stale_rows: u64, size: BlockSize) {
  var rows = stale_rows
  while rows != 0 {
    shift = rows.trailing_zeros()
    length = granules_for(size, shift)
    while @holes.first_from(shift, length - 1) is some(number) {
      free = @zones[number].free
      if runs.starts(free, length) != 0 { break }
      @file_holes(number, runs.longest(free))
    }

    rows &= rows - 1
  }
}

// Finds a place for a block that has no hole of its best granule size. It tries the quick ways
// first, and settles for a dearer hole as it goes.
fn Allocator.find_place(self, size: BlockSize, edit stale_rows: u64) -> Place fails Refusal {
  price = policy.price(@free_bytes, @free_references)
  layout = policy.layout(size, price)
  fair_cost = layout.cost(size, price)
  hole = @cheapest_hole(size, price, edit stale_rows)
  if hole is some(offer) and offer.cost <= fair_cost { return :hole(offer.ref) }

  if @spare_zones > 0 and @find_gap(layout.bytes) is some(below) {
    from = Int(@zones[below].end)
    move = Move.open(layout.shift)
    return :seam(Plan { below, move, from, to: from + layout.bytes, cost: fair_cost })
  }

  if hole is some(offer) and offer.cost <= 2 * fair_cost { return :hole(offer.ref) }

  match seams.cheapest_plan(@zones, size, price, @spare_zones > 0) {
    :found(plan) => {
      if hole is some(offer) and offer.cost <= plan.cost { :hole(offer.ref) } else { :seam(plan) }
    }
    :unreachable => :hole(hole?.ref else fail :references)
    :too_short => :hole(hole?.ref else fail :contiguous_room)
  }
}

fn Allocator.cheapest_hole(self, size: BlockSize, price: Shift, edit stale_rows: u64) -> Offer? {
  var best: Offer? = none
  for shift in policy.finest_shift(size)..@holes.rows() {
    if @holes.is_row_empty(shift) { continue }
    cost = policy.cost(size, shift, price)
    if best is some(offer) and offer.cost <= cost { continue }
    if @find_hole(shift, size, edit stale_rows) is some(ref) { best = Offer { ref, cost } }
  }

  best
}

fn Allocator.carry_out(edit self, plan: Plan) -> Ref {
  below = plan.below
  above = @zones[below].above
  match plan.move {
    :open(shift) => {
      @trim_top(below, plan.from)
      @trim_bottom(above, plan.to)
      @open(below, plan.from, shift, plan.to - plan.from)
    }
    :grow_up(granule) => {
      @trim_bottom(above, plan.to)
      @hold(below, @zones[below].first, plan.to)
      reference.join(below, granule)
    }
    :grow_down(granule) => {
      @trim_top(below, plan.from)
      @hold(above, @zones[above].granule_at(plan.from), @zones[above].end)
      reference.join(above, granule)
    }
  }
}

// Takes away a zone's free granules that reach past the limit. Their references are out of use
// until the zone grows again or is retired.
fn Allocator.trim_top(edit self, number: ZoneNumber, limit: Offset) {
  trimmed = @zones[number]
  if trimmed.end > limit {
    @hold(number, trimmed.first, trimmed.address(trimmed.granule_at(limit)))
  }
}

fn Allocator.trim_bottom(edit self, number: ZoneNumber, limit: Offset) {
  trimmed = @zones[number]
  if trimmed.start() < limit { @hold(number, trimmed.granule_from(limit), trimmed.end) }
}

// Returns a zone that has a gap of at least this size above it, and prefers a small gap.
fn Allocator.find_gap(self, size: Size) -> ZoneNumber? {
  require size > 0

  var number = try @gaps.first_from(0, u64(size).bit_width() - 1)
  while @gap_above(number) < size { number = try @gaps.after(number) }
  number
}

// Opens a spare zone in the gap above `below`, and returns its first reference.
fn Allocator.open(edit self, below: ZoneNumber, base: Offset, shift: Shift, bytes: Offset) -> Ref {
  number = @next_spare
  @next_spare = @zones[number].above
  @spare_zones -= 1
  @free_references -= zone_granules

  @link(number, @zones[below].above)
  @link(below, number)
  @zones[number].open(base, shift)
  @hold(number, 0, base + bytes)
  reference.join(number, 0)
}

// Gives back an empty zone's bytes and references, for a zone of any granule size to use.
fn Allocator.retire(edit self, number: ZoneNumber) {
  Zone { below, above, free, .. } = @zones[number]
  @holes.remove(number)
  @gaps.remove(number)
  @link(below, above)
  @file_gap(below)

  @zones[number].above = u16(@next_spare)
  @next_spare = number
  @spare_zones += 1
  @free_references += zone_granules - free.count_ones()
  @update_price()
}

// Moves a zone's edges, and files it and the gaps on both sides afresh.
fn Allocator.hold(edit self, number: ZoneNumber, first: Granule, end: Offset) {
  free_before = @zones[number].free
  @zones[number].hold(first, end)
  free = @zones[number].free
  @free_references += free.count_ones() - free_before.count_ones()
  @file_holes(number, runs.longest(free))
  @file_gap(number)
  @file_gap(@zones[number].below)
}

fn Allocator.link(edit self, below: ZoneNumber, above: ZoneNumber) {
  @zones[below].above = u16(above)
  @zones[above].below = u16(below)
}

inline fn Allocator.file_holes(edit self, number: ZoneNumber, run_limit: Edge) {
  @zones[number].run_limit = u8(run_limit)
  if run_limit == 0 {
    @holes.remove(number)
  } else {
    @holes.put(number, @zones[number].shift, run_limit - 1)
  }
}

fn Allocator.file_gap(edit self, number: ZoneNumber) {
  gap = @gap_above(number)
  if gap == 0 { @gaps.remove(number) } else { @gaps.put(number, 0, u64(gap).bit_width() - 1) }
}

fn Allocator.gap_above(self, number: ZoneNumber) -> Offset {
  @zones[@zones[number].above].start() - @zones[number].end
}

fn Allocator.update_price(edit self) { @price = policy.price(@free_bytes, @free_references) }

// Each zone has the same blocks, and one that has any still has its base and its granule size.
spec fn keeps_blocks(before: [Zone], after: [Zone]) -> Bool {
  after.size == before.size and every number, was in before {
    after[number].starts == was.starts
      and (was.starts == 0 or (after[number].base == was.base and after[number].shift == was.shift))
  }
}
