// The slowest search for a place, which looks between every two neighboring zones.
//
// Each free stretch of the heap is either a seam (see ring.stet) or a hole between two blocks of
// one zone, so a block that fits in neither really has no room.

part proofs/seams

import ./policy { Layout, Quote }
import ./reference { Granule, ZoneNumber, zone_granules }
import ./requests { Request }
import ./ring { has_room, is_free, is_open, is_ring, seam_is_free, seam_size }
import ./zone {
  BlockSize, Offset, Shift, Zone, blocks_are_in_order, blocks_are_inside, granules_for,
  hole_is_clear, is_fit, is_whole, outer_blocks, stretch_is_hole,
}

// Opens a new zone, or grows one of the two neighbors, with the granule that the block will start
// at.
pub type Action = open(Shift) | grow_up(Granule) | grow_down(Granule)

// The zone that's opened or grown takes the bytes `from..to`, and its neighbors make way.
pub data Plan { below: ZoneNumber, action: Action, from: Offset, to: Offset, cost: Int }

// `unreachable` means that a seam is long enough, but that the block may use no free reference that
// leads to it.
pub type Outcome = found(Plan) | unreachable | too_short

data Seam { below: ZoneNumber, low: Offset, high: Offset }

// Opens a zone, which gets as much of the quote's layout as fits, or grows one that isn't too
// coarse.
internal fn cheapest_plan(zones: [Zone], request: Request, quote: Quote) -> Outcome {
  proved require is_ring(zones) and quote.layout.suits(request.size)
  proved require request.coarsest >= u64(request.size).bit_width()
  claim never panics
  claim is_outcome(zones, zones.size, request, result)

  Request { size, coarsest, can_open } = request
  var best = Outcome.too_short
  for number, below in zones {
    invariant is_outcome(zones, number, request, best)

    if number != 0 and below.is_empty() { continue }
    above = zones[below.above]
    proof seam_is_free(zones, number)
    seam = Seam { below: number, low: below.blocks_end(), high: above.blocks_start() }
    if seam.high - seam.low < size { continue }

    if best is :too_short { best = :unreachable }
    if below.shift <= coarsest {
      keep_cheaper(edit best, seam.grow_up(below, above, size, quote.price))
    }

    if above.shift <= coarsest {
      keep_cheaper(edit best, seam.grow_down(below, above, size, quote.price))
    }

    if can_open {
      keep_cheaper(edit best, seam.open(quote.layout, size, quote.zone_price))
    }
  }

  best
}

fn keep_cheaper(edit best: Outcome, offer: Plan?) {
  plan = offer else return
  if best is :found(rival) and rival.cost <= plan.cost { return }
  best = :found(plan)
}

// Puts the block just after the lower zone's last one. That zone takes what it can of the gap too,
// so that the next blocks needn't search.
fn Seam.grow_up(self, below: Zone, above: Zone, size: BlockSize, price: Shift) -> Plan? {
  proved require @lies_between(below, above) and size <= @high - @low
  claim never panics
  claim if result is some(plan) {
    plan.below == @below and plan.action is :grow_up(_) and plan.fits(below, above, size)
  } else {
    not can_grow_up(below, above, size)
  }

  proof if below.starts != 0 { blocks_are_inside(below) }
  if below.is_empty() or below.has_short_granule() { return none }
  granule = below.granule_at(@low)
  block_end = granule + granules_for(size, below.shift)
  if block_end > zone_granules { return none }

  gap_end = min(below.granule_at(above.start()), zone_granules)
  Plan {
    below: @below,
    action: :grow_up(granule),
    from: @low,
    to: min(below.address(max(block_end, gap_end)), @high),
    cost: policy.cost(size, below.shift, price),
  }
}

// Puts the block just before the upper zone's first one, and takes the gap in the same way.
fn Seam.grow_down(self, below: Zone, above: Zone, size: BlockSize, price: Shift) -> Plan? {
  proved require @lies_between(below, above)
  claim never panics
  claim if result is some(plan) {
    plan.below == @below and plan.action is :grow_down(_) and plan.fits(below, above, size)
  } else {
    not can_grow_down(below, above, size)
  }

  if above.is_empty() { return none }
  prove above.granule_at(@high) == above.first_block()
  granule = above.granule_at(@high) - granules_for(size, above.shift)
  if granule < 0 or above.address(granule) < @low { return none }

  Plan {
    below: @below,
    action: :grow_down(granule),
    from: above.address(min(granule, above.granule_from(below.end))),
    to: @high,
    cost: policy.cost(size, above.shift, price),
  }
}

// A zone that fits whole goes at the top of the seam, since the lower zone fills upward. One that's
// cut to fit goes at the bottom, so that its first block doesn't strand a few bytes beneath it.
fn Seam.open(self, whole: Layout, size: BlockSize, price: Shift) -> Plan {
  proved require size <= @high - @low and whole.suits(size)
  claim never panics
  claim result.below == @below and result.opens_within(@low, @high, size)

  layout = whole.cut_to(@high - @low, size)
  from = if layout == whole { @high - layout.bytes } else { @low }
  Plan {
    below: @below,
    action: :open(layout.shift),
    from,
    to: from + layout.bytes,
    cost: layout.cost(size, price),
  }
}
