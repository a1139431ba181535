// A request as every search sees it: the block's size, and which zones it may use.

part proofs/requests

import ./reference { zone_granules }
import ./ring { is_open, is_ring, keeps_spans, seam_size, seam_start }
import ./seams { Outcome, Plan }
import ./zone { BlockSize, Shift, Zone, blocks_are_inside, granules_for, is_whole, max_capacity }

pub data Request {
  size: BlockSize,

  // A zone with a larger shift than this is too coarse for the block.
  coarsest: Shift,

  // Whether a zone is spare.
  can_open: Bool,
}

// More room than any heap has.
const out_of_reach = max_capacity + 1

// How long the seam between two zones has to be for an ordinary request to be granted in it.
pub fn Request.room_needed(self, below: Zone, above: Zone) -> Int {
  claim never panics
  claim result == @need_between(below, above)

  if @can_open or @can_follow(below) { return @size }

  // A block that goes before a zone's first one takes whole granules.
  if above.is_empty() or above.shift > @coarsest { return out_of_reach }
  length = granules_for(@size, above.shift)
  if length > above.starts.trailing_zeros() { out_of_reach } else { length << above.shift }
}

// Whether the block could go just after a zone's last one, if those bytes were free.
fn Request.can_follow(self, below: Zone) -> Bool {
  claim never panics
  claim result == @may_follow(below)

  proof if below.starts != 0 {
    blocks_are_inside(below)
    zone.short_granule_is_last(below)
  }

  not below.is_empty()
    and below.shift <= @coarsest
    and not below.has_short_granule()
    and below.blocks_end() + @size <= below.address(zone_granules)
}
