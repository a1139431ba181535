// Moves one span along with its bytes, which is the step that gatherer.stet and packer.stet share.

part proofs/mover

import ./allocator { Allocator, OuterGranules, can_move_span }
import ./reference { ZoneNumber }
import ./ring { distance_moved, distances_add_up, is_open, is_ring, keeps_spans }
import ./zone { Offset, Zone, blocks_are_inside }

internal inline fn move_span(
  edit allocator: Allocator,
  edit memory: [u8],
  number: ZoneNumber,
  to: Offset,
  outer: OuterGranules,
) {
  proved require memory.size == allocator.ring.capacity()
    and can_move_span(allocator.ring.zones, number, to, outer)
  claim never panics
  claim terminates

  spec before = old allocator.ring.zones
  claim ring.moves_one(before, allocator.ring.zones, number, to - before[number].bottom_of_blocks())
  claim carries_spans(before, old memory, allocator.ring.zones, memory)
  claim allocator.ring.spare_zones == old allocator.ring.spare_zones
  claim allocator.ring.free_bytes == old allocator.ring.free_bytes

  proof lands_clear(before, number, to)
  moving = allocator.ring.zones[number]
  memory.copy_items(moving.blocks_start(), to, moving.span_size())
  allocator.move_span(number, to, outer)
}
