// Makes room for a moving request, by pushing a window's spans away from its target.

part proofs/gatherer, proofs/rivals

import ./allocator { Allocator }
import ./mover { carries_spans, move_span, moves_add_up }
import ./requests { Request }
import ./ring {
  bytes_moved, distance_moved, distances_add_up, is_among, is_between, is_open, is_ring,
  keeps_pinned, keeps_spans, next_seam, position, room_in, seam_end, seam_moves, seam_size,
  seam_start, span_moved, span_of, spanned,
}
import ./seams
import ./windows { Window }
import ./zone { Zone, blocks_are_inside }

// The spans below the target go down and the rest go up, each as far as it can. The outermost go
// first, so that none is copied over one that has yet to move.
internal fn gather(edit allocator: Allocator, edit memory: [u8], window: Window) {
  proved require memory.size == allocator.ring.capacity()
    and window.is_measured(allocator.ring.zones)
  claim never panics
  claim terminates

  spec before = old allocator.ring.zones
  claim carries_spans(before, old memory, allocator.ring.zones, memory)
  claim allocator.ring.spare_zones == old allocator.ring.spare_zones
  claim is_gathered(before, allocator.ring.zones, window)

  var seam = window.first
  for passed in 0..allocator.ring.zones.size {
    // The seams before this one are closed, and it has their room.
    invariant is_closed_outside(before, allocator.ring.zones, window, seam, window.last)
    invariant carries_spans(before, old memory, allocator.ring.zones, memory)
    invariant passed <= position(before, seam)

    if seam == window.target { break }
    spec so_far = allocator.ring.zones
    spec copied = memory
    proof can_push_down(before, so_far, window, seam)
    below = allocator.ring.zones[seam]
    move_span(edit allocator, edit memory, below.above, below.blocks_end(), :given_up)
    proof moves_add_up(before, old memory, so_far, copied, allocator.ring.zones, memory)
    proof pushed_down(before, so_far, allocator.ring.zones, window, seam)
    seam = below.above
  }

  seam = window.last
  for passed in 0..allocator.ring.zones.size {
    // The seams after this one are closed too, and it has their room.
    invariant is_closed_outside(before, allocator.ring.zones, window, window.target, seam)

    // Every span still has its bytes.
    invariant carries_spans(before, old memory, allocator.ring.zones, memory)
    invariant passed + position(before, seam) < before.size

    if seam == window.target { break }
    spec so_far = allocator.ring.zones
    spec copied = memory
    proof can_push_up(before, so_far, window, seam)
    moving = allocator.ring.zones[seam]
    to = allocator.ring.zones[moving.above].blocks_start() - moving.span_size()
    move_span(edit allocator, edit memory, seam, to, :given_up)
    proof moves_add_up(before, old memory, so_far, copied, allocator.ring.zones, memory)
    proof pushed_up(before, so_far, allocator.ring.zones, window, seam)
    seam = moving.below
  }
}
