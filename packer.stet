// Packs the whole heap, by sliding each span down as far as README.md's rule says.

part proofs/packer

import ./allocator { Allocator }
import ./margins { is_dead_end }
import ./mover { carries_spans, move_span, moves_add_up }
import ./reference { ZoneNumber }
import ./requests { Request }
import ./ring {
  bytes_moved, distance_moved, distances_add_up, is_open, is_ring, keeps_pinned, keeps_spans,
  next_seam, position, seam_moves, seam_size, seam_start, span_moved, span_of,
}
import ./seams
import ./zone { Offset, Zone, blocks_are_inside }

// What packing has gathered since the last pinned span.
type Slide {
  // How far the latest span slides down.
  distance: Offset = 0,

  // The room that's already free where the rest is going, beneath the next pinned span or at the
  // heap's end. Measuring it takes a walk, so it's none until the rule needs it.
  room_ahead: Offset? = none,
}

// README.md's rule. Given how far the span below a seam slid, it works out how far the next does.
inline fn Slide.cross_seam(edit self, zones: [Zone], pins: [u64], seam: ZoneNumber, limit: Offset) {
  proved require is_ring(zones) and is_open(zones, seam) and zones[seam].above != 0
  proved require pins.size == zones.size and limit == margins.limit_in(zones)
  proved require @distance <= seam_size(zones, seam)
  claim never panics
  claim terminates

  proof next_seam(zones, seam)
  next = Int(zones[seam].above)
  if pins[next] != 0 {
    self = Slide {}
    return
  }

  // The rule goes by the seam as it was, before the span below it slid.
  room = zones[next].blocks_start() - zones[seam].blocks_end() - @distance
  if room <= 0 { return }  // Most seams are empty, and measuring margins would double their time.
  margin = margins.around(zones, seam, limit)
  if room <= margin { return }

  // A seam keeps no more than has been gathered, so a block that fitted in it still fits somewhere.
  room_ahead = @room_ahead else margins.measure_room_ahead(zones, pins, next)
  kept = min(margin, @distance + room_ahead)
  @room_ahead = room_ahead
  @distance += room - kept
}

// Slides each span down until at most their margins part it from the one below, unless it has a
// pinned block, and returns the bytes moved. The lowest goes first, so that none is copied over one
// that has yet to move.
internal fn pack(edit allocator: Allocator, edit memory: [u8], pins: [u64]) -> Size {
  proved require memory.size == allocator.ring.capacity() and pins.size == allocator.ring.zones.size
  claim never panics
  claim terminates

  spec before = old allocator.ring.zones
  claim carries_spans(before, old memory, allocator.ring.zones, memory)
  claim allocator.ring.spare_zones == old allocator.ring.spare_zones
  claim allocator.ring.free_bytes == old allocator.ring.free_bytes
  claim keeps_pinned(before, allocator.ring.zones, pins)
  claim have_all_slid(before, allocator.ring.zones, pins)
  claim result == bytes_moved(before, allocator.ring.zones)
  claim if are_all_settled(before, pins) { result == 0 }
  claim if result == 0 { identical(allocator, old allocator) and memory == old memory }

  limit = margins.size_limit(allocator.ring.zones)
  var seam: ZoneNumber = 0, slide = Slide {}, moved: Size = 0
  proof ring.seams_are_in_order(before)
  for passed in 0..allocator.ring.zones.size {
    // The spans below this seam are in their places, and `moved` counts those that weren't.
    invariant has_settled_up_to(before, allocator.ring.zones, pins, seam)
    invariant carries_spans(before, old memory, allocator.ring.zones, memory)
    invariant slide.distance == -distance_moved(before, allocator.ring.zones, seam)
    invariant slide.knows_room_ahead(before, pins, seam)
    invariant moved == bytes_moved(before, allocator.ring.zones)
      and moved <= seam_start(before, seam)
    invariant if are_all_settled(before, pins) { moved == 0 and slide.distance == 0 }
    invariant passed <= position(before, seam)

    spec so_far = allocator.ring.zones
    spec copied = memory
    proof next_seam(before, seam)
    proof next_seam(so_far, seam)
    proof ring.next_position(before, seam)
    next = Int(allocator.ring.zones[seam].above)
    if next == 0 { return moved }

    proof sees_next(before, so_far, pins, seam)
    proof margins.looks_ahead(before, pins, seam)
    slide.cross_seam(allocator.ring.zones, pins, seam, limit)
    if slide.distance > 0 {
      proof may_slide_down(so_far, seam, slide.distance)
      moving = allocator.ring.zones[next]
      to = moving.blocks_start() - slide.distance
      moved += moving.span_size()
      move_span(edit allocator, edit memory, next, to, :taken_along)
      proof moves_add_up(before, old memory, so_far, copied, allocator.ring.zones, memory)
    }

    proof settles_next(before, so_far, allocator.ring.zones, pins, seam)
    seam = next
  }

  never  // The walk meets no zone twice.
}
