// Turns what's proved of settled spans into what a user sees of packing.

part of bigheap

// A span's first block is its zone's, and the span is pinned if the zone has a pin.
proof fn span_agrees(heap: BigHeap, ref: Ref) {
  require heap.has(ref)

  spec home = heap.allocator.ring.zones[zone_of(ref)]
  claim heap.starts_span(ref) == (heap.offset(ref) == home.bottom_of_blocks())
  claim heap.is_in_pinned_span(ref) == (heap.pins[zone_of(ref)] != 0)

  zone.blocks_are_inside(home)
  decodes(heap, first_ref(heap, zone_of(ref)))
  prove every other: Ref {
    if heap.has(other) and zone_of(other) == zone_of(ref) {
      home.bottom_of_blocks() <= heap.offset(other)
    }
  } by {
    decodes(heap, other)
  }

  pinned = heap.pins[zone_of(ref)]
  if pinned != 0 {
    prove heap.is_pinned(reference.join(zone_of(ref), pinned.trailing_zeros()))
  }
}

// A seam is empty just if the byte before its end isn't free.
proof fn seam_agrees(heap: BigHeap, seam: Int) {
  spec zones = heap.allocator.ring.zones

  require ring.is_open(zones, seam)

  spec end = windows.seam_end(zones, seam)
  claim heap.is_free(end - 1, end) == (windows.seam_start(zones, seam) < end)
  claim end == zones[zones[seam].above].bottom_of_blocks()

  seams.seam_is_free(zones, seam)
  stretches_agree(heap, end - 1, end)
  if seam != 0 {
    zone.blocks_are_inside(zones[seam])
    ring.stands_apart(zones, seam, zones[seam].last_block())
  }
}

proof fn packings_agree(heap: BigHeap) {
  spec zones = heap.allocator.ring.zones
  claim heap.is_packed() == mover.are_all_settled(zones, heap.pins)

  if heap.is_packed() {
    prove every seam in 0..zones.size {
      if ring.is_open(zones, seam) { mover.is_settled(zones, heap.pins, seam) }
    } by {
      windows.next_seam(zones, seam)
      if zones[seam].above != 0 {
        ref = first_ref(heap, zones[seam].above)
        span_agrees(heap, ref)
        seam_agrees(heap, seam)
      }
    }
  }

  if mover.are_all_settled(zones, heap.pins) {
    prove every ref: Ref {
      if heap.has(ref) and heap.starts_span(ref) and not heap.is_in_pinned_span(ref) {
        not heap.is_free(heap.offset(ref) - 1, heap.offset(ref))
      }
    } by {
      span_agrees(heap, ref)
      seam_agrees(heap, zones[zone_of(ref)].below)
    }
  }
}

proof fn room_is_kept(before: BigHeap, after: BigHeap) {
  spec zones = before.allocator.ring.zones
  spec moved = after.allocator.ring.zones

  require ring.keeps_spans(zones, moved), mover.keeps_pinned(zones, moved, before.pins)
  require mover.only_moves_down(zones, moved), mover.are_all_settled(moved, before.pins)
  require after.allocator.ring.spare_zones == before.allocator.ring.spare_zones

  claim every size: Int {
    if before.has_spare_zone() and before.would_grant(size) { after.would_grant(size) }
  } by {
    counts_agree(before)
    request = allocator.request_for(before.allocator.ring, size)
    mover.still_fits(zones, moved, before.pins, request)
  }
}
