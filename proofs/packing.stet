// Turns what's proved of settled spans into what a user sees of packing.

part of bigheap

// A span is pinned if its zone has a pin.
proof fn pins_agree(heap: BigHeap, ref: Ref) {
  require heap.has(ref)
  claim heap.is_in_pinned_span(ref) == (heap.pins[zone_of(ref)] != 0)

  pinned = heap.pins[zone_of(ref)]
  if pinned != 0 {
    prove heap.is_pinned(reference.join(zone_of(ref), pinned.trailing_zeros()))
  }
}

// The block that a seam starts at. The heap's first seam has none.
spec fn ref_below(heap: BigHeap, seam: Int) -> Ref? {
  require ring.is_open(heap.allocator.ring.zones, seam)

  if seam == 0 {
    none
  } else {
    reference.join(seam, heap.allocator.ring.zones[seam].last_block())
  }
}

// A seam lies between two blocks that border each other, and has their room and their margins.
proof fn seam_agrees(heap: BigHeap, seam: Int) {
  spec zones = heap.allocator.ring.zones

  require ring.is_open(zones, seam), zones[seam].above != 0

  spec low = ref_below(heap, seam)
  spec high = first_ref(heap, zones[seam].above)
  claim heap.borders(low, high) and zone_of(high) == zones[seam].above
  claim heap.room_between(low, high) == ring.seam_size(zones, seam)
  claim heap.margins_between(low, high) == margins.in_seam(zones, seam)

  ring.seam_is_free(zones, seam)
  stretches_agree(heap, ring.seam_start(zones, seam), ring.seam_end(zones, seam))
  zone.blocks_are_inside(zones[zones[seam].above])
  decodes(heap, high)
  margins_agree(heap, high)
  if low is some(ref) {
    zone.blocks_are_inside(zones[seam])
    decodes(heap, ref)
    margins_agree(heap, ref)
  }
}

proof fn margins_agree(heap: BigHeap, ref: Ref) {
  require heap.has(ref)

  spec home = heap.allocator.ring.zones[zone_of(ref)]
  spec limit = margins.limit_in(heap.allocator.ring.zones)
  claim if granule_of(ref) == home.first_block() {
    heap.lower_margin(ref) == margins.reach_below(home, limit)
  }

  claim if granule_of(ref) == home.last_block() {
    heap.upper_margin(ref) == margins.reach_above(home, limit)
  }

  decodes(heap, ref)
  zone.whole_is_multiple(home.size_of(granule_of(ref)), home.shift)
}

// No other blocks border each other.
proof fn border_is_a_seam(heap: BigHeap, low: Ref?, high: Ref) {
  require heap.borders(low, high)

  spec zones = heap.allocator.ring.zones
  spec seam = Int(zones[zone_of(high)].below)
  claim ring.is_open(zones, seam) and zones[seam].above == zone_of(high)
  claim high == first_ref(heap, zone_of(high)) and low == ref_below(heap, seam)

  first = first_ref(heap, zone_of(high))
  zone.blocks_are_inside(zones[zone_of(high)])
  decodes(heap, high)
  decodes(heap, first)
  stands_apart(heap, first, high)
  if low is some(ref) {
    stands_apart(heap, ref, first)
    orders_agree(heap, ref, high)
    orders_agree(heap, ref, first)
  }

  prove high == first
  seam_agrees(heap, seam)
  if ref_below(heap, seam) is some(last) {
    stands_apart(heap, last, high)
    if low is some(ref) { stands_apart(heap, ref, last) }
  }
}

proof fn packings_agree(heap: BigHeap) {
  spec zones = heap.allocator.ring.zones
  claim heap.is_packed() == packer.are_all_settled(zones, heap.pins)

  if heap.is_packed() {
    prove every seam in 0..zones.size { packer.is_settled(zones, heap.pins, seam) } by {
      if ring.is_open(zones, seam) and zones[seam].above != 0 {
        seam_agrees(heap, seam)
        pins_agree(heap, first_ref(heap, zones[seam].above))
      }
    }
  }

  if packer.are_all_settled(zones, heap.pins) {
    prove every low: Ref?, high: Ref {
      if heap.borders(low, high) and not heap.is_in_pinned_span(high) {
        heap.room_between(low, high) <= heap.margins_between(low, high)
      }
    } by {
      border_is_a_seam(heap, low, high)
      seam_agrees(heap, zones[zone_of(high)].below)
      pins_agree(heap, high)
    }
  }
}

// Whether the spans have moved as packing moves them.
spec fn is_packing(before: BigHeap, after: BigHeap) -> Bool {
  ring.keeps_spans(before.allocator.ring.zones, after.allocator.ring.zones)
    and packer.have_all_slid(before.allocator.ring.zones, after.allocator.ring.zones, before.pins)
    and after.pins == before.pins
}

proof fn ends_packed(before: BigHeap, after: BigHeap) {
  require is_packing(before, after)
  claim after.is_packed()

  zones = before.allocator.ring.zones
  moved = after.allocator.ring.zones
  prove every seam in 0..moved.size { packer.is_settled(moved, after.pins, seam) } by {
    if ring.is_open(zones, seam) { packer.leaves_margins(zones, moved, before.pins, seam) }
  }

  packings_agree(after)
}

proof fn stretch_keeps_margins(before: BigHeap, after: BigHeap, low: Ref?, high: Ref) {
  require is_packing(before, after), before.borders(low, high), before.can_keep_margins(low, high)
  claim after.keeps_margins_between(before, low, high)

  zones = before.allocator.ring.zones
  moved = after.allocator.ring.zones
  seam = Int(zones[zone_of(high)].below)
  border_is_a_seam(before, low, high)
  seam_agrees(before, seam)
  prove ring.is_open(moved, seam) and moved[seam].above == zone_of(high)
  prove ref_below(after, seam) == low and first_ref(after, zone_of(high)) == high
  seam_agrees(after, seam)
  pins_agree(before, high)

  margin = margins.in_seam(zones, seam)
  if before.has_gathered_at_end(margin) {
    prove every number in 1..zones.size { before.pins[number] == 0 } by {
      if before.pins[number] != 0 {
        prove before.is_pinned(reference.join(number, before.pins[number].trailing_zeros()))
      }
    }

    stretches_agree(before, before.capacity() - margin, before.capacity())
    packer.end_is_ahead(zones, before.pins, seam, margin)
  }

  packer.leaves_margins(zones, moved, before.pins, seam)
}

proof fn margins_are_kept(before: BigHeap, after: BigHeap) {
  require is_packing(before, after)
  claim after.keeps_margins(before)

  prove every low: Ref?, high: Ref {
    if before.borders(low, high) and before.can_keep_margins(low, high) {
      after.keeps_margins_between(before, low, high)
    }
  } by {
    stretch_keeps_margins(before, after, low, high)
  }
}

proof fn room_is_kept(before: BigHeap, after: BigHeap) {
  require is_packing(before, after)
  require after.allocator.ring.spare_zones == before.allocator.ring.spare_zones

  claim every size: Int {
    if before.has_spare_zone() and before.would_grant(size) { after.would_grant(size) }
  } by {
    counts_agree(before)
    request = allocator.request_for(before.allocator.ring, size)
    packer.still_fits(before.allocator.ring.zones, after.allocator.ring.zones, before.pins, request)
  }
}
