// Turns what's proved of spans and windows into what a user sees of a moving request.

part of bigheap

proof fn has_not_moved(heap: BigHeap) {
  claim heap.has_moved_from(heap)
    and heap.keeps_contents(heap)
    and heap.count_bytes_moved(heap) == 0
  claim every rival: BigHeap { rival.count_bytes_moved(heap) >= 0 } by {
    ring.moves_are_not_negative(heap.allocator.ring.zones, rival.allocator.ring.zones)
  }
}

// The reference of an open zone's first block.
spec fn first_ref(heap: BigHeap, number: Int) -> Ref {
  require 0 < number < heap.allocator.ring.zones.size, heap.allocator.ring.zones[number].starts != 0

  reference.join(number, heap.allocator.ring.zones[number].first_block())
}

proof fn moved_then_added(before: BigHeap, moved: BigHeap, after: BigHeap, added: Ref) {
  require moved.has_moved_from(before), moved.keeps_contents(before), not moved.has(added)
  require after.keeps_other_blocks(moved, added), after.keeps_other_pins(moved, added)
  require after.memory == moved.memory, after.zone_count() == moved.zone_count()
  claim after.has_moved_from(before) and after.keeps_contents(before)
  claim after.count_bytes_moved(before) == moved.count_bytes_moved(before)

  prove every ref: Ref {
    if before.has(ref) {
      after.has(ref) and after.stays_put(moved, ref) and after.block(ref) == moved.block(ref)
    }
  }

  zones = before.allocator.ring.zones
  prove every number in 1..zones.size {
    if zones[number].starts != 0 {
      after.allocator.ring.zones[number].base == moved.allocator.ring.zones[number].base
    }
  } by {
    ref = first_ref(before, number)
    decodes(moved, ref)
    decodes(after, ref)
  }

  ring.same_moves(zones, after.allocator.ring.zones, moved.allocator.ring.zones)
}

// A block moves as far as its zone does.
proof fn block_moves(before: BigHeap, after: BigHeap, ref: Ref) {
  spec zones = before.allocator.ring.zones
  spec moved = after.allocator.ring.zones

  require ring.keeps_spans(zones, moved), before.has(ref)

  claim after.has(ref)
    and after.offset(ref) == before.offset(ref) + ring.distance_moved(zones, moved, zone_of(ref))
    and after.block(ref).size == before.block(ref).size
    and after.granule_size(ref) == before.granule_size(ref)

  prove moved[zone_of(ref)].has_same_span(zones[zone_of(ref)])
  decodes(before, ref)
  decodes(after, ref)
}

proof fn block_is_carried(before: BigHeap, after: BigHeap, ref: Ref) {
  spec zones = before.allocator.ring.zones
  spec moved = after.allocator.ring.zones

  require mover.carries_spans(zones, before.memory, moved, after.memory), before.has(ref)

  claim after.has(ref) and after.block(ref) == before.block(ref)

  home = zones[zone_of(ref)]
  distance = ring.distance_moved(zones, moved, zone_of(ref))
  block_moves(before, after, ref)
  decodes(before, ref)
  zone.blocks_are_inside(home)
  prove mover.is_copy(before.memory, after.memory, home, distance)
  prove every at in before.offset(ref)..before.end(ref) {
    after.memory[at + distance] == before.memory[at]
  }
}

proof fn blocks_keep_order(before: BigHeap, after: BigHeap, low: Ref, high: Ref) {
  spec zones = before.allocator.ring.zones
  spec moved = after.allocator.ring.zones

  require ring.keeps_spans(zones, moved), before.has(low), before.has(high)
  require after.has(low), after.has(high), zone_of(low) != zone_of(high)

  claim (after.offset(low) < after.offset(high)) == (before.offset(low) < before.offset(high))

  orders_agree(before, low, high)
  if before.offset(low) < before.offset(high) {
    ring.keeps_order(zones, moved, zone_of(low), zone_of(high))
  } else {
    ring.keeps_order(zones, moved, zone_of(high), zone_of(low))
  }
}

proof fn orders_agree(heap: BigHeap, low: Ref, high: Ref) {
  require heap.has(low), heap.has(high), zone_of(low) != zone_of(high)

  spec zones = heap.allocator.ring.zones
  spec low_seam = ring.seam_start(zones, zone_of(low))
  spec high_seam = ring.seam_start(zones, zone_of(high))
  claim low_seam != high_seam and (heap.offset(low) < heap.offset(high)) == (low_seam < high_seam)

  ring.blocks_are_as_seams(zones, zone_of(low), granule_of(low), zone_of(high), granule_of(high))
}

proof fn spans_move_blocks(before: BigHeap, after: BigHeap) {
  spec zones = before.allocator.ring.zones
  spec moved = after.allocator.ring.zones

  require mover.carries_spans(zones, before.memory, moved, after.memory)
  require after.pins == before.pins, ring.keeps_pinned(zones, moved, before.pins)

  claim every ref: Ref { after.has(ref) == before.has(ref) }
  claim after.has_moved_from(before) and after.keeps_contents(before)

  prove every ref: Ref {
    if before.has(ref) {
      after.has(ref)
        and after.offset(ref)
          == before.offset(ref) + ring.distance_moved(zones, moved, zone_of(ref))
        and after.granule_size(ref) == before.granule_size(ref)
        and after.block(ref) == before.block(ref)
    }
  } by {
    block_is_carried(before, after, ref)
  }

  prove every low: Ref, high: Ref {
    if before.has(low) and before.has(high) and zone_of(low) != zone_of(high) {
      (after.offset(low) < after.offset(high)) == (before.offset(low) < before.offset(high))
    }
  } by {
    blocks_keep_order(before, after, low, high)
  }
}

proof fn zone_moves(before: BigHeap, after: BigHeap, number: Int) {
  require after.has_moved_from(before), every ref: Ref { after.has(ref) == before.has(ref) }
  require 0 < number <= before.zone_count()

  spec was = before.allocator.ring.zones[number]
  spec home = after.allocator.ring.zones[number]
  claim home.has_same_span(was) and (before.pins[number] == 0 or home.base == was.base)

  prove every granule in 0..64 {
    has_bit(home.starts, granule) == has_bit(was.starts, granule)
  } by {
    prove after.has(reference.join(number, granule)) == before.has(reference.join(number, granule))
  }

  prove home.starts == was.starts
  prove every granule in 0..64 {
    if has_bit(was.starts, granule) {
      home.shift == was.shift
        and home.size_of(granule) == was.size_of(granule)
        and if has_bit(before.pins[number], granule) { home.base == was.base }
    }
  } by {
    ref = reference.join(number, granule)
    decodes(before, ref)
    decodes(after, ref)
  }
}

proof fn blocks_move_spans(before: BigHeap, after: BigHeap) {
  require after.has_moved_from(before), every ref: Ref { after.has(ref) == before.has(ref) }

  spec zones = before.allocator.ring.zones
  spec moved = after.allocator.ring.zones
  claim ring.keeps_spans(zones, moved) and ring.keeps_pinned(zones, moved, before.pins)
  claim after.allocator.ring.spare_zones == before.allocator.ring.spare_zones

  prove every number in 1..zones.size {
    moved[number].has_same_span(zones[number])
      and (before.pins[number] == 0 or moved[number].base == zones[number].base)
  } by {
    zone_moves(before, after, number)
  }

  prove every low in 1..zones.size, high in 1..zones.size {
    if zones[low].starts != 0 and zones[high].starts != 0 and low != high {
      (ring.seam_start(moved, low) < ring.seam_start(moved, high))
        == (ring.seam_start(zones, low) < ring.seam_start(zones, high))
    }
  } by {
    prove before.has(first_ref(before, low)) and before.has(first_ref(before, high))
    orders_agree(before, first_ref(before, low), first_ref(before, high))
    orders_agree(after, first_ref(before, low), first_ref(before, high))
  }

  ring.seams_are_in_order(zones)
  ring.seams_are_in_order(moved)
  prove ring.has_same_order(zones, moved)
  prove every number in 0..zones.size {
    if ring.is_open(zones, number) { moved[number].above == zones[number].above }
  } by {
    ring.keeps_neighbors(zones, moved, number)
  }

  prove every number in 0..zones.size {
    if ring.is_open(zones, number) { moved[number].below == zones[number].below }
  } by {
    prove moved[zones[number].below].above == number
  }

  prove ring.count_spare(moved) == ring.count_spare(zones) by {
    unfold ring.count_spare(moved)
    unfold ring.count_spare(zones)
  }
}

proof fn rival_is_no_cheaper(
  heap: BigHeap,
  rival: BigHeap,
  size: zone.BlockSize,
  best: windows.Window?,
) {
  spec zones = heap.allocator.ring.zones
  spec request = allocator.request_for(heap.allocator.ring, size)

  require not heap.would_grant(size), windows.is_cheapest(zones, heap.pins, request, best)
  require rival.makes_room_in(heap, size)

  claim windows.costs_at_most(best, rival.count_bytes_moved(heap))

  blocks_move_spans(heap, rival)
  gatherer.no_cheaper_way(zones, rival.allocator.ring.zones, heap.pins, request, best)
}

proof fn no_rival_is_cheaper(heap: BigHeap, size: zone.BlockSize, best: windows.Window?) {
  spec request = allocator.request_for(heap.allocator.ring, size)

  require not heap.would_grant(size)
  require windows.is_cheapest(heap.allocator.ring.zones, heap.pins, request, best)

  claim every rival: BigHeap {
    if rival.makes_room_in(heap, size) {
      windows.costs_at_most(best, rival.count_bytes_moved(heap))
    }
  } by {
    rival_is_no_cheaper(heap, rival, size, best)
  }
}

proof fn no_rival_has_bytes(heap: BigHeap, size: Int) {
  require size > heap.allocator.ring.free_bytes, not heap.would_grant(size)
  claim every rival: BigHeap { not rival.makes_room_in(heap, size) }

  if size <= zone.max_capacity {
    request = allocator.request_for(heap.allocator.ring, size)
    gatherer.no_way_without_bytes(heap.allocator.ring.zones, heap.pins, request)
    no_rival_is_cheaper(heap, size, none)
  }
}

// The target is room that no zone encloses, so the block won't go in one that's too coarse.
proof fn seam_is_not_coarse_room(heap: BigHeap, seam: Int, request: requests.Request) {
  require request.fits_seam(heap.allocator.ring.zones, seam)
  claim not heap.has_only_coarse_room(request.size)

  zones = heap.allocator.ring.zones
  from = ring.seam_start(zones, seam)
  requests.seam_is_open_room(zones, seam, request)
  stretches_agree(heap, from, from + request.size)
  prove every low: Ref, high: Ref {
    if heap.encloses(low, high, from, request.size) {
      seams.is_enclosed(zones[zone_of(low)], from, request.size)
    }
  } by {
    decodes(heap, high)
    zone.blocks_are_inside(zones[zone_of(low)])
  }
}

proof fn room_is_made(
  before: BigHeap,
  after: BigHeap,
  size: zone.BlockSize,
  window: windows.Window,
) {
  spec zones = before.allocator.ring.zones
  spec moved = after.allocator.ring.zones
  spec request = allocator.request_for(before.allocator.ring, size)

  require window.is_a_way(zones, before.pins, request), gatherer.is_gathered(zones, moved, window)
  require mover.carries_spans(zones, before.memory, moved, after.memory), after.pins == before.pins
  require after.allocator.ring.spare_zones == before.allocator.ring.spare_zones

  claim after.makes_room_in(before, size) and after.keeps_contents(before)
  claim not after.has_only_coarse_room(size)
  claim 0 <= after.count_bytes_moved(before) <= window.span_bytes

  gatherer.gathered_fits(zones, moved, before.pins, request, window)
  ring.moves_are_not_negative(zones, moved)
  spans_move_blocks(before, after)
  seam_is_not_coarse_room(after, window.target, request)
}
