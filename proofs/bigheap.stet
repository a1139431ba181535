// Turns what's proved of zones and granules into what a user sees: references and their blocks.

part of bigheap

// Only live blocks are pinned, so a new one starts without a pin.
spec fn are_pins_of(pins: [u64], zones: [Zone]) -> Bool {
  pins.size == zones.size and every number in 0..zones.size, granule in 0..64 {
    if has_bit(pins[number], granule) { has_bit(zones[number].starts, granule) }
  }
}

proof fn decodes(heap: BigHeap, ref: Ref) {
  require heap.has(ref)

  spec zone = heap.allocator.ring.zones[zone_of(ref)]
  claim heap.offset(ref) == zone.place(granule_of(ref))
    and heap.end(ref) == zone.end_of(granule_of(ref))
  claim heap.granule_size(ref) == 1 << zone.shift
}

proof fn one_more_block(before: BigHeap, after: BigHeap, changed: Ref) {
  require before.allocator.ring.removes_block(after.allocator.ring, changed)
  claim after.has(changed) and not before.has(changed)
  claim after.keeps_other_blocks(before, changed) and before.keeps_other_blocks(after, changed)
  claim after.block(changed).size
    == after.allocator.ring.zones[zone_of(changed)].size_of(granule_of(changed))

  decodes(after, changed)
  prove every ref: Ref {
    if ref != changed { after.has(ref) == before.has(ref) }
  }

  prove every ref: Ref {
    if ref != changed and after.has(ref) { after.stays_put(before, ref) }
  } by {
    decodes(before, ref)
    decodes(after, ref)
  }
}

proof fn stretches_agree(heap: BigHeap, from: Int, to: Int) {
  spec zones = heap.allocator.ring.zones
  claim heap.is_free(from, to)
    == (0 <= from and to <= heap.capacity() and ring.is_free(zones, from, to))

  if heap.is_free(from, to) {
    prove every number in 1..zones.size, granule in 0..64 {
      if has_bit(zones[number].starts, granule) {
        zones[number].end_of(granule) <= from or to <= zones[number].place(granule)
      }
    } by {
      decodes(heap, reference.join(number, granule))
    }
  }
}

proof fn counts_agree(heap: BigHeap) {
  spec zones = heap.allocator.ring.zones
  claim heap.count_free_bytes() == heap.allocator.ring.free_bytes
  claim heap.count_open_zones() == heap.zone_count() - heap.allocator.ring.spare_zones
  claim heap.allocator.ring.free_references
    == 64 * heap.allocator.ring.spare_zones + heap.count_free_granules()

  free_bytes_agree(heap, heap.capacity())
  ring.references_add_up(zones)
  prove every number in 1..zones.size {
    (zones[number].starts != 0) == any ref: Ref { heap.has(ref) and zone_of(ref) == number }
  } by {
    if zones[number].starts != 0 {
      prove heap.has(reference.join(number, zones[number].first_block()))
    }
  }

  unfold ring.count_spare(zones)
}

proof fn free_bytes_agree(heap: BigHeap, bytes: Int) {
  require 0 <= bytes <= heap.capacity()
  claim range_list(0, bytes).count(at => heap.is_free(at, at + 1))
    == ring.count_free(heap.allocator.ring.zones, bytes)
  decreases bytes

  if bytes > 0 {
    free_bytes_agree(heap, bytes - 1)
    stretches_agree(heap, bytes - 1, bytes)
  }
}

proof fn refusals_agree(heap: BigHeap, size: Int) {
  require size >= 1

  spec zones = heap.allocator.ring.zones
  claim heap.has_room(size) == ring.has_room(zones, size)
  claim if allocator.lacks_references(heap.allocator.ring, size) { not heap.can_name_room(size) }

  counts_agree(heap)
  prove every from in 0..heap.capacity() {
    heap.is_free(from, from + size)
      == (from + size <= heap.capacity() and ring.is_free(zones, from, from + size))
  } by {
    stretches_agree(heap, from, from + size)
  }

  prove every neighbor: Ref {
    every granule in 0..64 {
      if heap.has(neighbor) and heap.fits_beside(neighbor, granule, size) {
        seams.fits_beside(zones, zone_of(neighbor), granule_of(neighbor), granule, size)
      }
    }
  } by {
    places_agree(heap, neighbor, granule, size)
  }

  prove every neighbor: Ref {
    if heap.has(neighbor) and not heap.is_too_coarse(neighbor, size) {
      zones[zone_of(neighbor)].shift <= allocator.coarsest_for(heap.allocator.ring, size)
    }
  } by {
    limits_agree(heap, neighbor, size)
  }
}

proof fn limits_agree(heap: BigHeap, ref: Ref, size: Int) {
  require heap.has(ref), size >= 1

  spec shift = heap.allocator.ring.zones[zone_of(ref)].shift
  claim heap.is_too_coarse(ref, size) == (shift > allocator.coarsest_for(heap.allocator.ring, size))

  decodes(heap, ref)
}

proof fn last_resorts_agree(heap: BigHeap, size: Int) {
  require size >= 1
  claim if allocator.is_last_resort(heap.allocator.ring, size) {
    heap.has_spare_zone() and heap.has_only_coarse_room(size)
  }

  counts_agree(heap)
  if allocator.is_last_resort(heap.allocator.ring, size) {
    prove every from in 0..heap.capacity() {
      if heap.is_free(from, from + size) {
        any low: Ref, high: Ref {
          heap.encloses(low, high, from, size) and heap.is_too_coarse(low, size)
        }
      }
    } by {
      stretch_is_enclosed(heap, from, size)
    }
  }
}

// The two blocks are the zone's first and its last.
proof fn stretch_is_enclosed(heap: BigHeap, from: Int, size: Int) {
  require size >= 1, allocator.is_last_resort(heap.allocator.ring, size)
  require heap.is_free(from, from + size)
  claim any low: Ref, high: Ref {
    heap.encloses(low, high, from, size) and heap.is_too_coarse(low, size)
  }

  zones = heap.allocator.ring.zones
  coarsest = allocator.coarsest_for(heap.allocator.ring, size)
  stretches_agree(heap, from, from + size)

  number =
    zones.find_where(home => seams.is_enclosed(home, from, size) and home.shift > coarsest) else 0
  zone.outer_blocks(zones[number])
  first = reference.join(number, zones[number].first_block())
  last = reference.join(number, zones[number].last_block())
  decodes(heap, first)
  decodes(heap, last)
  limits_agree(heap, first, size)
}

proof fn places_agree(heap: BigHeap, neighbor: Ref, granule: Int, size: Int) {
  require heap.has(neighbor),
    0 <= granule < 64,
    size >= 1,
    heap.fits_beside(neighbor, granule, size)
  claim seams.fits_beside(
    heap.allocator.ring.zones,
    zone_of(neighbor),
    granule_of(neighbor),
    granule,
    size,
  )

  decodes(heap, neighbor)
  home = heap.allocator.ring.zones[zone_of(neighbor)]
  from = home.place(granule)
  zone.whole_is_multiple(home.size_of(granule_of(neighbor)), home.shift)
  stretches_agree(heap, from, heap.offset(neighbor))
  stretches_agree(heap, heap.end(neighbor), from + size)
}

internal proof fn stands_apart(heap: BigHeap, ref: Ref, other: Ref) {
  require heap.has(ref), heap.has(other)
  claim 0 <= heap.offset(ref) < heap.end(ref) <= heap.capacity()
  claim ref == other or heap.end(ref) <= heap.offset(other) or heap.end(other) <= heap.offset(ref)

  decodes(heap, other)
  ring.stands_apart(heap.allocator.ring.zones, zone_of(ref), granule_of(ref))
}

internal proof fn empty_heap_is_free(heap: BigHeap) {
  require heap.is_empty()
  claim heap.count_free_bytes() == heap.capacity()
  claim heap.count_open_zones() == 0 and heap.count_free_granules() == 0

  zones = heap.allocator.ring.zones
  prove every number in 1..zones.size { zones[number].starts == 0 } by {
    prove heap.has(reference.join(number, zones[number].first_block()))
  }

  ring.all_is_free(zones, heap.capacity())
  counts_agree(heap)
}

internal proof fn room_is_counted(heap: BigHeap, size: Int) {
  require size >= 1
  claim if heap.has_room(size) { size <= heap.count_free_bytes() }

  counts_agree(heap)
  prove every from in 0..heap.capacity() {
    if heap.is_free(from, from + size) { size <= heap.count_free_bytes() }
  } by {
    stretches_agree(heap, from, from + size)
    ring.counts_stretch(heap.allocator.ring.zones, from, from + size, heap.capacity())
  }
}

internal proof fn freed_room_has_a_name(before: BigHeap, after: BigHeap, ref: Ref) {
  require before.has(ref), not after.has(ref), after.keeps_other_blocks(before, ref)
  require after.capacity() == before.capacity(), after.zone_count() == before.zone_count()
  claim after.has_room(before.block(ref).size) and after.can_name_room(before.block(ref).size)

  stands_apart(before, ref, ref)
  prove every other: Ref {
    if after.has(other) {
      after.end(other) <= before.offset(ref) or before.end(ref) <= after.offset(other)
    }
  } by {
    stands_apart(before, ref, other)
  }

  prove after.is_free(before.offset(ref), before.end(ref))

  number = zone_of(ref)
  home = after.allocator.ring.zones[number]
  if home.starts == 0 {
    counts_agree(after)
    ring.counts_spare(after.allocator.ring.zones, number)
  } else {
    // The neighbor is the zone's next block, or else its last one.
    later = home.starts & runs.range(granule_of(ref), 64)
    runs.bit_by_bit(home.starts, runs.range(granule_of(ref), 64))
    runs.lowest_and_highest(later)
    zone.outer_blocks(home)
    granule = if later != 0 { later.trailing_zeros() } else { home.last_block() }
    neighbor = reference.join(number, granule)
    fits_beside_nearest(before, after, ref, neighbor)
    zone_still_suits(before, after, ref, neighbor)
  }
}

proof fn zone_still_suits(before: BigHeap, after: BigHeap, ref: Ref, neighbor: Ref) {
  require before.has(ref), not after.has(ref), after.keeps_other_blocks(before, ref)
  require after.capacity() == before.capacity(), after.zone_count() == before.zone_count()
  require after.has(neighbor), zone_of(neighbor) == zone_of(ref)
  claim not after.is_too_coarse(neighbor, before.block(ref).size)

  decodes(before, ref)
  limits_agree(before, ref, before.block(ref).size)
  prove not before.is_too_coarse(ref, before.block(ref).size)
  prove after.stays_put(before, neighbor)
}

proof fn fits_beside_nearest(before: BigHeap, after: BigHeap, ref: Ref, neighbor: Ref) {
  require before.has(ref), not after.has(ref), after.keeps_other_blocks(before, ref)
  require after.capacity() == before.capacity(),
    after.has(neighbor),
    zone_of(neighbor) == zone_of(ref)
  require every other: Ref {
    if after.has(other) and zone_of(other) == zone_of(ref) {
      not (granule_of(ref) < granule_of(other) < granule_of(neighbor)
        or granule_of(neighbor) < granule_of(other) < granule_of(ref))
    }
  }

  claim after.fits_beside(neighbor, granule_of(ref), before.block(ref).size)

  zones = before.allocator.ring.zones
  home = zones[zone_of(ref)]
  decodes(before, ref)
  decodes(before, neighbor)
  stands_apart(before, ref, neighbor)
  stands_apart(before, neighbor, ref)
  zone.blocks_are_in_order(home)
  prove after.stays_put(before, neighbor)
  from = min(before.offset(ref), before.end(neighbor))
  to = max(before.end(ref), before.offset(neighbor))
  prove every other: Ref {
    if after.has(other) { after.end(other) <= from or to <= after.offset(other) }
  } by {
    decodes(before, other)
    zone.blocks_are_in_order(zones[zone_of(other)])
  }

  prove after.is_free(from, to)
  if granule_of(neighbor) < granule_of(ref) {
    size = home.size_of(granule_of(neighbor))
    prove size == (home.stop(granule_of(neighbor)) - granule_of(neighbor)) << home.shift
    prove zone.is_whole(size, home.shift)
    zone.whole_is_multiple(size, home.shift)
  }

  prove before.offset(ref)
    == after.offset(neighbor)
      + (granule_of(ref) - granule_of(neighbor)) * after.granule_size(neighbor)
}
