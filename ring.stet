// The zones, and the counts of what's free in them. The open ones form a ring in the order of their
// addresses, and the rest are spare. It carries out changes, and leaves choosing them to its
// caller.
//
// A zone's span runs from the start of its first block to the end of its last. A seam is all the
// free bytes from one span to the next: the gap, and the free granules on both sides of it. Each
// seam is named by the zone below it.

part proofs/moves, proofs/ring, proofs/walks

import ./reference { Granule, Ref, ZoneNumber, granule_of, max_zones, zone_granules, zone_of }
import ./runs
import ./zone { BlockSize, Offset, Shift, Zone, blocks_are_in_order, blocks_are_inside, is_fit }

pub type ZoneCount = Int where 1 <= it <= max_zones

pub type Ring {
  // Zone 0 closes the ring of open zones. It ends at offset 0 and starts at the heap's capacity.
  pub readonly zones: List<Zone>,

  // The zones that aren't open are linked by `above`, and 0 ends the list.
  next_spare: ZoneNumber,
  pub readonly spare_zones: Size,
  pub readonly free_bytes: Offset,

  // One for each free granule, and 64 for each spare zone.
  pub readonly free_references: Size,

  // The spare zones, with the next to be used last.
  spares: ProofOnly<List<Int>>,
}
  claim is_ring(@zones)
  claim are_spares(@zones, @spares, @next_spare) and @spares.size == @spare_zones
  claim @spare_zones == count_spare(@zones)
  claim @free_bytes == count_free(@zones, @zones[0].base)
  claim @free_references == count_references(@zones)

pub fn Ring.new(capacity: Offset, zone_count: ZoneCount) -> Ring {
  claim never panics
  claim result.capacity() == capacity and result.zones.size == zone_count + 1
  claim every zone in result.zones { zone.starts == 0 }

  var zones = List.filled(zone_count + 1, Zone.unopened())
  zones[0] = Zone.ring_end(capacity)
  for number in 1..zone_count {
    invariant zones.size == zone_count + 1 and zones[0] == Zone.ring_end(capacity)
    invariant every at in 1..=zone_count {
      zones[at].starts == 0 and zones[at].above == if at < number { at + 1 } else { 0 }
    }

    zones[number].above = u16(number + 1)
  }

  proof all_is_free(zones, capacity)
  Ring {
    zones,
    next_spare: 1,
    spare_zones: zone_count,
    free_bytes: capacity,
    free_references: zone_count * zone_granules,
    spares: proof_only(range_list(0, zone_count).map(at => zone_count - at)),
  }
}

pub fn Ring.open_zones(self) -> Size { @zones.size - 1 - @spare_zones }

pub fn Ring.has(self, ref: Ref) -> Bool {
  zone_of(ref) < @zones.size and @zones[zone_of(ref)].has_block(granule_of(ref))
}

internal fn Ring.offset(self, ref: Ref) -> Int {
  proved require @has(ref)

  @zones[zone_of(ref)].address(granule_of(ref))
}

internal fn Ring.block_end(self, ref: Ref) -> Int {
  proved require @has(ref)
  claim never panics
  claim result == @zones[zone_of(ref)].end_of(granule_of(ref))
  claim 0 <= @offset(ref) < result <= @capacity()

  proof stands_apart(@zones, zone_of(ref), granule_of(ref))
  @zones[zone_of(ref)].block_end(granule_of(ref))
}

internal fn Ring.granule_size(self, ref: Ref) -> Int {
  proved require @has(ref)

  1 << @zones[zone_of(ref)].shift
}

internal fn Ring.gap_above(self, number: ZoneNumber) -> Offset {
  proved require is_open(@zones, number)
  claim never panics

  @zones[@zones[number].above].start() - @zones[number].end
}

// Puts a block in a hole.
internal inline fn Ring.add_block(edit self, ref: Ref, size: BlockSize) {
  spec number = zone_of(ref)
  proved require number < @zones.size and @zones[number].has_hole(granule_of(ref), size)
  claim never panics
  claim @adds_block(old self, ref, size) and changes_one(old @zones, @zones, number)
  claim @zones[number].size_of(granule_of(ref)) >= 1 << @zones[number].shift
  claim @zones[number].run_limit == old @zones[number].run_limit or @zones[number].run_limit == 0

  spec before = @zones
  edit home = @zones[zone_of(ref)]
  taken = home.add_block(granule_of(ref), size)
  proof changed_one(before, @zones, number)
  proof added_block(before, @zones, number, granule_of(ref))
  @free_bytes -= taken
  @free_references -= taken >> home.shift
}

// Puts a block just after a zone's last one, and moves the zone's end.
internal fn Ring.grow_up(edit self, ref: Ref, size: BlockSize, end: Offset) {
  spec number = zone_of(ref)
  proved require number < @zones.size and @zones[number].can_grow_up(granule_of(ref), size, end)
  proved require end <= @zones[@zones[number].above].start()
  claim never panics
  claim @adds_block(old self, ref, size) and changes_one(old @zones, @zones, number)

  spec before = @zones
  edit home = @zones[zone_of(ref)]
  free_before = home.free
  taken = home.grow_up(granule_of(ref), size, end)
  proof changed_one(before, @zones, number)
  proof added_block(before, @zones, number, granule_of(ref))
  @free_bytes -= taken
  @free_references += home.free.count_ones() - free_before.count_ones()
}

// Opens a spare zone in the gap above `below`, with a block at its base.
internal fn Ring.open(
  edit self,
  below: ZoneNumber,
  base: Offset,
  end: Offset,
  shift: Shift,
  size: BlockSize,
) -> Ref {
  proved require @spare_zones > 0 and is_open(@zones, below) and is_fit(base, shift, 0, size, end)
  proved require @zones[below].end <= base and end <= @zones[@zones[below].above].start()
  claim never panics
  claim @adds_block(old self, result, size)
    and keeps_other_zones(old @zones, @zones, zone_of(result))
  claim @zones[zone_of(result)].shift == shift

  spec before = @zones
  number = @next_spare
  @next_spare = @zones[number].above
  @spare_zones -= 1
  @spares = proof_only(@spares[..@spares.size - 1])

  taken = @zones[number].open(base, end, shift, size)
  link(edit @zones, number, @zones[below].above)
  link(edit @zones, below, number)
  proof joined_ring(before, @zones, number, below)
  proof recount(before, @zones, number)
  proof added_block(before, @zones, number, 0)
  @free_bytes -= taken
  @free_references -= zone_granules - @zones[number].free.count_ones()
  reference.join(number, 0)
}

// Moves a zone's edges. The references of any granules that it lets go of are out of use until it
// grows again or is retired.
internal fn Ring.hold(edit self, number: ZoneNumber, first: Granule, end: Offset) {
  proved require can_hold(@zones, number, first, end)
  claim never panics
  claim keeps_blocks(old @zones, @zones) and changes_one(old @zones, @zones, number)
  claim @zones[number].holds(old @zones[number], first, end)

  spec before = @zones
  edit held = @zones[number]
  free_before = held.free
  held.hold(first, end)
  proof changed_one(before, @zones, number)
  proof kept_blocks(before, @zones)
  @free_references += held.free.count_ones() - free_before.count_ones()
}

// Moves a zone into the gap below it or above it.
internal fn Ring.move_by(edit self, number: ZoneNumber, distance: Int) {
  proved require can_move(@zones, number, distance)
  claim never panics
  claim changes_one(old @zones, @zones, number) and @zones[number].has_same_span(old @zones[number])
  claim @zones[number].base == old @zones[number].base + distance
  claim @zones[number].run_limit == old @zones[number].run_limit

  spec before = @zones
  @zones[number].move_by(distance)
  proof changed_one(before, @zones, number)

  // As many bytes are free as before. A move down is a move up in reverse.
  proof if distance >= 0 {
    moved_up(before, @zones, number)
  } else {
    moved_up(@zones, before, number)
  }
}

internal fn Ring.lower_run_limit(edit self, number: ZoneNumber) {
  proved require number < @zones.size and @zones[number].starts != 0
  claim never panics
  claim changes_one(old @zones, @zones, number)
  claim @zones[number].has_same_granules(old @zones[number])
  claim @zones[number].run_limit == runs.longest(@zones[number].free)

  spec before = @zones
  @zones[number].lower_run_limit()
  proof changed_one(before, @zones, number)
  proof kept_blocks(before, @zones)
}

// Frees a block. If that empties its zone, the zone is retired, and gives back its bytes and
// references for a zone of any granule size to use.
internal inline fn Ring.remove_block(edit self, ref: Ref) {
  proved require @has(ref)
  claim never panics
  claim @removes_block(old self, ref) and keeps_other_zones(old @zones, @zones, zone_of(ref))
  claim @zones[zone_of(ref)].shift == old @zones[zone_of(ref)].shift

  spec before = @zones
  number = zone_of(ref)
  proof blocks_are_in_order(@zones[number])
  freed = @zones[number].remove_block(granule_of(ref))
  Zone { below, above, free, shift, .. } = @zones[number]
  if @zones[number].is_empty() {
    link(edit @zones, below, above)
    @zones[number].above = u16(@next_spare)
    proof left_ring(before, @zones, number)
    proof recount(before, @zones, number)
    @next_spare = number
    @spares = proof_only(@spares + [number])
    @spare_zones += 1
    @free_references += zone_granules - free.count_ones() + (freed >> shift)
  } else {
    proof changed_one(before, @zones, number)
    @free_references += freed >> shift
  }

  proof added_block(@zones, before, number, granule_of(ref))
  @free_bytes += freed
}

fn link(edit zones: [Zone], below: ZoneNumber, above: ZoneNumber) {
  proved require below < zones.size and above < zones.size
  claim never panics
  claim zones.size == old zones.size and every number, zone in zones {
    was = (old zones)[number]
    zone.is_same_but_for_links(was)
      and zone.above == (if number == below { above } else { Int(was.above) })
      and zone.below == (if number == above { below } else { Int(was.below) })
  }

  zones[below].above = u16(above)
  zones[above].below = u16(below)
}
