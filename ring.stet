// The zones, and the counts of what's free in them. The open ones form a ring in the order of their
// addresses, and the rest are spare. It carries out changes, and leaves choosing them to its
// caller.

import ./reference { Granule, Ref, ZoneNumber, granule_of, max_zones, zone_granules, zone_of }
import ./zone { BlockSize, Offset, Shift, Zone }

pub type ZoneCount = Int where 1 <= it <= max_zones

pub type Ring {
  // Zone 0 closes the ring of open zones. It ends at offset 0 and starts at the heap's capacity.
  pub readonly zones: List<Zone>,

  // The zones that aren't open are linked by `above`, and 0 ends the list.
  next_spare: ZoneNumber,
  pub readonly spare_zones: Size,
  pub readonly free_bytes: Offset,

  // One for each free granule, and 64 for each spare zone.
  pub readonly free_references: Size,
}

pub fn Ring.new(capacity: Offset, zone_count: ZoneCount) -> Ring {
  var zones = List.filled(zone_count + 1, Zone.unopened())
  zones[0] = Zone.ring_end(capacity)
  for number in 1..zone_count { zones[number].above = u16(number + 1) }

  Ring {
    zones,
    next_spare: 1,
    spare_zones: zone_count,
    free_bytes: capacity,
    free_references: zone_count * zone_granules,
  }
}

pub fn Ring.open_zones(self) -> Size { @zones.size - 1 - @spare_zones }

pub fn Ring.has(self, ref: Ref) -> Bool {
  zone_of(ref) < @zones.size and @zones[zone_of(ref)].has_block(granule_of(ref))
}

pub fn Ring.offset(self, ref: Ref) -> Int { @zones[zone_of(ref)].address(granule_of(ref)) }

pub fn Ring.block_end(self, ref: Ref) -> Int { @zones[zone_of(ref)].block_end(granule_of(ref)) }

pub fn Ring.granule_size(self, ref: Ref) -> Int { 1 << @zones[zone_of(ref)].shift }

pub fn Ring.gap_above(self, number: ZoneNumber) -> Offset {
  @zones[@zones[number].above].start() - @zones[number].end
}

// Puts a block in a hole.
pub inline fn Ring.add_block(edit self, ref: Ref, size: BlockSize) {
  edit home = @zones[zone_of(ref)]
  taken = home.add_block(granule_of(ref), size)
  @free_bytes -= taken
  @free_references -= taken >> home.shift
}

// Puts a block just after a zone's last one, and moves the zone's end.
pub fn Ring.grow_up(edit self, ref: Ref, size: BlockSize, end: Offset) {
  edit home = @zones[zone_of(ref)]
  free_before = home.free
  @free_bytes -= home.grow_up(granule_of(ref), size, end)
  @free_references += home.free.count_ones() - free_before.count_ones()
}

// Opens a spare zone in the gap above `below`, with a block at its base.
pub fn Ring.open(
  edit self,
  below: ZoneNumber,
  base: Offset,
  end: Offset,
  shift: Shift,
  size: BlockSize,
) -> Ref {
  number = @next_spare
  @next_spare = @zones[number].above
  @spare_zones -= 1

  link(edit @zones, number, @zones[below].above)
  link(edit @zones, below, number)
  @free_bytes -= @zones[number].open(base, end, shift, size)
  @free_references -= zone_granules - @zones[number].free.count_ones()
  reference.join(number, 0)
}

// Moves a zone's edges. The references of any granules that it lets go of are out of use until it
// grows again or is retired.
pub fn Ring.hold(edit self, number: ZoneNumber, first: Granule, end: Offset) {
  edit held = @zones[number]
  free_before = held.free
  held.hold(first, end)
  @free_references += held.free.count_ones() - free_before.count_ones()
}

pub fn Ring.lower_run_limit(edit self, number: ZoneNumber) { @zones[number].lower_run_limit() }

// Frees a block. If that empties its zone, the zone is retired, and gives back its bytes and
// references for a zone of any granule size to use.
pub inline fn Ring.remove_block(edit self, ref: Ref) {
  number = zone_of(ref)
  edit home = @zones[number]
  freed = home.remove_block(granule_of(ref))
  @free_bytes += freed
  @free_references += freed >> home.shift
  if not home.is_empty() { return }

  Zone { below, above, free, .. } = @zones[number]
  link(edit @zones, below, above)
  @zones[number].above = u16(@next_spare)
  @next_spare = number
  @spare_zones += 1
  @free_references += zone_granules - free.count_ones()
}

fn link(edit zones: [Zone], below: ZoneNumber, above: ZoneNumber) {
  zones[below].above = u16(above)
  zones[above].below = u16(below)
}
