// What a zone's two words mean, and what follows for its blocks.

part of zone

// The zone holds `bytes` from its base, less the granules below `first`. Only granules that it
// holds are free or start a block, and each of the others goes on a block from the granule below.
spec fn are_blocks(starts: u64, free: u64, first: Int, bytes: Int, shift: Shift) -> Bool {
  whole = bytes >> shift
  top = (bytes + (1 << shift) - 1) >> shift
  0 <= first < top <= 64 and every granule in 0..64 {
    if has_bit(free, granule) {
      first <= granule < whole and not has_bit(starts, granule)
    } else if has_bit(starts, granule) {
      first <= granule < top
    } else {
      not first <= granule < top or (granule > first and not has_bit(free, granule - 1))
    }
  }
}

// The granule just past the zone's last, which may be a short one.
pub spec fn Zone.top(self) -> Int { (Int(@end) - @base + (1 << @shift) - 1) >> @shift }

// The number of whole granules below the zone's end.
pub spec fn Zone.whole(self) -> Int { (Int(@end) - @base) >> @shift }

pub spec fn Zone.place(self, granule: Int) -> Int { @base + (granule << @shift) }

// The granule just past a block.
pub spec fn Zone.stop(self, granule: Int) -> Int { next_stop(@starts, @free, @top(), granule) }

spec fn next_stop(starts: u64, free: u64, top: Int, granule: Int) -> Int {
  opaque

  claim if granule < top { is_next_stop(starts, free, top, granule, result) }
  decreases top - granule

  next = granule + 1
  is_stop = next >= top or has_bit(starts, next) or has_bit(free, next)
  if is_stop { next } else { next_stop(starts, free, top, next) }
}

spec fn is_next_stop(starts: u64, free: u64, top: Int, granule: Int, stop: Int) -> Bool {
  granule < stop <= top
    and (stop == top or has_bit(starts, stop) or has_bit(free, stop))
    and every inside in granule + 1..stop {
      not has_bit(starts, inside) and not has_bit(free, inside)
    }
}

spec fn Zone.stops_at(self, granule: Int, stop: Int) -> Bool {
  is_next_stop(@starts, @free, @top(), granule, stop)
}

pub spec fn Zone.end_of(self, granule: Int) -> Int { min(@place(@stop(granule)), Int(@end)) }

pub spec fn Zone.size_of(self, granule: Int) -> Int { @end_of(granule) - @place(granule) }

pub spec fn Zone.first_block(self) -> Int { @starts.trailing_zeros() }

pub spec fn Zone.last_block(self) -> Int { @starts.bit_width() - 1 }

// Both have no block at this granule, or they have one with the same bytes and granule size.
pub spec fn Zone.has_same_block(self, before: Zone, granule: Int) -> Bool {
  has_bit(@starts, granule) == has_bit(before.starts, granule)
    and if has_bit(@starts, granule) {
      @base == before.base and @shift == before.shift and @end_of(granule) == before.end_of(granule)
    }
}

pub spec fn Zone.keeps_blocks(self, before: Zone) -> Bool {
  @starts == before.starts and every granule in 0..64 { @has_same_block(before, granule) }
}

// The zone has the same blocks at the same granules, though it may have moved.
pub spec fn Zone.has_same_span(self, before: Zone) -> Bool {
  @starts == before.starts and every granule in 0..64 {
    if has_bit(@starts, granule) {
      @shift == before.shift and @size_of(granule) == before.size_of(granule)
    }
  }
}

// The only change to the blocks is a new one, with less than a granule to spare.
pub spec fn Zone.adds_block(self, before: Zone, granule: Int, size: Int) -> Bool {
  @starts != 0
    and before.removes_block(self, granule)
    and size <= @size_of(granule) < size + (1 << @shift)
}

pub spec fn Zone.removes_block(self, before: Zone, granule: Int) -> Bool {
  has_bit(before.starts, granule)
    and not has_bit(@starts, granule)
    and every other in 0..64 { other == granule or @has_same_block(before, other) }
}

pub spec fn Zone.has_same_granules(self, before: Zone) -> Bool {
  @starts == before.starts
    and @free == before.free
    and @base == before.base
    and @end == before.end
    and @first == before.first
    and @shift == before.shift
}

pub spec fn Zone.is_same_but_for_links(self, before: Zone) -> Bool {
  @has_same_granules(before) and @run_limit == before.run_limit
}

pub spec fn Zone.can_grow_up(self, granule: Int, size: BlockSize, end: Int) -> Bool {
  @starts != 0
    and @place(granule) == @end_of(@last_block())
    and is_fit(@base, @shift, granule, size, end)
}

// The zone has these edges and the same blocks.
pub spec fn Zone.holds(self, before: Zone, first: Int, end: Int) -> Bool {
  @first == first
    and @end == end
    and @base == before.base
    and @shift == before.shift
    and @keeps_blocks(before)
}

// Whether enough free granules for a block begin here.
pub spec fn Zone.has_hole(self, granule: Int, size: BlockSize) -> Bool {
  @starts != 0 and has_run(@free, granule, granule + granules_for(size, @shift))
}

// Whether a zone can end here, and have this block as its last. Only that may have a short granule.
pub spec fn is_fit(base: Int, shift: Shift, granule: Int, size: BlockSize, end: Int) -> Bool {
  base + (granule << shift) + size <= end <= base + (64 << shift)
    and (is_whole(end - base, shift)
      or end <= base + ((granule + granules_for(size, shift)) << shift))
}

pub spec fn is_whole(bytes: Int, shift: Shift) -> Bool { (bytes >> shift) << shift == bytes }

pub spec fn Zone.can_hold(self, first: Int, end: Int) -> Bool {
  @starts != 0
    and 0 <= first <= @first_block()
    and 0 <= @place(first)
    and @end_of(@last_block()) <= end <= @place(64)
    and (end == @end or (is_whole(end - @base, @shift) and is_whole(Int(@end) - @base, @shift)))
}

proof fn stop_is(zone: Zone, granule: Int, stop: Int) {
  require zone.stops_at(granule, stop)
  claim zone.stop(granule) == stop
}

// The granules below the first block and above the last are free.
pub proof fn outer_blocks(zone: Zone) {
  require zone.starts != 0
  claim has_bit(zone.starts, zone.first_block()) and has_bit(zone.starts, zone.last_block())
  claim every granule in 0..64 {
    if has_bit(zone.starts, granule) {
      zone.first_block() <= granule <= zone.last_block()
        and zone.stop(granule) <= zone.stop(zone.last_block())
    }
  }

  claim every granule in Int(zone.first)..zone.first_block() { has_bit(zone.free, granule) }
  claim every granule in zone.stop(zone.last_block())..zone.top() { has_bit(zone.free, granule) }

  runs.lowest_and_highest(zone.starts)
}

// A block keeps its bytes if it stops at the same granule, and the zone's end doesn't cut it anew.
proof fn keeps_other_blocks(before: Zone, after: Zone, changed: Int) {
  require after.base == before.base and after.shift == before.shift
  require every granule in 0..64 {
    if granule != changed and has_bit(before.starts, granule) {
      has_bit(after.starts, granule) and after.stops_at(granule, before.stop(granule))
    }
  }

  require every granule in 0..64 {
    if granule != changed and has_bit(before.starts, granule) {
      after.end == before.end or (before.stop(granule) <= min(before.whole(), after.whole()))
    }
  }

  claim every granule in 0..64 {
    if granule != changed and has_bit(before.starts, granule) {
      after.has_same_block(before, granule)
    }
  }
}

// A zone's blocks lie inside it, in the order of their granules.
pub proof fn blocks_are_in_order(zone: Zone) {
  claim if zone.starts != 0 { zone.start() < zone.end <= zone.place(64) }
  claim every granule in 0..64 {
    if has_bit(zone.starts, granule) {
      zone.starts != 0 and zone.start() <= zone.place(granule) < zone.end_of(granule) <= zone.end
    }
  }

  claim every low in 0..64, high in low + 1..64 {
    if has_bit(zone.starts, low) and has_bit(zone.starts, high) {
      zone.end_of(low) <= zone.place(high)
    }
  }
}

// Where the zone's blocks begin and end. Zone 0 has none, and stands for the heap's two ends.
pub spec fn Zone.bottom_of_blocks(self) -> Int {
  if @starts == 0 { @base } else { @place(@first_block()) }
}

pub spec fn Zone.top_of_blocks(self) -> Int {
  if @starts == 0 { 0 } else { @end_of(@last_block()) }
}

pub spec fn Zone.span_length(self) -> Int {
  if @starts == 0 { 0 } else { @top_of_blocks() - @bottom_of_blocks() }
}

pub proof fn blocks_are_inside(zone: Zone) {
  require zone.starts != 0
  claim has_bit(zone.starts, zone.first_block()) and has_bit(zone.starts, zone.last_block())
  claim zone.blocks_start() == zone.bottom_of_blocks() and zone.blocks_end() == zone.top_of_blocks()
  claim zone.start() <= zone.bottom_of_blocks() < zone.top_of_blocks() <= zone.end <= zone.place(64)
  claim every granule in 0..64 {
    if has_bit(zone.starts, granule) {
      zone.bottom_of_blocks() <= zone.place(granule)
        and zone.end_of(granule) <= zone.top_of_blocks()
    }
  }

  // A short granule belongs to the last block.
  claim if is_whole(Int(zone.end) - zone.base, zone.shift) {
    zone.top_of_blocks() == zone.place(zone.stop(zone.last_block()))
  } else {
    zone.top_of_blocks() == zone.end and not is_whole(zone.size_of(zone.last_block()), zone.shift)
  }

  outer_blocks(zone)
  blocks_are_in_order(zone)
  prove zone.whole() == zone.top() or not has_bit(zone.free, zone.top() - 1)
  prove is_whole(Int(zone.end) - zone.base, zone.shift) == (zone.whole() == zone.top())
  whole_from_any_granule(Int(zone.end) - zone.base, zone.last_block(), zone.shift)
}

pub proof fn short_granule_is_last(zone: Zone) {
  require zone.starts != 0
  claim zone.has_short_granule() == not is_whole(zone.size_of(zone.last_block()), zone.shift)

  blocks_are_inside(zone)
  prove zone.has_short_granule() == not is_whole(Int(zone.end) - zone.base, zone.shift)
  if not zone.has_short_granule() { ends_at_a_granule(zone, zone.stop(zone.last_block())) }
}

pub proof fn ends_at_a_granule(zone: Zone, granule: Int) {
  require zone.starts != 0, zone.top_of_blocks() == zone.place(granule)
  claim is_whole(zone.size_of(zone.last_block()), zone.shift)

  granules = granule - zone.last_block()
  prove is_whole(granules << zone.shift, zone.shift)
}

proof fn whole_from_any_granule(bytes: Int, granule: Int, shift: Shift) {
  require 0 <= granule < 64, granule << shift <= bytes <= 64 << shift
  claim is_whole(bytes - (granule << shift), shift) == is_whole(bytes, shift)
}

// The first granule of the block that a used granule is in.
spec fn Zone.owner(self, granule: Int) -> Int {
  opaque

  claim if @starts != 0 and @first <= granule < @top() and not has_bit(@free, granule) {
    has_bit(@starts, result) and result <= granule < @stop(result)
  }

  decreases max(granule, 0)

  if granule <= 0 or has_bit(@starts, granule) { granule } else { @owner(granule - 1) }
}

// A free stretch between two of a zone's blocks is a hole.
pub proof fn stretch_is_hole(zone: Zone, from: Int, size: BlockSize) {
  require zone.starts != 0, zone.bottom_of_blocks() <= from, from + size <= zone.top_of_blocks()
  require every granule in 0..64 {
    if has_bit(zone.starts, granule) {
      zone.end_of(granule) <= from or from + size <= zone.place(granule)
    }
  }

  claim any granule in 0..64 { zone.has_hole(granule, size) }

  blocks_are_inside(zone)
  outer_blocks(zone)
  start = (from - zone.base) >> zone.shift
  length = granules_for(size, zone.shift)
  prove zone.first <= start and start + length <= zone.last_block()
  prove every granule in start..start + length { has_bit(zone.free, granule) } by {
    prove zone.place(granule) < from + size and from < zone.place(granule + 1)
    owner = zone.owner(granule)
    prove zone.place(owner) <= zone.place(granule)
      and zone.place(granule + 1) <= zone.place(zone.stop(owner))
  }

  prove zone.has_hole(start, size)
}

// A hole is inside its zone, and clear of that zone's blocks.
pub proof fn hole_is_clear(zone: Zone, granule: Int, size: BlockSize) {
  require zone.has_hole(granule, size)

  spec from = zone.place(granule)
  claim zone.start() <= from and from + size <= zone.end
  claim every at in 0..64 {
    if has_bit(zone.starts, at) { zone.end_of(at) <= from or from + size <= zone.place(at) }
  }

  length = granules_for(size, zone.shift)
  prove has_bit(zone.free, granule) and has_bit(zone.free, granule + length - 1)
  prove from + size <= zone.place(granule + length)
}

pub proof fn same_blocks(before: Zone, after: Zone) {
  require after.keeps_blocks(before), before.starts != 0 or after.base == before.base
  claim after.base == before.base and (before.starts == 0 or after.shift == before.shift)
  claim after.top_of_blocks() == before.top_of_blocks()
    and after.bottom_of_blocks() == before.bottom_of_blocks()

  if before.starts != 0 { outer_blocks(before) }
}

// A span's ends move with its zone's base.
pub proof fn same_span(before: Zone, after: Zone) {
  require after.has_same_span(before), before.starts != 0 or after.base == before.base

  spec distance = after.base - before.base
  claim before.starts == 0 or after.shift == before.shift
  claim after.top_of_blocks() == before.top_of_blocks() + distance
    and after.bottom_of_blocks() == before.bottom_of_blocks() + distance

  if before.starts != 0 { outer_blocks(before) }
}

// Whether none of the zone's blocks has the byte at this offset.
pub spec fn Zone.leaves_free(self, at: Int) -> Bool {
  every granule in 0..64 {
    if has_bit(@starts, granule) { @end_of(granule) <= at or at < @place(granule) }
  }
}

pub proof fn same_bytes_free(before: Zone, after: Zone, at: Int) {
  require after.has_same_span(before)
  claim before.leaves_free(at) == after.leaves_free(at + after.base - before.base)
}

pub proof fn whole_is_multiple(bytes: Int, shift: Shift) {
  require 0 <= bytes <= max_capacity
  claim is_whole(bytes, shift) == (bytes % (1 << shift) == 0)
}
