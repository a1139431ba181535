// The ring's rules, and why each kind of change keeps them.

part of ring

pub spec fn is_open(zones: [Zone], number: Int) -> Bool {
  0 <= number < zones.size and (number == 0 or zones[number].starts != 0)
}

// The open zones are linked both ways, and every other one is below a zone or past the gap above
// it.
pub spec fn is_ring(zones: [Zone]) -> Bool {
  2 <= zones.size <= max_zones + 1
    and zones[0].starts == 0
    and zones[0].first == 0
    and zones[0].end == 0
    and (every zone in zones { zone.above < zones.size })
    and (every number, zone in zones {
      if is_open(zones, number) {
        is_open(zones, zone.above)
          and zones[zone.above].below == number
          and is_open(zones, zone.below)
          and zones[zone.below].above == number
          and zone.end <= zones[zone.above].start() <= zones[0].base
          and (number == 0 or zone.start() < zone.end)
      }
    })
    and every number in 0..zones.size, other in 1..zones.size {
      zone = zones[number]
      if is_open(zones, number) and is_open(zones, other) and other != number {
        (number != 0 and zones[other].end <= zone.start())
          or zones[zone.above].start() <= zones[other].start()
      }
    }
}

spec fn are_spares(zones: [Zone], spares: [Int], next_spare: Int) -> Bool {
  next_spare < zones.size
    and (every number in spares { 0 < number < zones.size and zones[number].starts == 0 })
    and (every at in 0..spares.size, earlier in 0..at { spares[earlier] != spares[at] })
    and (every at in 1..spares.size { zones[spares[at]].above == spares[at - 1] })
    and (spares.size == 0 or next_spare == spares[spares.size - 1])
}

pub spec fn Ring.capacity(self) -> Int { @zones[0].base }

// Whether no block has any of the bytes in `from..to`.
pub spec fn is_free(zones: [Zone], from: Int, to: Int) -> Bool {
  every zone in zones, granule in 0..64 {
    if has_bit(zone.starts, granule) { zone.end_of(granule) <= from or to <= zone.place(granule) }
  }
}

// Whether some free stretch of the heap has this many bytes.
pub spec fn has_room(zones: [Zone], size: Int) -> Bool {
  zones.size > 0 and any from in 0..=zones[0].base - size { is_free(zones, from, from + size) }
}

// How many of the first bytes are in no block.
pub spec fn count_free(zones: [Zone], bytes: Int) -> Int {
  opaque

  claim 0 <= result <= max(bytes, 0)

  if bytes <= 0 {
    0
  } else {
    count_free(zones, bytes - 1) + Int(is_free(zones, bytes - 1, bytes))
  }
}

pub spec fn count_spare(zones: [Zone]) -> Int {
  opaque

  claim 0 <= result <= max(zones.size - 1, 0)

  range_list(1, zones.size).count(number => zones.get(number) is some(zone) and zone.starts == 0)
}

pub spec fn count_references(zones: [Zone]) -> Int {
  opaque

  claim 0 <= result <= 64 * zones.size

  range_list(1, zones.size).sum(number => references_of(zones, number))
}

spec fn references_of(zones: [Zone], number: Int) -> Int {
  claim 0 <= result <= 64

  if zones.get(number) is some(zone) and zone.starts != 0 { zone.free.count_ones() } else { 64 }
}

// Every zone has the same blocks.
pub spec fn keeps_blocks(before: [Zone], after: [Zone]) -> Bool {
  after.size == before.size
    and after.size > 0
    and after[0].base == before[0].base
    and every number, zone in after { zone.keeps_blocks(before[number]) }
}

// The only change to the blocks is that there's a new one here.
pub spec fn has_one_more(before: [Zone], after: [Zone], number: Int, granule: Int) -> Bool {
  after.size == before.size
    and 0 < number < after.size
    and after[0].base == before[0].base
    and before[number].removes_block(after[number], granule)
    and every other, zone in after { other == number or zone.keeps_blocks(before[other]) }
}

pub spec fn Ring.adds_block(self, before: Ring, ref: Ref, size: Int) -> Bool {
  has_one_more(before.zones, @zones, zone_of(ref), granule_of(ref))
    and @zones[zone_of(ref)].adds_block(before.zones[zone_of(ref)], granule_of(ref), size)
}

pub spec fn Ring.removes_block(self, before: Ring, ref: Ref) -> Bool {
  has_one_more(@zones, before.zones, zone_of(ref), granule_of(ref))
}

// Only this zone has changed, apart from the others' links.
pub spec fn keeps_other_zones(before: [Zone], after: [Zone], number: Int) -> Bool {
  after.size == before.size
    and 0 < number < after.size
    and every other, zone in after { other == number or zone.is_same_but_for_links(before[other]) }
}

// Only this zone has changed, and it's still open, with the same neighbors and granule size.
pub spec fn changes_one(before: [Zone], after: [Zone], number: Int) -> Bool {
  after.size == before.size
    and 0 < number < after.size
    and before[number].starts != 0
    and after[number].starts != 0
    and after[number].shift == before[number].shift
    and after[number].below == before[number].below
    and after[number].above == before[number].above
    and every other, zone in after { other == number or zone == before[other] }
}

pub spec fn can_hold(zones: [Zone], number: Int, first: Int, end: Int) -> Bool {
  0 <= number < zones.size
    and zones[number].can_hold(first, end)
    and zones[number].below < zones.size
    and zones[zones[number].below].end <= zones[number].place(first)
    and zones[number].above < zones.size
    and end <= zones[zones[number].above].start()
}

pub spec fn can_move(zones: [Zone], number: Int, distance: Int) -> Bool {
  0 <= number < zones.size
    and zones[number].starts != 0
    and zones[number].below < zones.size
    and zones[zones[number].below].end <= zones[number].start() + distance
    and zones[number].above < zones.size
    and zones[number].end + distance <= zones[zones[number].above].start()
}

pub proof fn all_is_free(zones: [Zone], capacity: Int) {
  require zones.size > 0, capacity >= 0, every zone in zones { zone.starts == 0 }
  claim count_free(zones, capacity) == capacity
  claim count_spare(zones) == zones.size - 1 and count_references(zones) == 64 * (zones.size - 1)
}

pub proof fn counts_spare(zones: [Zone], number: Int) {
  require 0 < number < zones.size, zones[number].starts == 0
  claim count_spare(zones) > 0

  prove range_list(1, zones.size)[number - 1] == number
}

// The count of free bytes includes any free stretch.
pub proof fn counts_stretch(zones: [Zone], from: Int, to: Int, bytes: Int) {
  require 0 <= from <= to, is_free(zones, from, to)
  claim count_free(zones, bytes) >= min(to, bytes) - from
  decreases max(bytes, 0)

  if bytes > 0 { counts_stretch(zones, from, to, bytes - 1) }
}

pub proof fn counts_more(zones: [Zone], from: Int, to: Int) {
  require 0 <= from <= to
  claim count_free(zones, from) <= count_free(zones, to)
  claim if is_free(zones, from, to) { count_free(zones, to) == count_free(zones, from) + to - from }
  decreases to - from

  if from < to { counts_more(zones, from, to - 1) }
}

// Two counts of free bytes differ by the stretch that's only free in one.
proof fn count_differs(before: [Zone], after: [Zone], from: Int, to: Int, bytes: Int) {
  require 0 <= from <= to
  require every at in 0..bytes {
    if from <= at < to {
      is_free(before, at, at + 1) and not is_free(after, at, at + 1)
    } else {
      is_free(before, at, at + 1) == is_free(after, at, at + 1)
    }
  }

  claim count_free(before, bytes) == count_free(after, bytes) + max(min(to, bytes) - from, 0)
  decreases max(bytes, 0)

  if bytes > 0 { count_differs(before, after, from, to, bytes - 1) }
}

proof fn recount(before: [Zone], after: [Zone], number: Int) {
  require keeps_other_zones(before, after, number)
  claim count_spare(after) - Int(after[number].starts == 0)
    == count_spare(before) - Int(before[number].starts == 0)
  claim count_references(after) - references_of(after, number)
    == count_references(before) - references_of(before, number)

  numbers = range_list(1, before.size)
  count_differs_at(
    numbers,
    number - 1,
    at => after.get(at) is some(zone) and zone.starts == 0,
    at => before.get(at) is some(zone) and zone.starts == 0,
  )
  sum_differs_at(
    numbers,
    number - 1,
    at => references_of(after, at),
    at => references_of(before, at),
  )
}

// A zone can move its edges as far as its neighbors'.
proof fn changed_one(before: [Zone], after: [Zone], number: Int) {
  require is_ring(before), changes_one(before, after, number)
  require before[before[number].below].end <= after[number].start()
  require after[number].end <= before[before[number].above].start()
  claim is_ring(after) and count_spare(after) == count_spare(before)
  claim count_references(after) - after[number].free.count_ones()
    == count_references(before) - before[number].free.count_ones()

  blocks_are_in_order(after[number])
  recount(before, after, number)
}

proof fn joined_ring(before: [Zone], after: [Zone], number: Int, below: Int) {
  require is_ring(before), keeps_other_zones(before, after, number), is_open(before, below)
  require before[number].starts == 0, after[number].starts != 0
  require before[below].end <= after[number].start()
  require after[number].end <= before[before[below].above].start()
  require every other, zone in after {
    above = Int(before[below].above)
    zone.above
        == (if other == below {
          number
        } else if other == number {
          above
        } else {
          Int(before[other].above)
        })
      and zone.below
        == (if other == above {
          number
        } else if other == number {
          below
        } else {
          Int(before[other].below)
        })
  }

  claim is_ring(after)

  blocks_are_in_order(after[number])
}

proof fn left_ring(before: [Zone], after: [Zone], number: Int) {
  require is_ring(before), keeps_other_zones(before, after, number)
  require before[number].starts != 0, after[number].starts == 0, after[number].above < after.size
  require every other, zone in after {
    Zone { below, above, .. } = before[number]
    other == number
      or (zone.above == (if other == below { above } else { before[other].above })
        and zone.below == (if other == above { below } else { before[other].below }))
  }

  claim is_ring(after)
}

// A block lies inside the heap, and clear of every other.
pub proof fn stands_apart(zones: [Zone], number: Int, granule: Int) {
  require is_ring(zones), 0 <= number < zones.size, has_bit(zones[number].starts, granule)
  claim number != 0
    and 0 <= zones[number].place(granule) < zones[number].end_of(granule) <= zones[0].base
  claim every other, zone in zones, at in 0..64 {
    if has_bit(zone.starts, at) and (other != number or at != granule) {
      zone.end_of(at) <= zones[number].place(granule)
        or zones[number].end_of(granule) <= zone.place(at)
    }
  } by {
    blocks_are_in_order(zone)
  }

  blocks_are_in_order(zones[number])
}

proof fn added_block(before: [Zone], after: [Zone], number: Int, granule: Int) {
  require is_ring(after), has_one_more(before, after, number, granule)
  claim count_free(before, before[0].base)
    == count_free(after, after[0].base) + after[number].size_of(granule)

  from = after[number].place(granule)
  to = after[number].end_of(granule)
  stands_apart(after, number, granule)
  prove every other in 0..after.size, at in 0..64 {
    (other == number and at == granule) or after[other].has_same_block(before[other], at)
  }

  prove is_free(before, from, to)
  prove every at in from..to {
    is_free(before, at, at + 1) and not is_free(after, at, at + 1)
  }

  prove every at in 0..Int(after[0].base) {
    if is_free(after, at, at + 1) { is_free(before, at, at + 1) }
  }

  prove every at in 0..Int(after[0].base) {
    if is_free(before, at, at + 1) and not from <= at < to { is_free(after, at, at + 1) }
  }

  count_differs(before, after, from, to, after[0].base)
}

pub proof fn kept_blocks(before: [Zone], after: [Zone]) {
  require keeps_blocks(before, after)
  claim count_free(before, before[0].base) == count_free(after, after[0].base)

  prove every at in 0..Int(after[0].base) {
    if is_free(after, at, at + 1) { is_free(before, at, at + 1) }
  }

  prove every at in 0..Int(after[0].base) {
    if is_free(before, at, at + 1) { is_free(after, at, at + 1) }
  }
}

// Two stretches that are free in the same pattern have as many free bytes.
proof fn counts_match(before: [Zone], after: [Zone], from: Int, to: Int, bytes: Int) {
  require 0 <= from, 0 <= to, 0 <= bytes
  require every at in from..from + bytes {
    is_free(before, at, at + 1) == is_free(after, at + to - from, at + to - from + 1)
  }

  claim count_free(before, from + bytes) - count_free(before, from)
    == count_free(after, to + bytes) - count_free(after, to)
  decreases bytes

  if bytes > 0 { counts_match(before, after, from, to, bytes - 1) }
}

// Between its neighbors, a byte is free unless it's in one of this zone's blocks. Beyond them, none
// is in one.
proof fn byte_is_free(zones: [Zone], number: Int, at: Int) {
  require is_ring(zones), 0 < number < zones.size, zones[number].starts != 0

  spec home = zones[number]
  claim if zones[home.below].end <= at < zones[home.above].start() {
    is_free(zones, at, at + 1) == home.leaves_free(at)
  }

  claim home.start() <= at < home.end or home.leaves_free(at)

  if zones[home.below].end <= at < zones[home.above].start() {
    prove every other in 0..zones.size { other == number or zones[other].leaves_free(at) } by {
      blocks_are_in_order(zones[other])
    }
  }
}

// A zone that moves up swaps places with as many free bytes, so the count of them stays the same.
proof fn moved_up(before: [Zone], after: [Zone], number: Int) {
  require is_ring(before), is_ring(after), changes_one(before, after, number)
  require after[number].has_same_span(before[number])

  spec distance = after[number].base - before[number].base

  require distance >= 0, after[number].end == before[number].end + distance
  require after[number].first == before[number].first

  claim count_free(before, before[0].base) == count_free(after, after[0].base)

  start = before[number].start()
  end = Int(before[number].end)
  prove every at in 0..before[0].base {
    if not start <= at < end + distance {
      is_free(before, at, at + 1) == is_free(after, at, at + 1)
    }
  } by {
    byte_is_free(before, number, at)
    byte_is_free(after, number, at)
  }

  prove every at in start..end {
    is_free(before, at, at + 1) == is_free(after, at + distance, at + distance + 1)
  } by {
    byte_is_free(before, number, at)
    byte_is_free(after, number, at + distance)
    zone.same_bytes_free(before[number], after[number], at)
  }

  prove every at in end..end + distance {
    is_free(before, at, at + 1) and is_free(after, at + start - end, at + start - end + 1)
  } by {
    byte_is_free(before, number, at)
    byte_is_free(after, number, at + start - end)
  }

  counts_match(before, after, start, start + distance, end - start)
  counts_match(before, after, end, start, distance)
  counts_match(before, after, end + distance, end + distance, before[0].base - end - distance)
}

pub spec fn count_free_granules(zones: [Zone]) -> Int {
  opaque

  range_list(1, zones.size).sum(number => free_granules_of(zones, number))
}

spec fn free_granules_of(zones: [Zone], number: Int) -> Int {
  if zones.get(number) is some(zone) and zone.starts != 0 { zone.free.count_ones() } else { 0 }
}

pub proof fn references_add_up(zones: [Zone]) {
  claim count_references(zones) == 64 * count_spare(zones) + count_free_granules(zones)
}
