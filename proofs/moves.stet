// The terms for comparing the ring before and after spans have moved, for whatever reason, and what
// every such move keeps.

part of ring

// The same zones have the same spans in the same order, though maybe in other places.
pub spec fn keeps_spans(before: [Zone], after: [Zone]) -> Bool {
  after.size == before.size
    and after.size > 0
    and after[0].base == before[0].base
    and every number, zone in after {
      was = before[number]
      zone.has_same_span(was)
        and if is_open(before, number) { zone.below == was.below and zone.above == was.above }
    }
}

// How far an open zone has moved up.
pub spec fn distance_moved(before: [Zone], after: [Zone], number: Int) -> Int {
  if is_open(before, number) and number < after.size {
    after[number].base - before[number].base
  } else {
    0
  }
}

pub spec fn moves_one(before: [Zone], after: [Zone], number: Int, distance: Int) -> Bool {
  keeps_spans(before, after) and every other in 0..before.size {
    distance_moved(before, after, other) == if other == number { distance } else { 0 }
  }
}

// Whether a span that started here would be clear of its neighbors' spans.
pub spec fn is_between_spans(zones: [Zone], number: Int, to: Int) -> Bool {
  0 <= number < zones.size
    and zones[number].starts != 0
    and zones[number].below < zones.size
    and zones[zones[number].below].top_of_blocks() <= to
    and zones[number].above < zones.size
    and to + zones[number].span_length() <= zones[zones[number].above].bottom_of_blocks()
}

// The lengths of the spans that are in a new place, added together.
pub spec fn bytes_moved(before: [Zone], after: [Zone]) -> Int {
  opaque

  range_list(0, before.size).sum(number => span_moved(before, after, number))
}

pub spec fn span_moved(before: [Zone], after: [Zone], number: Int) -> Int {
  if distance_moved(before, after, number) != 0 { span_of(before, number) } else { 0 }
}

pub spec fn keeps_pinned(before: [Zone], after: [Zone], pins: [u64]) -> Bool {
  every number in 0..pins.size {
    pins[number] == 0 or distance_moved(before, after, number) == 0
  }
}

pub spec fn has_same_order(before: [Zone], after: [Zone]) -> Bool {
  after.size == before.size
    and (every number in 0..before.size { is_open(after, number) == is_open(before, number) })
    and every low in 0..before.size, high in 0..before.size {
      if is_open(before, low) and is_open(before, high) {
        (seam_start(after, low) < seam_start(after, high))
          == (seam_start(before, low) < seam_start(before, high))
      }
    }
}

// A seam's two ends move with the spans beside it.
pub proof fn seam_moves(before: [Zone], after: [Zone], seam: Int) {
  require is_ring(before), keeps_spans(before, after), is_open(before, seam)
  claim is_open(after, seam) and span_of(after, seam) == span_of(before, seam)
  claim after[seam].above == before[seam].above and after[seam].below == before[seam].below
  claim seam_start(after, seam) == seam_start(before, seam) + distance_moved(before, after, seam)
  claim seam_end(after, seam)
    == seam_end(before, seam) + distance_moved(before, after, before[seam].above)

  zone.same_span(before[seam], after[seam])
}

pub proof fn distances_add_up(first: [Zone], second: [Zone], third: [Zone]) {
  require keeps_spans(first, second), keeps_spans(second, third)
  claim keeps_spans(first, third)
  claim every number in 0..first.size {
    distance_moved(first, third, number)
      == distance_moved(first, second, number) + distance_moved(second, third, number)
  }
}

pub proof fn same_moves(before: [Zone], one: [Zone], other: [Zone]) {
  require every number in 0..before.size {
    distance_moved(before, one, number) == distance_moved(before, other, number)
  }

  claim bytes_moved(before, one) == bytes_moved(before, other)

  sum_same(
    range_list(0, before.size),
    number => span_moved(before, one, number),
    number => span_moved(before, other, number),
  )
}

pub proof fn moves_are_not_negative(before: [Zone], after: [Zone]) {
  claim bytes_moved(before, after) >= 0

  prove every number in 0..before.size { span_of(before, number) >= 0 } by {
    if before[number].starts != 0 { blocks_are_inside(before[number]) }
  }
}

// Zones that have the same neighbors are in the same order.
pub proof fn keeps_order(before: [Zone], after: [Zone], low: Int, high: Int) {
  require is_ring(before), is_ring(after), keeps_spans(before, after)
  require is_open(before, low),
    is_open(before, high),
    seam_start(before, low) < seam_start(before, high)
  claim seam_start(after, low) < seam_start(after, high)
  decreases seam_start(before, high) - seam_start(before, low)

  next = Int(before[low].above)
  next_seam(before, low)
  next_seam(after, low)
  if next != high {
    next_seam(before, next)
    keeps_order(before, after, next, high)
  }
}

// Zones that are in the same order have the same neighbors.
pub proof fn keeps_neighbors(before: [Zone], after: [Zone], number: Int) {
  require is_ring(before), is_ring(after), has_same_order(before, after), is_open(before, number)
  claim after[number].above == before[number].above

  next_seam(before, number)
  next_seam(after, number)
  next_seam(before, before[number].above)
}
