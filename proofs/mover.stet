// Why gathering keeps every span's bytes, and leaves all of a window's room in its target.

part of mover

// Each span has the bytes that it had, wherever it is now.
pub spec fn carries_spans(before: [Zone], was: [u8], after: [Zone], memory: [u8]) -> Bool {
  keeps_spans(before, after)
    and was.size == before[0].base
    and memory.size == was.size
    and every number in 1..before.size {
      if is_open(before, number) {
        is_copy(was, memory, before[number], distance_moved(before, after, number))
      }
    }
}

pub spec fn is_copy(was: [u8], memory: [u8], zone: Zone, distance: Int) -> Bool {
  opaque

  every at in zone.bottom_of_blocks()..zone.top_of_blocks() {
    0 <= at < was.size and 0 <= at + distance < memory.size and memory[at + distance] == was[at]
  }
}

// The window's seams before `low` and after `high` have been closed, and nothing else has moved.
spec fn is_closed_outside(
  before: [Zone],
  after: [Zone],
  window: Window,
  low: Int,
  high: Int,
) -> Bool {
  Window { first, target, last, .. } = window
  is_among(before, low, first, target)
    and is_among(before, high, target, last)
    and (every number in 0..before.size {
      distance_moved(before, after, number) == 0
        or is_between(before, number, first, low)
        or is_between(before, number, high, last)
    })
    and seam_start(after, low)
      == seam_start(before, first) + spanned(before, low) - spanned(before, first)
    and seam_end(after, high)
      == seam_end(before, last) - spanned(before, last) + spanned(before, high)
}

pub spec fn is_gathered(before: [Zone], after: [Zone], window: Window) -> Bool {
  is_closed_outside(before, after, window, window.target, window.target)
}

proof fn can_push_down(before: [Zone], zones: [Zone], window: Window, seam: Int) {
  require is_ring(before), is_ring(zones), keeps_spans(before, zones)
  require is_closed_outside(before, zones, window, seam, window.last), seam != window.target
  claim is_open(zones, seam) and 0 <= zones[seam].blocks_end() <= zones[0].base
  claim zones[seam].blocks_end() == zones[seam].top_of_blocks()
  claim ring.is_between_spans(zones, zones[seam].above, zones[seam].top_of_blocks())

  next_seam(before, seam)
  ring.seam_is_free(zones, seam)
  ring.seam_is_free(zones, zones[seam].above)
}

proof fn pushed_down(before: [Zone], so_far: [Zone], after: [Zone], window: Window, seam: Int) {
  require is_ring(before), is_ring(so_far), keeps_spans(before, so_far), keeps_spans(before, after)
  require is_closed_outside(before, so_far, window, seam, window.last), seam != window.target

  spec next = Int(so_far[seam].above)

  require ring.moves_one(
    so_far,
    after,
    next,
    so_far[seam].top_of_blocks() - so_far[next].bottom_of_blocks(),
  )

  claim is_closed_outside(before, after, window, next, window.last)
  claim position(before, seam) < position(before, next)

  ring.next_position(before, seam)
  next_seam(before, seam)
  next_seam(before, window.last)
  seam_moves(before, so_far, seam)
  seam_moves(before, after, next)
  seam_moves(before, after, window.last)
  prove distance_moved(so_far, after, next) == -seam_size(so_far, seam)
  distances_add_up(before, so_far, after)
}

proof fn can_push_up(before: [Zone], zones: [Zone], window: Window, seam: Int) {
  require is_ring(before), is_ring(zones), keeps_spans(before, zones)
  require is_closed_outside(before, zones, window, window.target, seam), seam != window.target
  claim is_open(zones, seam) and seam != 0

  spec moving = zones[seam]
  spec to = zones[moving.above].bottom_of_blocks() - moving.span_length()
  claim zones[moving.above].blocks_start() == zones[moving.above].bottom_of_blocks()
  claim moving.span_size() == moving.span_length() and 0 <= to <= zones[0].base
  claim ring.is_between_spans(zones, seam, to)

  ring.seams_are_in_order(before)
  prove seam != 0
  blocks_are_inside(moving)
  ring.seam_is_free(zones, seam)
}

proof fn pushed_up(before: [Zone], so_far: [Zone], after: [Zone], window: Window, seam: Int) {
  require is_ring(before), is_ring(so_far), keeps_spans(before, so_far), keeps_spans(before, after)
  require is_closed_outside(before, so_far, window, window.target, seam),
    seam != window.target,
    seam != 0

  spec moving = so_far[seam]

  require ring.moves_one(
    so_far,
    after,
    seam,
    so_far[moving.above].bottom_of_blocks() - moving.top_of_blocks(),
  )

  claim is_closed_outside(before, after, window, window.target, moving.below)
  claim position(before, moving.below) < position(before, seam)

  seam_moves(before, so_far, seam)
  below = Int(before[seam].below)
  next_seam(before, below)
  ring.next_position(before, below)
  next_seam(before, seam)
  seam_moves(before, after, below)
  seam_moves(before, so_far, window.target)
  seam_moves(before, after, window.target)
  prove distance_moved(so_far, after, seam) == seam_size(so_far, seam)
  distances_add_up(before, so_far, after)
}

proof fn moves_add_up(
  first: [Zone],
  first_memory: [u8],
  second: [Zone],
  second_memory: [u8],
  third: [Zone],
  third_memory: [u8],
) {
  require carries_spans(first, first_memory, second, second_memory)
  require carries_spans(second, second_memory, third, third_memory)
  claim carries_spans(first, first_memory, third, third_memory)

  distances_add_up(first, second, third)
  prove every number in 1..first.size {
    if is_open(first, number) {
      is_copy(first_memory, third_memory, first[number], distance_moved(first, third, number))
    }
  } by {
    zone.same_span(first[number], second[number])
  }
}

// A span that's between its neighbors' is inside the heap, and clear of every other.
proof fn lands_clear(zones: [Zone], number: Int, to: Int) {
  require is_ring(zones), ring.is_between_spans(zones, number, to)

  spec moving = zones[number]
  claim moving.blocks_start() == moving.bottom_of_blocks()
    and moving.span_size() == moving.span_length()
  claim 0 <= moving.bottom_of_blocks() < moving.top_of_blocks() <= zones[0].base
  claim 0 <= to and to + moving.span_length() <= zones[0].base
  claim every other in 1..zones.size {
    if is_open(zones, other) and other != number {
      0 <= zones[other].bottom_of_blocks()
        and zones[other].top_of_blocks() <= zones[0].base
        and (zones[other].top_of_blocks() <= to
          or to + moving.span_length() <= zones[other].bottom_of_blocks())
    }
  } by {
    blocks_are_inside(zones[other])
    if moving.below != 0 { blocks_are_inside(zones[moving.below]) }
    if moving.above != 0 { blocks_are_inside(zones[moving.above]) }
  }

  blocks_are_inside(moving)
  ring.seam_is_free(zones, number)
  ring.seam_is_free(zones, moving.below)
}
