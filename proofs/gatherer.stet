// Why gathering leaves all of a window's room in its target.

part of gatherer

// The window's seams before `low` and after `high` have been closed, and nothing else has moved.
spec fn is_closed_outside(
  before: [Zone],
  after: [Zone],
  window: Window,
  low: Int,
  high: Int,
) -> Bool {
  Window { first, target, last, .. } = window
  is_among(before, low, first, target)
    and is_among(before, high, target, last)
    and (every number in 0..before.size {
      distance_moved(before, after, number) == 0
        or is_between(before, number, first, low)
        or is_between(before, number, high, last)
    })
    and seam_start(after, low)
      == seam_start(before, first) + spanned(before, low) - spanned(before, first)
    and seam_end(after, high)
      == seam_end(before, last) - spanned(before, last) + spanned(before, high)
}

pub spec fn is_gathered(before: [Zone], after: [Zone], window: Window) -> Bool {
  is_closed_outside(before, after, window, window.target, window.target)
}

proof fn can_push_down(before: [Zone], zones: [Zone], window: Window, seam: Int) {
  require is_ring(before), is_ring(zones), keeps_spans(before, zones)
  require is_closed_outside(before, zones, window, seam, window.last), seam != window.target
  claim is_open(zones, seam) and 0 <= zones[seam].blocks_end() <= zones[0].base
  claim zones[seam].blocks_end() == zones[seam].top_of_blocks()
  claim ring.is_between_spans(zones, zones[seam].above, zones[seam].top_of_blocks())

  next_seam(before, seam)
  ring.seam_is_free(zones, seam)
  ring.seam_is_free(zones, zones[seam].above)
}

proof fn pushed_down(before: [Zone], so_far: [Zone], after: [Zone], window: Window, seam: Int) {
  require is_ring(before), is_ring(so_far), keeps_spans(before, so_far), keeps_spans(before, after)
  require is_closed_outside(before, so_far, window, seam, window.last), seam != window.target

  spec next = Int(so_far[seam].above)

  require ring.moves_one(
    so_far,
    after,
    next,
    so_far[seam].top_of_blocks() - so_far[next].bottom_of_blocks(),
  )

  claim is_closed_outside(before, after, window, next, window.last)
  claim position(before, seam) < position(before, next)

  ring.next_position(before, seam)
  next_seam(before, seam)
  next_seam(before, window.last)
  seam_moves(before, so_far, seam)
  seam_moves(before, after, next)
  seam_moves(before, after, window.last)
  prove distance_moved(so_far, after, next) == -seam_size(so_far, seam)
  distances_add_up(before, so_far, after)
}

proof fn can_push_up(before: [Zone], zones: [Zone], window: Window, seam: Int) {
  require is_ring(before), is_ring(zones), keeps_spans(before, zones)
  require is_closed_outside(before, zones, window, window.target, seam), seam != window.target
  claim is_open(zones, seam) and seam != 0

  spec moving = zones[seam]
  spec to = zones[moving.above].bottom_of_blocks() - moving.span_length()
  claim zones[moving.above].blocks_start() == zones[moving.above].bottom_of_blocks()
  claim moving.span_size() == moving.span_length() and 0 <= to <= zones[0].base
  claim ring.is_between_spans(zones, seam, to)

  ring.seams_are_in_order(before)
  prove seam != 0
  blocks_are_inside(moving)
  ring.seam_is_free(zones, seam)
}

proof fn pushed_up(before: [Zone], so_far: [Zone], after: [Zone], window: Window, seam: Int) {
  require is_ring(before), is_ring(so_far), keeps_spans(before, so_far), keeps_spans(before, after)
  require is_closed_outside(before, so_far, window, window.target, seam),
    seam != window.target,
    seam != 0

  spec moving = so_far[seam]

  require ring.moves_one(
    so_far,
    after,
    seam,
    so_far[moving.above].bottom_of_blocks() - moving.top_of_blocks(),
  )

  claim is_closed_outside(before, after, window, window.target, moving.below)
  claim position(before, moving.below) < position(before, seam)

  seam_moves(before, so_far, seam)
  below = Int(before[seam].below)
  next_seam(before, below)
  ring.next_position(before, below)
  next_seam(before, seam)
  seam_moves(before, after, below)
  seam_moves(before, so_far, window.target)
  seam_moves(before, after, window.target)
  prove distance_moved(so_far, after, seam) == seam_size(so_far, seam)
  distances_add_up(before, so_far, after)
}
