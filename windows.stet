// Finds the fewest bytes that have to move for a request to be granted.
//
// A move changes no hole, so the block has to go in a seam. Spans keep their order, so that seam
// can only gain the bytes of the seams around it, and every span between those has to move. So each
// way is a window: a row of neighboring seams, whose free bytes are all gathered in one of them.

part proofs/windows

import ./reference { ZoneNumber }
import ./requests { Request }
import ./ring {
  is_among, is_between, is_open, is_ring, next_position, next_seam, position, room_in, seam_start,
  seams_are_in_order, spanned,
}
import ./zone { Zone }

pub data Window {
  first: ZoneNumber,
  last: ZoneNumber,

  // The seam that needs the least room to take the block, and how much that is.
  target: ZoneNumber,
  needed: Int,

  // The spans between the first seam and the last, added together.
  span_bytes: Int,
}

// Slides a window up the heap, which grows until it has enough room, and then shrinks until it
// hasn't. No window has a pinned zone inside it.
internal fn cheapest(zones: [Zone], pins: [u64], request: Request) -> Window? {
  proved require is_ring(zones) and pins.size == zones.size
  claim never panics
  claim terminates
  claim if result is some(window) { window.is_a_way(zones, pins, request) }
  claim is_cheapest(zones, pins, request, result)

  var best: Window? = none
  var window = Window.of_seam(zones, 0, request)
  proof seams_are_in_order(zones)
  for steps in 0..2 * zones.size {
    invariant steps <= position(zones, window.first) + position(zones, window.last)
    invariant position(zones, window.first) <= position(zones, window.last)
    invariant window.is_sound(zones, request)
      and has_no_pins(zones, pins, window.first, window.last)

    // The window hasn't passed a way that's cheaper than the best so far.
    invariant has_searched(zones, pins, request, best, window.first, window.last)

    // And the best so far really would do.
    invariant if best is some(found) { found.is_a_way(zones, pins, request) }

    proof next_seam(zones, window.first)
    proof next_seam(zones, window.last)
    proof next_position(zones, window.last)
    next = Int(zones[window.last].above)
    if window.room(zones) >= window.needed {
      spec previous = best
      keep_cheaper(edit best, window)
      proof passes_first(zones, pins, request, previous, best, window)
      if window.first == window.last { return best }
      window.shrink(zones, request)
      continue
    }

    proof passes_last(zones, pins, request, best, window)
    if next == 0 { return best }
    if pins[next] != 0 {
      window = Window.of_seam(zones, next, request)
    } else {
      window.grow(zones, request)
    }
  }

  never  // Neither end of the window meets a zone twice.
}

fn keep_cheaper(edit best: Window?, offer: Window) {
  if best is some(rival) and rival.span_bytes <= offer.span_bytes { return }
  best = offer
}

fn Window.of_seam(zones: [Zone], seam: ZoneNumber, request: Request) -> Window {
  proved require is_ring(zones) and is_open(zones, seam)
  claim never panics
  claim result.is_sound(zones, request) and result.first == seam and result.last == seam

  proof seams_are_in_order(zones)
  needed = request.room_needed(zones[seam], zones[zones[seam].above])
  Window { first: seam, last: seam, target: seam, needed, span_bytes: 0 }
}

// The free bytes of all its seams.
fn Window.room(self, zones: [Zone]) -> Int {
  proved require is_ring(zones) and @is_measured(zones)
  claim never panics
  claim result == room_in(zones, @first, @last)

  proof seams_are_in_order(zones)
  proof next_seam(zones, @first)
  proof next_seam(zones, @last)
  zones[zones[@last].above].blocks_start() - zones[@first].blocks_end() - @span_bytes
}

// Takes in the next seam. That wins a tie for target, since it'll be in the window for longest.
fn Window.grow(edit self, zones: [Zone], request: Request) {
  proved require is_ring(zones) and @is_sound(zones, request) and zones[@last].above != 0
  claim never panics
  claim @is_sound(zones, request) and @first == old @first and @last == zones[old @last].above

  proof seams_are_in_order(zones)
  proof next_seam(zones, @last)
  @last = zones[@last].above
  @span_bytes += zones[@last].span_size()
  needed = request.room_needed(zones[@last], zones[zones[@last].above])
  if needed <= @needed {
    @target = @last
    @needed = needed
  }
}

// Lets go of the first seam. If that was the target, the rest are looked at again. Each time that
// happens to a seam, the target needs more room, so it happens at most once for each granule size.
fn Window.shrink(edit self, zones: [Zone], request: Request) {
  proved require is_ring(zones) and @is_sound(zones, request) and @first != @last
  claim never panics
  claim terminates
  claim @is_sound(zones, request) and @first == zones[old @first].above and @last == old @last

  proof seams_are_in_order(zones)
  proof next_seam(zones, @first)
  second = Int(zones[@first].above)
  if @target != @first {
    @first = second
    @span_bytes -= zones[second].span_size()
    return
  }

  var rest = Window.of_seam(zones, second, request)
  for passed in 0..zones.size {
    invariant seam_start(zones, rest.last) <= seam_start(zones, @last)
    invariant passed <= position(zones, rest.last)

    if rest.last == @last { break }
    proof next_seam(zones, rest.last)
    proof next_position(zones, rest.last)
    rest.grow(zones, request)
  }

  self = rest
}
