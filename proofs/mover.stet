// Why every span keeps its bytes, through one move or many.

part of mover

// Each span has the bytes that it had, wherever it is now.
pub spec fn carries_spans(before: [Zone], was: [u8], after: [Zone], memory: [u8]) -> Bool {
  keeps_spans(before, after)
    and was.size == before[0].base
    and memory.size == was.size
    and every number in 1..before.size {
      if is_open(before, number) {
        is_copy(was, memory, before[number], distance_moved(before, after, number))
      }
    }
}

pub spec fn is_copy(was: [u8], memory: [u8], zone: Zone, distance: Int) -> Bool {
  opaque

  every at in zone.bottom_of_blocks()..zone.top_of_blocks() {
    0 <= at < was.size and 0 <= at + distance < memory.size and memory[at + distance] == was[at]
  }
}

pub proof fn moves_add_up(
  first: [Zone],
  first_memory: [u8],
  second: [Zone],
  second_memory: [u8],
  third: [Zone],
  third_memory: [u8],
) {
  require carries_spans(first, first_memory, second, second_memory)
  require carries_spans(second, second_memory, third, third_memory)
  claim carries_spans(first, first_memory, third, third_memory)

  distances_add_up(first, second, third)
  prove every number in 1..first.size {
    if is_open(first, number) {
      is_copy(first_memory, third_memory, first[number], distance_moved(first, third, number))
    }
  } by {
    zone.same_span(first[number], second[number])
  }
}

// A span that's between its neighbors' is inside the heap, and clear of every other.
proof fn lands_clear(zones: [Zone], number: Int, to: Int) {
  require is_ring(zones), ring.is_between_spans(zones, number, to)

  spec moving = zones[number]
  claim moving.blocks_start() == moving.bottom_of_blocks()
    and moving.span_size() == moving.span_length()
  claim 0 <= moving.bottom_of_blocks() < moving.top_of_blocks() <= zones[0].base
  claim 0 <= to and to + moving.span_length() <= zones[0].base
  claim every other in 1..zones.size {
    if is_open(zones, other) and other != number {
      0 <= zones[other].bottom_of_blocks()
        and zones[other].top_of_blocks() <= zones[0].base
        and (zones[other].top_of_blocks() <= to
          or to + moving.span_length() <= zones[other].bottom_of_blocks())
    }
  } by {
    blocks_are_inside(zones[other])
    if moving.below != 0 { blocks_are_inside(zones[moving.below]) }
    if moving.above != 0 { blocks_are_inside(zones[moving.above]) }
  }

  blocks_are_inside(moving)
  ring.seam_is_free(zones, number)
  ring.seam_is_free(zones, moving.below)
}
