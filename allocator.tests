import random
import ./reference { max_zones }

test "small blocks fill a zone before another is opened" {
  var allocator = Allocator.new(1 << 20, max_zones)
  for at in 0..130 {
    ref = allocator.allocate(8)
    expect ref.bits == 64 + at and allocator.ring.offset(ref) == 8 * at
  }

  expect allocator.ring.spare_zones == max_zones - 3
}

test "a freed block's place is used again" {
  var allocator = Allocator.new(1 << 20, max_zones)
  first = allocator.allocate(30)
  _ = allocator.allocate(30)
  allocator.free(first)
  expect not allocator.ring.has(first)
  expect allocator.allocate(30) == first
}

test "an empty zone is retired, and can come back with other granules" {
  var allocator = Allocator.new(1 << 16, 1)
  small = allocator.allocate(2)
  expect allocator.ring.granule_size(small) == 2
  allocator.free(small)
  expect allocator.ring.spare_zones == 1 and allocator.ring.free_bytes == 1 << 16
  large = allocator.allocate(500)
  expect large == small and allocator.ring.granule_size(large) == 512
}

test "a large block gets exactly the bytes that it asks for" {
  var allocator = Allocator.new(1_000_000, max_zones)
  first = allocator.allocate(530_001)
  second = allocator.allocate(469_999)
  expect allocator.ring.block_end(first) == 530_001 and allocator.ring.offset(second) == 530_001
  expect allocator.allocate(1) fails :bytes
}

test "the largest heap can be one block" {
  var allocator = Allocator.new(zone.max_capacity, max_zones)
  expect allocator.allocate(zone.max_capacity + 1) fails :bytes
  expect allocator.ring.block_end(allocator.allocate(zone.max_capacity)) == zone.max_capacity
}

test "a block can have free bytes from two zones and the gap between them" {
  var allocator = Allocator.new(1000, max_zones)
  low = List.filled_by(64, _ => allocator.allocate(1))
  middle = allocator.allocate(100)
  high = List.filled_by(64, _ => allocator.allocate(1))
  _ = allocator.allocate(772)
  for ref in low[1..] + [middle] + high[..63] { allocator.free(ref) }

  expect allocator.allocate(227) fails :bytes
  expect allocator.ring.offset(allocator.allocate(226)) == 1
}

test "scattered free bytes are a want of contiguous room" {
  var allocator = Allocator.new(3000, max_zones)
  thirds = List.filled_by(3, _ => allocator.allocate(1000))
  allocator.free(thirds[0])
  allocator.free(thirds[2])
  expect allocator.allocate(2001) fails :bytes
  expect allocator.allocate(1001) fails :contiguous_room
  expect allocator.allocate(1000) succeeds
}

test "references run out after 65,472 blocks, and one that's freed is enough" {
  var allocator = Allocator.new(1 << 22, max_zones)
  refs = List.filled_by(65_472, _ => allocator.allocate(6))
  expect allocator.allocate(6) fails :references
  allocator.free(refs[12_345])
  expect allocator.allocate(1) == refs[12_345]
}

test "a zone that was trimmed grows back at both ends" {
  var allocator = Allocator.new(64, 3)
  refs = List.filled_by(64, _ => allocator.allocate(1))
  for ref in refs[..30] + refs[31..] { allocator.free(ref) }
  expect allocator.allocate(34) fails :contiguous_room

  // No allocation trims both ends of so small a zone, so this does it by hand.
  allocator.trim_bottom(1, 30)
  allocator.trim_top(1, 31)
  expect allocator.allocate(33) == refs[31]
  expect allocator.allocate(30) == refs[0]
}

test "a small block doesn't take a huge granule while a zone is spare" {
  var allocator = Allocator.new(1 << 16, 4)
  _ = allocator.allocate(2048)
  small = allocator.allocate(4)
  expect allocator.ring.granule_size(small) == 4
}

test "a zone whose granules would span more than 4 GiB is cut to the heap" {
  var allocator = Allocator.new(1 << 31, 1)
  expect allocator.ring.granule_size(allocator.allocate(1 << 28)) == 1 << 28
}

test "freeing a block with a short granule leaves a hole and a gap that can be found" {
  var allocator = Allocator.new(101, 1)
  _ = allocator.allocate(2)
  short = allocator.allocate(99)
  expect allocator.ring.granule_size(short) == 2
  allocator.free(short)
  var stale_rows = u64(0)
  expect allocator.find_hole(1, 98, edit stale_rows) == short and allocator.find_gap(1) == 1
  expect allocator.allocate(99) == short
}

test "a stale zone is filed again by a search that passes it, unless that ends in a refusal" {
  var allocator = Allocator.new(128, 2)
  refs = List.filled_by(128, _ => allocator.allocate(1))
  for ref in refs[10..15] + refs[20..23] { allocator.free(ref) }
  for _ in 0..4 { _ = allocator.allocate(1) }
  for ref in refs[70..72] { allocator.free(ref) }
  expect allocator.allocate(5) fails :contiguous_room and allocator.ring.zones[1].run_limit == 5
  for ref in refs[72..79] { allocator.free(ref) }
  expect allocator.allocate(5) == refs[70] and allocator.ring.zones[1].run_limit == 3
}

// Works out afresh all that the allocator keeps up to date as it goes.
fn Allocator.expect_sound(self) {
  var number = 0, open = 0, free_granules = 0
  loop {
    here = @ring.zones[number]
    expect @ring.zones[here.above].below == number and here.end <= @ring.zones[here.above].start()
    if @ring.gap_above(number) > 0 { expect @find_gap(@ring.gap_above(number)) is not none }
    if number != 0 {
      expect not here.is_empty() and (here.starts & ~here.used()) == 0
      expect runs.longest(here.free) <= here.run_limit
      open += 1
      free_granules += here.free.count_ones()
    }

    number = here.above
    if number == 0 { break }
  }

  expect open == @ring.open_zones()
  expect @ring.free_references == free_granules + 64 * @ring.spare_zones
}

test "a span that moves takes its neighbors' free granules, and leaves the room to be found" {
  var allocator = Allocator.new(192, 3)
  refs = List.filled_by(192, _ => allocator.allocate(1))
  for ref in refs[10..70] + refs[73..180] { allocator.free(ref) }
  (to, next) = each((10, 13), (177, 10))
  allocator.move_span(2, to, :given_up)
  allocator.expect_sound()
  expect allocator.ring.offset(refs[70]) == to and allocator.ring.block_end(refs[72]) == to + 3
  expect allocator.ring.offset(allocator.allocate(54)) == next
}

test "a span that moves down keeps its free granules only if it takes them along" {
  var allocator = Allocator.new(192, 3)
  refs = List.filled_by(192, _ => allocator.allocate(1))
  for ref in refs[10..70] + refs[73..128] { allocator.free(ref) }
  (outer, end) = each((OuterGranules.given_up, 13), (OuterGranules.taken_along, 68))
  allocator.move_span(2, 10, outer)
  allocator.expect_sound()
  expect allocator.ring.offset(refs[70]) == 10 and allocator.ring.zones[2].end == end
}

test "a span can move from one end of the largest heap to the other, and back" {
  var allocator = Allocator.new(zone.max_capacity, 1)
  refs = List.filled_by(15, _ => allocator.allocate(1 << 28))
  for ref in refs[..14] { allocator.free(ref) }
  allocator.move_span(1, 0, :given_up)
  expect allocator.ring.offset(refs[14]) == 0
  allocator.move_span(1, zone.max_capacity - (1 << 28), :given_up)
  expect allocator.ring.block_end(refs[14]) == zone.max_capacity
  expect allocator.allocate(14 << 28) == refs[0]
}

// Capacities go up to 4 GiB here, which would be too slow with real bytes behind them.
test "the books balance in a heap of any size" (capacity: Offset, zones: ZoneCount, seed: Int) {
  var allocator = Allocator.new(capacity, zones), live = List<Ref>(), rng = random.new(seed)
  for _ in 0..200 {
    if not live.is_empty() and rng.below(5) < 2 {
      allocator.free(live.swap_remove(rng.below(live.size)))
    } else {
      size = rng.below(1 << rng.below(u64(capacity).bit_width() + 1))
      live.push(allocator.allocate(size) catch _ { continue })
    }

    allocator.expect_sound()
    taken = live.sum(ref => allocator.ring.block_end(ref) - allocator.ring.offset(ref))
    expect allocator.ring.free_bytes == capacity - taken
  }
}
