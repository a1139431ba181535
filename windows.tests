import ./allocator { Allocator }
import ./zone { BlockSize }

// Zones 1, 3, 5 and 7 have 3,000, 2,000, 500 and 1,500 bytes, with 1,000 free between each two.
fn four_spans() -> Allocator {
  var allocator = Allocator.new(10_000, 1023)
  refs = [3000, 1000, 2000, 1000, 500, 1000, 1500].map(size => allocator.allocate(size))
  for at in [1, 3, 5] { allocator.free(refs[at]) }
  allocator
}

fn bytes_to_move(allocator: Allocator, pinned: [Int], request: Request) -> Int? {
  pins = List.filled_by(allocator.ring.zones.size, number => u64(Int(pinned.has(number))))
  cheapest(allocator.ring.zones, pins, request)?.span_bytes
}

fn with_spare_zone(size: BlockSize) -> Request { Request { size, coarsest: 32, can_open: true } }

test "the cheapest window is the one with the fewest bytes in its spans" {
  (size, bytes) = each((1000, 0), (1001, 500), (2000, 500), (2001, 2500), (3000, 2500))
  expect bytes_to_move(four_spans(), [], with_spare_zone(size)) == bytes
  expect bytes_to_move(four_spans(), [], with_spare_zone(3001)) is none
}

test "a window stops at a pinned zone" {
  expect bytes_to_move(four_spans(), [1, 7], with_spare_zone(3000)) == 2500
  expect bytes_to_move(four_spans(), [5], with_spare_zone(2000)) == 2000
  expect bytes_to_move(four_spans(), [3, 5], with_spare_zone(2000)) is none
}

test "with no zone spare, a window needs a zone that can reach its room" {
  // The zone has blocks at granules 1 to 6, of 8,192 bytes each.
  var allocator = Allocator.new(1 << 16, 1)
  refs = List.filled_by(8, _ => allocator.allocate(8192))
  for at in [0, 7] { allocator.free(refs[at]) }

  request = Request { size: 9000, coarsest: 13, can_open: false }
  expect cheapest(allocator.ring.zones, [0, 0], request)?.target == 1
  expect bytes_to_move(allocator, [], Request { ..request, coarsest: 12 }) is none
}
