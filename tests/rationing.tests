// Checks that choosing granules by the shorter resource pays off.
import bigheap { BigHeap, Capacity, Ref, ZoneCount }
import random
import ./filling { fill, room_for }

const all_references = 65_472

// The plain design has one granule size for the whole heap, and packs its blocks perfectly.
fn blocks_with_one_granule_size(capacity: Int, sizes: [Size], granule_size: Int) -> Int {
  var granules_left = min(capacity / granule_size, all_references)
  for count, size in sizes {
    granules_left -= size.ceil_div(granule_size)
    if granules_left < 0 { return count }
  }

  sizes.size
}

fn blocks_with_best_granule_size(capacity: Int, sizes: [Size]) -> Int {
  var best = 0
  for shift in 0..16 {
    best = max(best, blocks_with_one_granule_size(capacity, sizes, 1 << shift))
  }

  best
}

test "zones hold a tenth more records than the best single granule size" {
  sizes: List<Size> = List.filled(all_references, 24)
  expect blocks_with_best_granule_size(1 << 20, sizes) == 32_768
  expect room_for(BigHeap.new(1 << 20), sizes) > 36_000
}

test "zones hold a third more when a few blocks are large" {
  var rng = random.new(1)
  sizes: List<Size> =
    List.filled_by(all_references, at => if at % 1000 == 0 { 30_000 } else { rng.between(4, 40) })
  expect 3 * room_for(BigHeap.new(4 << 20), sizes)
    > 4 * blocks_with_best_granule_size(4 << 20, sizes)
}

test "a request saves bytes in a small heap, and references in a large one" {
  var small = BigHeap.new(60_000), large = BigHeap.new(4 << 20)
  expect small.block(small.allocate(13)).size == 13
  expect large.granule_size(large.allocate(13)) == 16
}

test "granules get finer when bytes run short, and coarser again when they're freed" {
  var heap = BigHeap.new(4 << 20)
  expect heap.granule_size(heap.allocate(44)) == 64
  hog = heap.allocate((4 << 20) - 50_000)
  expect heap.granule_size(heap.allocate(13)) == 1
  heap.free(hog)
  expect heap.granule_size(heap.allocate(13)) == 16
}

test "granules get coarser when references run short" {
  var heap = BigHeap.new(1 << 20)
  expect heap.granule_size(heap.allocate(80)) <= 32
  for _ in 0..60_000 { _ = heap.allocate(2) }
  expect heap.granule_size(heap.allocate(80)) == 128
}

test "a zone with the wrong granules is passed over, and so can drain" {
  var heap = BigHeap.new(4 << 20)
  coarse = heap.allocate(33)
  _ = heap.allocate((4 << 20) - 50_000)
  expect heap.block(heap.allocate(33)).size == 36
  heap.free(coarse)
  expect heap.usage().open_zones == 2
}

test "freeing small records doesn't leave room for fewer buffers" {
  var heap = BigHeap.new(4 << 20)
  (record_count, buffers) = each((60_000, 453), (65_000, 448))
  records = List.filled_by(record_count, _ => heap.allocate(6))
  if each(false, true) {
    for at in 0..record_count by 2 { heap.free(records[at]) }
  }

  expect fill(edit heap, [8192]) == buffers
}

// Each power of two up to the limit is as likely as the next.
fn draw_size(edit rng: random.Rng, limit: Size) -> Size {
  rng.between(1, 2 << rng.below(u64(limit).bit_width()))
}

// Takes up much of a heap with blocks of a few sizes, frees some, and returns the rest.
fn age(edit heap: BigHeap, edit rng: random.Rng, largest: Size) -> List<Ref> {
  var refs = List<Ref>()
  for _ in 0..rng.between(1, 3) {
    size = draw_size(edit rng, largest)
    count = room_for(heap, [size]) * rng.between(30, 99) / 100
    for _ in 0..count { refs.push(heap.allocate(size)) }
  }

  percent_freed = rng.below(100)
  for ref in refs {
    if rng.below(100) < percent_freed { heap.free(ref) }
  }

  refs.filter(ref => heap.has(ref))
}

// The longest free stretch that a new zone could open in, which isn't inside another zone's blocks.
fn room_for_zones(heap: BigHeap, capacity: Size, live: [Ref]) -> Int {
  var longest = 0, end = 0, zone_below = 0
  for ref in live.sorted_by(ref => heap.offset(ref)) {
    zone = Int(ref.bits) / 64
    if zone != zone_below { longest = max(longest, heap.offset(ref) - end) }
    end = heap.offset(ref) + heap.block(ref).size
    zone_below = zone
  }

  max(longest, capacity - end)
}

type SomeZones = Int where 2 <= it <= 32

// Whatever a heap has been through, it mustn't refuse with most of both resources still unspent.
test "a used heap spends half its room or half its spare references" (zones: SomeZones, seed: Int) {
  var rng = random.new(seed)
  for _ in 0..30 {
    bytes_per_zone = 64 * draw_size(edit rng, 128)
    var heap = BigHeap.new(zones * bytes_per_zone, zones)
    live = age(edit heap, edit rng, largest: 4 * bytes_per_zone)
    room = room_for_zones(heap, zones * bytes_per_zone, live)
    before = heap.usage()

    size = draw_size(edit rng, 8 * bytes_per_zone)
    blocks = fill(edit heap, [size])
    spent_bytes = before.free_bytes - heap.usage().free_bytes
    expect 2 * (spent_bytes + size) > room or 2 * blocks >= 64 * before.spare_zones
  }
}

// Adds records while one block leaves only `left` bytes, and then frees it and adds more. Returns
// how many there were before it was freed, and how many in the end.
fn fill_around_buffer(capacity: Capacity, zones: ZoneCount, left: Size, size: Size) -> (Int, Int) {
  var heap = BigHeap.new(capacity, zones)
  buffer = heap.allocate(capacity - left)
  early = fill(edit heap, [size])
  heap.free(buffer)
  (early, early + fill(edit heap, [size]))
}

test "a spell with a big buffer doesn't ruin the heap for records of 64 or 65 bytes" {
  (size, least_early, least_in_all) = each((64, 711, 32_736), (65, 700, 18_044))
  (early, in_all) = fill_around_buffer(4 << 20, 1023, 65_000, size)
  expect early >= least_early and in_all >= least_in_all
}

test "records of 24 to 256 bytes use 70% of a spell's bytes, and half of the heap after it" {
  set_time_limit(120s)

  for size in 24..=256 {
    (early, in_all) = fill_around_buffer(4 << 20, 1023, 65_000, size)
    expect early * size >= 45_500 and 2 * in_all >= room_for(BigHeap.new(4 << 20), [size])
  }
}

type ManyZones = Int where 64 <= it <= 256

// The spell leaves up to 63 bytes for each zone, as the one above does, or else just so many that
// a zone for each record would take most of the zones.
test "records survive spells of other sizes, in other heaps" (zones: ManyZones, seed: Int) {
  var rng = random.new(seed)
  capacity = zones * rng.between(4100, 8200)
  size = rng.between(24, 256)
  left = zones
    * if size >= 64 and rng.below(2) == 0 {
      rng.between(size / 2, size)
    } else {
      rng.between(32, 63)
    }

  (early, in_all) = fill_around_buffer(capacity, zones, left, size)
  expect 10 * (early + 1) * size >= 7 * left
  expect 2 * in_all >= room_for(BigHeap.new(capacity, zones), [size])
}
