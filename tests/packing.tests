// Checks where packing puts each span, and that it doesn't use up the references that small records
// need.
import bigheap { BigHeap, Ref }
import random
import ./filling { room_for }
import ./layouts { Chain, fill_one_zone }

// These heaps have a known layout.

test "packing leaves the blocks in order at the heap's start, and the room at its end" {
  var chain = Chain.new()
  expect chain.heap.allocate(3000) fails :contiguous_room
  expect chain.heap.pack() == 6000
  expect chain.offsets() == [0, 1000, 2000, 3000, 4000, 5000, 6000]
  chain.expect_intact()
  expect chain.heap.offset(chain.heap.allocate(3000)) == 7000
}

test "packing again straight away moves nothing" {
  var chain = Chain.new()
  expect chain.heap.pack() == 6000
  expect chain.heap.pack() == 0
  chain.expect_intact()
  expect chain.heap.offset(chain.heap.allocate(3000)) == 7000
}

test "a heap with no blocks has nothing to pack" {
  var new = BigHeap.new(each(10_000, 0)), chain = Chain.new()
  for ref in chain.refs { chain.heap.free(ref) }
  expect new.pack() == 0 and chain.heap.pack() == 0
}

test "packing doesn't count a span that's in its place, or change the free bytes or the zones" {
  var heap = BigHeap.new(10_000)
  var refs = [3000, 1000, 2000, 1000, 500, 1000, 1500].map(size => heap.allocate(size))
  for at in [5, 3, 1] { heap.free(refs.remove(at)) }
  expect heap.usage().free_bytes == 3000 and heap.usage().open_zones == 4
  expect heap.pack() == 4000
  expect refs.map(ref => heap.offset(ref)) == [0, 3000, 5000, 5500]
  expect heap.usage().free_bytes == 3000 and heap.usage().open_zones == 4
}

test "packing leaves the free bytes inside a span there" {
  var heap = BigHeap.new(1 << 16, zones: 1)
  refs = fill_one_zone(edit heap)
  for at in [0, 3, 7] { heap.free(refs[at]) }
  expect heap.pack() == 49_152
  expect heap.offset(refs[1]) == 0 and heap.offset(refs[4]) == 24_576
  expect heap.allocate(24_576) fails :contiguous_room
  expect heap.offset(heap.allocate(16_384)) == 49_152
}

test "packing leaves the room that a moving request brought within a small block's reach" {
  var heap = BigHeap.new(10_000, zones: 2)
  (_, large) = (heap.allocate(128), heap.allocate(8192))
  heap.free(heap.allocate_moving(128, limit: 8192).ref)
  expect heap.offset(large) == 1808
  expect heap.pack() == 0 and heap.offset(large) == 1808
  expect heap.offset(heap.allocate(128)) == 128
}

test "with no zone spare, packing can put room out of reach, unless it's beside a small block" {
  var heap = BigHeap.new(1_047_552)
  refs = List.filled_by(1023, _ => heap.allocate(1024))
  heap.free(refs[0])
  if each(false, true) {
    _ = heap.allocate(256)
    expect heap.pack() == 0 and heap.offset(heap.allocate(256)) == 256
  } else {
    _ = heap.allocate(512)
    expect heap.pack() > 0
    expect heap.allocate(512) fails :references
    expect heap.offset(heap.allocate_moving(512, limit: 1 << 20).ref) == 512
  }
}

// Two zones of 512 bytes, with one record at granule 10 of each, and the megabyte of a freed
// buffer between them. The margins are 80 bytes below each record and 424 above it. Returns those
// records, and a block of this size that follows the second zone.
fn records_around_a_stretch(edit heap: BigHeap, last_size: Size) -> (Ref, Ref, Ref) {
  low = List.filled_by(64, _ => heap.allocate(6))
  buffer = heap.allocate(1 << 20)
  high = List.filled_by(64, _ => heap.allocate(6))
  last = heap.allocate(last_size)
  heap.free(buffer)
  for at in 0..64 {
    if at != 10 {
      for ref in [low[at], high[at]] { heap.free(ref) }
    }
  }

  (low[10], high[10], last)
}

test "a stretch that's longer than its margins keeps no more than makes up for it at the end" {
  (end_room, room_left) = each((9000, 504), (504, 504), (503, 503), (100, 100), (0, 0))
  var heap = BigHeap.new(4 << 20)
  (low, high, last) = records_around_a_stretch(edit heap, (3 << 20) - 1024 - end_room)
  _ = heap.pack()
  expect heap.offset(low) == 80 and heap.offset(high) == 88 + room_left
  expect heap.offset(last) == heap.offset(high) + 8 + 424
  expect heap.pack() == 0 and heap.allocate((1 << 20) + 504) succeeds
}

test "a stretch keeps no more than has been gathered beneath the next pinned span" {
  (is_pinned, bytes_moved, offsets) =
    each((true, 8, [80, 512, 1_049_600]), (false, 1_048_584, [80, 592, 1024]))
  var heap = BigHeap.new(4 << 20)
  (low, high, last) = records_around_a_stretch(edit heap, 1 << 20)
  if is_pinned { heap.pin(last) }
  expect heap.pack() == bytes_moved
  expect [low, high, last].map(ref => heap.offset(ref)) == offsets
}

test "packing joins the room of every other zone" {
  var heap = BigHeap.new(1_047_552)
  refs = List.filled_by(1023, _ => heap.allocate(1024))
  for at in 0..1023 by 2 { heap.free(refs[at]) }
  expect heap.pack() == 523_264
  expect heap.offset(heap.allocate(524_288)) == 523_264
}

test "packing reaches the last span when every zone is open" {
  var heap = BigHeap.new(1_047_552)
  refs = List.filled_by(1023, _ => heap.allocate(1024))
  heap.free(refs[0])
  expect heap.offset(heap.allocate(512)) == 0 and heap.usage().spare_zones == 0
  expect heap.pack() == 1022 * 1024
  expect heap.offset(refs[1022]) == 1_047_552 - 512 - 1024
}

test "packing leaves a pinned block where it is, and slides later spans down to it" {
  var chain = Chain.new()
  chain.heap.pin(chain.refs[2])
  expect chain.heap.pack() == 2000
  expect chain.offsets() == [0, 1000, 4000, 5000, 6000, 7000, 8000]
  expect chain.heap.pack() == 0 and chain.heap.is_pinned(chain.refs[2])
  chain.expect_intact()

  chain.heap.unpin(chain.refs[2])
  expect chain.heap.pack() == 5000
  expect chain.offsets() == [0, 1000, 2000, 3000, 4000, 5000, 6000]
  chain.expect_intact()
}

test "a pin leaves the room in two stretches, until it's taken away" {
  var chain = Chain.new()
  chain.heap.pin(chain.third_block())
  expect chain.heap.pack() == 5000 and chain.heap.offset(chain.third_block()) == 2000
  expect chain.heap.allocate(3000) fails :contiguous_room

  chain.heap.unpin(chain.third_block())
  expect chain.heap.pack() == 6000
  expect chain.heap.offset(chain.heap.allocate(3000)) == 7000
}

test "one pinned block keeps its whole span from being packed" {
  var heap = BigHeap.new(1 << 16, zones: 1)
  refs = fill_one_zone(edit heap)
  heap.free(refs[0])
  heap.pin(refs[each(1, 4, 7)])
  usage = heap.usage()
  expect heap.pack() == 0 and heap.offset(refs[1]) == 8192 and heap.usage() == usage
}

test "a block of an eighth of the heap isn't small, so it has no margin" {
  (capacity, bytes_moved, offset) = each((65_543, 24_576, 0), (65_544, 0, 8192))
  var heap = BigHeap.new(capacity, zones: 1)
  refs = List.filled_by(4, _ => heap.allocate(8192))
  heap.free(refs[0])
  expect heap.pack() == bytes_moved and heap.offset(refs[1]) == offset
}

fn keep_every_64th(edit heap: BigHeap, records: [Ref]) {
  for at, ref in records {
    if at % 64 != 0 { heap.free(ref) }
  }
}

test "packing doesn't gather margins, but a moving request does" {
  var heap = BigHeap.new(4 << 20)
  records = List.filled_by(65_408, _ => heap.allocate(24))
  keep_every_64th(edit heap, records)
  expect heap.pack() == 0 and heap.usage().free_bytes == 4_161_600
  expect heap.allocate(2_103_265) fails :contiguous_room
  expect heap.allocate_moving(2_103_265, limit: 31) fails :contiguous_room
  expect heap.allocate_moving(2_103_265, limit: 32).bytes_moved == 32
}

// The rest count the records that fit, with packing and without it.

test "records of 6 and 24 bytes still fit if the heap is packed whenever it's idle" {
  set_time_limit(120s)

  expect room_for(BigHeap.new(4 << 20), [6, 24]) == 65_440
  expect room_for(BigHeap.new(4 << 20), [6, 24], period: each(1, 10, 100)) >= 49_080
}

test "moving requests have no packing to undo" {
  set_time_limit(120s)

  var heap = BigHeap.new(4 << 20)
  period = each(1, 10, 100)
  for count in 1..=49_080 {
    expect heap.allocate_moving(if count % 2 == 1 { 6 } else { 24 }, 4 << 20).bytes_moved == 0
    if count % period == 0 { _ = heap.pack() }
  }
}

test "records of four sizes still fit if the heap is packed whenever it's idle" {
  set_time_limit(120s)

  expect room_for(BigHeap.new(4 << 20), [8, 16, 32, 64]) == 65_399
  expect room_for(BigHeap.new(4 << 20), [8, 16, 32, 64], period: each(1, 10, 100)) >= 49_050
}

test "records still fit in a smaller heap that's packed whenever it's idle" {
  expect room_for(BigHeap.new(1 << 20), [6, 100]) == 17_043
  expect room_for(BigHeap.new(1 << 20), [6, 100], period: each(1, 10)) >= 12_783
}

test "packing leaves room for records beside one survivor in each zone" {
  var heap = BigHeap.new(4 << 20)
  size = each(6, 24)
  records = List.filled_by(65_408, _ => heap.allocate(size))
  keep_every_64th(edit heap, records)
  expect room_for(heap, [size]) == 64_450

  _ = heap.pack()
  expect heap.pack() == 0 and room_for(heap, [size]) >= 48_338
}

test "packing leaves room for records among a few that were kept at random" {
  var heap = BigHeap.new(4 << 20), rng = random.new(each(1, 2, 3))
  for ref in List.filled_by(65_472, _ => heap.allocate(6)) {
    if rng.below(100) >= 5 { heap.free(ref) }
  }

  room_before = room_for(heap, [6])
  _ = heap.pack()
  expect 4 * room_for(heap, [6]) >= 3 * room_before
}

test "packing gathers room for a buffer, and still leaves room for records" {
  var heap = BigHeap.new(4 << 20)
  first = heap.allocate(1 << 20)
  records = List.filled_by(32_000, _ => heap.allocate(6))
  _ = heap.allocate(2 << 20)
  heap.free(first)
  keep_every_64th(edit heap, records)
  expect heap.allocate(1_800_000) fails :contiguous_room
  expect room_for(heap, [6]) == 64_908

  _ = heap.pack()
  expect room_for(heap, [6]) >= 48_681
  expect heap.allocate(1_800_000) succeeds
}

type RecordSize = Int where 0 <= it <= 100
type SomeZones = Int where 8 <= it <= 64

// As many bytes for each zone as a heap of 1 to 16 MiB has with 1,023 of them.
fn draw_capacity(edit rng: random.Rng, zones: Size) -> Size {
  rng.between(1 << 20, (2 << 20) << rng.below(4)) * zones / 1023
}

// A few sizes up to the limit, in runs of any length.
fn draw_mix(edit rng: random.Rng, limit: Size) -> List<Size> {
  kinds = List.filled_by(rng.between(1, 8), _ => rng.between(0, limit))
  var sizes = List<Size>()
  for _ in 0..rng.between(2, 40) {
    sizes.grow_by(rng.between(1, 1 << rng.below(8)), kinds[rng.below(kinds.size)])
  }

  sizes
}

fn expect_packing_keeps_half(new_heap: BigHeap, sizes: [Size], period: Size) {
  expect 2 * room_for(new_heap, sizes, period) >= room_for(new_heap, sizes)
}

// Fills a heap with one size, frees from almost none to almost all, and packs it.
fn expect_packing_keeps_half_the_room(take new_heap: BigHeap, size: Size, edit rng: random.Rng) {
  var heap = new_heap
  records = List.filled_by(room_for(heap, [size]), _ => heap.allocate(size))
  few = rng.between(1, 2 << rng.below(12))
  frees_few = rng.below(2) == 0
  for ref in records {
    if (rng.below(4096) < few) == frees_few { heap.free(ref) }
  }

  room_before = room_for(heap, [size])
  _ = heap.pack()
  expect 2 * room_for(heap, [size]) >= room_before
}

// The blocks may be far larger than records, so long as a zone for each wouldn't fill half of the
// heap, even if rounding doubled them.
test "however often it's packed, a heap holds half as many blocks" (zones: SomeZones, seed: Int) {
  var rng = random.new(seed)
  capacity = draw_capacity(edit rng, zones)
  sizes = draw_mix(edit rng, if rng.below(2) == 0 { 100 } else { capacity / (4 * zones) - 1 })
  period = rng.between(1, 1 << rng.below(8))
  expect_packing_keeps_half(BigHeap.new(capacity, zones), sizes, period)
}

test "packing leaves room for half as many" (zones: SomeZones, size: RecordSize, seed: Int) {
  var rng = random.new(seed)
  capacity = draw_capacity(edit rng, zones)
  expect_packing_keeps_half_the_room(BigHeap.new(capacity, zones), size, edit rng)
}

test "heaps of 1 to 16 MiB keep half of their records, and half of their room" {
  set_time_limit(120s)

  var rng = random.new(each(0..12))
  heap = BigHeap.new(draw_capacity(edit rng, 1023))
  expect_packing_keeps_half(heap, draw_mix(edit rng, 100), rng.between(1, 1 << rng.below(8)))
  for _ in 0..4 {
    expect_packing_keeps_half_the_room(heap, rng.between(1, 100), edit rng)
  }
}

test "the room of a full heap's only freed record survives packing" {
  var heap = BigHeap.new(4 << 20)
  records = List.filled_by(65_472, _ => heap.allocate(6))
  heap.free(records[each(0, 1, 63, 64, 65_471)])
  _ = heap.pack()
  expect room_for(heap, [6]) == 1
}

// Here packing has work to do, since zones open above the buffer and then slide down.
test "a buffer that comes and goes between packings doesn't use up the zones" {
  var heap = BigHeap.new(4 << 20)
  buffer_size = each(10_000, 3 << 20)
  for _ in 0..10_000 {
    buffer = heap.allocate(buffer_size)
    for size in [6, 6, 24] { _ = heap.allocate(size) }
    heap.free(buffer)
    _ = heap.pack()
  }

  expect heap.usage().spare_zones > 500
}
