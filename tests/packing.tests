// Checks that packing doesn't use up the references that small records need.
import bigheap { BigHeap, Ref }
import random

// Allocates these sizes in turn, and packs after every `period` records, or never for 0. Returns
// how many it held before the first refusal.
fn count_held(take new_heap: BigHeap, sizes: [Size], period: Size) -> Int {
  var heap = new_heap, count = 0
  loop {
    _ = heap.allocate(sizes[count % sizes.size]) catch _ { return count }
    count += 1
    if period > 0 and count % period == 0 { _ = heap.pack() }
  }
}

test "records of 6 and 24 bytes still fit if the heap is packed whenever it's idle" {
  set_time_limit(120s)

  expect count_held(BigHeap.new(4 << 20), [6, 24], period: 0) == 65_440
  expect count_held(BigHeap.new(4 << 20), [6, 24], period: each(1, 10, 100)) >= 49_080
}

test "moving requests have no packing to undo" {
  set_time_limit(120s)

  var heap = BigHeap.new(4 << 20)
  period = each(1, 10, 100)
  for count in 1..=49_080 {
    expect heap.allocate_moving(if count % 2 == 1 { 6 } else { 24 }, 4 << 20).bytes_moved == 0
    if count % period == 0 { _ = heap.pack() }
  }
}

test "records of four sizes still fit if the heap is packed whenever it's idle" {
  set_time_limit(120s)

  expect count_held(BigHeap.new(4 << 20), [8, 16, 32, 64], period: 0) == 65_399
  expect count_held(BigHeap.new(4 << 20), [8, 16, 32, 64], period: each(1, 10, 100)) >= 49_050
}

test "records still fit in a smaller heap that's packed whenever it's idle" {
  expect count_held(BigHeap.new(1 << 20), [6, 100], period: 0) == 17_043
  expect count_held(BigHeap.new(1 << 20), [6, 100], period: each(1, 10)) >= 12_783
}

// How many more records of this size would fit.
fn room_for(heap: BigHeap, size: Size) -> Int { count_held(heap, [size], period: 0) }

fn keep_every_64th(edit heap: BigHeap, records: [Ref]) {
  for at, ref in records {
    if at % 64 != 0 { heap.free(ref) }
  }
}

test "packing leaves room for records beside one survivor in each zone" {
  var heap = BigHeap.new(4 << 20)
  size = each(6, 24)
  records = List.filled_by(65_408, _ => heap.allocate(size))
  keep_every_64th(edit heap, records)
  expect room_for(heap, size) == 64_450

  _ = heap.pack()
  expect heap.pack() == 0 and room_for(heap, size) >= 48_338
}

test "packing leaves room for records among a few that were kept at random" {
  var heap = BigHeap.new(4 << 20), rng = random.new(each(1, 2, 3))
  for ref in List.filled_by(65_472, _ => heap.allocate(6)) {
    if rng.below(100) >= 5 { heap.free(ref) }
  }

  room_before = room_for(heap, 6)
  _ = heap.pack()
  expect 4 * room_for(heap, 6) >= 3 * room_before
}

test "packing gathers room for a buffer, and still leaves room for records" {
  var heap = BigHeap.new(4 << 20)
  first = heap.allocate(1 << 20)
  records = List.filled_by(32_000, _ => heap.allocate(6))
  _ = heap.allocate(2 << 20)
  heap.free(first)
  keep_every_64th(edit heap, records)
  expect heap.allocate(1_800_000) fails :contiguous_room
  expect room_for(heap, 6) == 64_908

  _ = heap.pack()
  expect room_for(heap, 6) >= 48_681
  expect heap.allocate(1_800_000) succeeds
}
