import sim
import tasks

test "a block keeps what's written in it" {
  var heap = BigHeap.new(1 << 20)
  gull = heap.allocate(4)
  tern = heap.allocate(4)
  heap.block(gull).copy_from("gull")
  heap.block(tern).copy_from("tern")
  heap.free(gull)
  expect heap.block(tern) == "tern".bytes and not heap.has(gull)
}

test "one block can be copied into another a byte at a time" {
  var heap = BigHeap.new(4 << 20)
  (small, large) = (heap.allocate(4), heap.allocate(100))
  heap.block(small).store_le32(0, 1234)
  for at in 0..heap.block(small).size { heap.block(large)[at] = heap.block(small)[at] }
  expect heap.block(large).load_le32(0) == 1234
}

test "a link takes two bytes, and none is zero" {
  var heap = BigHeap.new(1 << 20)
  first = heap.allocate(4)
  second = heap.allocate(4)
  heap.block(first).fill(0xff)
  heap.set_link(first, 1, second)
  expect heap.link(first, 1) == second and heap.block(first) == [0xff, 65, 0, 0xff]
  heap.set_link(first, 1, none)
  expect heap.link(first, 1) is none and heap.block(first) == [0xff, 0, 0, 0xff]
}

test "a link may be in the bytes that rounding added, but not past them" {
  sim.allow_panics(1)
  var heap = BigHeap.new(4 << 20)
  (first, second) = (heap.allocate(6), heap.allocate(6))
  heap.set_link(first, 6, second)
  expect heap.block(first).size == 8 and heap.link(first, 6) == second
  expect tasks.isolated(() => {
    var misused = copy heap
    misused.set_link(first, 7, second)
  }) fails tasks.StopReport { .. }
}

test "a link to a freed block leads to the next block that gets its reference" {
  var heap = BigHeap.new(4 << 20)
  (first, second) = (heap.allocate(6), heap.allocate(6))
  heap.set_link(first, 6, second)
  heap.block(second).store_le32(0, 1234)
  heap.free(second)
  expect heap.link(first, 6) == second and not heap.has(second)

  expect heap.allocate(6) == second
  expect heap.has(second) and heap.block(second).load_le32(0) == 1234
}

test "only a block's first granule names it" {
  var heap = BigHeap.new(1000, zones: 16)
  ref = heap.allocate(7)
  for bits in 1..=0xffff {
    expect Ref.from_bits(u16(bits)) is some(other) and heap.has(other) == (other == ref)
  }
}

test "an empty block still has its own reference" {
  var heap = BigHeap.new(2)
  expect heap.allocate(0) != heap.allocate(0)
  expect heap.allocate(0) fails :bytes
}

test "a heap of no bytes refuses everything" (size: Size) {
  var heap = BigHeap.new(0)
  expect heap.allocate(size) fails :bytes
}

test "usage counts both resources" {
  var heap = BigHeap.new(100, zones: 2)
  _ = heap.allocate(3)
  expect heap.usage()
    == Usage { free_bytes: 97, free_references: 125, open_zones: 1, spare_zones: 1 }
}

test "a refusal doesn't change where the next block goes" {
  var heap = BigHeap.new(4237, zones: 3)
  for size in [332, 553, 837, 343, 828, 594] { _ = heap.allocate(size) }
  if each(false, true) { expect heap.allocate(592) fails :contiguous_room }
  expect heap.offset(heap.allocate(111)) == 1792
}

test "a refusal can be printed" {
  expect "{Refusal.references}" == "the heap has room, but no free reference leads to it"
}

test "pins aren't counted, and each block has its own" {
  var heap = BigHeap.new(1000)
  (buffer, neighbor) = (heap.allocate(3), heap.allocate(3))
  heap.unpin(buffer)
  heap.pin(buffer)
  heap.pin(buffer)
  expect heap.is_pinned(buffer) and not heap.is_pinned(neighbor)
  heap.unpin(buffer)
  expect not heap.is_pinned(buffer)
}

test "a pin goes with its block" {
  var heap = BigHeap.new(1000)
  if each(false, true) { _ = heap.allocate(3) }
  buffer = heap.allocate(3)
  heap.pin(buffer)
  heap.free(buffer)
  expect heap.allocate(3) == buffer and not heap.is_pinned(buffer)
}

type Misuse =
  | free_twice
  | read_freed
  | free_middle
  | link_past_end
  | read_link_past_end
  | link_in_freed
  | pin_freed
  | unpin_freed
  | ask_pin_of_freed

fn try_misuse(misuse: Misuse) {
  var heap = BigHeap.new(1000)
  (freed, live, _) = (heap.allocate(3), heap.allocate(3), heap.allocate(3))
  heap.free(freed)
  match misuse {
    :free_twice => heap.free(freed)
    :read_freed => _ = heap.block(freed).size
    :free_middle => if Ref.from_bits(live.bits + 1) is some(middle) { heap.free(middle) }
    :link_past_end => heap.set_link(live, 2, live)
    :read_link_past_end => _ = heap.link(live, 2)
    :link_in_freed => heap.set_link(freed, 0, live)
    :pin_freed => heap.pin(freed)
    :unpin_freed => heap.unpin(freed)
    :ask_pin_of_freed => _ = heap.is_pinned(freed)
  }
}

test "a misuse panics, where it could have damaged another block" {
  sim.allow_panics(1)
  misuse = each(Misuse.all)
  expect tasks.isolated(() => try_misuse(misuse)) fails tasks.StopReport { .. }
}
