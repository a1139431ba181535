// Checks moving requests, with and without pins, on heaps whose layout is known.
import bigheap { BigHeap, Grant, Refusal }
import ./layouts { Chain, chain_offsets, fill_one_zone }

test "one span moves to join two stretches, if the limit allows it" {
  var chain = Chain.new()
  usage = chain.heap.usage()
  expect chain.heap.allocate(2000) fails :contiguous_room
  expect chain.heap.allocate_moving(2000, limit: 999) fails :contiguous_room
  expect chain.offsets() == chain_offsets and chain.heap.usage() == usage

  grant = chain.heap.allocate_moving(2000, limit: 1000)
  chain.heap.block(grant.ref).fill(0xff)
  expect grant.bytes_moved == 1000
  expect chain.offsets()[1] != 2000 and chain.offsets()[0] == 0
  expect chain.offsets()[2..] == chain_offsets[2..]
  chain.expect_intact()
}

test "moves can gather all the free bytes, and no more" {
  var chain = Chain.new()
  expect chain.heap.allocate_moving(3001, limit: 10_000) fails :bytes
  grant = chain.heap.allocate_moving(3000, limit: 10_000)
  chain.heap.block(grant.ref).fill(0xff)
  expect grant.bytes_moved == 5000
  chain.expect_intact()
}

test "a limit of just the bytes that have to move is as good as the largest" {
  var chain = Chain.new()
  expect chain.heap.allocate_moving(3000, limit: 4999) fails :contiguous_room
  grant = chain.heap.allocate_moving(3000, limit: each(5000, 1 << 56))
  expect chain.heap.offset(grant.ref) == 6000 and grant.bytes_moved == 5000
}

test "a moving request for no bytes gets one" {
  var heap = BigHeap.new(2)
  for offset in 0..2 {
    Grant { ref, bytes_moved } = heap.allocate_moving(0, limit: 0)
    expect heap.offset(ref) == offset and heap.block(ref).size == 1 and bytes_moved == 0
  }

  expect heap.allocate_moving(0, limit: 0) fails :bytes
  expect "{Refusal.bytes}" == "the heap has too few free bytes"
}

test "nothing moves if an ordinary request would be granted" {
  var chain = Chain.new(), twin = Chain.new()
  ref = twin.heap.allocate(1000)
  expect chain.heap.allocate_moving(1000, limit: each(0, 10_000)) == Grant { ref, bytes_moved: 0 }
  expect chain.heap.offset(ref) == twin.heap.offset(ref) and chain.offsets() == chain_offsets
}

test "a pinned block stays put, and others move in its place" {
  var chain = Chain.new()
  for _ in 0..2 { chain.heap.pin(chain.third_block()) }
  expect chain.heap.allocate_moving(3000, limit: 10_000) fails :contiguous_room
  expect chain.heap.allocate_moving(2000, limit: 10_000).bytes_moved == 4000
  expect chain.heap.offset(chain.third_block()) == 2000
  chain.expect_intact()
}

test "a block that was pinned twice and unpinned once can move" {
  var chain = Chain.new()
  for _ in 0..2 { chain.heap.pin(chain.third_block()) }
  chain.heap.unpin(chain.third_block())
  expect not chain.heap.is_pinned(chain.third_block())
  expect chain.heap.allocate_moving(3000, limit: 10_000) succeeds
}

test "the shortest span is moved, and not the first that would do" {
  var heap = BigHeap.new(10_000)
  refs = [3000, 1000, 2000, 1000, 500, 1000, 1500].map(size => heap.allocate(size))
  for at in [1, 3, 5] { heap.free(refs[at]) }
  expect heap.allocate_moving(2000, limit: 10_000).bytes_moved == 500
}

test "a span can go right to the heap's start, and its zone then reaches the room" {
  var heap = BigHeap.new(1 << 16, zones: 1)
  refs = fill_one_zone(edit heap)
  for at in [0, 7] { heap.free(refs[at]) }
  grant = heap.allocate_moving(16_384, limit: 1 << 16)
  expect grant.bytes_moved == 49_152
  expect heap.offset(refs[1]) == 0 and heap.offset(grant.ref) == 49_152
}

test "free bytes inside a span stay inside it" {
  var heap = BigHeap.new(1 << 16, zones: 1)
  refs = fill_one_zone(edit heap)
  for at in [2, 4] { heap.free(refs[at]) }
  expect heap.allocate_moving(16_384, limit: 1 << 16) fails :contiguous_room
}

test "a zone moves again once its pinned blocks are freed" {
  var heap = BigHeap.new(1 << 16, zones: 1)
  refs = fill_one_zone(edit heap)
  for at in [0, 3] { heap.pin(refs[at]) }
  for at in [0, 7] { heap.free(refs[at]) }
  expect heap.allocate_moving(16_384, limit: 1 << 16) fails :contiguous_room

  heap.free(refs[3])
  new_refs = List.filled_by(3, _ => heap.allocate(8192))
  expect not new_refs.any(ref => heap.is_pinned(ref))
  for ref in new_refs.filter(ref => heap.offset(ref) is 0 | 57_344) { heap.free(ref) }
  expect heap.allocate_moving(16_384, limit: 1 << 16).bytes_moved == 49_152
}

test "a move can bring room within reach of a zone's references, even a pinned zone's" {
  var heap = BigHeap.new(10_000, zones: 2)
  (small, large) = (heap.allocate(128), heap.allocate(8192))
  expect heap.offset(small) == 0 and heap.offset(large) == 128
  if each(false, true) { heap.pin(small) }

  expect heap.allocate(128) fails :references
  expect heap.allocate_moving(128, limit: 8191) fails :references
  grant = heap.allocate_moving(128, limit: 8192)
  expect grant.bytes_moved == 8192 and grant.ref.bits / 64 == small.bits / 64
  expect heap.offset(small) == 0
}
