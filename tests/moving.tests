// Checks moving requests, packing and pins on heaps whose layout is known.
import bigheap { BigHeap, Grant, Ref, Refusal }

// Ten blocks of 1,000 bytes, less the second, fourth and ninth. Each of the other seven links to
// the next, and has its own contents.
type Chain { heap: BigHeap, refs: List<Ref> }

const chain_offsets: List<Int> = [0, 2000, 4000, 5000, 6000, 7000, 9000]

fn contents_at(position: Int) -> List<u8> {
  List.filled_by(998, at => u8((31 * position + at) % 251))
}

fn Chain.new() -> Chain {
  var heap = BigHeap.new(10_000)
  var refs = List.filled_by(10, _ => heap.allocate(1000))
  for at in [8, 3, 1] { heap.free(refs.remove(at)) }
  for at, ref in refs {
    heap.set_link(ref, 0, refs.get(at + 1))
    heap.block(ref)[2..].copy_from(contents_at(at))
  }

  expect refs.map(ref => heap.offset(ref)) == chain_offsets and heap.usage().open_zones == 7
  Chain { heap, refs }
}

fn Chain.offsets(self) -> List<Int> { @refs.map(ref => @heap.offset(ref)) }

fn Chain.third_block(self) -> Ref { @refs[1] }

fn Chain.expect_intact(self) {
  for at, ref in @refs {
    expect @heap.link(ref, 0) == @refs.get(at + 1) and @heap.block(ref)[2..] == contents_at(at)
  }
}

test "one span moves to join two stretches, if the limit allows it" {
  var chain = Chain.new()
  usage = chain.heap.usage()
  expect chain.heap.allocate(2000) fails :contiguous_room
  expect chain.heap.allocate_moving(2000, limit: 999) fails :contiguous_room
  expect chain.offsets() == chain_offsets and chain.heap.usage() == usage

  grant = chain.heap.allocate_moving(2000, limit: 1000)
  chain.heap.block(grant.ref).fill(0xff)
  expect grant.bytes_moved == 1000
  expect chain.offsets()[1] != 2000 and chain.offsets()[0] == 0
  expect chain.offsets()[2..] == chain_offsets[2..]
  chain.expect_intact()
}

test "moves can gather all the free bytes, and no more" {
  var chain = Chain.new()
  expect chain.heap.allocate_moving(3001, limit: 10_000) fails :bytes
  grant = chain.heap.allocate_moving(3000, limit: 10_000)
  chain.heap.block(grant.ref).fill(0xff)
  expect grant.bytes_moved == 5000
  chain.expect_intact()
}

test "a limit of just the bytes that have to move is as good as the largest" {
  var chain = Chain.new()
  expect chain.heap.allocate_moving(3000, limit: 4999) fails :contiguous_room
  grant = chain.heap.allocate_moving(3000, limit: each(5000, 1 << 56))
  expect chain.heap.offset(grant.ref) == 6000 and grant.bytes_moved == 5000
}

test "a moving request for no bytes gets one" {
  var heap = BigHeap.new(2)
  for offset in 0..2 {
    Grant { ref, bytes_moved } = heap.allocate_moving(0, limit: 0)
    expect heap.offset(ref) == offset and heap.block(ref).size == 1 and bytes_moved == 0
  }

  expect heap.allocate_moving(0, limit: 0) fails :bytes
  expect "{Refusal.bytes}" == "the heap has too few free bytes"
}

test "nothing moves if an ordinary request would be granted" {
  var chain = Chain.new(), twin = Chain.new()
  ref = twin.heap.allocate(1000)
  expect chain.heap.allocate_moving(1000, limit: each(0, 10_000)) == Grant { ref, bytes_moved: 0 }
  expect chain.heap.offset(ref) == twin.heap.offset(ref) and chain.offsets() == chain_offsets
}

test "a pinned block stays put, and others move in its place" {
  var chain = Chain.new()
  for _ in 0..2 { chain.heap.pin(chain.third_block()) }
  expect chain.heap.allocate_moving(3000, limit: 10_000) fails :contiguous_room
  expect chain.heap.allocate_moving(2000, limit: 10_000).bytes_moved == 4000
  expect chain.heap.offset(chain.third_block()) == 2000
  chain.expect_intact()
}

test "a block that was pinned twice and unpinned once can move" {
  var chain = Chain.new()
  for _ in 0..2 { chain.heap.pin(chain.third_block()) }
  chain.heap.unpin(chain.third_block())
  expect not chain.heap.is_pinned(chain.third_block())
  expect chain.heap.allocate_moving(3000, limit: 10_000) succeeds
}

test "the shortest span is moved, and not the first that would do" {
  var heap = BigHeap.new(10_000)
  refs = [3000, 1000, 2000, 1000, 500, 1000, 1500].map(size => heap.allocate(size))
  for at in [1, 3, 5] { heap.free(refs[at]) }
  expect heap.allocate_moving(2000, limit: 10_000).bytes_moved == 500
}

// Eight blocks of 8,192 bytes fill the heap's only zone.
fn fill_one_zone(edit heap: BigHeap) -> List<Ref> { List.filled_by(8, _ => heap.allocate(8192)) }

test "a span can go right to the heap's start, and its zone then reaches the room" {
  var heap = BigHeap.new(1 << 16, zones: 1)
  refs = fill_one_zone(edit heap)
  for at in [0, 7] { heap.free(refs[at]) }
  grant = heap.allocate_moving(16_384, limit: 1 << 16)
  expect grant.bytes_moved == 49_152
  expect heap.offset(refs[1]) == 0 and heap.offset(grant.ref) == 49_152
}

test "free bytes inside a span stay inside it" {
  var heap = BigHeap.new(1 << 16, zones: 1)
  refs = fill_one_zone(edit heap)
  for at in [2, 4] { heap.free(refs[at]) }
  expect heap.allocate_moving(16_384, limit: 1 << 16) fails :contiguous_room
}

test "a zone moves again once its pinned blocks are freed" {
  var heap = BigHeap.new(1 << 16, zones: 1)
  refs = fill_one_zone(edit heap)
  for at in [0, 3] { heap.pin(refs[at]) }
  for at in [0, 7] { heap.free(refs[at]) }
  expect heap.allocate_moving(16_384, limit: 1 << 16) fails :contiguous_room

  heap.free(refs[3])
  new_refs = List.filled_by(3, _ => heap.allocate(8192))
  expect not new_refs.any(ref => heap.is_pinned(ref))
  for ref in new_refs.filter(ref => heap.offset(ref) is 0 | 57_344) { heap.free(ref) }
  expect heap.allocate_moving(16_384, limit: 1 << 16).bytes_moved == 49_152
}

test "a move can bring room within reach of a zone's references, even a pinned zone's" {
  var heap = BigHeap.new(10_000, zones: 2)
  (small, large) = (heap.allocate(128), heap.allocate(8192))
  expect heap.offset(small) == 0 and heap.offset(large) == 128
  if each(false, true) { heap.pin(small) }

  expect heap.allocate(128) fails :references
  expect heap.allocate_moving(128, limit: 8191) fails :references
  grant = heap.allocate_moving(128, limit: 8192)
  expect grant.bytes_moved == 8192 and grant.ref.bits / 64 == small.bits / 64
  expect heap.offset(small) == 0
}

test "packing leaves the blocks in order at the heap's start, and the room at its end" {
  var chain = Chain.new()
  expect chain.heap.allocate(3000) fails :contiguous_room
  expect chain.heap.pack() == 6000
  expect chain.offsets() == [0, 1000, 2000, 3000, 4000, 5000, 6000]
  chain.expect_intact()
  expect chain.heap.offset(chain.heap.allocate(3000)) == 7000
}

test "packing again straight away moves nothing" {
  var chain = Chain.new()
  expect chain.heap.pack() == 6000
  expect chain.heap.pack() == 0
  chain.expect_intact()
  expect chain.heap.offset(chain.heap.allocate(3000)) == 7000
}

test "a heap with no blocks has nothing to pack" {
  var new = BigHeap.new(each(10_000, 0)), chain = Chain.new()
  for ref in chain.refs { chain.heap.free(ref) }
  expect new.pack() == 0 and chain.heap.pack() == 0
}

test "packing doesn't count a span that's in its place, or change the free bytes or the zones" {
  var heap = BigHeap.new(10_000)
  var refs = [3000, 1000, 2000, 1000, 500, 1000, 1500].map(size => heap.allocate(size))
  for at in [5, 3, 1] { heap.free(refs.remove(at)) }
  expect heap.usage().free_bytes == 3000 and heap.usage().open_zones == 4
  expect heap.pack() == 4000
  expect refs.map(ref => heap.offset(ref)) == [0, 3000, 5000, 5500]
  expect heap.usage().free_bytes == 3000 and heap.usage().open_zones == 4
}

test "packing leaves the free bytes inside a span there" {
  var heap = BigHeap.new(1 << 16, zones: 1)
  refs = fill_one_zone(edit heap)
  for at in [0, 3, 7] { heap.free(refs[at]) }
  expect heap.pack() == 49_152
  expect heap.offset(refs[1]) == 0 and heap.offset(refs[4]) == 24_576
  expect heap.allocate(24_576) fails :contiguous_room
  expect heap.offset(heap.allocate(16_384)) == 49_152
}

test "packing leaves the room that a moving request brought within a small block's reach" {
  var heap = BigHeap.new(10_000, zones: 2)
  (_, large) = (heap.allocate(128), heap.allocate(8192))
  heap.free(heap.allocate_moving(128, limit: 8192).ref)
  expect heap.offset(large) == 1808
  expect heap.pack() == 0 and heap.offset(large) == 1808
  expect heap.offset(heap.allocate(128)) == 128
}

test "with no zone spare, packing can put room out of reach, unless it's beside a small block" {
  var heap = BigHeap.new(1_047_552)
  refs = List.filled_by(1023, _ => heap.allocate(1024))
  heap.free(refs[0])
  if each(false, true) {
    _ = heap.allocate(256)
    expect heap.pack() == 0 and heap.offset(heap.allocate(256)) == 256
  } else {
    _ = heap.allocate(512)
    expect heap.pack() > 0
    expect heap.allocate(512) fails :references
    expect heap.offset(heap.allocate_moving(512, limit: 1 << 20).ref) == 512
  }
}

// Two zones of 512 bytes, with one record at granule 10 of each, and the megabyte of a freed
// buffer between them. The margins are 80 bytes below each record and 424 above it.
test "a stretch that's longer than its margins keeps no more than makes up for it at the end" {
  (end_room, room_left) = each((9000, 504), (504, 504), (503, 503), (100, 100), (0, 0))
  var heap = BigHeap.new(4 << 20)
  low = List.filled_by(64, _ => heap.allocate(6))
  buffer = heap.allocate(1 << 20)
  high = List.filled_by(64, _ => heap.allocate(6))
  last = heap.allocate((3 << 20) - 1024 - end_room)
  heap.free(buffer)
  for at in 0..64 {
    if at != 10 {
      for ref in [low[at], high[at]] { heap.free(ref) }
    }
  }

  _ = heap.pack()
  expect heap.offset(low[10]) == 80 and heap.offset(high[10]) == 88 + room_left
  expect heap.offset(last) == heap.offset(high[10]) + 8 + 424
  expect heap.pack() == 0 and heap.allocate((1 << 20) + 504) succeeds
}

test "packing joins the room of every other zone" {
  var heap = BigHeap.new(1_047_552)
  refs = List.filled_by(1023, _ => heap.allocate(1024))
  for at in 0..1023 by 2 { heap.free(refs[at]) }
  expect heap.pack() == 523_264
  expect heap.offset(heap.allocate(524_288)) == 523_264
}

test "packing reaches the last span when every zone is open" {
  var heap = BigHeap.new(1_047_552)
  refs = List.filled_by(1023, _ => heap.allocate(1024))
  heap.free(refs[0])
  expect heap.offset(heap.allocate(512)) == 0 and heap.usage().spare_zones == 0
  expect heap.pack() == 1022 * 1024
  expect heap.offset(refs[1022]) == 1_047_552 - 512 - 1024
}

test "packing leaves a pinned block where it is, and slides later spans down to it" {
  var chain = Chain.new()
  chain.heap.pin(chain.refs[2])
  expect chain.heap.pack() == 2000
  expect chain.offsets() == [0, 1000, 4000, 5000, 6000, 7000, 8000]
  expect chain.heap.pack() == 0 and chain.heap.is_pinned(chain.refs[2])
  chain.expect_intact()

  chain.heap.unpin(chain.refs[2])
  expect chain.heap.pack() == 5000
  expect chain.offsets() == [0, 1000, 2000, 3000, 4000, 5000, 6000]
  chain.expect_intact()
}

test "a pin leaves the room in two stretches, until it's taken away" {
  var chain = Chain.new()
  chain.heap.pin(chain.third_block())
  expect chain.heap.pack() == 5000 and chain.heap.offset(chain.third_block()) == 2000
  expect chain.heap.allocate(3000) fails :contiguous_room

  chain.heap.unpin(chain.third_block())
  expect chain.heap.pack() == 6000
  expect chain.heap.offset(chain.heap.allocate(3000)) == 7000
}

test "one pinned block keeps its whole span from being packed" {
  var heap = BigHeap.new(1 << 16, zones: 1)
  refs = fill_one_zone(edit heap)
  heap.free(refs[0])
  heap.pin(refs[each(1, 4, 7)])
  usage = heap.usage()
  expect heap.pack() == 0 and heap.offset(refs[1]) == 8192 and heap.usage() == usage
}
