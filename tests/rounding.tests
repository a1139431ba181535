// Checks the limit on rounding at its edges. tests/model.tests judges any request by it.
import bigheap { BigHeap, Ref }

fn allocate_many(edit heap: BigHeap, count: Size, size: Size) -> List<Ref> {
  List.filled_by(count, _ => heap.allocate(size))
}

test "tiny records don't take the room for large buffers when references run out" {
  var heap = BigHeap.new(4 << 20)
  _ = allocate_many(edit heap, 65_408, 6)
  _ = heap.allocate(1 << 20)
  expect heap.allocate(6) fails :references
  expect heap.usage().free_bytes == 2_622_464
  for _ in 0..5 { expect heap.allocate(524_288) succeeds }
}

test "any request may have a granule of an eighth of the heap's bytes for each zone" {
  var heap = BigHeap.new(65_536, zones: 1)
  expect heap.granule_size(heap.allocate(32_768)) == 8192
  expect heap.block(heap.allocate(6)).size == 8192
}

test "a larger granule only goes to a request for at least half of it" {
  var heap = BigHeap.new(65_537, zones: 1)
  expect heap.granule_size(heap.allocate(32_768)) == 16_384
  expect heap.allocate(each(0, 6, 8191)) fails :references
  expect heap.block(heap.allocate(8192)).size == 16_384
}

test "a hole that's too coarse is a want of references, and not of room" {
  var heap = BigHeap.new(65_537, zones: 1)
  heap.free(allocate_many(edit heap, 4, 16_384)[1])
  expect heap.allocate(6) fails :references
  expect heap.offset(heap.allocate(16_384)) == 16_384
}

test "while a zone is spare, a hole that's too coarse is used if it's the only room" {
  var heap = BigHeap.new(65_537, zones: 2)
  heap.free(allocate_many(edit heap, 8, 8192)[3])
  expect heap.usage().spare_zones == 1
  record = heap.allocate(6)
  expect heap.block(record).size == 8192 and heap.offset(record) == 24_576
}

test "a spare zone is opened rather than use a hole that's too coarse" {
  var heap = BigHeap.new(65_537, zones: 2)
  buffers = allocate_many(edit heap, 8, 8192)
  heap.free(buffers[3])
  heap.free(buffers[7])
  record = heap.allocate(6)
  expect heap.usage().spare_zones == 0
  expect heap.block(record).size <= 12 and heap.offset(record) >= 57_344
}

test "a freed block can be had again by its own size, which may be more than was asked for" {
  var heap = BigHeap.new(65_537, zones: 2)
  heap.free(allocate_many(edit heap, 8, 8192)[3])
  record = heap.allocate(6)
  _ = heap.allocate(1)  // This opens the last zone.
  heap.free(record)
  expect heap.allocate(6) fails :references
  expect heap.allocate(8192) == record
}
