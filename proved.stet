// The rules that span several blocks or calls. This file is only here for its proofs, and the
// package's users can't import it.

import ./bigheap { BigHeap, Ref }

// Each live block is some of the heap's own bytes, and shares none with another.
pub proof fn blocks_never_overlap(heap: BigHeap, ref: Ref, other: Ref) {
  require heap.has(ref), heap.has(other)
  claim 0 <= heap.offset(ref) < heap.end(ref) <= heap.capacity()
  claim ref == other or heap.end(ref) <= heap.offset(other) or heap.end(other) <= heap.offset(ref)

  bigheap.stands_apart(heap, ref, other)
}

pub proof fn zero_names_no_block(ref: Ref) { claim ref.bits != 0 and Ref.from_bits(0) is none }

// Whatever happened to a heap, once it's empty it has all that it began with.
pub proof fn nothing_leaks(heap: BigHeap) {
  require heap.is_empty()

  spec usage = heap.usage()
  claim usage.free_bytes == heap.capacity() and usage.free_references == 64 * heap.zone_count()
  claim usage.open_zones == 0 and usage.spare_zones == heap.zone_count()

  bigheap.empty_heap_is_free(heap)
}

// So an empty heap can be used again, even for one block of all its bytes.
pub fn allocate_when_empty(edit heap: BigHeap, size: Size) -> Ref {
  claim if (old heap).is_empty() and max(size, 1) <= (old heap).capacity() { succeeds }

  proof if heap.is_empty() and max(size, 1) <= heap.capacity() {
    nothing_leaks(heap)
    prove heap.is_free(0, max(size, 1))
  }

  heap.allocate(size)
}

// While a zone is spare, a request is granted if any free stretch is long enough.
pub fn allocate_with_room(edit heap: BigHeap, size: Size) -> Ref {
  claim if (old heap).usage().spare_zones > 0 and (old heap).has_room(max(size, 1)) { succeeds }

  proof bigheap.room_is_counted(heap, max(size, 1))
  heap.allocate(size)
}

// What has just been freed can always be had again, however full the heap is.
pub fn replace_block(edit heap: BigHeap, ref: Ref) -> Ref {
  require heap.has(ref)
  claim succeeds

  spec before = heap
  size = heap.block(ref).size
  heap.free(ref)
  proof bigheap.freed_room_has_a_name(before, heap, ref)
  proof bigheap.room_is_counted(heap, size)
  heap.allocate(size)
}

// Packing again straight away moves nothing.
pub fn pack_twice(edit heap: BigHeap) -> Size {
  claim result == 0

  _ = heap.pack()
  heap.pack()
}

pub type Change =
  | allocate(Size)
  | free(Ref)
  | write(Ref, Size, u8)
  | set_link(Ref, Size, Ref?)
  | pin(Ref)
  | unpin(Ref)

// Nothing that's done to other blocks, in any order, moves a block or changes what's in it or its
// pin, so long as no request is a moving one and the heap isn't packed.
pub fn change_other_blocks(edit heap: BigHeap, kept: Ref, changes: [Change]) {
  require heap.has(kept)
  claim heap.has(kept) and heap.stays_put(old heap, kept)
  claim heap.block(kept) == (old heap).block(kept)
  claim heap.is_pinned(kept) == (old heap).is_pinned(kept)

  for change in changes { change_other_block(edit heap, kept, change) }
}

fn change_other_block(edit heap: BigHeap, kept: Ref, change: Change) {
  require heap.has(kept)
  claim heap.has(kept) and heap.stays_put(old heap, kept)
  claim heap.block(kept) == (old heap).block(kept)
  claim heap.is_pinned(kept) == (old heap).is_pinned(kept)

  match change {
    :allocate(size) => _ = heap.allocate(size) catch _ { return }
    :free(ref) => if ref != kept and heap.has(ref) { heap.free(ref) }
    :write(ref, at, byte) => if ref != kept and heap.has(ref) and at < heap.block(ref).size {
      proof blocks_never_overlap(heap, ref, kept)
      heap.block(ref)[at] = byte
    }
    :set_link(ref, at, target) => if ref != kept
        and heap.has(ref)
        and at + 2 <= heap.block(ref).size {
      proof blocks_never_overlap(heap, ref, kept)
      heap.set_link(ref, at, target)
    }
    :pin(ref) => if ref != kept and heap.has(ref) { heap.pin(ref) }
    :unpin(ref) => if ref != kept and heap.has(ref) { heap.unpin(ref) }
  }
}

pub type Step = change(Change) | allocate_moving(Size, Size) | pack

// With moving requests and packing among them, a block still keeps its contents, and a pinned one
// its place.
pub fn change_and_move(edit heap: BigHeap, kept: Ref, steps: [Step]) {
  require heap.has(kept)
  claim heap.has(kept) and heap.block(kept) == (old heap).block(kept)
  claim heap.granule_size(kept) == (old heap).granule_size(kept)
  claim heap.is_pinned(kept) == (old heap).is_pinned(kept)
  claim if heap.is_pinned(kept) { heap.stays_put(old heap, kept) }

  for step in steps {
    match step {
      :change(change) => change_other_block(edit heap, kept, change)
      :allocate_moving(size, limit) => _ = heap.allocate_moving(size, limit) catch _ { continue }
      :pack => _ = heap.pack()
    }
  }
}
