// An allocator whose references are two bytes, in a heap of megabytes.
//
// A reference names one of 1,023 zones, and one of that zone's 64 granules. Each zone has its own
// granule size, which the allocator picks so that bytes and references last equally long.

pub module

import ./allocator { Allocator }
import ./reference
import ./ring
import ./zone

pub type Ref = reference.Ref
pub type Refusal = allocator.Refusal

// From 0 bytes to one less than 4 GiB.
pub type Capacity = zone.Offset

// From 1 to 1,023. A zone brings 64 references, and takes 40 bytes outside the heap's capacity.
pub type ZoneCount = ring.ZoneCount

pub data Usage {
  // The bytes that are in no block.
  free_bytes: Size,

  // The references that are ready for use. Each granule of a block takes one.
  free_references: Size,
  open_zones: Size,
  spare_zones: Size,
}

pub type BigHeap { allocator: Allocator, memory: List<u8> }

// Takes all the memory that the heap will ever use.
pub fn BigHeap.new(capacity: Capacity, zones: ZoneCount = reference.max_zones) -> BigHeap {
  BigHeap { allocator: Allocator.new(capacity, zones), memory: List.filled(capacity, u8(0)) }
}

// Returns a block of at least `size` bytes, and at least one. It isn't cleared, so it may have what
// an earlier block left there.
pub fn BigHeap.allocate(edit self, size: Size) -> Ref fails Refusal {
  claim never allocates
  claim @memory == old @memory
  claim every live: Ref {
    if (old self).has(live) { @has(live) and @stays_put(old self, live) }
  }

  claim if succeeds {
    @has(result) and not (old self).has(result)
  } else {
    identical(self, old self)
  }

  @allocator.allocate(size)
}

// Frees a block. Its reference may be given to a later one, so don't use it again.
pub fn BigHeap.free(edit self, ref: Ref) {
  require @has(ref)
  claim never allocates
  claim @memory == old @memory
  claim not @has(ref)
  claim every live: Ref {
    if live != ref and (old self).has(live) { @has(live) and @stays_put(old self, live) }
  }

  @allocator.free(ref)
}

// Whether a live block has this reference.
pub fn BigHeap.has(self, ref: Ref) -> Bool { @allocator.ring.has(ref) }

// A block's bytes, to read or to change in place. There may be more than were asked for.
pub fn BigHeap.block(self, ref: Ref) -> edit [u8] {
  require @has(ref)

  @memory[@allocator.ring.offset(ref)..@allocator.ring.block_end(ref)]
}

// Where a block starts in the heap. This is the whole of decoding: one lookup and a shift.
pub fn BigHeap.offset(self, ref: Ref) -> Size {
  require @has(ref)

  @allocator.ring.offset(ref)
}

// The size of the granules in a block's zone.
pub fn BigHeap.granule_size(self, ref: Ref) -> Size {
  require @has(ref)

  @allocator.ring.granule_size(ref)
}

pub fn BigHeap.usage(self) -> Usage {
  Usage {
    free_bytes: @allocator.ring.free_bytes,
    free_references: @allocator.ring.free_references,
    open_zones: @allocator.ring.open_zones(),
    spare_zones: @allocator.ring.spare_zones,
  }
}

// Reads the reference that's stored in two bytes of a block. Zero is none.
pub fn BigHeap.link(self, ref: Ref, at: Size) -> Ref? { Ref.from_bits(@block(ref).load_le16(at)) }

// Stores a reference in two bytes of a block, with the low byte first.
pub fn BigHeap.set_link(edit self, ref: Ref, at: Size, target: Ref?) {
  @block(ref).store_le16(at, target?.bits else 0)
}

// Whether a reference decodes as it did before.
pub spec fn BigHeap.stays_put(self, before: BigHeap, ref: Ref) -> Bool {
  @offset(ref) == before.offset(ref) and @granule_size(ref) == before.granule_size(ref)
}
