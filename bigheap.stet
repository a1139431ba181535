// An allocator whose references are two bytes, in a heap of megabytes.
//
// A reference names one of 1,023 zones, and one of that zone's 64 granules. Each zone has its own
// granule size, which the allocator picks so that bytes and references last equally long.
//
// This file has the calls and their claims, and terms.stet defines the words that the claims use.

pub module

// No guard is left to fail, so a call only panics if its own `require` isn't met.
must not panic

part terms, proofs/bigheap, proofs/moving, proofs/packing

import ./allocator { Allocator }
import ./gatherer
import ./margins
import ./mover
import ./packer
import ./reference { granule_of, zone_of }
import ./requests
import ./ring
import ./runs
import ./seams
import ./windows
import ./zone { Zone }

pub type Ref = reference.Ref
pub type Refusal = allocator.Refusal

// From 0 bytes to one less than 4 GiB.
pub type Capacity = zone.Offset

// From 1 to 1,023. A zone brings 64 references, and takes 56 bytes outside the heap's capacity.
pub type ZoneCount = ring.ZoneCount

pub data Usage {
  // The bytes that are in no block.
  free_bytes: Size,

  // The references that are ready for use. Each granule of a block takes one.
  free_references: Size,
  open_zones: Size,
  spare_zones: Size,
}

// The answer to a moving request.
pub data Grant { ref: Ref, bytes_moved: Size }

pub type BigHeap {
  allocator: Allocator,
  memory: List<u8>,

  // For each zone, the first granules of its pinned blocks. They're kept out of the allocator, so
  // that they can make no difference to an ordinary request.
  pins: List<u64>,
}
  claim @memory.size == @allocator.ring.capacity()
  claim are_pins_of(@pins, @allocator.ring.zones)
  // No zone is too coarse for a request of its own blocks' sizes, so a freed one can be had again.
  claim allocator.zones_suit_blocks(@allocator.ring)

// Takes all the memory that the heap will ever use.
pub fn BigHeap.new(capacity: Capacity, zones: ZoneCount = reference.max_zones) -> BigHeap {
  claim result.capacity() == capacity and result.zone_count() == zones and result.is_empty()

  BigHeap {
    allocator: Allocator.new(capacity, zones),
    memory: List.filled(capacity, u8(0)),
    pins: List.filled(zones + 1, u64(0)),
  }
}

// Returns a block of at least `size` bytes, and at least one. It isn't cleared, so it may have what
// an earlier block left there. `is_too_coarse` gives the limit on how far it's rounded up.
pub fn BigHeap.allocate(edit self, size: Size) -> Ref fails Refusal {
  spec needed = max(size, 1)
  claim never allocates
  claim terminates
  claim @memory == old @memory and @zone_count() == (old self).zone_count()

  // The new block has a reference that wasn't in use, and less than a granule to spare.
  claim if succeeds {
    @has(result)
      and not (old self).has(result)
      and needed <= @block(result).size < needed + @granule_size(result)
  }

  claim if succeeds { @keeps_other_blocks(old self, result) } else { identical(self, old self) }
  claim if succeeds {
    not @is_pinned(result) and @keeps_other_pins(old self, result)
  }

  // Its zone isn't too coarse for it, unless a zone was spare and there was no other room.
  claim if succeeds and @is_too_coarse(result, needed) {
    (old self).has_spare_zone() and (old self).has_only_coarse_room(needed)
  }

  claim succeeds == (old self).would_grant(needed)

  // Each refusal names the first thing that has really run out.
  claim (fails :bytes) == ((old self).count_free_bytes() < needed)
  claim if fails :contiguous_room { not @has_room(needed) }
  claim if fails :references { @has_room(needed) and not @can_name_room(needed) }

  proof counts_agree(self)
  proof refusals_agree(self, needed)
  proof last_resorts_agree(self, needed)
  spec before = self
  ref = @allocator.allocate(size)
  proof allocator.new_block_suits(before.allocator.ring, @allocator.ring, ref, needed)
  proof one_more_block(before, self, ref)
  proof limits_agree(self, ref, needed)
  ref
}

// Like `allocate`, but where that would refuse, it moves as few bytes as it can to make room, if
// that's no more than `limit`. Blocks that move keep their references and contents, so an offset
// from before the call may be stale, unless its block is pinned.
pub fn BigHeap.allocate_moving(edit self, size: Size, limit: Size) -> Grant fails Refusal {
  spec needed = max(size, 1)
  claim never allocates
  claim terminates

  // The new block is the only one, and is like any that `allocate` returns.
  claim if succeeds {
    @has(result.ref)
      and not (old self).has(result.ref)
      and not @is_pinned(result.ref)
      and needed <= @block(result.ref).size < needed + @granule_size(result.ref)
      and every ref: Ref { ref == result.ref or @has(ref) == (old self).has(ref) }
  }

  claim if succeeds and @is_too_coarse(result.ref, needed) {
    (old self).has_spare_zone() and (old self).has_only_coarse_room(needed)
  }

  // The other blocks have at most a new offset, and the pinned ones haven't even that.
  claim @has_moved_from(old self) and @keeps_contents(old self)
  claim if succeeds {
    result.bytes_moved == @count_bytes_moved(old self) and result.bytes_moved <= limit
  }

  // Where an ordinary request would be granted, it does exactly the same.
  claim if (old self).would_grant(needed) { succeeds and result.bytes_moved == 0 }
  claim if succeeds and (old self).would_grant(needed) {
    identical((self, result.ref), after_allocating(old self, size))
  }

  // If any moves within the limit would do, it's granted, and moves no more bytes than they would.
  claim every rival: BigHeap {
    if rival.makes_room_in(old self, needed) and rival.count_bytes_moved(old self) <= limit {
      succeeds and result.bytes_moved <= rival.count_bytes_moved(old self)
    }
  }

  // A refusal changes nothing, and means what it does for `allocate`.
  claim if fails { identical(self, old self) }
  claim (fails :bytes) == ((old self).count_free_bytes() < needed)
  claim if fails :contiguous_room { not @has_room(needed) }
  claim if fails :references { @has_room(needed) and not @can_name_room(needed) }

  spec before = self
  proof has_not_moved(self)
  ref = @allocate(size) catch refusal {
    bytes_moved = @make_room(max(size, 1), limit) else fail refusal
    spec moved = self
    late_ref = @allocate(size) catch _ { never }
    proof moved_then_added(before, moved, self, late_ref)
    return Grant { ref: late_ref, bytes_moved }
  }

  proof moved_then_added(before, before, self, ref)
  Grant { ref, bytes_moved: 0 }
}

// Slides the spans down to gather the room between them, and returns the bytes moved. It leaves the
// room beside a small block that the zone's own free references lead to. A span that has a pinned
// block stays where it is. Any other offset from before the call may be stale, and if no zone is
// spare, a request that would have been granted may now be refused.
pub fn BigHeap.pack(edit self) -> Size {
  claim never allocates
  claim terminates

  // The same blocks have at most a new offset, and the pinned ones haven't even that.
  claim every ref: Ref { @has(ref) == (old self).has(ref) }
  claim @has_moved_from(old self) and @keeps_contents(old self)
  claim @count_free_bytes() == (old self).count_free_bytes()
  claim @count_open_zones() == (old self).count_open_zones()

  claim @is_packed() and result == @count_bytes_moved(old self)
  claim (result == 0) == (old self).is_packed()
  claim if result == 0 { identical(self, old self) }

  // `is_packed` allows no more than the margins to be left, and this says that they are left.
  claim @keeps_margins(old self)

  // While a zone is spare, any request that would have been granted still would be.
  claim every size: Int {
    if (old self).has_spare_zone() and (old self).would_grant(size) { @would_grant(size) }
  }

  spec before = self
  bytes_moved = packer.pack(edit @allocator, edit @memory, @pins)
  proof allocator.moved_blocks_suit(before.allocator.ring, @allocator.ring)
  proof spans_move_blocks(before, self)
  proof counts_agree(before)
  proof counts_agree(self)
  proof packings_agree(before)
  proof ends_packed(before, self)
  proof margins_are_kept(before, self)
  proof room_is_kept(before, self)
  bytes_moved
}

// Frees a block, even a pinned one. Its reference may be given to a later block, so don't use it
// again.
pub fn BigHeap.free(edit self, ref: Ref) {
  require @has(ref)
  claim never allocates
  claim terminates
  claim @memory == old @memory and @zone_count() == (old self).zone_count()
  claim not @has(ref) and @keeps_other_blocks(old self, ref) and @keeps_other_pins(old self, ref)

  @unpin(ref)
  spec before = self
  @allocator.free(ref)
  proof allocator.other_blocks_suit(before.allocator.ring, @allocator.ring, ref)
  proof one_more_block(self, before, ref)
}

// Keeps a block where it is, along with the rest of its zone. Pins aren't counted.
pub fn BigHeap.pin(edit self, ref: Ref) {
  require @has(ref)
  claim never allocates
  claim terminates
  claim identical(@allocator, old @allocator) and @memory == old @memory
  claim @is_pinned(ref) and @keeps_other_pins(old self, ref)

  @pins[zone_of(ref)] |= u64(1) << granule_of(ref)
}

pub fn BigHeap.unpin(edit self, ref: Ref) {
  require @has(ref)
  claim never allocates
  claim terminates
  claim identical(@allocator, old @allocator) and @memory == old @memory
  claim not @is_pinned(ref) and @keeps_other_pins(old self, ref)

  @pins[zone_of(ref)] &= ~(u64(1) << granule_of(ref))
}

pub fn BigHeap.is_pinned(self, ref: Ref) -> Bool {
  require @has(ref)
  claim never allocates
  claim terminates

  runs.has(@pins[zone_of(ref)], granule_of(ref))
}

// Whether a live block has this reference.
pub fn BigHeap.has(self, ref: Ref) -> Bool { @allocator.ring.has(ref) }

// A block's bytes, to read or to change in place. There may be more than were asked for.
pub fn BigHeap.block(self, ref: Ref) -> edit [u8] {
  require @has(ref)

  (from, to) = @bounds(ref)
  @memory[from..to]
}

// Where a block starts in the heap. This is the whole of decoding: one lookup and a shift.
pub fn BigHeap.offset(self, ref: Ref) -> Size {
  require @has(ref)

  @allocator.ring.offset(ref)
}

// The size of the granules in a block's zone.
pub fn BigHeap.granule_size(self, ref: Ref) -> Size {
  require @has(ref)

  @allocator.ring.granule_size(ref)
}

pub fn BigHeap.usage(self) -> Usage {
  claim result.free_bytes == @count_free_bytes()
  claim result.open_zones == @count_open_zones()
  claim result.spare_zones == @zone_count() - @count_open_zones()
  claim result.free_references == 64 * result.spare_zones + @count_free_granules()

  proof counts_agree(self)
  Usage {
    free_bytes: @allocator.ring.free_bytes,
    free_references: @allocator.ring.free_references,
    open_zones: @allocator.ring.open_zones(),
    spare_zones: @allocator.ring.spare_zones,
  }
}

// Reads the reference that's stored in two bytes of a block. Zero is none.
pub fn BigHeap.link(self, ref: Ref, at: Size) -> Ref? {
  require @has_bytes(ref, at + 2)
  claim bits_of(result) == @block(ref)[at] + 256 * Int(@block(ref)[at + 1])

  Ref.from_bits(@block(ref).load_le16(at))
}

// Stores a reference in two bytes of a block, with the low byte first.
pub fn BigHeap.set_link(edit self, ref: Ref, at: Size, target: Ref?) {
  require @has_bytes(ref, at + 2)
  claim @has(ref) and @link(ref, at) == target

  // Nothing else changes.
  claim identical(@allocator, old @allocator) and @memory.size == old @memory.size
  claim @pins == old @pins
  claim every offset, byte in @memory {
    0 <= offset - @offset(ref) - at < 2 or byte == (old @memory)[offset]
  }

  @block(ref).store_le16(at, target?.bits else 0)
}

// The rest is private.

// Moves spans so that a request that was refused will be granted, and returns the bytes moved.
fn BigHeap.make_room(edit self, size: Size, limit: Size) -> Size? {
  proved require size >= 1 and not @would_grant(size)
  claim never panics
  claim terminates
  claim if result is some(bytes) {
    @makes_room_in(old self, size)
      and @keeps_contents(old self)
      and not @has_only_coarse_room(size)
      and bytes == @count_bytes_moved(old self)
      and bytes <= limit
  } else {
    identical(self, old self)
  }

  claim every rival: BigHeap {
    if rival.makes_room_in(old self, size) and rival.count_bytes_moved(old self) <= limit {
      result is some(bytes) and bytes <= rival.count_bytes_moved(old self)
    }
  }

  if size > @allocator.ring.free_bytes {
    proof no_rival_has_bytes(self, size)
    return none
  }

  cheapest = @allocator.find_window(size, @pins)
  proof no_rival_is_cheaper(self, size, cheapest)
  window = try cheapest
  if window.span_bytes > limit { return none }

  spec before = self
  gatherer.gather(edit @allocator, edit @memory, window)
  proof allocator.moved_blocks_suit(before.allocator.ring, @allocator.ring)
  proof room_is_made(before, self, size, window)
  window.span_bytes
}

fn BigHeap.bounds(self, ref: Ref) -> (Size, Size) {
  proved require @has(ref)
  claim never panics
  claim result.0 <= result.1 <= @memory.size

  from = @allocator.ring.offset(ref)
  to = @allocator.ring.block_end(ref)

  // `block` is compiled into its callers, where only a claim that's quick to prove can show that
  // its range is safe. This test makes it quick, and is itself proved never to fail.
  if not 0 <= from <= to <= @memory.size { never }
  (from, to)
}

// Whether a live block has this reference, and at least this many bytes.
fn BigHeap.has_bytes(self, ref: Ref, size: Int) -> Bool {
  @has(ref) and size <= @allocator.ring.block_end(ref) - @allocator.ring.offset(ref)
}
