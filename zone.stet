// One zone: 64 granules of one size, and the blocks that are made of them.
//
// A zone holds only the bytes from `start()` to `end`, which may be fewer than its 64 granules
// would cover. If `end` falls inside a granule, that short granule is the last of a live block.

import ./reference { Granule, zone_granules }
import ./runs { Edge }

// Offsets are stored in four bytes.
pub const max_capacity = (1 << 32) - 1

pub type Offset = Int where 0 <= it <= max_capacity

pub type BlockSize = Int where 1 <= it <= max_capacity

// A granule is `1 << shift` bytes.
pub type Shift = Int where 0 <= it <= 32

pub type Zone {
  // The first granule of each block. A block goes on up to another block, a free granule or `end`.
  pub readonly starts: u64 = 0,

  // The whole granules that the zone holds and no block uses.
  pub readonly free: u64 = 0,
  pub readonly base: u32 = 0,
  pub readonly end: u32 = 0,

  // The open zones form a ring in the order of their addresses.
  pub below: u16 = 0,
  pub above: u16 = 0,
  pub readonly first: u8 where it < 64 = 0,
  pub readonly shift: u8 where it <= 32 = 0,

  // No run of free granules is longer than this. Adding a block leaves it too high, to save time.
  pub readonly run_limit: u8 where it <= 64 = 0,
}
  claim every method {
    if old @starts != 0 { @base == old @base and @shift == old @shift }
  }

// How many granules it takes to cover this many bytes.
pub fn granules_for(size: Offset, shift: Shift) -> Int { (size + (1 << shift) - 1) >> shift }

pub fn Zone.unopened() -> Zone { Zone {} }

// Stands for both ends of the heap: the first zone is above it, and the last one is below it.
pub fn Zone.ring_end(capacity: Offset) -> Zone { Zone { base: u32(capacity) } }

pub fn Zone.is_empty(self) -> Bool { @starts == 0 }

pub fn Zone.has_block(self, granule: Granule) -> Bool { runs.has(@starts, granule) }

pub fn Zone.address(self, granule: Edge) -> Int { Int(@base) + (granule << @shift) }

pub fn Zone.start(self) -> Int { @address(@first) }

// The granule that an offset is in, as if the zone went on for ever.
pub fn Zone.granule_at(self, offset: Offset) -> Int { (offset - @base) >> @shift }

// The first granule that starts at this offset or later.
pub fn Zone.granule_from(self, offset: Offset) -> Int {
  granules_for(max(offset - @base, 0), @shift)
}

pub fn Zone.has_short_granule(self) -> Bool { @address(@granule_at(@end)) != @end }

// Where the first block starts.
pub fn Zone.blocks_start(self) -> Int {
  if @is_empty() { @start() } else { @address(@starts.trailing_zeros()) }
}

// Where the last block ends.
pub fn Zone.blocks_end(self) -> Int {
  if @is_empty() { Int(@end) } else { @block_end(@starts.bit_width() - 1) }
}

// Gives an empty zone a place, a granule size and a block at its base. Returns the block's size.
pub fn Zone.open(edit self, base: Offset, end: Offset, shift: Shift, size: BlockSize) -> Offset {
  require @starts == 0

  @base = u32(base)
  @first = 0
  @shift = u8(shift)
  @grow_up(0, size, end)
}

// Makes a block just after the last one, and moves the zone's end, which may cut the block's last
// granule short. Returns the block's size.
pub fn Zone.grow_up(edit self, granule: Granule, size: BlockSize, end: Offset) -> Offset {
  length = granules_for(size, @shift)
  above = runs.span(granule + length, @granule_at(end))
  taken = min(length << @shift, end - @address(granule))
  @starts |= u64(1) << granule
  @free = (@free & runs.span(0, granule)) | above
  @end = u32(end)
  @run_limit = u8(runs.longest(@free))
  taken
}

// Moves the zone's edges, which have to stay clear of its blocks.
pub fn Zone.hold(edit self, first: Granule, end: Offset) {
  @free = runs.span(first, @granule_at(end)) & ~@used()
  @first = u8(first)
  @end = u32(end)
  @run_limit = u8(runs.longest(@free))
}

pub fn Zone.lower_run_limit(edit self) { @run_limit = u8(runs.longest(@free)) }

// The granules that belong to blocks.
pub fn Zone.used(self) -> u64 { runs.span(@first, @granule_from(@end)) & ~@free }

// Makes a block of at least this size from free granules, and returns the size that it has.
pub inline fn Zone.add_block(edit self, granule: Granule, size: BlockSize) -> Offset {
  require not @has_block(granule)

  length = granules_for(size, @shift)
  @starts |= u64(1) << granule
  @free &= ~runs.span(granule, granule + length)
  if @free == 0 { @run_limit = 0 }
  length << @shift
}

// The offset just past the block that starts at this granule.
pub fn Zone.block_end(self, granule: Granule) -> Int {
  later = (@starts | @free) & (~u64(1) <<% granule)
  min(@address(later.trailing_zeros()), Int(@end))
}

// Frees a block, and returns its size. A short granule is too small to offer again, so the zone
// lets go of it.
pub inline fn Zone.remove_block(edit self, granule: Granule) -> Offset {
  require @has_block(granule)

  block_end = @block_end(granule)
  whole_end = @granule_at(block_end)
  size = block_end - @address(granule)
  new_end = @address(whole_end)
  @starts &= ~(u64(1) << granule)
  @free |= runs.span(granule, whole_end)
  if new_end != block_end {
    @end = u32(new_end)
    @run_limit = u8(runs.longest(@free))
  } else {
    @run_limit = max(@run_limit, u8(runs.length_around(@free, granule)))
  }

  size
}
