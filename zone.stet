// One zone: 64 granules of one size, and the blocks that are made of them.
//
// A zone holds only the bytes from `start()` to `end`, which may be fewer than its 64 granules
// would cover. If `end` falls inside a granule, that short granule is the last of a live block.

part proofs/zone

import ./reference { Granule, zone_granules }
import ./runs { Edge, has_no_run_over, has_run }

// Offsets are stored in four bytes.
pub const max_capacity = (1 << 32) - 1

pub type Offset = Int where 0 <= it <= max_capacity

// Where a zone's granule 0 would start. That's before the heap, if the zone's first granules have
// no blocks and the rest have been moved down far enough.
pub type Base = Int where -(zone_granules << 32) <= it <= max_capacity

// How far it is from a zone's base up to an offset.
pub type Reach = Int where 0 <= it <= max_capacity + (zone_granules << 32)

pub type BlockSize = Int where 1 <= it <= max_capacity

// A granule is `1 << shift` bytes.
pub type Shift = Int where 0 <= it <= 32

pub type Zone {
  // The first granule of each block. A block goes on up to another block, a free granule or `end`.
  pub readonly starts: u64 = 0,

  // The whole granules that the zone holds and no block uses.
  pub readonly free: u64 = 0,
  pub readonly base: Base = 0,
  pub readonly end: u32 = 0,

  // The open zones form a ring in the order of their addresses.
  pub below: u16 = 0,
  pub above: u16 = 0,
  pub readonly first: u8 where it < 64 = 0,
  pub readonly shift: u8 where it <= 32 = 0,

  // No run of free granules is longer than this. Adding a block leaves it too high, to save time.
  pub readonly run_limit: u8 where it <= 64 = 0,
}
  claim @starts == 0 or are_blocks(@starts, @free, @first, Int(@end) - @base, @shift)
  claim @starts == 0 or @base + (Int(@first) << @shift) >= 0
  claim has_no_run_over(@free, @run_limit)
  claim every method {
    if old @starts != 0 { @shift == old @shift }
  }

  claim every method except [move_by] {
    if old @starts != 0 { @base == old @base }
  }

// How many granules it takes to cover this many bytes.
pub fn granules_for(size: Reach, shift: Shift) -> Int {
  claim size <= result << shift < size + (1 << shift)

  (size + (1 << shift) - 1) >> shift
}

pub fn Zone.unopened() -> Zone { Zone {} }

// Stands for both ends of the heap: the first zone is above it, and the last one is below it.
pub fn Zone.ring_end(capacity: Offset) -> Zone { Zone { base: capacity } }

pub fn Zone.is_empty(self) -> Bool { @starts == 0 }

pub fn Zone.has_block(self, granule: Granule) -> Bool { runs.has(@starts, granule) }

pub fn Zone.address(self, granule: Edge) -> Int { @base + (granule << @shift) }

pub fn Zone.start(self) -> Int { @address(@first) }

// The granule that an offset is in, as if the zone went on for ever.
pub fn Zone.granule_at(self, offset: Offset) -> Int { (offset - @base) >> @shift }

// The first granule that starts at this offset or later.
pub fn Zone.granule_from(self, offset: Offset) -> Int {
  granules_for(max(offset - @base, 0), @shift)
}

internal fn Zone.has_short_granule(self) -> Bool {
  proved require @starts != 0
  claim never panics

  @address(@granule_at(@end)) != @end
}

// Where the first block starts.
pub fn Zone.blocks_start(self) -> Int {
  if @is_empty() { @start() } else { @address(@starts.trailing_zeros()) }
}

// Where the last block ends.
pub fn Zone.blocks_end(self) -> Int {
  if @is_empty() { Int(@end) } else { @block_end(@starts.bit_width() - 1) }
}

// The bytes from the start of the first block to the end of the last.
pub fn Zone.span_size(self) -> Int { @blocks_end() - @blocks_start() }

// Gives an empty zone a place, a granule size and a block at its base. Returns the block's size.
internal fn Zone.open(
  edit self,
  base: Offset,
  end: Offset,
  shift: Shift,
  size: BlockSize,
) -> Offset {
  proved require @starts == 0 and is_fit(base, shift, 0, size, end)
  claim never panics
  claim @base == base and @end == end and @shift == shift and @first == 0
  claim @adds_block(old self, 0, size) and result == @size_of(0)

  @base = base
  @first = 0
  @shift = u8(shift)
  length = granules_for(size, shift)
  taken = min(length << shift, end - base)
  whole = (end - base) >> shift
  @starts = 1
  @free = runs.range(length, whole)
  @end = u32(end)
  @run_limit = u8(runs.longest(@free))
  proof stop_is(self, 0, length)
  taken
}

// Makes a block just after the last one, and moves the zone's end, which may cut the block's last
// granule short. Returns the block's size.
internal fn Zone.grow_up(edit self, granule: Granule, size: BlockSize, end: Offset) -> Offset {
  proved require @can_grow_up(granule, size, end)
  claim never panics
  claim @end == end and @first == old @first
  claim @adds_block(old self, granule, size) and result == @size_of(granule)

  spec before = self
  proof outer_blocks(self)
  prove granule == @stop(@last_block())
  length = granules_for(size, @shift)
  above = runs.range(granule + length, @granule_at(end))
  taken = min(length << @shift, end - @address(granule))
  proof runs.with_granule(@starts, granule)
  proof runs.bit_by_bit(@free, runs.range(0, granule))
  proof runs.bit_by_bit(@free & runs.range(0, granule), above)
  @starts |= u64(1) << granule
  @free = (@free & runs.range(0, granule)) | above
  @end = u32(end)
  @run_limit = u8(runs.longest(@free))
  proof stop_is(self, granule, granule + length)
  proof keeps_other_blocks(before, self, granule)
  taken
}

// Moves the zone's edges. The end has to be between two granules, unless it stays where it is.
internal fn Zone.hold(edit self, first: Granule, end: Offset) {
  proved require @can_hold(first, end)
  claim never panics
  claim @holds(old self, first, end)

  spec before = self
  proof outer_blocks(self)
  proof runs.bit_by_bit(runs.range(first, @granule_at(end)), @used())
  prove every granule in 0..64 {
    if has_bit(@used(), granule) { @first_block() <= granule < @stop(@last_block()) }
  }

  prove first <= @first_block() and @stop(@last_block()) <= @granule_from(end)
  spec whole = @granule_at(end)
  prove end == @end
    or (whole == @granule_from(end)
      and @granule_at(@end) == @top()
      and @place(whole) == end
      and @place(@top()) == @end)
  @free = runs.range(first, @granule_at(end)) & ~@used()
  @first = u8(first)
  @end = u32(end)
  @run_limit = u8(runs.longest(@free))
  prove end == before.end or @top() == whole
  proof keeps_other_blocks(before, self, -1)
}

// Gives every granule a new place, and leaves copying their bytes to the caller.
internal fn Zone.move_by(edit self, distance: Int) {
  proved require @starts != 0 and 0 <= @start() + distance and @end + distance <= max_capacity
  claim never panics
  claim @base == old @base + distance and @end == old @end + distance and @first == old @first
  claim @free == old @free and @run_limit == old @run_limit and @has_same_span(old self)

  @base += distance
  @end = u32(@end + distance)
}

pub fn Zone.lower_run_limit(edit self) {
  claim never panics
  claim @has_same_granules(old self) and @run_limit == runs.longest(@free)

  @run_limit = u8(runs.longest(@free))
}

// The granules that belong to blocks.
internal fn Zone.used(self) -> u64 {
  proved require @starts != 0
  claim every granule in 0..64 {
    has_bit(result, granule) == (@first <= granule < @top() and not has_bit(@free, granule))
  }

  runs.range(@first, @granule_from(@end)) & ~@free
}

// Makes a block of at least this size from free granules, and returns the size that it has.
internal inline fn Zone.add_block(edit self, granule: Granule, size: BlockSize) -> Offset {
  proved require @has_hole(granule, size)
  claim never panics
  claim @first == old @first and @end == old @end
  claim @run_limit == old @run_limit or @run_limit == 0
  claim @adds_block(old self, granule, size) and result == @size_of(granule)
  claim result >= 1 << @shift
  claim @free.count_ones() == old @free.count_ones() - (result >> @shift)

  spec before = self
  length = granules_for(size, @shift)
  prove has_bit(@free, granule) and has_bit(@free, granule + length - 1)
  proof runs.with_granule(@starts, granule)
  @starts |= u64(1) << granule
  @free &= ~runs.range(granule, granule + length)
  if @free == 0 { @run_limit = 0 }
  proof runs.bit_by_bit(before.free, runs.range(granule, granule + length))
  proof runs.fewer_have_no_longer_run(@free, before.free, before.run_limit)
  proof runs.count_with_run(@free, before.free, granule, granule + length)
  proof stop_is(self, granule, granule + length)
  proof keeps_other_blocks(before, self, granule)
  prove granule + length <= @whole() and @place(granule + length) <= @end
  prove @size_of(granule) == length << @shift
  length << @shift
}

// The offset just past the block that starts at this granule.
pub fn Zone.block_end(self, granule: Granule) -> Int {
  claim never panics
  claim if @has_block(granule) { result == @end_of(granule) }

  later = (@starts | @free) & (~u64(1) <<% granule)
  proof runs.lowest_and_highest(later)
  proof if @has_block(granule) { stop_is(self, granule, min(later.trailing_zeros(), @top())) }
  min(@address(later.trailing_zeros()), Int(@end))
}

// Frees a block, and returns its size. A short granule is too small to offer again, so the zone
// lets go of it.
internal inline fn Zone.remove_block(edit self, granule: Granule) -> Offset {
  proved require @has_block(granule)
  claim never panics
  claim @first == old @first and @end <= old @end
  claim @removes_block(old self, granule) and result == (old self).size_of(granule)
  claim @free.count_ones() == old @free.count_ones() + (result >> @shift)

  spec before = self
  block_end = @block_end(granule)
  whole_end = @granule_at(block_end)
  size = block_end - @address(granule)
  new_end = @address(whole_end)
  prove if new_end == block_end {
    whole_end == @stop(granule)
  } else {
    whole_end == @stop(granule) - 1 and block_end == @end and whole_end == @top() - 1
  }

  prove whole_end <= @granule_at(@end)
  @starts &= ~(u64(1) << granule)
  @free |= runs.range(granule, whole_end)
  if new_end != block_end {
    @end = u32(new_end)
    prove (Int(@end) - @base) >> @shift == whole_end
      and (Int(@end) - @base + (1 << @shift) - 1) >> @shift == whole_end
    @run_limit = u8(runs.longest(@free))
  } else {
    @run_limit = max(@run_limit, u8(runs.length_around(@free, granule)))
    prove every from in 0..64, to in from..=64 {
      if has_run(@free, from, to) { to - from <= @run_limit }
    } by {
      prove from <= granule < to or has_run(before.free, from, to)
    }
  }

  proof runs.count_with_run(before.free, @free, granule, whole_end)
  proof keeps_other_blocks(before, self, granule)
  size
}
