// Decides what granule size a block should get, by which resource is running shorter.
//
// The two are compared through a price: the free bytes for each free reference, as a power of two.
// Granules of just that size use up both at the same pace. A high price means that references are
// shorter and asks for coarse granules, and a low one means that bytes are and asks for fine ones.

import ./reference { granule_bits, zone_granules }
import ./ring { Ring, ZoneCount }
import ./zone { BlockSize, Offset, Shift, granules_for, is_fit }

// A block that shares a zone has at most 16 granules, so that few are left over at the zone's end.
const shared_length_bits = 4

// Granules stay within eight times the price, so that one zone can't claim much of the heap.
const max_extra_shift = 3

// A granule of this many bytes is never too coarse, however small the heap and the block are.
const small_granule = 256

// No references are kept back from a block that's larger than this.
const max_record_size = 256

// The smallest shift whose granule has at least this many bytes.
fn shift_to_cover(size: BlockSize) -> Shift { u64(size - 1).bit_width() }

pub fn price(free_bytes: Offset, free_references: Size) -> Shift {
  shift_to_cover(max(free_bytes.ceil_div(max(free_references, 1)), 1))
}

// The finest granules that one zone can make this block from.
pub fn finest_shift(size: BlockSize) -> Shift {
  claim granules_for(size, result) <= zone_granules
  claim result == 0 or granules_for(size, result - 1) > zone_granules
  claim every shift in 0..=32 {
    (granules_for(size, shift) <= zone_granules) == (shift >= result)
  }

  max(shift_to_cover(size) - granule_bits, 0)
}

// An eighth of the heap's bytes for each zone.
pub fn small_share(capacity: Offset, zones: ZoneCount) -> Offset { capacity / (8 * zones) }

// The coarsest granules that a block may be rounded up to.
pub fn coarsest_shift(size: BlockSize, small_share: Offset) -> Shift {
  claim result >= u64(size).bit_width()
  claim every shift in 0..=32 {
    (shift > result) == ((1 << shift) > max(2 * size, max(small_share, small_granule)))
  }

  u64(max(2 * size, max(small_share, small_granule))).bit_width() - 1
}

// The best granules for a block that shares its zone.
pub fn shared_shift(size: BlockSize, price: Shift) -> Shift {
  claim 1 <= granules_for(size, result) <= 16
  claim result <= u64(size).bit_width()

  single = shift_to_cover(size)
  shift = min(max(price, single - shared_length_bits), single)

  // An even number of granules can be halved, which saves references and costs no bytes.
  free_doublings = u64(granules_for(size, shift)).trailing_zeros()
  min(shift + free_doublings, price + max_extra_shift).clamp(shift, single)
}

// The zone that would be best to open for a block.
pub data Layout { shift: Shift, bytes: Size }

// Whether a block is worth all of a zone's references, and so gets a zone of exactly its size.
//
// A small record is only worth that while most of the heap's bytes are taken, and they may come
// back. So it has to be worth twice as much, and then such records can only take half of the zones.
fn deserves_zone(size: BlockSize, price: Shift, small_share: Offset) -> Bool {
  is_small_record = size <= max_record_size and size < small_share
  size >= zone_granules << (price + Int(is_small_record))
}

pub fn layout(size: BlockSize, price: Shift, small_share: Offset) -> Layout {
  claim size <= result.bytes <= zone_granules << result.shift
  claim result.suits(size)

  if deserves_zone(size, price, small_share) {
    return Layout { shift: finest_shift(size), bytes: size }
  }

  shift = shared_shift(size, price)
  Layout { shift, bytes: zone_granules << shift }
}

// Fits a zone into the room that there is. It ends in a short granule only if its first block needs
// that one.
pub fn Layout.cut_to(self, room: Offset, size: BlockSize) -> Layout {
  require size <= room, size <= @bytes
  claim size <= result.bytes <= min(room, @bytes) and result.shift == @shift
  claim if @suits(size) { result.suits(size) }

  if @bytes <= room { return self }
  Layout { shift: @shift, bytes: max((room >> @shift) << @shift, size) }
}

// The cost of a block in a new zone, whose references are charged to as many such blocks as fit.
pub fn Layout.cost(self, size: BlockSize, price: Shift) -> Int {
  require size <= @bytes
  claim never panics

  block_bytes = min(granules_for(size, @shift) << @shift, @bytes)
  block_bytes + (zone_granules << price) / (@bytes / block_bytes)
}

// What a block takes of both resources, in bytes.
internal fn cost(size: BlockSize, shift: Shift, price: Shift) -> Int {
  proved require granules_for(size, shift) <= zone_granules
  claim never panics

  granules_for(size, shift) * ((1 << shift) + (1 << price))
}

// What the places for one block are compared by.
pub data Quote {
  // The price of a reference in an open zone, and of one in a new zone.
  price: Shift,
  zone_price: Shift,

  // The zone that would be best to open for the block, and what the block would cost there.
  layout: Layout,
  fair_cost: Size,
}

// A new zone's price leaves out the open zones' free references, whose holes may all be too short
// for the blocks to come. Were they counted, the last zones would look cheap, and be spent on a few
// bytes each.
pub fn quote(size: BlockSize, ring: Ring, small_share: Offset) -> Quote {
  claim never panics
  claim result.layout.suits(size) and size <= result.layout.bytes

  open_price = price(ring.free_bytes, ring.free_references)
  zone_price = if ring.spare_zones == 0 {
    open_price
  } else {
    price(ring.free_bytes, zone_granules * ring.spare_zones)
  }

  best = layout(size, zone_price, small_share)
  Quote { price: open_price, zone_price, layout: best, fair_cost: best.cost(size, open_price) }
}

// The most that a hole may cost and still be taken without searching the seams. That search looks
// at every zone, and takes about a hundred times as long as finding a hole. It's unlikely to beat
// the fair cost, so it's only worth making when it could save more than half.
pub fn Quote.tolerable_cost(self) -> Int { 2 * @fair_cost }

// Whether a zone with this layout can open with this block in it.
pub spec fn Layout.suits(self, size: BlockSize) -> Bool {
  is_fit(0, @shift, 0, size, @bytes) and @shift <= u64(size).bit_width()
}
