// A reference is two bytes. The top ten bits name a zone, and the other six count granules from
// that zone's base. With 64 granules in a zone, a set of them is one machine word.

pub const granule_bits = 6
pub const zone_granules = 1 << granule_bits

// Zone 0 never has a block, which keeps zero free to mean "no block".
pub const max_zones = (1 << (16 - granule_bits)) - 1

pub type ZoneNumber = Int where 0 <= it <= max_zones
pub type Granule = Int where 0 <= it < zone_granules

// Names a block. Nothing ties it to one heap, so use it only with the heap that it came from.
pub type Ref { pub readonly bits: u16 } where bits != 0

Ref is Equal

// Returns the reference with these bits, or none for zero.
pub fn Ref.from_bits(bits: u16) -> Ref? {
  claim (result is none) == (bits == 0)
  claim if result is some(ref) { ref.bits == bits }

  if bits == 0 { none } else { Ref { bits } }
}

pub fn join(zone: ZoneNumber, granule: Granule) -> Ref {
  require zone != 0
  claim zone_of(result) == zone and granule_of(result) == granule

  Ref { bits: u16(zone * zone_granules + granule) }
}

pub fn zone_of(ref: Ref) -> ZoneNumber { Int(ref.bits) >> granule_bits }

pub fn granule_of(ref: Ref) -> Granule { Int(ref.bits) & (zone_granules - 1) }
