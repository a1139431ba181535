// Sorts zones into rows of 64 bins, and finds the next bin of a row that has a zone in it. Every
// call takes constant time.

import ./reference { ZoneNumber }

pub type Column = Int where 0 <= it < 64

// Each bin is a ring of links through a head of its own. A zone that's in no bin links to itself.
type Link { previous: u16, next: u16 }

pub type Bins {
  // The zones' links come first, and then the heads.
  links: List<Link>,
  first_head: u16,

  // Each row's set of the bins that aren't empty.
  occupied: List<u64>,
}

pub fn Bins.new(zones: Size, rows: Size) -> Bins {
  Bins {
    links: List.filled_by(zones + rows * 64, at => Link { previous: u16(at), next: u16(at) }),
    first_head: u16(zones),
    occupied: List.filled(rows, u64(0)),
  }
}

pub fn Bins.rows(self) -> Size { @occupied.size }

pub fn Bins.is_row_empty(self, row: Size) -> Bool { @occupied[row] == 0 }

// Puts a zone at the front of a bin, and takes it out of any other.
pub fn Bins.put(edit self, zone: ZoneNumber, row: Size, column: Column) {
  @remove(zone)
  head = @head(row, column)
  next = @links[head].next
  @links[zone] = Link { previous: u16(head), next }
  @links[next].previous = u16(zone)
  @links[head].next = u16(zone)
  @occupied[row] |= u64(1) << column
}

pub fn Bins.remove(edit self, zone: ZoneNumber) {
  Link { previous, next } = @links[zone]
  if next == zone { return }
  @links[previous].next = next
  @links[next].previous = previous
  @links[zone] = Link { previous: u16(zone), next: u16(zone) }
  if previous == next {
    bin = Int(next) - @first_head
    @occupied[bin >> 6] &= ~(u64(1) << (bin & 63))
  }
}

// The front zone of the first bin that has one, from this column on.
pub fn Bins.first_from(self, row: Size, column: Column) -> ZoneNumber? {
  bins = @occupied[row] & (u64.max_value() <<% column)
  if bins == 0 { return none }
  Int(@links[@head(row, bins.trailing_zeros())].next)
}

// The zone that's behind this one in its bin, or else the front one of a later bin in its row.
pub fn Bins.after(self, zone: ZoneNumber) -> ZoneNumber? {
  next = @links[zone].next
  if next == zone { return none }
  if next < @first_head { return Int(next) }
  bin = Int(next) - @first_head
  if (bin & 63) == 63 { none } else { @first_from(bin >> 6, (bin & 63) + 1) }
}

fn Bins.head(self, row: Size, column: Column) -> Int { Int(@first_head) + row * 64 + column }
