// Sorts zones into rows of 64 bins, and finds the next bin of a row that has a zone in it. Every
// call takes constant time.

import ./reference { ZoneNumber, max_zones }
import ./runs

pub type Column = Int where 0 <= it < 64

// Each bin is a ring of links through a head of its own. A zone that's in no bin links to itself.
type Link { previous: u16, next: u16 }

// What the links stand for: each link's bin, or -1 if it's in none, and when it was put there.
spec data Filing { bins: List<Int>, times: List<Int>, now: Int }

pub type Bins {
  // The zones' links come first, and then the heads.
  links: List<Link>,
  first_head: u16,

  // Each row's set of the bins that aren't empty.
  occupied: List<u64>,
  filing: ProofOnly<Filing>,
}
  claim @first_head <= max_zones + 1 and @occupied.size <= 64
  claim @links.size == @first_head + 64 * @occupied.size
  claim @filing.bins.size == @links.size and @filing.times.size == @links.size and @filing.now >= 0
  claim are_rings(@links, @filing.bins, @first_head)
  claim is_newest_first(@links, @filing, @first_head)
  claim every bin in 0..64 * @occupied.size {
    has_bit(@occupied[bin / 64], bin % 64) == (@links[@first_head + bin].next != @first_head + bin)
  }

pub fn Bins.new(zones: Size, rows: Size) -> Bins {
  require zones <= max_zones + 1, rows <= 64
  claim never panics
  claim result.zones() == zones and result.rows() == rows
  claim every zone in 0..zones { not result.has(zone) }

  size = zones + rows * 64
  Bins {
    links: List.filled_by(size, at => Link { previous: u16(at), next: u16(at) }),
    first_head: u16(zones),
    occupied: List.filled(rows, u64(0)),
    filing: proof_only(
      Filing {
        bins: range_list(0, size).map(at => max(at - zones, -1)),
        times: range_list(0, size).map(_ => 0),
        now: 1,
      }
    ),
  }
}

pub fn Bins.rows(self) -> Size { @occupied.size }

internal fn Bins.is_row_empty(self, row: Size) -> Bool {
  proved require row < @rows()
  claim never panics
  claim if result {
    every zone in 0..@zones() { not @is_from(zone, row, 0) }
  }

  prove every zone in 0..@zones() {
    if @is_from(zone, row, 0) { has_bit(@occupied[row], @bin(zone) % 64) }
  }

  @occupied[row] == 0
}

// Puts a zone at the front of a bin, and takes it out of any other.
internal fn Bins.put(edit self, zone: ZoneNumber, row: Size, column: Column) {
  proved require zone < @zones(), row < @rows()
  claim never panics
  claim @bin(zone) == row * 64 + column and @keeps_others(old self, zone)

  @remove(zone)
  head = @head(row, column)
  next = @links[head].next
  @links[zone] = Link { previous: u16(head), next }
  @links[next].previous = u16(zone)
  @links[head].next = u16(zone)
  prove every at in 0..64 {
    has_bit(@occupied[row] | (u64(1) << column), at)
      == (at == column or has_bit(@occupied[row], at))
  }

  @occupied[row] |= u64(1) << column
  @filing = proof_only(
    Filing {
      bins: @filing.bins.with_item_at(zone, row * 64 + column),
      times: @filing.times.with_item_at(zone, @filing.now),
      now: @filing.now + 1,
    }
  )
}

internal fn Bins.remove(edit self, zone: ZoneNumber) {
  proved require zone < @zones()
  claim never panics
  claim not @has(zone) and @keeps_others(old self, zone)

  Link { previous, next } = @links[zone]
  if next == zone { return }
  @links[previous].next = next
  @links[next].previous = previous
  @links[zone] = Link { previous: u16(zone), next: u16(zone) }
  if previous == next {
    bin = Int(next) - @first_head
    prove bin == @filing.bins[zone]
    prove every at in 0..64 {
      has_bit(@occupied[bin >> 6] & ~(u64(1) << (bin & 63)), at)
        == (at != (bin & 63) and has_bit(@occupied[bin >> 6], at))
    }

    @occupied[bin >> 6] &= ~(u64(1) << (bin & 63))
  }

  @filing = proof_only(Filing { ..@filing, bins: @filing.bins.with_item_at(zone, -1) })
}

// The front zone of the first bin that has one, from this column on.
internal fn Bins.first_from(self, row: Size, column: Column) -> ZoneNumber? {
  proved require row < @rows()
  claim never panics
  claim if result is some(first) { @is_from(first, row, column) }
  claim every zone in 0..@zones() {
    if @is_from(zone, row, column) { result is some(first) and not @is_before(zone, first) }
  }

  bins = @occupied[row] & (u64.max_value() <<% column)
  prove every zone in 0..@zones() {
    if @is_from(zone, row, column) { has_bit(bins, @bin(zone) - row * 64) }
  }

  if bins == 0 { return none }
  Int(@links[@head(row, bins.trailing_zeros())].next)
}

// The zone that's behind this one in its bin, or else the front one of a later bin in its row.
internal fn Bins.after(self, zone: ZoneNumber) -> ZoneNumber? {
  proved require zone < @zones()
  claim never panics
  claim if result is some(next) { @is_before(zone, next) }
  claim if result is some(next) { @count_behind(next) < @count_behind(zone) } by {
    if result is some(next) { fewer_behind(self, zone, next) }
  }

  claim every other in 0..@zones() {
    if @is_before(zone, other) { result is some(next) and not @is_before(other, next) }
  }

  next = @links[zone].next
  if next == zone { return none }
  if next < @first_head { return Int(next) }
  bin = Int(next) - @first_head
  if (bin & 63) == 63 { none } else { @first_from(bin >> 6, (bin & 63) + 1) }
}

fn Bins.head(self, row: Size, column: Column) -> Int { Int(@first_head) + row * 64 + column }

// The number of zones that there's room for.
pub spec fn Bins.zones(self) -> Int { @first_head }

// Where a zone is, as `64 * row + column`, or -1 if it's in no bin.
pub spec fn Bins.bin(self, zone: Int) -> Int {
  claim -1 <= result < 64 * @rows()

  if 0 <= zone < @first_head { @filing.bins[zone] } else { -1 }
}

// When a zone was put in its bin.
spec fn Bins.time(self, zone: Int) -> Int {
  if 0 <= zone < @first_head { @filing.times[zone] } else { 0 }
}

pub spec fn Bins.has(self, zone: Int) -> Bool { @bin(zone) >= 0 }

// Whether a zone is in this row, in this column or a later one.
pub spec fn Bins.is_from(self, zone: Int, row: Int, column: Int) -> Bool {
  row * 64 + column <= @bin(zone) < row * 64 + 64
}

// Whether a walk along a row comes to one zone before another.
pub spec fn Bins.is_before(self, zone: Int, other: Int) -> Bool {
  @has(zone)
    and @has(other)
    and @bin(zone) / 64 == @bin(other) / 64
    and (@bin(zone) < @bin(other) or (@bin(zone) == @bin(other) and (@time(zone) > @time(other))))
}

// How many zones a walk still has to meet after this one.
pub spec fn Bins.count_behind(self, zone: Int) -> Int {
  opaque

  claim 0 <= result and (not @has(zone) or result < @zones()) by {
    if @has(zone) {
      count_differs_at(
        range_list(0, @zones()),
        zone,
        other => @is_before(zone, other),
        other => other == zone or @is_before(zone, other),
      )
    }
  }

  range_list(0, @zones()).count(other => @is_before(zone, other))
}

proof fn fewer_behind(bins: Bins, zone: Int, next: Int) {
  require bins.is_before(zone, next)
  claim bins.count_behind(next) < bins.count_behind(zone)

  prove every size in 0..=bins.zones() {
    range_list(0, size).count(other => bins.is_before(next, other)) + Int(next < size)
      <= range_list(0, size).count(other => bins.is_before(zone, other))
  }
}

pub spec fn Bins.keeps_others(self, before: Bins, zone: Int) -> Bool {
  @zones() == before.zones()
    and @rows() == before.rows()
    and every other in 0..@zones() { other == zone or @bin(other) == before.bin(other) }
}

// Each link's neighbors point back at it, and are in its bin.
spec fn are_rings(links: [Link], bins: [Int], first_head: Int) -> Bool {
  bins.size == links.size and every at, link in links {
    link.next < links.size
      and links[link.next].previous == at
      and link.previous < links.size
      and links[link.previous].next == at
      and bins[link.next] == bins[at]
      and bins[link.previous] == bins[at]
      and if at >= first_head {
        bins[at] == at - first_head
      } else {
        -1 <= bins[at] < links.size - first_head and (link.next == at) == (bins[at] == -1)
      }
  }
}

// Each link leads to the newest of its bin's older zones, so a walk from the head misses none.
spec fn is_newest_first(links: [Link], filing: Filing, first_head: Int) -> Bool {
  Filing { bins, times, now } = filing
  0 <= first_head <= links.size
    and bins.size == links.size
    and times.size == links.size
    and (every zone in 0..first_head {
      next = links[zone].next
      0 <= times[zone] < now and (next == zone or next >= first_head or times[next] < times[zone])
    })
    and every at in 0..links.size, zone in 0..first_head {
      next = links[at].next
      if zone != at
          and bins[zone] >= 0
          and bins[zone] == bins[at]
          and (at >= first_head or times[zone] <= times[at]) {
        next < first_head and (zone == next or times[zone] < times[next])
      }
    }
}
