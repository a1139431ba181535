// The terms that bigheap.stet's claims are written in. None is compiled into a user's program.
// They're grouped by subject, and each group builds only on those above it.

part of bigheap

// Blocks and links.

pub spec fn BigHeap.capacity(self) -> Int { @memory.size }

pub spec fn BigHeap.zone_count(self) -> Int { @allocator.ring.zones.size - 1 }

pub spec fn BigHeap.is_empty(self) -> Bool {
  every ref: Ref { not @has(ref) }
}

// The offset just past a block.
pub spec fn BigHeap.end(self, ref: Ref) -> Int {
  require @has(ref)

  @offset(ref) + @block(ref).size
}

// How a link is stored.
pub spec fn bits_of(target: Ref?) -> Int {
  if target is some(ref) { ref.bits } else { 0 }
}

// What is free.

// Whether the bytes in `from..to` are in the heap, and in no live block.
pub spec fn BigHeap.is_free(self, from: Int, to: Int) -> Bool {
  0 <= from and to <= @capacity() and every ref: Ref {
    if @has(ref) { @end(ref) <= from or to <= @offset(ref) }
  }
}

pub spec fn BigHeap.has_room(self, size: Int) -> Bool {
  any from in 0..@capacity() { @is_free(from, from + size) }
}

pub spec fn BigHeap.count_free_bytes(self) -> Int {
  range_list(0, @capacity()).count(at => @is_free(at, at + 1))
}

pub spec fn BigHeap.count_open_zones(self) -> Int {
  range_list(1, @zone_count() + 1)
    .count(number => any ref: Ref { @has(ref) and zone_of(ref) == number })
}

pub spec fn BigHeap.has_spare_zone(self) -> Bool { @count_open_zones() < @zone_count() }

// The granules that open zones hold, and that no block uses.
pub spec fn BigHeap.count_free_granules(self) -> Int {
  ring.count_free_granules(@allocator.ring.zones)
}

// The limit on rounding, and its exception.

// Whether this block's zone is too coarse for a request.
pub spec fn BigHeap.is_too_coarse(self, ref: Ref, size: Int) -> Bool {
  require @has(ref)

  step = @granule_size(ref)
  step > 2 * size and step > @capacity() / (8 * @zone_count()) and step > 256
}

// Whether every free stretch that's long enough is between two blocks of a zone that's too coarse.
pub spec fn BigHeap.has_only_coarse_room(self, size: Int) -> Bool {
  every from in 0..@capacity() {
    if @is_free(from, from + size) {
      any low: Ref, high: Ref {
        @encloses(low, high, from, size) and @is_too_coarse(low, size)
      }
    }
  }
}

// Whether these are two blocks of one zone, with `size` bytes at `from` somewhere between them.
pub spec fn BigHeap.encloses(self, low: Ref, high: Ref, from: Int, size: Int) -> Bool {
  @has(low)
    and @has(high)
    and zone_of(low) == zone_of(high)
    and @end(low) <= from
    and from + size <= @offset(high)
}

// Which requests are granted.

// Whether an ordinary request would be granted, as `allocate` claims.
pub spec fn BigHeap.would_grant(self, size: Int) -> Bool {
  allocator.would_grant(@allocator.ring, size)
}

// Whether a zone is spare, or an open one that isn't too coarse has a reference that leads to room
// for a block.
pub spec fn BigHeap.can_name_room(self, size: Int) -> Bool {
  @has_spare_zone() or any neighbor: Ref {
    @has(neighbor)
      and not @is_too_coarse(neighbor, size)
      and any granule in 0..64 { @fits_beside(neighbor, granule, size) }
  }
}

// Whether a block could start at this granule of its neighbor's zone, with only free bytes between
// the two. Nothing can follow a neighbor whose last granule was cut short.
pub spec fn BigHeap.fits_beside(self, neighbor: Ref, granule: Int, size: Int) -> Bool {
  require @has(neighbor)

  step = @granule_size(neighbor)
  from = @offset(neighbor) + (granule - granule_of(neighbor)) * step
  granule * step + size <= 64 * step
    and if from < @offset(neighbor) {
      from + size <= @offset(neighbor) and @is_free(from, @offset(neighbor))
    } else {
      @block(neighbor).size % step == 0
        and @end(neighbor) <= from
        and @is_free(@end(neighbor), from + size)
    }
}

// The heap and the reference that an ordinary request leaves. Only a claim calls this.
fn after_allocating(take heap: BigHeap, size: Size) -> (BigHeap, Ref) {
  var changed = heap
  ref = changed.allocate(size)
  (changed, ref)
}

// What a call leaves alone.

// Whether a reference decodes as it did before.
pub spec fn BigHeap.stays_put(self, before: BigHeap, ref: Ref) -> Bool {
  require @has(ref), before.has(ref)

  @offset(ref) == before.offset(ref)
    and @end(ref) == before.end(ref)
    and @granule_size(ref) == before.granule_size(ref)
}

// Apart from this one, the same references are live, and lead to the same bytes.
pub spec fn BigHeap.keeps_other_blocks(self, before: BigHeap, changed: Ref) -> Bool {
  every ref: Ref {
    if ref != changed {
      @has(ref) == before.has(ref) and if @has(ref) { @stays_put(before, ref) }
    }
  }
}

// Apart from this one, the blocks that are still live have kept their pins, and gained none.
pub spec fn BigHeap.keeps_other_pins(self, before: BigHeap, changed: Ref) -> Bool {
  every ref: Ref {
    if ref != changed and @has(ref) and before.has(ref) { @is_pinned(ref) == before.is_pinned(ref) }
  }
}

pub spec fn BigHeap.keeps_contents(self, before: BigHeap) -> Bool {
  every ref: Ref {
    if before.has(ref) { @has(ref) and @block(ref) == before.block(ref) }
  }
}

// Moves and pins.

// Whether every block of `before` is still live, and has at most moved as any move may take it:
// with the rest of its zone, past no other block, and not if it's pinned.
pub spec fn BigHeap.has_moved_from(self, before: BigHeap) -> Bool {
  @capacity() == before.capacity()
    and @zone_count() == before.zone_count()
    and (every ref: Ref {
      if before.has(ref) {
        @has(ref)
          and @block(ref).size == before.block(ref).size
          and @granule_size(ref) == before.granule_size(ref)
          and @is_pinned(ref) == before.is_pinned(ref)
          and if @is_pinned(ref) { @offset(ref) == before.offset(ref) }
      }
    })
    and every low: Ref, high: Ref {
      if before.has(low) and before.has(high) and @has(low) and @has(high) {
        was_apart = before.offset(high) - before.offset(low)
        is_apart = @offset(high) - @offset(low)
        if zone_of(low) == zone_of(high) {
          is_apart == was_apart
        } else {
          (is_apart > 0) == (was_apart > 0)
        }
      }
    }
}

// The lengths of the spans of `before` that are now in a new place, added together.
pub spec fn BigHeap.count_bytes_moved(self, before: BigHeap) -> Int {
  ring.bytes_moved(before.allocator.ring.zones, @allocator.ring.zones)
}

// Whether moves alone could turn `before` into this heap, which would grant an ordinary request.
pub spec fn BigHeap.makes_room_in(self, before: BigHeap, size: Int) -> Bool {
  @has_moved_from(before) and @would_grant(size) and every ref: Ref { @has(ref) == before.has(ref) }
}

pub spec fn BigHeap.is_in_pinned_span(self, ref: Ref) -> Bool {
  any other: Ref {
    @has(other) and zone_of(other) == zone_of(ref) and @is_pinned(other)
  }
}

pub spec fn BigHeap.has_no_pins(self) -> Bool {
  every ref: Ref { not @has(ref) or not @is_pinned(ref) }
}

// Margins and packing.

// Whether `high` is the first block of a span, and `low` is the last of the span below it, or none
// if there isn't one.
pub spec fn BigHeap.borders(self, low: Ref?, high: Ref) -> Bool {
  @has(high)
    and if low is some(ref) {
      @has(ref)
        and zone_of(ref) != zone_of(high)
        and @end(ref) <= @offset(high)
        and @is_free(@end(ref), @offset(high))
    } else {
      @is_free(0, @offset(high))
    }
}

pub spec fn BigHeap.room_between(self, low: Ref?, high: Ref) -> Int {
  require @borders(low, high)

  @offset(high) - if low is some(ref) { @end(ref) } else { 0 }
}

pub spec fn BigHeap.is_small(self, ref: Ref) -> Bool {
  require @has(ref)

  @block(ref).size < @capacity() / max(2 * @zone_count(), 8)
}

pub spec fn BigHeap.lower_margin(self, ref: Ref) -> Int {
  require @has(ref)

  if @is_small(ref) { granule_of(ref) * @granule_size(ref) } else { 0 }
}

pub spec fn BigHeap.upper_margin(self, ref: Ref) -> Int {
  require @has(ref)

  (size, step) = (@block(ref).size, @granule_size(ref))
  if @is_small(ref) and size % step == 0 { (64 - granule_of(ref)) * step - size } else { 0 }
}

// The bytes that the references after `low` lead to, and those before `high`, if they're small.
pub spec fn BigHeap.margins_between(self, low: Ref?, high: Ref) -> Int {
  require @borders(low, high)

  (if low is some(ref) { @upper_margin(ref) } else { 0 }) + @lower_margin(high)
}

// Whether every span that may move has no more room below it than the margins there.
pub spec fn BigHeap.is_packed(self) -> Bool {
  every low: Ref?, high: Ref {
    if @borders(low, high) and not @is_in_pinned_span(high) {
      @room_between(low, high) <= @margins_between(low, high)
    }
  }
}

// Whether each stretch of `before` that's sure of its margins still has them.
pub spec fn BigHeap.keeps_margins(self, before: BigHeap) -> Bool {
  every low: Ref?, high: Ref {
    if before.borders(low, high) and before.can_keep_margins(low, high) {
      @keeps_margins_between(before, low, high)
    }
  }
}

// Whether a stretch has all of its room if that was no more than its margins, and else just them.
pub spec fn BigHeap.keeps_margins_between(self, before: BigHeap, low: Ref?, high: Ref) -> Bool {
  require before.borders(low, high)

  @borders(low, high)
    and @room_between(low, high)
      == min(before.room_between(low, high), before.margins_between(low, high))
}

// A stretch that packing cuts keeps no more than has been gathered, which may be less than its
// margins. So it's sure of them if it isn't cut, or if enough is gathered from the start.
pub spec fn BigHeap.can_keep_margins(self, low: Ref?, high: Ref) -> Bool {
  require @borders(low, high)

  @is_too_short_to_cut(low, high) or @has_gathered_at_end(@margins_between(low, high))
}

// This leaves out a stretch below a pinned span, which grows by the room that's gathered there.
pub spec fn BigHeap.is_too_short_to_cut(self, low: Ref?, high: Ref) -> Bool {
  require @borders(low, high)

  @room_between(low, high) <= @margins_between(low, high) and not @is_in_pinned_span(high)
}

// With no pins, all the room goes to the heap's end, and what's free there counts as gathered.
pub spec fn BigHeap.has_gathered_at_end(self, bytes: Int) -> Bool {
  @has_no_pins() and @is_free(@capacity() - bytes, @capacity())
}
