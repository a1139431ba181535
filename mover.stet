// Moves spans, along with their bytes, to gather a window's room in its target seam.

import ./allocator { Allocator }
import ./reference { ZoneNumber }
import ./windows { Window }
import ./zone { Offset }

// The spans below the target go down and the rest go up, each as far as it can. The outermost go
// first, so that none is copied over one that has yet to move.
internal fn gather(edit allocator: Allocator, edit memory: [u8], window: Window) {
  var seam = window.first
  while seam != window.target {
    below = allocator.ring.zones[seam]
    move_span(edit allocator, edit memory, below.above, below.blocks_end())
    seam = below.above
  }

  seam = window.last
  while seam != window.target {
    moving = allocator.ring.zones[seam]
    to = allocator.ring.zones[moving.above].blocks_start() - moving.span_size()
    move_span(edit allocator, edit memory, seam, to)
    seam = moving.below
  }
}

fn move_span(edit allocator: Allocator, edit memory: [u8], number: ZoneNumber, to: Offset) {
  moving = allocator.ring.zones[number]
  memory.copy_items(moving.blocks_start(), to, moving.span_size())
  allocator.move_span(number, to)
}
