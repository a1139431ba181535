// Helpers that fill a heap up to its first refusal.
import bigheap { BigHeap }

// Allocates these sizes in turn, and packs after every `period` blocks, or never for 0. Returns how
// many blocks it made before the first refusal.
pub fn fill(edit heap: BigHeap, sizes: [Size], period: Size = 0) -> Int {
  var count = 0
  loop {
    _ = heap.allocate(sizes[count % sizes.size]) catch _ { return count }
    count += 1
    if period > 0 and count % period == 0 { _ = heap.pack() }
  }
}

// How many blocks `fill` would add. The caller's heap is left as it is.
pub fn room_for(take heap: BigHeap, sizes: [Size], period: Size = 0) -> Int {
  var filled = heap
  fill(edit filled, sizes, period)
}
