// A logger that keeps its readings in a linked list. Each takes six bytes, of which the link is
// two.
import bigheap { BigHeap, Ref }

// Where a reading's fields are in its block.
const link_at = 0
const value_at = 2
const reading_size = 6

fn push(edit heap: BigHeap, newest: Ref?, value: u32) -> Ref {
  ref = heap.allocate(reading_size)
  heap.set_link(ref, link_at, newest)
  heap.block(ref).store_le32(value_at, value)
  ref
}

// Frees the whole list, and returns the sum of its values.
fn drain(edit heap: BigHeap, newest: Ref?) -> Int {
  var sum = 0, next = newest
  while next is some(ref) {
    sum += heap.block(ref).load_le32(value_at)
    next = heap.link(ref, link_at)
    heap.free(ref)
  }

  sum
}

fn report(heap: BigHeap, moment: Str) {
  usage = heap.usage()
  Console.print(
    "{moment}: {usage.free_bytes} bytes and {usage.free_references} references are free"
  )
}

// Logs readings until the heap refuses one, and then reads them back.
fn log_readings(edit heap: BigHeap) {
  var newest: Ref? = none
  for count in 0..100_000 {
    newest = push(edit heap, newest, u32(count)) catch refusal {
      Console.print("  reading {count + 1} is refused, as {refusal}")
      break
    }
  }

  if newest is some(ref) {
    Console.print("  the last has {heap.granule_size(ref)}-byte granules")
  }

  Console.print("  the readings add up to {drain(edit heap, newest)}")
}

fn main() {
  var heap = BigHeap.new(2 << 20)
  report(heap, "At first")
  log_readings(edit heap)

  // A picture leaves few bytes, so the same zones now get finer granules.
  _ = heap.allocate(2_000_000)
  report(heap, "With a picture")
  log_readings(edit heap)
}
