// Measures how much of a heap the allocator puts to use, and how long its calls take.
import bigheap { BigHeap, Ref }
import random

table Workload | title: Str {
  pairs        | "6 bytes"
  records      | "24 bytes"
  odd          | "33 bytes"
  small        | "4 to 100 bytes"
  pages        | "1 to 3 KB"
  mixed        | "small, with 2% up to 8 KB"
  spread       | "2 bytes to 64 KB"
}

fn Workload.size(self, edit rng: random.Rng) -> Size {
  match self {
    :pairs => 6
    :records => 24
    :odd => 33
    :small => rng.between(4, 100)
    :pages => rng.between(1000, 3000)
    :mixed => if rng.below(50) == 0 { rng.between(200, 8000) } else { rng.between(4, 40) }
    :spread => rng.between(2, 2 << rng.below(16))
  }
}

data Block { ref: Ref, size: Size }

// Allocates up to the first refusal, and returns its name.
fn fill(edit heap: BigHeap, edit live: List<Block>, sizes: [Size], edit next: Size) -> Str {
  loop {
    size = sizes[next % sizes.size]
    next += 1
    live.push(Block { ref: heap.allocate(size) catch refusal { return refusal.name }, size })
  }
}

fn percent_used(live: [Block], capacity: Size) -> Text {
  "{(100.0 * F64(live.sum(block => block.size)) / F64(capacity)).to_fixed(1)}%".pad_start(7)
}

fn nanoseconds_each(start: MonotonicTime, count: Size) -> Text {
  ((Clock.monotonic() - start).float_seconds() * 1e9 / F64(count)).to_fixed(1).pad_start(8)
}

// Replaces blocks that are picked at random, and returns how many requests were refused.
fn churn(edit heap: BigHeap, edit live: List<Block>, sizes: [Size], picks: [u32]) -> Size {
  var refused = 0
  for at, pick in picks {
    if live.is_empty() { break }
    slot = (Int(pick) * live.size) >> 32
    heap.free(live[slot].ref)
    size = sizes[at]
    ref = heap.allocate(size) catch _ {
      refused += 1
      _ = live.swap_remove(slot)
      continue
    }

    live[slot] = Block { ref, size }
  }

  refused
}

const churn_steps = 1 << 19

fn measure(capacity: Size, workload: Workload) {
  var rng = random.new(1), heap = BigHeap.new(capacity), live = List<Block>(), next: Size = 0
  sizes = List.filled_by(churn_steps, _ => workload.size(edit rng))
  picks = List.filled_by(churn_steps, _ => u32.wrap(rng.next()))
  live.reserve(1 << 16)

  fill_start = Clock.monotonic()
  refusal = fill(edit heap, edit live, sizes, edit next)
  fill_time = nanoseconds_each(fill_start, next)
  fresh = "{"{live.size}".pad_start(7)}{percent_used(live, capacity)} {refusal.pad_end(16)}"

  for _ in 0..live.size / 5 { heap.free(live.swap_remove(rng.below(live.size)).ref) }
  churn_start = Clock.monotonic()
  refused = churn(edit heap, edit live, sizes, picks)
  churn_time = nanoseconds_each(churn_start, churn_steps)
  _ = fill(edit heap, edit live, sizes, edit next)
  aged = "{"{refused}".pad_start(8)}{percent_used(live, capacity)}"
  Console.print("  {workload.title.pad_end(26)}{fresh}{fill_time}{churn_time}{aged}")
}

fn main() {
  Console.print(
    "Each heap is filled up to its first refusal. A fifth of its blocks are then freed,"
  )
  Console.print("the rest are replaced at random, and it's filled again. Times are in nanoseconds,")
  Console.print(
    "for an allocation while filling, and for a free and an allocation while replacing."
  )
  for capacity in [1 << 16, 1 << 20, 1 << 22, 1 << 26] {
    Console.print("")
    heading = " blocks   used refusal             fill replace refused  again"
    Console.print("{"{capacity >> 10} KiB".pad_end(28)}{heading}")
    for workload in Workload.all { measure(capacity, workload) }
  }
}
