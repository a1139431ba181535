// Measures how much of a heap the allocator puts to use, and how long its calls take.
import bigheap { BigHeap, Ref, Refusal, Usage }
import random

table Workload | title: Str {
  pairs        | "6 bytes"
  records      | "24 bytes"
  odd          | "33 bytes"
  small        | "4 to 100 bytes"
  pages        | "1 to 3 KB"
  mixed        | "small, with 2% up to 8 KB"
  spread       | "2 bytes to 64 KB"
}

fn Workload.size(self, edit rng: random.Rng) -> Size {
  match self {
    :pairs => 6
    :records => 24
    :odd => 33
    :small => rng.between(4, 100)
    :pages => rng.between(1000, 3000)
    :mixed => if rng.below(50) == 0 { rng.between(200, 8000) } else { rng.between(4, 40) }
    :spread => rng.between(2, 2 << rng.below(16))
  }
}

data Block { ref: Ref, size: Size }

// Makes the benchmark's requests.
trait Client {
  request(edit self, edit heap: BigHeap, size: Size) -> Ref fails Refusal
}

type Ordinary {}

Ordinary is Client {
  fn request(edit self, edit heap: BigHeap, size: Size) -> Ref fails Refusal { heap.allocate(size) }
}

// Makes only moving requests, and times those that move something.
type Moving { limit: Size, moves: Size = 0, bytes_moved: Size = 0, time: Duration = 0s }

Moving is Client {
  fn request(edit self, edit heap: BigHeap, size: Size) -> Ref fails Refusal {
    start = Clock.monotonic()
    grant = heap.allocate_moving(size, @limit)
    if grant.bytes_moved > 0 {
      @time += Clock.monotonic() - start
      @moves += 1
      @bytes_moved += grant.bytes_moved
    }

    grant.ref
  }
}

// Allocates up to the first refusal, and returns its name.
fn fill(
  edit heap: BigHeap,
  edit live: List<Block>,
  sizes: [Size],
  edit next: Size,
  edit client: any Client,
) -> Str {
  loop {
    size = sizes[next % sizes.size]
    next += 1
    live.push(Block {
      ref: client.request(edit heap, size) catch refusal { return refusal.name },
      size,
    })
  }
}

fn percent_used(live: [Block], capacity: Size) -> F64 {
  100.0 * F64(live.sum(block => block.size)) / F64(capacity)
}

fn nanoseconds_each(time: Duration, count: Size) -> F64 {
  time.float_seconds() * 1e9 / F64(max(count, 1))
}

// Replaces blocks that are picked at random, and returns how many requests were refused.
fn churn(
  edit heap: BigHeap,
  edit live: List<Block>,
  sizes: [Size],
  picks: [u32],
  edit client: any Client,
) -> Size {
  var refused = 0
  for at, pick in picks {
    if live.is_empty() { break }
    slot = (Int(pick) * live.size) >> 32
    heap.free(live[slot].ref)
    size = sizes[at]
    ref = client.request(edit heap, size) catch _ {
      refused += 1
      _ = live.swap_remove(slot)
      continue
    }

    live[slot] = Block { ref, size }
  }

  refused
}

const churn_steps = 1 << 19

// The fills are percentages of the heap, and the times are nanoseconds for each step.
data Results {
  blocks: Size,
  first_fill: F64,
  refusal: Text,
  fill_time: F64,
  churn_time: F64,
  refused: Size,
  second_fill: F64,
  packing: Packing,
}

// What packing a full heap took, and how far it could then be filled.
data Packing { open_zones: Size, free_bytes: Size, bytes_moved: Size, time: Duration, fill: F64 }

// This isn't part of the run before it, so it has its own client, and adds nothing to that one's
// counts.
fn pack_and_fill(
  edit heap: BigHeap,
  edit live: List<Block>,
  capacity: Size,
  sizes: [Size],
  edit next: Size,
) -> Packing {
  var client = Ordinary {}
  Usage { open_zones, free_bytes, .. } = heap.usage()
  start = Clock.monotonic()
  bytes_moved = heap.pack()
  time = Clock.monotonic() - start
  _ = fill(edit heap, edit live, sizes, edit next, edit client)
  Packing { open_zones, free_bytes, bytes_moved, time, fill: percent_used(live, capacity) }
}

fn measure(capacity: Size, workload: Workload, edit client: any Client) -> Results {
  var rng = random.new(1), heap = BigHeap.new(capacity), live = List<Block>(), next: Size = 0
  sizes = List.filled_by(churn_steps, _ => workload.size(edit rng))
  picks = List.filled_by(churn_steps, _ => u32.wrap(rng.next()))
  live.reserve(1 << 16)

  fill_start = Clock.monotonic()
  refusal = fill(edit heap, edit live, sizes, edit next, edit client)
  fill_time = nanoseconds_each(Clock.monotonic() - fill_start, next)
  (blocks, first_fill) = (live.size, percent_used(live, capacity))

  for _ in 0..live.size / 5 { heap.free(live.swap_remove(rng.below(live.size)).ref) }
  churn_start = Clock.monotonic()
  refused = churn(edit heap, edit live, sizes, picks, edit client)
  churn_time = nanoseconds_each(Clock.monotonic() - churn_start, churn_steps)
  _ = fill(edit heap, edit live, sizes, edit next, edit client)
  second_fill = percent_used(live, capacity)
  packing = pack_and_fill(edit heap, edit live, capacity, sizes, edit next)
  Results { blocks, first_fill, refusal, fill_time, churn_time, refused, second_fill, packing }
}

fn count_column(count: Size, width: Size) -> Text { "{count}".pad_start(width) }

fn percent_column(percent: F64) -> Text { "{percent.to_fixed(1)}%".pad_start(7) }

fn time_column(time: F64) -> Text { time.to_fixed(1).pad_start(8) }

fn ordinary_row(capacity: Size, workload: Workload) -> Text {
  var client = Ordinary {}
  results = measure(capacity, workload, edit client)
  count_column(results.blocks, 7)
    + percent_column(results.first_fill)
    + " {results.refusal.pad_end(16)}"
    + time_column(results.fill_time)
    + time_column(results.churn_time)
    + count_column(results.refused, 8)
    + percent_column(results.second_fill)
}

fn moving_row(capacity: Size, workload: Workload) -> Text {
  var client = Moving { limit: capacity }
  results = measure(capacity, workload, edit client)
  percent_column(results.first_fill)
    + count_column(results.refused, 8)
    + percent_column(results.second_fill)
    + count_column(client.moves, 8)
    + count_column(client.bytes_moved / max(client.moves, 1), 10)
    + time_column(nanoseconds_each(client.time, client.moves) / 1000.0)
}

fn packing_row(capacity: Size, workload: Workload) -> Text {
  var client = Ordinary {}
  Results { second_fill, packing, .. } = measure(capacity, workload, edit client)
  percent_column(second_fill)
    + count_column(packing.open_zones, 7)
    + count_column(packing.free_bytes, 10)
    + count_column(packing.bytes_moved, 10)
    + time_column(packing.time.float_seconds() * 1e6)
    + percent_column(packing.fill)
}

fn print_table(heading: Str, row: fn(Size, Workload) -> Text) {
  for capacity in [1 << 16, 1 << 20, 1 << 22, 1 << 26] {
    Console.print("")
    Console.print("{"{capacity >> 10} KiB".pad_end(28)}{heading}")
    for workload in Workload.all {
      Console.print("  {workload.title.pad_end(26)}{row(capacity, workload)}")
    }
  }
}

fn main() {
  Console.print(
    "Each heap is filled up to its first refusal. A fifth of its blocks are then freed,"
  )
  Console.print("the rest are replaced at random, and it's filled again. Times are in nanoseconds,")
  Console.print(
    "for an allocation while filling, and for a free and an allocation while replacing."
  )
  print_table(" blocks   used refusal             fill replace refused  again", ordinary_row)

  Console.print("")
  Console.print(
    "The same with moving requests, whose limit is the capacity. The last columns count"
  )
  Console.print("those that moved something, and give their mean bytes moved and microseconds.")
  print_table("   used refused  again   moves     bytes    time", moving_row)

  Console.print("")
  Console.print(
    "The heaps of the first table are then packed, and filled once more. The time is the"
  )
  Console.print("packing's, in microseconds.")
  print_table("   used  zones      free     moved    time  again", packing_row)
}
