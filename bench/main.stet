// Measures how much of a heap the allocator puts to use, and how long its calls take.
import bigheap { BigHeap, Ref, Refusal, Usage }
import random

table Workload | title: Str {
  tiny_records | "6 bytes"
  records      | "24 bytes"
  odd          | "33 bytes"
  small        | "4 to 100 bytes"
  buffers      | "1 to 3 KB"
  mixed        | "small, with 2% up to 8 KB"
  spread       | "2 bytes to 64 KB"
}

fn Workload.size(self, edit rng: random.Rng) -> Size {
  match self {
    :tiny_records => 6
    :records => 24
    :odd => 33
    :small => rng.between(4, 100)
    :buffers => rng.between(1000, 3000)
    :mixed => if rng.below(50) == 0 { rng.between(200, 8000) } else { rng.between(4, 40) }
    :spread => rng.between(2, 2 << rng.below(16))
  }
}

data Block { ref: Ref, size: Size }

// Makes the benchmark's requests.
trait Client {
  request(edit self, edit heap: BigHeap, size: Size) -> Ref fails Refusal
}

type Ordinary {}

Ordinary is Client {
  fn request(edit self, edit heap: BigHeap, size: Size) -> Ref fails Refusal { heap.allocate(size) }
}

// Makes only moving requests, and times those that move something.
type Moving { limit: Size, moves: Size = 0, bytes_moved: Size = 0, time: Duration = 0s }

Moving is Client {
  fn request(edit self, edit heap: BigHeap, size: Size) -> Ref fails Refusal {
    start = Clock.monotonic()
    grant = heap.allocate_moving(size, @limit)
    if grant.bytes_moved > 0 {
      @time += Clock.monotonic() - start
      @moves += 1
      @bytes_moved += grant.bytes_moved
    }

    grant.ref
  }
}

const churn_steps = 1 << 19

// One heap under one workload.
type Run {
  heap: BigHeap,
  capacity: Size,
  live: List<Block> = [],
  rng: random.Rng,

  // The sizes are drawn ahead, to keep that out of the times. A fill goes on from `next`.
  sizes: List<Size>,
  next: Size = 0,
}

fn Run.new(capacity: Size, workload: Workload) -> Run {
  var rng = random.new(1)
  sizes = List.filled_by(churn_steps, _ => workload.size(edit rng))
  var run = Run { heap: BigHeap.new(capacity), capacity, rng, sizes }
  run.live.reserve(1 << 16)
  run
}

fn Run.percent_used(self) -> F64 { 100.0 * F64(@live.sum(block => block.size)) / F64(@capacity) }

// Allocates up to the first refusal, and returns it.
fn Run.fill(edit self, edit client: any Client) -> Refusal {
  loop {
    size = @sizes[@next % @sizes.size]
    @next += 1
    ref = client.request(edit @heap, size) catch refusal { return refusal }
    @live.push(Block { ref, size })
  }
}

// Replaces blocks that are picked at random, and returns how many requests were refused.
fn Run.churn(edit self, picks: [u32], edit client: any Client) -> Size {
  var refused = 0
  for at, pick in picks {
    if @live.is_empty() { break }
    slot = (Int(pick) * @live.size) >> 32
    @heap.free(@live[slot].ref)
    size = @sizes[at]
    ref = client.request(edit @heap, size) catch _ {
      refused += 1
      _ = @live.swap_remove(slot)
      continue
    }

    @live[slot] = Block { ref, size }
  }

  refused
}

// The fills are percentages of the heap, and the times are nanoseconds for each step.
data Fills {
  blocks: Size,
  first_fill: F64,
  refusal: Refusal,
  fill_time: F64,
  churn_time: F64,
  refused: Size,
  second_fill: F64,
}

// Fills the heap, frees a fifth of its blocks, replaces the rest at random, and fills it again.
fn Run.measure_fills(edit self, edit client: any Client) -> Fills {
  picks = List.filled_by(churn_steps, _ => u32.wrap(@rng.next()))

  fill_start = Clock.monotonic()
  refusal = @fill(edit client)
  fill_time = nanoseconds_each(Clock.monotonic() - fill_start, @next)
  (blocks, first_fill) = (@live.size, @percent_used())

  for _ in 0..blocks / 5 { @heap.free(@live.swap_remove(@rng.below(@live.size)).ref) }
  churn_start = Clock.monotonic()
  refused = @churn(picks, edit client)
  churn_time = nanoseconds_each(Clock.monotonic() - churn_start, churn_steps)
  _ = @fill(edit client)
  Fills {
    blocks,
    first_fill,
    refusal,
    fill_time,
    churn_time,
    refused,
    second_fill: @percent_used(),
  }
}

// What packing a full heap took, and how full it was before and could be made after.
data Packing {
  fill_before: F64,
  open_zones: Size,
  free_bytes: Size,
  bytes_moved: Size,
  time: Duration,
  fill_after: F64,
}

// Packs the heap that `measure_fills` left, and fills it once more by ordinary requests.
fn Run.measure_packing(edit self) -> Packing {
  var client = Ordinary {}
  fill_before = @percent_used()
  Usage { open_zones, free_bytes, .. } = @heap.usage()
  start = Clock.monotonic()
  bytes_moved = @heap.pack()
  time = Clock.monotonic() - start
  _ = @fill(edit client)
  Packing { fill_before, open_zones, free_bytes, bytes_moved, time, fill_after: @percent_used() }
}

// A run of moving requests. The count and the means are of those that moved something.
data Moves { fills: Fills, count: Size, mean_bytes: Size, mean_microseconds: F64 }

fn measure_moves(capacity: Size, workload: Workload) -> Moves {
  var run = Run(capacity, workload), client = Moving { limit: capacity }
  fills = run.measure_fills(edit client)
  Moves {
    fills,
    count: client.moves,
    mean_bytes: client.bytes_moved / max(client.moves, 1),
    mean_microseconds: nanoseconds_each(client.time, client.moves) / 1000.0,
  }
}

fn nanoseconds_each(time: Duration, count: Size) -> F64 {
  time.float_seconds() * 1e9 / F64(max(count, 1))
}

fn count_column(count: Size, width: Size) -> Text { "{count}".pad_start(width) }

fn percent_column(percent: F64) -> Text { "{percent.to_fixed(1)}%".pad_start(7) }

fn time_column(time: F64) -> Text { time.to_fixed(1).pad_start(8) }

fn Fills.row(self) -> Text {
  count_column(@blocks, 7)
    + percent_column(@first_fill)
    + " {@refusal.name.pad_end(16)}"
    + time_column(@fill_time)
    + time_column(@churn_time)
    + count_column(@refused, 8)
    + percent_column(@second_fill)
}

fn Moves.row(self) -> Text {
  percent_column(@fills.first_fill)
    + count_column(@fills.refused, 8)
    + percent_column(@fills.second_fill)
    + count_column(@count, 8)
    + count_column(@mean_bytes, 10)
    + time_column(@mean_microseconds)
}

fn Packing.row(self) -> Text {
  percent_column(@fill_before)
    + count_column(@open_zones, 7)
    + count_column(@free_bytes, 10)
    + count_column(@bytes_moved, 10)
    + time_column(@time.float_seconds() * 1e6)
    + percent_column(@fill_after)
}

fn print_table(heading: Str, row: fn(Size, Workload) -> Text) {
  for capacity in [1 << 16, 1 << 20, 1 << 22, 1 << 26] {
    Console.print("")
    Console.print("{"{capacity >> 10} KiB".pad_end(28)}{heading}")
    for workload in Workload.all {
      Console.print("  {workload.title.pad_end(26)}{row(capacity, workload)}")
    }
  }
}

fn main() {
  Console.print(
    "Each heap is filled up to its first refusal. A fifth of its blocks are then freed,"
  )
  Console.print("the rest are replaced at random, and it's filled again. Times are in nanoseconds,")
  Console.print(
    "for an allocation while filling, and for a free and an allocation while replacing."
  )

  // The last table carries on with the first one's heaps, so each is packed while it's at hand.
  var packings = Map<(Size, Workload), Packing>()
  print_table(
    " blocks   used refusal             fill replace refused  again",
    (capacity, workload) => {
      var run = Run(capacity, workload), client = Ordinary {}
      fills = run.measure_fills(edit client)
      packings[(capacity, workload)] = run.measure_packing()
      fills.row()
    },
  )

  Console.print("")
  Console.print(
    "The same with moving requests, whose limit is the capacity. The last columns count"
  )
  Console.print("those that moved something, and give their mean bytes moved and microseconds.")
  print_table(
    "   used refused  again   moves     bytes    time",
    (capacity, workload) => measure_moves(capacity, workload).row(),
  )

  Console.print("")
  Console.print(
    "The heaps of the first table are then packed, and filled once more. The time is the"
  )
  Console.print("packing's, in microseconds.")
  print_table(
    "   used  zones      free     moved    time  again",
    (capacity, workload) => packings[(capacity, workload)].row(),
  )
}
