test "moving requests fill 90% of a used heap, where ordinary ones fill 66%" {
  set_time_limit(120s)

  var run = Run(1 << 20, :mixed), ordinary = Ordinary {}
  expect run.measure_fills(edit ordinary).second_fill.to_fixed(0) == "66"
  expect measure_moves(1 << 20, :mixed).fills.second_fill >= 90.0
}

test "packing a used heap once lets ordinary requests fill 90% of it" {
  set_time_limit(120s)

  var run = Run(1 << 20, :mixed), ordinary = Ordinary {}
  _ = run.measure_fills(edit ordinary)
  expect run.measure_packing().fill_after >= 90.0
}

fn count_and_mean_bytes(moves: Moves) -> (Int, Int) { (moves.count, moves.mean_bytes) }

test "the table of moving requests shows just the moves of its own runs" {
  set_time_limit(120s)

  expect count_and_mean_bytes(measure_moves(1 << 26, :mixed)) == (0, 0)
  expect count_and_mean_bytes(measure_moves(1 << 22, :mixed)) == (28, 236_582)
  expect count_and_mean_bytes(measure_moves(1 << 21, :small)) == (2, 2886)
}

test "a row of that table shows its run's fills and moves" {
  fills = Fills {
    blocks: 35_200,
    first_fill: 89.9,
    refusal: :contiguous_room,
    fill_time: 27.8,
    churn_time: 56.7,
    refused: 3,
    second_fill: 88.8,
  }

  moves = Moves { fills, count: 28, mean_bytes: 236_582, mean_microseconds: 33.2 }
  expect moves.row() == "  89.9%       3  88.8%      28    236582    33.2"
}

// Counts the refusals that a client meets. A table's moves, bytes and times all come from its
// client.
type Witness { refusals: Size = 0 }

Witness is Client {
  fn request(edit self, edit heap: BigHeap, size: Size) -> Ref fails Refusal {
    heap.allocate(size) catch refusal {
      @refusals += 1
      fail refusal
    }
  }
}

// A run is two fills, which each end at a refusal, and the replacing in between.
test "a client meets the refusals of its own run, and no others" {
  set_time_limit(120s)

  var run = Run(1 << 16, each(Workload.all)), witness = Witness {}
  fills = run.measure_fills(edit witness)
  expect witness.refusals == fills.refused + 2
}
