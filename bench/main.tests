test "moving requests fill 90% of a used heap, where ordinary ones fill 66%" {
  set_time_limit(120s)

  var ordinary = Ordinary {}, moving = Moving { limit: 1 << 20 }
  expect measure(1 << 20, :mixed, edit ordinary).second_fill.to_fixed(0) == "66"
  expect measure(1 << 20, :mixed, edit moving).second_fill >= 90.0
}

test "packing a used heap once lets ordinary requests fill 90% of it" {
  set_time_limit(120s)

  var ordinary = Ordinary {}
  expect measure(1 << 20, :mixed, edit ordinary).packing.fill >= 90.0
}

// The moves and their mean bytes, as the table of moving requests shows them.
fn moves_shown(capacity: Size, workload: Workload) -> Text {
  moving_row(capacity, workload).words().list()[3..5].join(" ")
}

test "the table of moving requests shows just the moves of its own runs" {
  set_time_limit(120s)

  expect moves_shown(1 << 26, :mixed) == "0 0"
  expect moves_shown(1 << 22, :mixed) == "28 236582"
  expect moves_shown(1 << 21, :small) == "2 2886"
}

// Counts the refusals that a client meets. A table's moves, bytes and times all come from its
// client.
type Witness { refusals: Size = 0 }

Witness is Client {
  fn request(edit self, edit heap: BigHeap, size: Size) -> Ref fails Refusal {
    heap.allocate(size) catch refusal {
      @refusals += 1
      fail refusal
    }
  }
}

// A run is two fills, which each end at a refusal, and the replacing in between.
test "a client meets the refusals of its own run, and no others" {
  set_time_limit(120s)

  var witness = Witness {}
  results = measure(1 << 16, each(Workload.all), edit witness)
  expect witness.refusals == results.refused + 2
}
