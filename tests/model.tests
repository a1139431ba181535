// Drives a heap in several ways, while tests/trial.tests judges each answer.
import bigheap { Refusal }
import random
import ./trial { MarginKind, Trial }

// Fills and drains the heap in waves, with other sizes in each. Some requests are for just the
// longest free stretch, or a byte more or less, since that's where a refusal would go wrong.
fn churn(edit trial: Trial, seed: Int, waves: Size, steps: Size) {
  var rng = random.new(seed)
  for _ in 0..waves {
    largest = 1 << rng.below(u64(trial.capacity).bit_width() + 1)
    percent_freed = rng.between(10, 70)
    for _ in 0..steps {
      if rng.below(100) < percent_freed {
        trial.free(rng.below(1 << 20))
      } else if rng.below(16) == 0 {
        trial.allocate(max(trial.longest_stretch() + rng.below(3) - 1, 0))
      } else {
        trial.allocate(rng.below(largest) + 1)
      }

      trial.expect_blocks_unchanged()
    }
  }

  trial.expect_no_leak()
}

type SmallCapacity = Int where 0 <= it <= 5000
type FewZones = Int where 1 <= it <= 8

type Step =
  | allocate(u8)
  | allocate_large(SmallCapacity)
  | allocate_moving(SmallCapacity, u8)
  | free(u8)
  | set_pin(u8, Bool)
  | pack

test "any few steps keep the rules" (capacity: SmallCapacity, zones: FewZones, steps: List<Step>) {
  var trial = Trial(capacity, zones)
  for step in steps {
    match step {
      :allocate(size) => trial.allocate(size)
      :allocate_large(size) => trial.allocate(size)
      :allocate_moving(size, extra) => trial.allocate_moving(size, extra)
      :free(pick) => trial.free(pick)
      :set_pin(pick, is_pinned) => trial.set_pin(pick, is_pinned)
      :pack => trial.pack()
    }

    trial.expect_blocks_unchanged()
  }

  trial.expect_no_leak()
}

test "long runs keep the rules" (capacity: SmallCapacity, zones: FewZones, seed: Int) {
  var trial = Trial(capacity, zones)
  churn(edit trial, seed, waves: 8, steps: 60)
}

test "a run that meets all three refusals keeps the rules" {
  var trial = Trial(20_000, each(3, 12))
  churn(edit trial, each(1, 2, 3), waves: 90, steps: 100)
  for refusal in Refusal.all { expect trial.refusals.has(refusal) }
}

// Fills the heap with buffers, frees some, and asks for blocks of any size up to theirs.
fn follow_buffers(edit trial: Trial, seed: Int) {
  var rng = random.new(seed)
  buffer = rng.between(trial.capacity / 40, trial.capacity / 4)
  while trial.refusals.is_empty() { trial.allocate(buffer) }
  trial.allocate(trial.longest_stretch())
  for _ in 0..60 {
    if rng.below(3) == 0 {
      trial.free(rng.below(1 << 20))
    } else {
      trial.allocate(rng.below((buffer >> rng.below(8)) + 1))
    }

    trial.expect_blocks_unchanged()
  }

  trial.expect_no_leak()
}

test "small blocks among large buffers keep the rules" {
  var rng = random.new(1), exceptions = 0, refusals = Set<Refusal>()
  for seed in 0..400 {
    var trial = Trial(rng.between(1000, 100_000), rng.between(1, 8))
    follow_buffers(edit trial, seed)
    exceptions += trial.exceptions
    refusals.add_all(trial.refusals)
  }

  expect exceptions > 0 and refusals.has(:references)
}

type Call = free | set_pin | allocate | allocate_moving | pack

// What a run does while it keeps the heap nearly full.
data Mix {
  steps_per_wave: Size,

  // Each kind of call, with its share of the steps.
  shares: List<(Call, Size)>,

  // In each wave, requests are for less than the capacity halved this many times.
  fewest_halvings: Size,
  most_halvings: Size,

  // Whether one request in four may instead be for anything up to a byte more than is free.
  has_large_requests: Bool,
}

const with_moves = Mix {
  steps_per_wave: 50,
  shares: [(:free, 4), (:set_pin, 1), (:allocate, 2), (:allocate_moving, 5)],
  fewest_halvings: 1,
  most_halvings: 6,
  has_large_requests: true,
}

const with_packing = Mix {
  steps_per_wave: 100,
  shares: [(:free, 6), (:set_pin, 1), (:pack, 1), (:allocate, 8)],
  fewest_halvings: 2,
  most_halvings: 9,
  has_large_requests: false,
}

// Keeps the heap nearly full, while pins come and go. After each packing it asks for just the
// longest stretch, or a byte more.
fn churn_with_pins(edit trial: Trial, seed: Int, mix: Mix) {
  var rng = random.new(seed)
  calls = mix.shares.flat_map(((call, share)) => List.filled(share, call))
  for _ in 0..4 {
    largest = max(trial.capacity >> rng.between(mix.fewest_halvings, mix.most_halvings), 1)
    for _ in 0..mix.steps_per_wave {
      is_large = mix.has_large_requests and rng.below(4) == 0
      size = rng.below(if is_large { trial.free_bytes() + 2 } else { largest })
      match calls[rng.below(calls.size)] {
        :free => trial.free(rng.below(1 << 20))
        :set_pin => trial.set_pin(rng.below(1 << 20), rng.below(2) == 0)
        :allocate => trial.allocate(size)
        :allocate_moving => trial.allocate_moving(size, extra: rng.below(2) * trial.capacity)
        :pack => {
          trial.pack()
          trial.allocate(trial.longest_stretch() + rng.below(2))
        }
      }

      trial.expect_blocks_unchanged()
    }
  }

  trial.expect_no_leak()
}

test "moving requests move the fewest bytes that would do, and keep the rules" {
  var rng = random.new(1), cures = Set<Refusal>(), refusals = Set<Refusal>()
  for seed in 0..2000 {
    var trial = Trial(rng.between(1, 100 << rng.below(11)), rng.between(1, 8))
    churn_with_pins(edit trial, seed, with_moves)
    cures.add_all(trial.cures)
    refusals.add_all(trial.refusals)
  }

  expect cures == Set.of([:contiguous_room, :references]) and refusals.size == 3
}

test "packing puts each span in its place, and later requests keep the rules" {
  var rng = random.new(1), bytes_packed = 0, refusals = Set<Refusal>()
  var margin_kinds = Set<MarginKind>()
  for seed in 0..500 {
    var trial = Trial(rng.between(1, 100 << rng.below(11)), rng.between(1, 1 << rng.below(8)))
    churn_with_pins(edit trial, seed, with_packing)
    bytes_packed += trial.bytes_packed
    margin_kinds.add_all(trial.margin_kinds)
    refusals.add_all(trial.refusals)
  }

  expect bytes_packed > 0 and refusals.size == 3 and margin_kinds.size == 3
}

test "a heap of a megabyte keeps the rules" {
  var trial = Trial(1 << 20, each(40, 1023))
  churn(edit trial, 7, waves: 12, steps: 250)
}

// Fills the heap until it refuses, and then replaces blocks at random while it's nearly full. Each
// answer is judged as it comes, but all the blocks are only looked over now and then.
fn crowd(edit trial: Trial, seed: Int, largest: Size, steps: Size) {
  var rng = random.new(seed)
  while trial.refusals.is_empty() { trial.allocate(rng.below(largest) + 1) }
  expect trial.blocks.size > 30_000
  for _ in 0..1000 { trial.free(rng.below(1 << 20)) }

  for step in 0..steps {
    trial.free(rng.below(1 << 20))
    trial.allocate(rng.below(largest) + 1)
    if step % 500 == 0 {
      trial.allocate(trial.longest_stretch() + rng.below(2))
      trial.expect_blocks_unchanged()
    }
  }

  // Then half of the blocks go, which opens the seams, and the rest are packed. A row of them goes
  // first, to leave a seam that's longer than its margins.
  for _ in 0..200 { trial.free(1000) }
  for _ in 0..trial.blocks.size / 2 { trial.free(rng.below(1 << 20)) }
  trial.pack()
  expect trial.bytes_packed > 0
  for _ in 0..1000 { trial.allocate(rng.below(largest) + 1) }
  trial.expect_no_leak()
}

test "tens of thousands of live blocks keep the rules" {
  set_time_limit(120s)

  // References run out in the first heap, and room in the second.
  (capacity, largest) = each((8 << 20, 40), (1 << 20, 44))
  var trial = Trial(capacity, 1023)
  crowd(edit trial, 11, largest, steps: 8000)
  expect trial.refusals.has(if capacity == 8 << 20 { :references } else { :contiguous_room })
}
