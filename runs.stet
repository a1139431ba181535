// Finds runs of neighboring granules in a set of them, which is a word with a bit for each.

import ./reference { Granule, zone_granules }

// A place between granules, or at either end of a zone.
pub type Edge = Int where 0 <= it <= zone_granules
pub type Length = Int where 1 <= it <= zone_granules

pub fn has(set: u64, granule: Granule) -> Bool {
  claim result == has_bit(set, granule)

  ((set >> granule) & 1) == 1
}

// The granules from `from` up to `to`, which is left out.
pub fn range(from: Edge, to: Edge) -> u64 {
  claim every granule in 0..64 { has_bit(result, granule) == (from <= granule < to) }

  if from >= to { return 0 }
  (u64.max_value() >> (zone_granules - (to - from))) <<% from
}

// The set of granules at which `length` granules in a row begin.
pub fn starts(set: u64, length: Length) -> u64 {
  claim every at in 0..64 { has_bit(result, at) == has_run(set, at, at + length) }

  var found = set, covered = 1
  while covered < length {
    // Each pass up to doubles the length of the runs that have been found.
    invariant 1 <= covered <= length
    invariant every at in 0..64 { has_bit(found, at) == has_run(set, at, at + covered) }

    step = min(covered, length - covered)
    found &= found >> step
    covered += step
  }

  found
}

// The length of the run that includes this granule.
pub fn length_around(set: u64, granule: Granule) -> Length {
  require has(set, granule)
  claim never panics
  claim every from in 0..=granule, to in granule + 1..=64 {
    if has_run(set, from, to) { to - from <= result }
  }

  upward = (~(set >> granule)).trailing_zeros()
  downward = (~(set <<% (63 - granule))).leading_zeros()
  prove 1 <= upward <= 64 - granule and not has_bit(set, granule + upward)
  prove 1 <= downward <= granule + 1 and not has_bit(set, granule - downward)
  upward + downward - 1
}

pub fn longest(set: u64) -> Edge {
  claim terminates
  claim has_no_run_over(set, result)
  claim any at in 0..64 { has_run(set, at, at + result) }

  var rest = set, best = 0

  // `rest` is the set, moved down by `shifted`, without the granules below `done`.
  spec var shifted = 0, done = 0, best_at = 0
  for runs_seen in 0..zone_granules {
    invariant runs_seen <= done and 0 <= shifted <= done <= 64 and 0 <= best <= 64
    invariant every at in 0..64 {
      has_bit(rest, at) == (at + shifted >= done and has_bit(set, at + shifted))
    }

    invariant done == 0 or not has_bit(set, done)
    invariant every from in 0..done, to in from..=64 {
      if has_run(set, from, to) { to - from <= best }
    }

    invariant 0 <= best_at < 64 and has_run(set, best_at, best_at + best)

    if rest == 0 { break }
    spec skipped = rest.trailing_zeros()
    proof lowest_and_highest(rest)
    prove every at in 0..64 { has_bit(rest >> skipped, at) == has_bit(rest, at + skipped) }
    prove every at in done..shifted + skipped { not has_bit(set, at) }

    rest >>= rest.trailing_zeros()
    spec shifted += skipped

    length = (~rest).trailing_zeros()
    prove every at in 0..length { has_bit(rest, at) }
    prove not has_bit(rest, length)
    prove every at in 0..64 {
      has_bit(rest & (rest +% 1), at) == (at >= length and has_bit(rest, at))
    }

    prove length >= 1 and has_bit(rest, length - 1)
    spec best_at = if length > best { shifted } else { best_at }
    spec done = shifted + length
    best = max(best, length)
    rest &= rest +% 1
  }

  prove every at in done..64 { not has_bit(set, at) } by { prove not has_bit(rest, at - shifted) }
  best
}

// Whether the set has every granule in `from..to`.
pub spec fn has_run(set: u64, from: Int, to: Int) -> Bool {
  0 <= from and to <= 64 and every granule in from..to { has_bit(set, granule) }
}

pub spec fn has_no_run_over(set: u64, limit: Int) -> Bool {
  every from in 0..64, to in from..=64 {
    if has_run(set, from, to) { to - from <= limit }
  }
}

pub proof fn lowest_and_highest(set: u64) {
  claim every at in 0..64 {
    if has_bit(set, at) { set.trailing_zeros() <= at < set.bit_width() }
  }

  claim set == 0 or (has_bit(set, set.trailing_zeros()) and has_bit(set, set.bit_width() - 1))
}

// Adding a run to a set adds its length to the set's size.
pub proof fn count_with_run(fewer: u64, more: u64, from: Int, to: Int) {
  require 0 <= from <= to <= 64
  require every at in 0..64 {
    if from <= at < to {
      has_bit(more, at) and not has_bit(fewer, at)
    } else {
      has_bit(more, at) == has_bit(fewer, at)
    }
  }

  claim more.count_ones() == fewer.count_ones() + to - from
  decreases to - from

  if from == to {
    prove more == fewer
  } else {
    next = fewer | (u64(1) << from)
    prove next.count_ones() == fewer.count_ones() + 1
    count_with_run(next, more, from + 1, to)
  }
}

pub proof fn fewer_have_no_longer_run(fewer: u64, more: u64, limit: Int) {
  require has_no_run_over(more, limit)
  require every at in 0..64 {
    if has_bit(fewer, at) { has_bit(more, at) }
  }

  claim has_no_run_over(fewer, limit) and (fewer != 0 or has_no_run_over(fewer, 0))

  prove every from in 0..64, to in from..=64 {
    if has_run(fewer, from, to) {
      has_run(more, from, to) and (from == to or has_bit(fewer, from))
    }
  }
}

pub proof fn bit_by_bit(a: u64, b: u64) {
  claim every at in 0..64 { has_bit(a | b, at) == (has_bit(a, at) or has_bit(b, at)) }
  claim every at in 0..64 { has_bit(a & b, at) == (has_bit(a, at) and has_bit(b, at)) }
  claim every at in 0..64 {
    has_bit(a & ~b, at) == (has_bit(a, at) and not has_bit(b, at))
  }
}

pub proof fn with_granule(set: u64, granule: Granule) {
  claim every at in 0..64 {
    has_bit(set | (u64(1) << granule), at) == (has_bit(set, at) or at == granule)
  }

  claim every at in 0..64 {
    has_bit(set & ~(u64(1) << granule), at) == (has_bit(set, at) and at != granule)
  }
}
