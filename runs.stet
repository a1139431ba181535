// Finds runs of neighboring granules in a set of them, which is a word with a bit for each.

import ./reference { Granule, zone_granules }

// A place between granules, or at either end of a zone.
pub type Edge = Int where 0 <= it <= zone_granules
pub type Length = Int where 1 <= it <= zone_granules

pub fn has(set: u64, granule: Granule) -> Bool { ((set >> granule) & 1) == 1 }

// The granules from `from` up to `to`, which is left out.
pub fn span(from: Edge, to: Edge) -> u64 {
  claim every granule in 0..64 { has(result, granule) == (from <= granule < to) }

  if from >= to { return 0 }
  (u64.max_value() >> (zone_granules - (to - from))) <<% from
}

// The set of granules at which `length` granules in a row begin.
pub fn starts(set: u64, length: Length) -> u64 {
  tested claim every at in 0..64 {
    has(result, at)
      == (at + length <= 64 and every granule in at..at + length { has(set, granule) })
  }

  var found = set, covered = 1
  while covered < length {
    step = min(covered, length - covered)
    found &= found >> step
    covered += step
  }

  found
}

// The length of the run that includes this granule.
pub fn length_around(set: u64, granule: Granule) -> Int {
  require has(set, granule)

  (~(set >> granule)).trailing_zeros() + (~(set <<% (63 - granule))).leading_zeros() - 1
}

pub fn longest(set: u64) -> Edge {
  var rest = set, best = 0
  while rest != 0 {
    rest >>= rest.trailing_zeros()
    best = max(best, (~rest).trailing_zeros())
    rest &= rest +% 1
  }

  best
}
