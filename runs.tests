test range {
  0, 0   => 0
  2, 5   => 0b11100
  0, 64  => 0xffff_ffff_ffff_ffff
  64, 64 => 0
}

test longest {
  0                     => 0
  0b1101_1101           => 3
  0xffff_ffff_ffff_ffff => 64
  0xffff_ffff_ffff_fffe => 63
}

// A random word seldom has a long run, so one is added.
test "the runs are those that counting finds" (noise: u64, from: Edge, to: Edge, length: Length) {
  set = noise | range(from, to)
  var best = 0
  for at in 0..64 {
    var low = at, high = at
    while high < 64 and has(set, high) { high += 1 }
    while low > 0 and has(set, low - 1) { low -= 1 }
    expect has(starts(set, length), at) == (high - at >= length)
    if has(set, at) { expect length_around(set, at) == high - low }
    best = max(best, high - at)
  }

  expect longest(set) == best
}
