test price {
  60_000, 65_472       => 0
  1 << 20, 1 << 16     => 4
  1 << 20, 1 << 10     => 10
  1 << 12, 1 << 10     => 2
  0, 0                 => 0
  zone.max_capacity, 0 => 32
}

// The size, the price and the shift.
test shared_shift {
  21, 0   => 1
  21, 3   => 3
  21, 4   => 5
  21, 20  => 5
  1, 9    => 0
  8, 0    => 3
  4096, 7 => 10
}

test "dearer references never make a block take more of them" (size: BlockSize, price: Shift) {
  if price == 32 { return }
  expect shared_shift(size, price + 1) >= shared_shift(size, price)
}

test "no block is given twice the bytes that it asked for" (size: BlockSize, price: Shift) {
  shift = shared_shift(size, price)
  expect size <= granules_for(size, shift) << shift < 2 * size
}

test "when references are cheap, rounding adds less than an eighth" (size: BlockSize) {
  shift = shared_shift(size, 0)
  expect 8 * ((granules_for(size, shift) << shift) - size) < size
}

// The size, the price and an eighth of the heap's bytes for each zone.
test deserves_zone {
  63, 0, 0    => false
  64, 0, 64   => true
  64, 0, 65   => false
  127, 0, 512 => false
  128, 0, 512 => true
  256, 2, 512 => false
  257, 2, 512 => true
}
