import system { FakeLog, FakeStdout }

test "the logger runs out of references first, and of room once there's a picture" {
  var stdout = FakeStdout.new()
  code = with Console = edit stdout, Log = FakeLog.new() { main() }
  expect code == 0
  expect stdout.out.utf8_lossy().lines() == [
    "At first: 2097152 bytes and 65472 references are free",
    "  reading 65473 is refused, as the heap has room, but no free reference leads to it",
    "  the last has 8-byte granules",
    "  the readings add up to {65_472 * 65_471 / 2}",
    "With a picture: 97152 bytes and 65408 references are free",
    "  reading 15940 is refused, as the heap has enough free bytes, but not in one piece",
    "  the last has 2-byte granules",
    "  the readings add up to {15_939 * 15_938 / 2}",
  ]
}
