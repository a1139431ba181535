test "moving requests fill 90% of a used heap, where ordinary ones fill 66%" {
  set_time_limit(120s)

  var ordinary = Ordinary {}, moving = Moving { limit: 1 << 20 }
  expect measure(1 << 20, :mixed, edit ordinary).second_fill.to_fixed(0) == "66"
  expect measure(1 << 20, :mixed, edit moving).second_fill >= 90.0
}

test "packing a used heap once lets ordinary requests fill 90% of it" {
  set_time_limit(120s)

  var ordinary = Ordinary {}
  expect measure(1 << 20, :mixed, edit ordinary).packing.fill >= 90.0
}
