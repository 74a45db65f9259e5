fn steady(sample: Int, count: Size = 64) -> Mean {
  Mean { sum: i128(sample * sample) * count, count }
}

test "an RMS that equals a level is neither under nor over it" (sample: i16, scale: Scale) {
  volts = fine(scale) * Int(sample).abs()
  squares = steady(sample, each(1, 64, 1 << 40))
  expect Level(volts, scale).compare(squares) == 0
  expect Level(volts + 1, scale).is_above(squares)
  expect Level(volts - 1, scale).is_below(squares)
}

test "one count in one sample tips the balance" {
  level = Level(fine(207), 0.02)
  equal = steady(10_350)
  expect level.is_above(Mean { ..equal, sum: equal.sum - 1 })
  expect level.is_below(Mean { ..equal, sum: equal.sum + 1 })
}

test "a level can be out of any sample's reach" {
  squares = steady(each(0, 1, -32_768))
  expect Level(fine(9_000_000, 110), 0.000000000001).is_above(squares)
  expect Level(fine(-300), 0.02).is_below(squares)
}

test tenths_of_volts {
  steady(0), 0.02                => 0
  steady(23_004), 0.01           => 2_300
  steady(23_005), 0.01           => 2_301
  steady(1), 0.049999999999      => 0
  steady(1), 0.05                => 1
  Mean { sum: 1, count: 2 }, 100 => 707
  steady(-32_768, 1 << 40), 100  => 32_768_000
}

test "means of different counts are compared by value" {
  expect steady(5, count: 65).is_below(steady(6, count: 2))
  expect not steady(5, count: 2).is_below(steady(5, count: 65))
}
