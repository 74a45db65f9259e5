expect from_bytes([1, 0, 0xff, 0xff, 0, 0x80]) == [1, -1, -32_768]

test "samples survive being written as bytes" (samples: List<i16>) {
  expect from_bytes(to_bytes(samples)) == samples
}

test "the check refuses a missing sample, and one that's a count too far either way" {
  expect is_within([5, -5], [0, 0], 5)
  expect not is_within([6, 0], [0, 0], 5)
  expect not is_within([0, -6], [0, 0], 5)
  expect not is_within([0], [0, 0], 5)
  expect not is_within([32_767], [-32_768], 65_534)
}
