expect [0, 128, 192, 256, 384].map(spoke => cosine(spoke)) == [32_768, 16_384, 0, -16_384, -32_768]
expect [0, 64, 192, 576].map(spoke => sine(spoke)) == [0, 16_384, 32_768, -32_768]
expect [-1, 1, quarter_turn - 1, -quarter_turn].map(nearest_spoke) == [0, 0, 192, 576]

test "a direction is within a ten-millionth of a turn of the true one" (x: i32, y: i32) {
  gain = each(1, 1 << 28)
  turns = F64(direction(gain * x, gain * y)) / F64(quarter_turn) / 4.0
  miss = turns - F64(y).atan2(F64(x)) / tau
  expect (miss - miss.round()).abs() < 1e-7
}
