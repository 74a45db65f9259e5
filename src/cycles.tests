test "a cycle needs four samples" {
  expect Cycles(8, 2).length(none) == 4
  expect Cycles(8, 2.000000000001) fails TooFewSamples {}
}

test "a reading starts on the first frame at or after each half cycle" {
  cycles = Cycles(1_000, 60)
  expect List.filled_by(7, number => cycles.start_of(number)) == [0, 9, 17, 25, 34, 42, 50]
  expect [0, 1, 9, 10, 25, 26].map(frame => cycles.first_from(frame)) == [0, 1, 1, 2, 3, 4]
}

test "the first reading from any frame is found" (rate: Rate, hz: Positive, frame: Size) {
  cycles = Cycles(rate, hz) catch TooFewSamples {} { return }
  number = cycles.first_from(frame)
  expect cycles.start_of(number - 1) < frame <= cycles.start_of(number)
}

test "a reading lasts one turn, unless the wheel is under half or over twice its speed" {
  cycles = Cycles(3_200, 50)
  usual = whole_turn / 64
  speeds = [usual / 2 - 1, usual / 2, usual * 62 / 50, usual * 2, usual * 2 + 1, 0]
  expect speeds.map(speed => cycles.length(speed)) == [64, 128, 52, 32, 64, 64]
  expect cycles.length(none) == 64
}

test "a length rounds to the nearest frame, and halves round up" {
  expect Cycles(9, 2).length(none) == 5
  expect Cycles(9, 2.000000000001).length(none) == 4
  expect Cycles(9, 2).length(whole_turn * 2 / 9) == 5
  expect Cycles(9, 2).length(whole_turn * 2 / 9 + 1) == 4
}
