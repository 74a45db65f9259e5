fn encode(block: [i16], predicted: [i16], tolerance: Tolerance) -> List<u8> {
  var encoder = Encoder(), coder = CorrectionCoder(tolerance)
  coder.write(edit encoder, block, predicted)
  encoder.finish()
}

fn decode(bytes: [u8], predicted: [i16], tolerance: Tolerance) -> List<i16> {
  var decoder = Decoder(bytes), coder = CorrectionCoder(tolerance), block = copy predicted
  _ = coder.read(edit decoder, edit block)
  block
}

test "any prediction is brought within the tolerance" (
  frames: List<([i16; 3], [i16; 3])>,
  tolerance: Tolerance,
) {
  var block = List<i16>(), predicted = List<i16>()
  for (real, guessed) in frames {
    block.extend(real)
    predicted.extend(guessed)
  }

  restored = decode(encode(block, predicted, tolerance), predicted, tolerance)
  expect is_within(restored, block, tolerance)
}

test "samples that swing from one end of the range to the other" {
  tolerance = each(0, 1, 21_845, 32_767, 32_768, 65_534)
  block = List.filled_by(600, i => if i % 2 == 0 { i16(32_767) } else { i16(-32_768) })
  predicted = block.reversed()
  restored = decode(encode(block, predicted, tolerance), predicted, tolerance)
  expect is_within(restored, block, tolerance)
}

test "a lone spike is corrected, and no other sample is touched" {
  predicted = List.filled(768, i16(100))
  var block = List.filled(768, i16(103)), expected = copy predicted
  block[400] = 1_203
  expected[400] = 1_200
  bytes = encode(block, predicted, 5)
  expect decode(bytes, predicted, 5) == expected
  expect bytes.size <= 16
}

test "a ramp is carried on by its slope" {
  block = List.filled_by(768, i => i16(i / 3 * 100))
  plan = cheapest_plan(block, List.filled(768, i16(0)), 0, 0)
  expect plan.carry == :slope
  expect plan.corrections.count(correction => correction != 0) == 1
}

test "a correction that no sample could need is refused" {
  bytes = encode([30_000, 0, 0], [0, 0, 0], 0)
  expect decode(bytes, [0, 0, 0], 1) fails Malformed {}
}
