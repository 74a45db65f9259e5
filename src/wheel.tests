test "advancing by many frames is the same as ticking through them" (
  precision: Precision,
  block_bits: BlockBits,
  steer: Steer,
  frames: u8,
) {
  var wheel = Wheel(precision, block_bits)
  wheel.steer(steer)
  var ticked = copy wheel.motion
  for _ in 0..frames { _ = ticked.tick() }
  wheel.advance(frames)
  expect wheel.motion == ticked
}

test "a notch of speed makes up a notch of angle in four blocks" {
  var wheel = Wheel(10, 8)
  wheel.steer(Steer { angle: -1, speed: 1 })
  wheel.advance(4 * 256)
  expect wheel.motion.angle == 0
}
