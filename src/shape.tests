import math { tau }

fn drawn(shape: Shape, motion: Motion, frames: Size) -> List<i16> {
  var block = List.filled(frames * 3, i16(0))
  shape.draw(motion, edit block)
  block
}

// The textbook formula for one term, in floats.
fn plain_wave(term: Term, turns: F64, wire: Int) -> F64 {
  thirds = match term.sequence {
    :forward => -wire
    :backward => wire
    :common => 0
  }

  radians = tau * (F64(term.order) * turns + F64(thirds) / 3.0)
  match term.axis {
    :along => radians.cos()
    :across => -radians.sin()
  }
}

test "a drawing is within two counts of the textbook's waves" (
  ripple: Term,
  start: u16,
  speed: i16,
) {
  var shape = Shape()
  shape.add(size_term, 30_000)
  shape.add(ripple, -100)
  block = drawn(shape, Motion { angle: Int(start) <<% 48, speed: Int(speed) <<% 48 }, 20)
  for at, sample in block {
    turns = F64(start + at / 3 * speed) / 65_536.0
    exact =
      30_000.0 * plain_wave(size_term, turns, at % 3) - 100.0 * plain_wave(ripple, turns, at % 3)
    expect (F64(sample) - exact).abs() <= 2.0
  }
}

test "a wave too large for the logger is clipped" {
  var shape = Shape()
  shape.add(size_term, 40_000)
  expect drawn(shape, Motion { speed: Int.min_value() }, 2)
    == [32_767, -20_000, -20_000, -32_768, 20_000, 20_000]
}

test "a change that's taken back leaves no trace, however large" (term: Term, amount: i16) {
  var shape = Shape()
  shape.add(term, i32(amount) * 1_000)
  shape.add(term, i32(amount) * -1_000)
  expect shape == Shape()
}
