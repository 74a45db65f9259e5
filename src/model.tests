import ./changes { TermChange }
import ./shape { size_term }
import ./wheel { Steer }

fn two_frames(model: Model) -> [i16; 6] {
  var block = [i16(0); 6]
  model.predict(edit block)
  block
}

test "a model locks, turns, and switches back to flat lines" {
  var model = Model()
  quarter_turn_a_frame = Steer { speed: 64 * 256 / 4 }
  terms: List<TermChange> = [TermChange { term: size_term, amount: 1_000 }]
  model.apply(Changes { switch: :to_wheel(6), steer: quarter_turn_a_frame, terms }, 6)
  expect two_frames(model) == [1_000, -500, -500, 0, 866, -866]

  model.advance(2)
  expect two_frames(model) == [-1_000, 500, 500, 0, -866, 866]

  model.apply(Changes { switch: :to_direct([1, 2, 3]) }, 6)
  expect two_frames(model) == [1, 2, 3, 1, 2, 3]
}

test "there's no wheel to steer in direct coding" {
  var model = Model()
  expect model.apply(Changes { steer: Steer { angle: 1 } }, 6) fails Malformed {}
}

test "a glance at a block gives the wheel's speed at each of its frames" (
  steer: Steer,
  frames: u8,
) {
  var model = Model()
  model.apply(Changes { switch: :to_wheel(6), steer }, 8)
  at_first = model.glance() else panic("it's locked")
  for _ in 0..frames { model.advance(1) }
  later = model.glance() else panic("it's still locked")
  expect at_first.speed_after(frames) == i128(later.speed).abs()
}
