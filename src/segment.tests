import random
import ./generator { Generator, Running }
import ./settings { Tolerance }
import ./wheel { Precision }

fn settings_with(tolerance: Tolerance, rate: Rate = 1_000) -> Settings {
  Settings { rate, scale: 0.02, tolerance }
}

// This compares the samples itself, and doesn't rely on the check in `encode`.
fn expect_round_trip(samples: [i16], settings: Settings) {
  restored = decode(encode(samples, settings).segment, settings).samples
  expect restored.size == samples.size
  for i, sample in samples {
    expect (Int(restored[i]) - sample).abs() <= settings.tolerance
  }
}

test "any samples come back within the tolerance" (
  first: [i16; 3],
  others: List<[i16; 3]>,
  tolerance: Tolerance,
) {
  var samples = copy first[..]
  for frame in others { samples.extend(frame) }
  expect_round_trip(samples, settings_with(tolerance))
}

test "no sample is lost or added at the edges of a block" {
  var generator = Generator(1_000)
  samples = generator.record(each(1, 2, 63, 64, 65, 66, 127, 128, 129), _ => Running { noise: 9.0 })
  expect_round_trip(samples, settings_with(each(0, 50)))
}

test "the costliest samples are far from filling the largest payload" {
  var rng = random.new(3)
  mask = each(u16(0xffff), u16(0x8000))
  samples = List.filled_by(3 * 2_048, _ => i16.wrap(u16.wrap(rng.next()) & mask))
  payload = encode(samples, settings_with(0)).segment.payload
  expect 8 * payload.size / 2_048 <= max_payload_size / max_frames
}

test "a dead generator with offset probes costs a few bytes" {
  var generator = Generator(1_000)
  dead = Running { peaks: [0.0; 3], offsets: [900.0, -400.0, 70.0], noise: 9.0 }
  expect encode(generator.record(3_000, _ => dead), settings_with(50)).segment.payload.size <= 16
}

test "a payload that's too short or too long for its frames is refused" {
  var rng = random.new(3)
  settings = settings_with(10)
  segment = encode(List.filled_by(30, _ => i16.wrap(rng.next())), settings).segment
  expect decode(Segment { ..segment, frames: 11 }, settings) fails Malformed {}
  expect decode(Segment { ..segment, payload: segment.payload + [0] }, settings) fails Malformed {}
}

test "any payload is decoded or refused without a panic" (payload: List<u8>, tolerance: Tolerance) {
  _ = decode(Segment { frames: 200, payload }, settings_with(tolerance)) catch Malformed {} {
    return
  }
}

// Random bytes seldom get past a block's first few decisions, so this writes well-formed ones.
test "any changes at all are decoded or refused without a panic" (
  generated: [Changes; 3],
  precision: Precision,
) {
  var blocks = copy generated
  blocks[0].switch = :to_wheel(precision)
  var encoder = Encoder(), change_coder = ChangeCoder(), correction_coder = CorrectionCoder(0)
  for edit changes in blocks {
    changes.terms.sort_by(change => change.term.index())
    changes.terms.dedup_by(change => change.term.index())
    change_coder.write(edit encoder, changes)
    correction_coder.write(edit encoder, [], [])
  }

  segment = Segment { frames: 3 * 64, payload: encoder.finish() }
  decoded = decode(segment, settings_with(0)) catch Malformed {} {
    expect blocks.any(changes => changes.switch is some(:to_direct(_)))
    return
  }

  expect decoded.log.map(block => block.changes) == blocks[..]
}
