// The tracker can only be wrong by wasting bytes, so these tests look at what a segment contains.
import ./generator { Generator, Running }
import ./segment { BlockLog, Encoded, encode }
import ./settings { Rate, Settings }

const healthy = Running {
  peaks: [16_260.0, 16_000.0, 16_400.0],
  third: 0.03,
  fifth: 0.02,
  noise: 8.0,
}

// At the default rate, a block has 64 frames and lasts 0.08 seconds.
fn coded(running_at: fn(F64) -> Running, frames: Size, rate: Rate = 800) -> Encoded {
  var generator = Generator(rate)
  encode(generator.record(frames, running_at), Settings { rate, scale: 0.02, tolerance: 100 })
}

// Returns a letter for each block: w for the wheel alone, c for it with corrections, d for direct.
fn modes(encoded: Encoded) -> Text { encoded.log.map(mode).join("") }

fn mode(block: BlockLog) -> Text {
  if not block.is_locked() { "d" } else if block.is_corrected { "c" } else { "w" }
}

test "steady running costs almost nothing" {
  encoded = coded(_ => Running { ..healthy, hertz: 50.013 }, frames: 100 * 64)
  expect modes(encoded) == "w".repeat(100)
  expect encoded.segment.payload.size <= 60
}

test "a changing speed is followed by steering alone" {
  encoded = coded(time => Running { ..healthy, hertz: 50.0 + 0.3 * time.sin() }, frames: 60 * 64)
  expect modes(encoded) == "w".repeat(60)
  expect encoded.log[1..].all(block => block.changes.terms.is_empty())
  expect encoded.log.count(block => block.changes.has_steer()) < encoded.log.size / 2
}

test "it locks at once, at any usual speed and rate, and in either direction" {
  hertz = each(20.0, 50.0, 60.0, 95.0, -50.0)
  (rate, block) = each((1_000, 64), (3_200, 256), (10_000, 1_024))
  expect modes(coded(_ => Running { ..healthy, hertz }, frames: 2 * block, rate: rate)) == "ww"
}

test "a change of size, imbalance or ripple is recorded once, when it happens" {
  (changed, order) = each(
    (Running { ..healthy, third: 0.0, fifth: 0.0, peaks: [15_000.0, 14_740.0, 15_140.0] }, 1),
    (Running { ..healthy, peaks: [16_260.0, 0.0, 16_400.0] }, 1),
    (Running { ..healthy, seventh: 0.04 }, 7),
  )
  encoded = coded(time => if time < 0.3999 { healthy } else { changed }, frames: 10 * 64)
  expect modes(encoded) == "w".repeat(10)
  expect encoded.log[5].changes.terms.any(change => change.term.order == order)
  for i, block in encoded.log { expect block.changes.terms.is_empty() == (i != 0 and i != 5) }
}

// That block is fitted halfway, so the next ones miss by just as much, which once passed for noise.
test "a change in the middle of a block needs corrections in that block alone" {
  changed = each(
    Running { ..healthy, peaks: [10_000.0, 16_000.0, 16_400.0] },
    Running { ..healthy, seventh: 0.1 },
  )
  encoded = coded(time => if time < 0.2799 { healthy } else { changed }, frames: 8 * 64)
  expect modes(encoded) == "wwwcwwww"
}

test "a ripple that's as strong as the noise before it is still found" {
  noisy = Running { ..healthy, noise: 460.0 }
  rippled = Running { ..healthy, seventh: 0.04 }
  encoded = coded(time => if time < 0.1599 { noisy } else { rippled }, frames: 60 * 64)
  expect modes(encoded).ends_with("w".repeat(10))
}

test "when tracking is lost, samples are coded directly until it locks again" {
  noise = each(0.0, 8.0, 6_000.0)
  gone = Running { peaks: [0.0; 3], noise }
  encoded = coded(time => if 0.2399 < time < 0.5599 { gone } else { healthy }, frames: 10 * 64)
  expect modes(encoded) == "wwwddddwww"
}

// Codes a second segment's worth of what a first one has been following. Returns both.
fn coded_twice(running_at: fn(F64) -> Running, blocks: Size) -> (Encoded, Encoded) {
  var generator = Generator(3_200)
  settings = Settings { rate: 3_200, scale: 0.02, tolerance: 100 }
  first = encode(generator.record(blocks * 256, running_at), settings)
  (first, encode(generator.record(blocks * 256, running_at), settings))
}

test "a lock isn't lost to a new segment, whichever wires are dead" {
  live = each("100", "010", "001", "110", "101", "011")
  var faulty = Running { ..healthy, hertz: each(50.0, 57.3), noise: each(0.0, 8.0) }
  for wire in 0..3 {
    if live[wire] == '0' { faulty.peaks[wire] = 0.0 }
  }

  (first, second) = coded_twice(
    time => if time < 0.0799 { Running { ..healthy, hertz: faulty.hertz } } else { faulty },
    blocks: 3,
  )
  expect modes(first).ends_with("w") and modes(second) == "www"
  expect second.segment.payload.size <= 100

  // No wires were swapped, so the report mustn't show negative Hz.
  expect second.log.all(block => block.wheel is some(wheel) and wheel.speed > 0)
}

test "it locks again if only one wire comes back" {
  dead = Running { ..healthy, peaks: [0.0; 3] }
  back = Running { ..healthy, hertz: each(14.0, 50.0, 60.0), peaks: [0.0, 16_260.0, 0.0] }
  encoded = coded(time => if time < 0.1599 { dead } else { back }, frames: 5 * 64)
  expect modes(encoded) == "ddwww"
}

// A wire that's cut off is fed through the loads, so it has a share of the live one's voltage.
test "it locks when one phase feeds all three wires" {
  (b, c) = each((-100, 0), (-50, -50), (50, 50), (75, 70))
  var generator = Generator(3_200)
  var samples = generator.record(3 * 256, _ => Running { ..healthy, hertz: 51.3, third: 0.15 })
  for at in 0..samples.size by 3 {
    samples[at + 1] = i16(Int(samples[at]) * b / 100)
    samples[at + 2] = i16(Int(samples[at]) * c / 100)
  }

  expect modes(encode(samples, Settings { rate: 3_200, scale: 0.02, tolerance: 100 })) == "www"
}

test "a generator that runs down is tracked until it's too slow" {
  encoded = coded(time => Running { hertz: 20.0 - 5.0 * time }, frames: 50 * 64)

  // A block holds less than a turn from 12.5 Hz down, which is in block 18. After that the
  // wheel only runs on for as long as it needs no help.
  expect encoded.log[..18].all(block => block.is_locked())
  for block in encoded.log[20..] {
    if block.is_locked() { expect block.changes.is_empty() and not block.is_corrected }
  }

  expect modes(encoded).ends_with("d".repeat(20))
}

// So slow a fade leaves a wheel that's within the error of a flat line, and needs no corrections.
test "a generator that has faded away isn't tracked" {
  encoded = coded(
    time => Running { hertz: 50.0 - 5.0 * time, peaks: [max(2_000.0 - 500.0 * time, 0.0); 3] },
    frames: 70 * 64,
  )

  // It's dead from block 50 on.
  expect modes(encoded).ends_with("d".repeat(20))
}

type Grade = Int where 0 <= it <= 10

// Within 10 to 30 blocks, the voltage sinks from 4 to 14 times the tolerance down to what's left,
// which is often nothing. Until then the speed drifts by up to 5 Hz a second.
type Decline { tolerance: Grade, first: Grade, left: Grade, length: Grade, drift: Grade }

fn Decline.counts(self) -> Int { 40 + 50 * @tolerance }

fn Decline.running_at(self, time: F64) -> Running {
  seconds = 0.08 * F64(10 + 2 * @length)
  (first, left) = (F64(4 + @first), F64(max(@left - 5, 0)) / 2.0)
  times_tolerance = left + (first - left) * max(1.0 - time / seconds, 0.0)
  Running {
    hertz: 50.0 + F64(@drift - 5) * min(time, seconds),
    peaks: [times_tolerance * F64(@counts()); 3],
  }
}

test "a wheel is reported only where there is one, and at about its speed" (decline: Decline) {
  var generator = Generator(800)
  samples = generator.record(45 * 64, time => decline.running_at(time))
  log = encode(samples, Settings { rate: 800, scale: 0.02, tolerance: decline.counts() }).log
  for i, block in log {
    real = decline.running_at(0.08 * F64(i))
    if block.wheel is some(wheel) {
      expect real.peaks[0] > 0.5
      expect (F64(wheel.speed) / F64(quarter_turn) * 200.0 - real.hertz).abs() < 2.0
    } else {
      expect real.peaks[0] < 2.0 * F64(decline.counts())
    }
  }
}

test "a wheel that locked at a low voltage is steered finely enough at full voltage" {
  encoded = coded(time => {
    speed = min(0.24 + time / 10.0, 1.0)
    Running { ..healthy, hertz: 49.85 * speed, peaks: [16_260.0 * speed * speed; 3], noise: 10.0 }
  }, frames: 140 * 256, rate: 3_200)

  // The generator reaches full speed in block 95.
  expect modes(encoded).ends_with("w".repeat(40))
}

type Spell { hertz: i8, peaks: [u16; 3], fifth: i8, offset: i16, noise: u8, frames: u8 }

// These clip, stall, reverse and jump. `encode` panics if it can't keep its promise.
test "no behavior of the generator breaks the coder" (spells: [Spell; 3], tolerance: u8) {
  var generator = Generator(500), samples: List<i16> = [0, 0, 0]
  for spell in spells {
    running = Running {
      hertz: F64(spell.hertz) + 50.0,
      peaks: [F64(spell.peaks[0]) * 4.0, F64(spell.peaks[1]), F64(spell.peaks[2])],
      fifth: F64(spell.fifth) / 128.0,
      offsets: [F64(spell.offset), 0.0, 0.0],
      noise: F64(spell.noise),
    }

    samples.append(generator.record(Int(spell.frames) / 2 + 40, _ => running))
  }

  encoded = encode(samples, Settings { rate: 500, scale: 1, tolerance })
  expect encoded.log.sum(block => block.frames) == samples.size / 3
}
