// Steady running costs almost nothing, whatever its shape is and whatever came before it.
import math { tau }
import ./moments { Ledger }
import ./segment { BlockLog }
import ./settings { Rate, Settings }

const peak = 16_263.0

// `voltage` is given the time, a wire and that wire's angle in radians, and returns counts.
fn record(
  seconds: Size,
  rate: Rate,
  hertz_at: fn(F64) -> F64,
  voltage: fn(F64, Size, F64) -> F64,
) -> List<i16> {
  var samples = List<i16>(), turns = 0.0
  for frame in 0..seconds * rate {
    time = F64(frame) / F64(rate)
    for wire in 0..3 {
      counts = voltage(time, wire, tau * (turns - F64(wire) / 3.0))
      samples.push(i16(counts.round().to_int_clamped(-32_768, 32_767)))
    }

    turns += hertz_at(time) / F64(rate)
  }

  samples
}

// What a recording takes at an error of 2 V.
type Costs { rate: Rate, log: List<BlockLog> }

fn Costs.new(samples: [i16], rate: Rate) -> Costs {
  var log = List<BlockLog>()
  for part in samples.chunks(3 * segment.max_frames) {
    log.append(segment.encode(part, Settings { rate, scale: 0.02, tolerance: 100 }).log)
  }

  Costs { rate, log }
}

fn Costs.total(self) -> Int { @log.sum(block => block.bytes) }

// Returns the bytes of each second from this one on.
fn Costs.from(self, first: Size) -> List<Int> {
  var seconds = List<Int>(), frame = 0
  for block in @log {
    seconds.grow_to(frame / @rate + 1, 0)
    seconds[frame / @rate] += block.bytes
    frame += block.frames
  }

  seconds.split_off(first)
}

fn Costs.first_moment(self) -> Size {
  var ledger = Ledger(@rate, 1)
  for block in @log { ledger.add(block) }
  ledger.moments()[0].index
}

fn rectifier(angle: F64) -> F64 {
  [5.0, 7.0, 11.0, 13.0, 17.0].map(order => 0.25 / order * (order * angle).sin()).sum()
}

fn usual_ripples(angle: F64) -> F64 { 0.02 * (3.0 * angle).sin() + 0.03 * (5.0 * angle).sin() }

test "healthy running is cheap after a rough load has slowed the generator" {
  samples = record(
    130,
    2_000,
    time => 60.0 - 2.0 * min(time - 5.0, 11.0 - time).clamp(0.0, 1.0),
    (time, _, angle) => peak
      * (angle.sin() + if 5.0 <= time < 12.0 { rectifier(angle) } else { 0.0 }),
  )
  costs = Costs(samples, 2_000)
  expect costs.total() < 20_000
  expect costs.from(17).all(bytes => bytes <= 100)
  expect costs.first_moment() == 5
}

test "healthy running is cheap after a short fault" {
  samples = record(
    250,
    1_000,
    _ => 50.0,
    (time, wire, angle) => {
      if not 1.056 <= time < 1.356 { return peak * (angle.sin() + usual_ripples(angle)) }
      faulty = peak * [1.0, 0.3, 1.0][wire] * (angle.sin() + 10.0 * usual_ripples(angle))
      faulty + [2_500.0, -750.0, 1_500.0][wire]
    },
  )
  costs = Costs(samples, 1_000)
  expect costs.total() < 20_000
  expect costs.from(6).all(bytes => bytes <= 100)
  expect costs.first_moment() == 1

  // The three wires are equal, so any imbalance has to be well under the error.
  expect costs.log.last_items(3_000).all(block => block.reading is some(r) and r.imbalance < 25)
}

test "steady running is cheap with a dead wire and offset probes" {
  samples = record(
    600,
    1_000,
    _ => 50.0,
    (_, wire, angle) => {
      [peak, peak, 0.0][wire] * (angle.sin() + usual_ripples(angle)) + [500.0, -150.0, 300.0][wire]
    },
  )
  expect Costs(samples, 1_000).total() < 10_000
}
