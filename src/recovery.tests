// Steady running costs almost nothing, whatever its shape is and whatever came before it.
import math { tau }
import random { Rng }
import ./moments { Ledger }
import ./segment { BlockLog }
import ./settings { Rate, Settings }

const peak = 16_263.0

// `voltage` is given the time, a wire and that wire's angle in radians, and returns counts.
fn record(
  seconds: Size,
  rate: Rate,
  hertz_at: fn(F64) -> F64,
  voltage: fn(F64, Size, F64) -> F64,
) -> List<i16> {
  var samples = List<i16>(), turns = 0.0
  for frame in 0..seconds * rate {
    time = F64(frame) / F64(rate)
    for wire in 0..3 {
      counts = voltage(time, wire, tau * (turns - F64(wire) / 3.0))
      samples.push(i16(counts.round().to_int_clamped(-32_768, 32_767)))
    }

    turns += hertz_at(time) / F64(rate)
  }

  samples
}

// What a recording takes at an error of 2 V.
type Costs { rate: Rate, log: List<BlockLog> }

fn Costs.new(samples: [i16], rate: Rate) -> Costs {
  var log = List<BlockLog>()
  for part in samples.chunks(3 * segment.max_frames) {
    log.append(segment.encode(part, Settings { rate, scale: 0.02, tolerance: 100 }).log)
  }

  Costs { rate, log }
}

fn Costs.total(self) -> Int { @log.sum(block => block.bytes) }

// Returns the bytes of each second from this one on.
fn Costs.from(self, first: Size) -> List<Int> {
  var seconds = List<Int>(), frame = 0
  for block in @log {
    seconds.grow_to(frame / @rate + 1, 0)
    seconds[frame / @rate] += block.bytes
    frame += block.frames
  }

  seconds.split_off(first)
}

fn Costs.first_moment(self) -> Size {
  var ledger = Ledger(@rate, 1)
  for block in @log { ledger.add(block) }
  ledger.moments()[0].index
}

fn rectifier(angle: F64) -> F64 {
  [5.0, 7.0, 11.0, 13.0, 17.0].map(order => 0.25 / order * (order * angle).sin()).sum()
}

fn usual_ripples(angle: F64) -> F64 { 0.02 * (3.0 * angle).sin() + 0.03 * (5.0 * angle).sin() }

test "healthy running is cheap after a rough load has slowed the generator" {
  samples = record(
    130,
    2_000,
    time => 60.0 - 2.0 * min(time - 5.0, 11.0 - time).clamp(0.0, 1.0),
    (time, _, angle) => peak
      * (angle.sin() + if 5.0 <= time < 12.0 { rectifier(angle) } else { 0.0 }),
  )
  costs = Costs(samples, 2_000)
  expect costs.total() < 20_000
  expect costs.from(17).all(bytes => bytes <= 100)
  expect costs.first_moment() == 5
}

test "healthy running is cheap after a short fault" {
  samples = record(
    250,
    1_000,
    _ => 50.0,
    (time, wire, angle) => {
      if not 1.056 <= time < 1.356 { return peak * (angle.sin() + usual_ripples(angle)) }
      faulty = peak * [1.0, 0.3, 1.0][wire] * (angle.sin() + 10.0 * usual_ripples(angle))
      faulty + [2_500.0, -750.0, 1_500.0][wire]
    },
  )
  costs = Costs(samples, 1_000)
  expect costs.total() < 20_000
  expect costs.from(6).all(bytes => bytes <= 100)
  expect costs.first_moment() == 1

  // The three wires are equal, so any imbalance has to be well under the error.
  expect costs.log.last_items(3_000).all(block => block.wheel is some(it) and it.imbalance < 25)
}

test "steady running is cheap with a dead wire and offset probes" {
  samples = record(
    600,
    1_000,
    _ => 50.0,
    (_, wire, angle) => {
      [peak, peak, 0.0][wire] * (angle.sin() + usual_ripples(angle)) + [500.0, -150.0, 300.0][wire]
    },
  )
  expect Costs(samples, 1_000).total() < 10_000
}

fn uniform(edit rng: Rng, low: F64, high: F64) -> F64 { low + (high - low) * rng.float() }

// `share` is of the peak, and `lead` is in radians.
type Ripple { order: F64, share: F64, lead: F64 }

// `chop` is the share that's taken off the later part of each half cycle.
type Wave {
  peaks: [F64; 3] = [peak; 3],
  offsets: [F64; 3] = [0.0; 3],
  ripples: List<Ripple> = [],
  chop: F64 = 0.0,
  noise: F64 = 0.0,
}

fn Wave.voltage(self, wire: Size, angle: F64, edit rng: Rng) -> F64 {
  rippled = angle.sin() + @ripples.sum(it => it.share * (it.order * angle + it.lead).sin())
  kept = if (2.0 * angle).sin() < 0.0 { 1.0 - @chop } else { 1.0 }
  @peaks[wire] * rippled * kept + @offsets[wire] + @noise * rng.normal()
}

fn Wave.add_ripples(edit self, orders: [Int], most: F64, edit rng: Rng) {
  for order in orders {
    share = uniform(edit rng, 0.0, most / F64(order))
    @ripples.push(Ripple { order: F64(order), share, lead: uniform(edit rng, 0.0, tau) })
  }
}

// A generator and its logger in steady running, with up to two dead wires. It has no ripple above
// half the rate, since those aren't modeled.
type Plant { rate: Rate, hertz: F64, wave: Wave }

fn Plant.draw(edit rng: Rng) -> Plant {
  rates = [200, 300, 500, 600, 800, 1_000, 1_024, 1_200, 1_600, 2_000, 2_400, 2_560, 3_200, 4_000]
  rate = rates[rng.below(rates.size)]
  hertz = [50.0, 60.0][rng.below(2)] + [0.0, 0.05, 0.5][rng.below(3)] * uniform(edit rng, -1.0, 1.0)
  var wave = Wave { noise: [0.0, 10.0][rng.below(2)] }
  for _ in 0..rng.below(3) { wave.peaks[rng.below(3)] = 0.0 }
  for edit offset in wave.offsets { offset = uniform(edit rng, -700.0, 700.0) }
  orders = [3, 5, 7].filter(order => F64(2 * order) * (hertz + 1.0) < F64(rate))
  wave.add_ripples(orders, 0.15, edit rng)
  Plant { rate, hertz, wave }
}

// It's over when the fourth second is. Meanwhile the speed falls by up to `sag` of itself.
type Disturbance { start: F64, end: F64, sag: F64, wave: Wave }

fn Disturbance.draw(usual: Wave, edit rng: Rng) -> Disturbance {
  var wave = copy usual
  if rng.chance(0.5) { wave.add_ripples([3, 5, 7, 11, 13, 17, 19], 1.0, edit rng) }
  if rng.chance(0.5) { wave.chop = uniform(edit rng, 0.1, 0.4) }
  if rng.chance(0.5) { wave.peaks[rng.below(3)] *= uniform(edit rng, 0.0, 2.0) }
  if rng.chance(0.2) { wave.noise = uniform(edit rng, 0.0, 2_000.0) }
  if rng.chance(0.5) {
    for edit offset in wave.offsets { offset = uniform(edit rng, -3_000.0, 3_000.0) }
  }

  end = uniform(edit rng, 3.8, 4.0)
  if rng.chance(0.3) {
    return Disturbance { start: end - rng.float(), end, sag: 0.0, wave }
  }

  sag = [0.2, 0.2, 1.0, -0.5][rng.below(4)] * rng.float()
  Disturbance { start: rng.float(), end, sag, wave }
}

// Compares what follows a disturbance, from five seconds on, with the same samples coded alone.
fn expect_recovery(plant: Plant, trouble: Disturbance, edit rng: Rng) {
  samples = record(
    14,
    plant.rate,
    time => {
      depth = min(time - trouble.start, trouble.end - time).clamp(0.0, 1.0)
      plant.hertz * (1.0 - trouble.sag * depth)
    },
    (time, wire, angle) => {
      wave = if trouble.start <= time < trouble.end { trouble.wave } else { plant.wave }
      wave.voltage(wire, angle, edit rng)
    },
  )
  later = Costs(samples, plant.rate).from(9)
  alone = Costs(samples[3 * 4 * plant.rate..], plant.rate).from(5)
  expect later.all(bytes => bytes <= 100)
  expect later.sum() <= alone.sum() + 15 * later.size
}

test "after any disturbance, steady running costs about what it would alone" (seed: u32) {
  var rng = random.new(seed)
  for _ in 0..4 {
    plant = Plant.draw(edit rng)
    trouble = Disturbance.draw(plant.wave, edit rng)
    expect_recovery(plant, trouble, edit rng)
  }
}

// 15 bytes a second is 9 KB in ten minutes.
test "any steady running costs almost nothing once it's locked onto" (seed: u32) {
  var rng = random.new(seed)
  for _ in 0..4 {
    plant = Plant.draw(edit rng)
    samples = record(
      6,
      plant.rate,
      _ => plant.hertz,
      (_, wire, angle) => plant.wave.voltage(wire, angle, edit rng),
    )
    expect Costs(samples, plant.rate).from(1).sum() <= 5 * 15
  }
}

// This leaves each of many terms a few counts off. That's too little to be worth a change, but with
// 0.5 V of noise it adds up to many more corrections.
test "the remains of a fault's ripples don't add to the cost of noise" {
  var rng = random.new(each(0..8))
  usual = Wave { peaks: [0.0, peak, peak], noise: 25.0 }
  var faulty = copy usual
  faulty.add_ripples(List.filled_by(24, i => i + 2), 0.3, edit rng)
  expect_recovery(
    Plant { rate: 8_000, hertz: 50.0, wave: usual },
    Disturbance { start: 3.6, end: 3.9, sag: 0.0, wave: faulty },
    edit rng,
  )
}
