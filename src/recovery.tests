// Steady running costs almost nothing, whatever its shape is and whatever came before it.
import math { tau }
import random { Rng }
import ./generator { Generator, Waveform }
import ./moments { Ledger }
import ./segment { BlockLog }
import ./settings { Rate, Settings }

const peak = 16_263.0

// `share` is of the peak, and `lead` is in radians.
type Ripple { order: F64, share: F64, lead: F64 = 0.0 }

// `chop` is the share that's taken off the later part of each half cycle.
type Wave {
  hertz: F64 = 50.0,
  peaks: [F64; 3] = [peak; 3],
  offsets: [F64; 3] = [0.0; 3],
  ripples: List<Ripple> = [],
  chop: F64 = 0.0,
  noise: F64 = 0.0,
}

Wave is Waveform {
  fn speed(self) -> F64 { @hertz }

  fn voltage(self, wire: Size, angle: F64, edit rng: Rng) -> F64 {
    rippled = angle.sin() + @ripples.sum(it => it.share * (it.order * angle + it.lead).sin())
    kept = if (2.0 * angle).sin() < 0.0 { 1.0 - @chop } else { 1.0 }
    @peaks[wire] * rippled * kept + @offsets[wire] + @noise * rng.normal()
  }
}

// What a recording takes at an error of 2 V.
type Costs { rate: Rate, log: List<BlockLog> }

fn Costs.new(samples: [i16], rate: Rate) -> Costs {
  var log = List<BlockLog>()
  for part in samples.chunks(3 * segment.max_frames) {
    log.append(segment.encode(part, Settings { rate, scale: 0.02, tolerance: 100 }).log)
  }

  Costs { rate, log }
}

fn Costs.total(self) -> Int { @log.sum(block => block.bytes) }

// Returns the bytes of each second from this one on.
fn Costs.from(self, first: Size) -> List<Int> {
  var seconds = List<Int>(), frame = 0
  for block in @log {
    seconds.grow_to(frame / @rate + 1, 0)
    seconds[frame / @rate] += block.bytes
    frame += block.frames
  }

  seconds.split_off(first)
}

fn Costs.first_moment(self) -> Size {
  var ledger = Ledger(@rate, 1)
  for block in @log { ledger.add(block) }
  ledger.moments()[0].index
}

fn third_and_fifth(third: F64, fifth: F64) -> List<Ripple> {
  [Ripple { order: 3.0, share: third }, Ripple { order: 5.0, share: fifth }]
}

test "healthy running is cheap after a rough load has slowed the generator" {
  rectifier = [5.0, 7.0, 11.0, 13.0, 17.0].map(order => Ripple { order, share: 0.25 / order })
  var generator = Generator(2_000, turns: 0.0)
  samples = generator.record(130 * 2_000, time => Wave {
    hertz: 60.0 - 2.0 * min(time - 5.0, 11.0 - time).clamp(0.0, 1.0),
    ripples: if 5.0 <= time < 12.0 { rectifier } else { [] },
  })

  costs = Costs(samples, 2_000)
  expect costs.total() < 20_000
  expect costs.from(17).all(bytes => bytes <= 100)
  expect costs.first_moment() == 5
}

test "healthy running is cheap after a short fault" {
  usual = Wave { ripples: third_and_fifth(0.02, 0.03) }
  faulty = Wave {
    peaks: [peak, 0.3 * peak, peak],
    offsets: [2_500.0, -750.0, 1_500.0],
    ripples: third_and_fifth(0.2, 0.3),
  }

  var generator = Generator(1_000, turns: 0.0)
  samples = generator.record(250_000, time => if 1.056 <= time < 1.356 { faulty } else { usual })
  costs = Costs(samples, 1_000)
  expect costs.total() < 20_000
  expect costs.from(6).all(bytes => bytes <= 100)
  expect costs.first_moment() == 1

  // The three wires are equal, so any imbalance has to be well under the error.
  expect costs.log.last_items(3_000).all(block => block.wheel is some(it) and it.imbalance < 25)
}

test "steady running is cheap with a dead wire and offset probes" {
  lopsided = Wave {
    peaks: [peak, peak, 0.0],
    offsets: [500.0, -150.0, 300.0],
    ripples: third_and_fifth(0.02, 0.03),
  }

  var generator = Generator(1_000, turns: 0.0)
  samples = generator.record(600_000, _ => lopsided)
  expect Costs(samples, 1_000).total() < 10_000
}

fn uniform(edit rng: Rng, low: F64, high: F64) -> F64 { low + (high - low) * rng.float() }

fn Wave.add_ripples(edit self, orders: [Int], most: F64, edit rng: Rng) {
  for order in orders {
    share = uniform(edit rng, 0.0, most / F64(order))
    @ripples.push(Ripple { order: F64(order), share, lead: uniform(edit rng, 0.0, tau) })
  }
}

// A generator and its logger in steady running, with up to two dead wires. It has no ripple above
// half the rate, since those aren't modeled.
type Plant { rate: Rate, wave: Wave }

fn Plant.draw(edit rng: Rng) -> Plant {
  rates = [200, 300, 500, 600, 800, 1_000, 1_024, 1_200, 1_600, 2_000, 2_400, 2_560, 3_200, 4_000]
  rate = rates[rng.below(rates.size)]
  hertz = [50.0, 60.0][rng.below(2)] + [0.0, 0.05, 0.5][rng.below(3)] * uniform(edit rng, -1.0, 1.0)
  var wave = Wave { hertz, noise: [0.0, 10.0][rng.below(2)] }
  for _ in 0..rng.below(3) { wave.peaks[rng.below(3)] = 0.0 }
  for edit offset in wave.offsets { offset = uniform(edit rng, -700.0, 700.0) }
  orders = [3, 5, 7].filter(order => F64(2 * order) * (hertz + 1.0) < F64(rate))
  wave.add_ripples(orders, 0.15, edit rng)
  Plant { rate, wave }
}

// It's over when the fourth second is. Meanwhile the speed falls by up to `sag` of itself.
type Disturbance { start: F64, end: F64, sag: F64, wave: Wave }

fn Disturbance.draw(usual: Wave, edit rng: Rng) -> Disturbance {
  var wave = copy usual
  if rng.chance(0.5) { wave.add_ripples([3, 5, 7, 11, 13, 17, 19], 1.0, edit rng) }
  if rng.chance(0.5) { wave.chop = uniform(edit rng, 0.1, 0.4) }
  if rng.chance(0.5) { wave.peaks[rng.below(3)] *= uniform(edit rng, 0.0, 2.0) }
  if rng.chance(0.2) { wave.noise = uniform(edit rng, 0.0, 2_000.0) }
  if rng.chance(0.5) {
    for edit offset in wave.offsets { offset = uniform(edit rng, -3_000.0, 3_000.0) }
  }

  end = uniform(edit rng, 3.8, 4.0)
  if rng.chance(0.3) {
    return Disturbance { start: end - rng.float(), end, sag: 0.0, wave }
  }

  sag = [0.2, 0.2, 1.0, -0.5][rng.below(4)] * rng.float()
  Disturbance { start: rng.float(), end, sag, wave }
}

// Compares what follows a disturbance, from five seconds on, with the same samples coded alone.
fn expect_recovery(plant: Plant, trouble: Disturbance, rng: Rng) {
  var generator = Generator(plant.rate, turns: 0.0, rng: rng)
  samples = generator.record(14 * plant.rate, time => {
    wave = if trouble.start <= time < trouble.end { trouble.wave } else { plant.wave }
    depth = min(time - trouble.start, trouble.end - time).clamp(0.0, 1.0)
    Wave { ..wave, hertz: plant.wave.hertz * (1.0 - trouble.sag * depth) }
  })

  later = Costs(samples, plant.rate).from(9)
  alone = Costs(samples[3 * 4 * plant.rate..], plant.rate).from(5)
  expect later.all(bytes => bytes <= 100)
  expect later.sum() <= alone.sum() + 15 * later.size
}

test "after any disturbance, steady running costs about what it would alone" (seed: u32) {
  var rng = random.new(seed)
  for _ in 0..4 {
    plant = Plant.draw(edit rng)
    trouble = Disturbance.draw(plant.wave, edit rng)
    expect_recovery(plant, trouble, rng)
  }
}

// 15 bytes a second is 9 KB in ten minutes.
test "any steady running costs almost nothing once it's locked onto" (seed: u32) {
  var rng = random.new(seed)
  for _ in 0..4 {
    plant = Plant.draw(edit rng)
    var generator = Generator(plant.rate, turns: 0.0, rng: rng)
    samples = generator.record(6 * plant.rate, _ => plant.wave)
    expect Costs(samples, plant.rate).from(1).sum() <= 5 * 15
  }
}

// This leaves each of many terms a few counts off. That's too little to be worth a change, but with
// 0.5 V of noise it adds up to many more corrections.
test "the remains of a fault's ripples don't add to the cost of noise" {
  var rng = random.new(each(0..8))
  usual = Wave { peaks: [0.0, peak, peak], noise: 25.0 }
  var faulty = copy usual
  faulty.add_ripples(List.filled_by(24, i => i + 2), 0.3, edit rng)
  expect_recovery(
    Plant { rate: 8_000, wave: usual },
    Disturbance { start: 3.6, end: 3.9, sag: 0.0, wave: faulty },
    rng,
  )
}
