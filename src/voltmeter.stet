// Takes a reading of each wire's RMS every half cycle, and judges it against the supply's limits.
part soundness

import ./cycles { Cycles }
import ./error_bound { rms_moves_by_at_most_the_error, squares_on }
import ./events { Event, Kind, Timeline }
import ./rms { Level, Mean, MeanSquare, is_over, is_under }
import ./samples { is_faithful, wire_count }
import ./segment { Decoded, block_bits_for, max_frames }
import ./settings { Rate, Scale, Settings }
import ./span { Span }
import ./supply { Fine, Supply, fine }

// A restored RMS is within the margin of the original's. So the original may have passed a limit if
// the restored one passes `maybe`, and surely did if it passes `surely`.
type Limit { kind: Kind, maybe: Level, surely: Level }

fn Limit.new(kind: Kind, volts: Fine, margin: Fine, scale: Scale) -> Limit {
  inward = if kind.is_too_high { -margin } else { margin }
  Limit { kind, maybe: Level(volts + inward, scale), surely: Level(volts - inward, scale) }
}

inline fn passes(kind: Kind, squares: MeanSquare, level: Level) -> Bool {
  claim result == is_past(kind, squares.sum, squares.count, level)

  if kind.is_too_high { level.is_below(squares) } else { level.is_above(squares) }
}

// The frames from `start` up to `end`, and the sum of each wire's squares over those seen so far.
type Reading { start: Size, end: Size, sums: [i128; wire_count] = [0; wire_count] }
  where start < end

fn Reading.squares(self, sum: i128) -> MeanSquare { Mean { sum, count: @end - @start } }

// Adds those of a segment's samples that are in the reading.
fn Reading.add(edit self, samples: [i16], segment_start: Size) {
  from = max(@start - segment_start, 0) * wire_count
  to = min(@end - segment_start, samples.size / wire_count) * wire_count
  for wire, sum in sums_of_squares(samples[from..to]) { @sums[wire] += sum }
}

// Each lane keeps to one wire, since a row has a whole number of frames.
const lane_count = 8 * wire_count

simd fn sums_of_squares(samples: [i16]) -> [Int; wire_count] {
  require samples.size <= max_frames * wire_count

  claim every wire in 0..wire_count {
    result[wire] == squares_on(wire, samples, samples.size / wire_count)
  }

  var lanes = [0; lane_count]
  rows = samples.size / lane_count
  for row in 0..rows {
    // This takes the guards out of the sums, so that they can be done in vectors.
    invariant every k in 0..lane_count { 0 <= lanes[k] <= row * (1 << 30) }
    invariant every wire in 0..wire_count {
      lanes_on(wire, lanes) == squares_on(wire, samples, 8 * row)
    }

    for k in 0..lane_count { lanes[k] += square(samples[row * lane_count + k]) }
    prove every wire in 0..wire_count {
      lanes_on(wire, lanes) == squares_on(wire, samples, 8 * row + 8)
    } by {
      cases wire
    }
  }

  var sums = [0; wire_count]
  for frame in 0..8 {
    for wire in 0..wire_count { sums[wire] += lanes[frame * wire_count + wire] }
  }

  for frame in rows * 8..samples.size / wire_count {
    // The lanes gave the sums over the whole rows, and this carries them on a frame at a time.
    invariant every wire in 0..wire_count { sums[wire] == squares_on(wire, samples, frame) }

    for wire in 0..wire_count { sums[wire] += square(samples[frame * wire_count + wire]) }
  }

  sums
}

spec fn lanes_on(wire: Int, lanes: [Int; lane_count]) -> Int {
  require 0 <= wire < wire_count

  lanes[wire]
    + lanes[wire + 3]
    + lanes[wire + 6]
    + lanes[wire + 9]
    + lanes[wire + 12]
    + lanes[wire + 15]
    + lanes[wire + 18]
    + lanes[wire + 21]
}

inline fn square(sample: i16) -> Int { Int(sample) * Int(sample) }

// Returns the reading as an event, if it passes the limit. `decides` is the sum for its worst wire,
// or for an outage, which takes all three, its best.
inline fn Reading.against(self, limit: Limit, decides: i128) -> Event? {
  if passes(limit.kind, @squares(decides), limit.maybe) { @as_event(limit, decides) } else { none }
}

fn Reading.as_event(self, limit: Limit, decides: i128) -> Event {
  claim @is_listed_as(result, limit)
  claim result.is_sure == is_past(limit.kind, decides, @end - @start, limit.surely)

  kind = limit.kind
  (a, b, c) = (@squares(@sums[0]), @squares(@sums[1]), @squares(@sums[2]))
  Event {
    kind,
    start: @start,
    end: @end,
    worst: kind.worse(a, kind.worse(b, c)),
    wires: [
      passes(kind, a, limit.maybe),
      passes(kind, b, limit.maybe),
      passes(kind, c, limit.maybe),
    ],
    is_sure: passes(kind, @squares(decides), limit.surely),
  }
}

// The events in the readings that have been finished, and the readings that run on into a later
// segment. There are at most five of those.
pub type Readings { pub readonly timeline: Timeline, unfinished: List<Reading> = [] }

pub fn Readings.new(rate: Rate) -> Readings { Readings { timeline: Timeline(rate) } }

// Only readings that are wholly in the span are taken.
pub type Voltmeter {
  rate: Rate,
  span: Span,
  cycles: Cycles,
  outage: Limit,
  dip: Limit,
  swell: Limit,
}
  claim @outage.kind == :outage and @dip.kind == :dip and @swell.kind == :swell

pub fn Voltmeter.new(supply: Supply, settings: Settings, span: Span) -> Voltmeter {
  claim if succeeds { result.is_for(supply, settings) }

  margin = fine(supply.margin_for(settings))
  Voltmeter {
    rate: settings.rate,
    span,
    cycles: Cycles(settings.rate, supply.hz),
    outage: Limit(:outage, supply.outage_limit(), margin, settings.scale),
    dip: Limit(:dip, supply.low_limit(), margin, settings.scale),
    swell: Limit(:swell, supply.high_limit(), margin, settings.scale),
  }
}

// Takes the readings that start in a segment. It needs nothing from the other segments, so all
// cores can do this at once.
pub fn Voltmeter.read(self, segment: Decoded, segment_start: Size) -> Readings {
  block_bits = block_bits_for(@rate)
  stop = min(segment_start + segment.samples.size / wire_count, @span.end)
  var readings = Readings(@rate)
  for number in @cycles.first_from(max(segment_start, @span.first))..@cycles.first_from(stop) {
    start = Size(@cycles.start_of(number))
    offset = start - segment_start
    wheel = segment.log[offset >> block_bits].wheel
    end = start + @cycles.length(wheel?.speed_after(offset & ((1 << block_bits) - 1)))
    if end <= @span.end {
      @feed(edit readings, Reading { start, end: Size(end) }, segment, segment_start)
    }
  }

  readings
}

// Carries the readings so far on through the next segment, and then adds that segment's own.
pub fn Voltmeter.join(
  self,
  edit so_far: Readings,
  segment: Decoded,
  segment_start: Size,
  own: Readings,
) {
  for reading in replace(edit so_far.unfinished, []) {
    @feed(edit so_far, reading, segment, segment_start)
  }

  so_far.timeline.append(own.timeline)
  so_far.unfinished.extend(own.unfinished)
}

inline fn Voltmeter.feed(
  self,
  edit readings: Readings,
  take reading: Reading,
  segment: Decoded,
  segment_start: Size,
) {
  reading.add(segment.samples, segment_start)
  if reading.end - segment_start > segment.samples.size / wire_count {
    readings.unfinished.push(reading)
    return
  }

  (too_low, too_high) = @judge(reading)
  if too_low is some(event) { readings.timeline.add(event) }
  if too_high is some(event) { readings.timeline.add(event) }
}

// Returns any outage or dip, and any swell.
inline fn Voltmeter.judge(self, reading: Reading) -> (Event?, Event?) {
  spec is_out = every wire in 0..wire_count { reading.is_past(@outage.kind, @outage.maybe, wire) }
  claim if is_out {
    result.0 is some(event) and reading.is_outage(event, @outage)
  } else {
    reading.has_verdict(result.0, @dip)
  }

  claim reading.has_verdict(result.1, @swell)

  [a, b, c] = reading.sums
  (lowest, highest) = (min(a, min(b, c)), max(a, max(b, c)))
  proof wires_keep_their_order(reading, @dip.maybe)
  proof wires_keep_their_order(reading, @dip.surely)
  too_low = reading.against(@outage, highest) else reading.against(@dip, lowest)
  (too_low, reading.against(@swell, highest))
}
