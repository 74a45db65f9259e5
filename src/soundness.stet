// What the verdict on one reading says about the original recording, which the engineer never sees.
part of voltmeter

spec fn is_past(kind: Kind, sum: Int, count: Int, level: Level) -> Bool {
  if kind.is_too_high {
    is_over(sum, count, level.step(), level.volts)
  } else {
    is_under(sum, count, level.step(), level.volts)
  }
}

spec fn Reading.is_past(self, kind: Kind, level: Level, wire: Int) -> Bool {
  0 <= wire < wire_count and is_past(kind, @sums[wire], @end - @start, level)
}

spec fn Reading.is_listed_as(self, event: Event, limit: Limit) -> Bool {
  event.kind == limit.kind
    and event.start == @start
    and event.end == @end
    and every wire in 0..wire_count { event.wires[wire] == @is_past(limit.kind, limit.maybe, wire) }
}

// An outage takes all three wires.
spec fn Reading.is_outage(self, event: Event, limit: Limit) -> Bool {
  @is_listed_as(event, limit)
    and event.is_sure == every wire in 0..wire_count { @is_past(limit.kind, limit.surely, wire) }
}

// A dip or a swell takes any one.
spec fn Reading.has_verdict(self, verdict: Event?, limit: Limit) -> Bool {
  is_found = any wire in 0..wire_count { @is_past(limit.kind, limit.maybe, wire) }
  event = verdict else return not is_found
  is_found
    and @is_listed_as(event, limit)
    and event.is_sure == any wire in 0..wire_count { @is_past(limit.kind, limit.surely, wire) }
}

proof fn wires_keep_their_order(reading: Reading, level: Level) {
  spec count = reading.end - reading.start
  claim every one in 0..wire_count {
    every other in 0..wire_count {
      if reading.sums[one] <= reading.sums[other] {
        (not is_under(reading.sums[other], count, level.step(), level.volts)
            or is_under(reading.sums[one], count, level.step(), level.volts))
          and (not is_over(reading.sums[one], count, level.step(), level.volts)
            or is_over(reading.sums[other], count, level.step(), level.volts))
      }
    }
  }
}

// `original` and `restored` have just the reading's frames.
spec fn Reading.is_of(self, original: [i16], restored: [i16], settings: Settings) -> Bool {
  frames = @end - @start
  restored.size == frames * wire_count
    and is_faithful(original, restored, settings.tolerance)
    and every wire in 0..wire_count { @sums[wire] == squares_on(wire, restored, frames) }
}

spec fn was_under(original: [i16], wire: Int, limit: Int, settings: Settings) -> Bool {
  require 0 <= wire < wire_count

  frames = original.size / wire_count
  is_under(squares_on(wire, original, frames), frames, 100 * settings.scale.units, limit)
}

spec fn was_over(original: [i16], wire: Int, limit: Int, settings: Settings) -> Bool {
  require 0 <= wire < wire_count

  frames = original.size / wire_count
  is_over(squares_on(wire, original, frames), frames, 100 * settings.scale.units, limit)
}

// Says that a meter has the supply's limits, and the margin on the right side of each.
spec fn Voltmeter.is_for(self, supply: Supply, settings: Settings) -> Bool {
  margin = margin_in_force(supply, settings)
  @outage.is_at(:outage, supply.outage_limit(), margin, settings)
    and @dip.is_at(:dip, supply.low_limit(), margin, settings)
    and @swell.is_at(:swell, supply.high_limit(), -margin, settings)
}

// It's exactly the engineer's margin, or the file's error if there's none or it's under that.
spec fn margin_in_force(supply: Supply, settings: Settings) -> Int {
  error = 100 * settings.scale.units * settings.tolerance
  given = supply.margin else return error
  if 100 * given.units < error { error } else { 100 * given.units }
}

spec fn Limit.is_at(self, kind: Kind, volts: Int, inward: Int, settings: Settings) -> Bool {
  @kind == kind
    and (@maybe.scale == settings.scale and @maybe.volts == volts + inward)
    and (@surely.scale == settings.scale and @surely.volts == volts - inward)
}

// If the original was out of its limits on a wire, the reading is an event on that wire.
pub proof fn coding_hides_no_harm(
  meter: Voltmeter,
  supply: Supply,
  settings: Settings,
  reading: Reading,
  original: [i16],
  restored: [i16],
  wire: Int,
) {
  require meter.is_for(supply, settings), reading.is_of(original, restored, settings)
  require 0 <= wire < wire_count

  claim if meter.judge(reading) returns verdict {
    if was_under(original, wire, supply.low_limit(), settings) {
      verdict.0 is some(event) and reading.is_in(event, wire) and event.kind is :dip | :outage
    }
  }

  claim if meter.judge(reading) returns verdict {
    if was_over(original, wire, supply.high_limit(), settings) {
      verdict.1 is some(event) and reading.is_in(event, wire) and event.kind is :swell
    }
  }

  (frames, step) = (reading.end - reading.start, 100 * settings.scale.units)
  margin = margin_in_force(supply, settings)
  rms_moves_by_at_most_the_error(
    original,
    restored,
    wire,
    frames,
    settings.tolerance,
    step,
    supply.low_limit(),
    margin,
  )
  rms_moves_by_at_most_the_error(
    restored, original, wire, frames, settings.tolerance, step, meter.swell.maybe.volts, margin,
  )
}

spec fn Reading.is_in(self, event: Event, wire: Int) -> Bool {
  require 0 <= wire < wire_count

  event.start == @start and event.end == @end and event.wires[wire]
}

// If a reading is sure, the original passed that kind's own limit.
pub proof fn a_sure_reading_really_happened(
  meter: Voltmeter,
  supply: Supply,
  settings: Settings,
  reading: Reading,
  original: [i16],
  restored: [i16],
) {
  require meter.is_for(supply, settings), reading.is_of(original, restored, settings)

  claim if meter.judge(reading) returns verdict {
    if verdict.0 is some(event) and event.is_sure {
      if event.kind is :outage {
        every wire in 0..wire_count { was_under(original, wire, supply.outage_limit(), settings) }
      } else {
        any wire in 0..wire_count { was_under(original, wire, supply.low_limit(), settings) }
      }
    }
  }

  claim if meter.judge(reading) returns verdict {
    if verdict.1 is some(event) and event.is_sure {
      any wire in 0..wire_count { was_over(original, wire, supply.high_limit(), settings) }
    }
  }

  sure_on_a_wire(meter, supply, settings, reading, original, restored, 0)
  sure_on_a_wire(meter, supply, settings, reading, original, restored, 1)
  sure_on_a_wire(meter, supply, settings, reading, original, restored, 2)
}

proof fn sure_on_a_wire(
  meter: Voltmeter,
  supply: Supply,
  settings: Settings,
  reading: Reading,
  original: [i16],
  restored: [i16],
  wire: Int,
) {
  require meter.is_for(supply, settings), reading.is_of(original, restored, settings)
  require 0 <= wire < wire_count

  spec frames = reading.end - reading.start
  spec step = 100 * settings.scale.units
  spec sum = reading.sums[wire]
  claim if is_under(sum, frames, step, meter.outage.surely.volts) {
    was_under(original, wire, supply.outage_limit(), settings)
  }

  claim if is_under(sum, frames, step, meter.dip.surely.volts) {
    was_under(original, wire, supply.low_limit(), settings)
  }

  claim if is_over(sum, frames, step, meter.swell.surely.volts) {
    was_over(original, wire, supply.high_limit(), settings)
  }

  margin = margin_in_force(supply, settings)
  rms_moves_by_at_most_the_error(
    restored, original, wire, frames, settings.tolerance, step, meter.outage.surely.volts, margin,
  )
  rms_moves_by_at_most_the_error(
    restored, original, wire, frames, settings.tolerance, step, meter.dip.surely.volts, margin,
  )
  rms_moves_by_at_most_the_error(
    original,
    restored,
    wire,
    frames,
    settings.tolerance,
    step,
    supply.high_limit(),
    margin,
  )
}
