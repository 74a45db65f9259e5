import ./model { Glance }
import ./settings
import ./angles { quarter_turn }
import ./changes { Changes }
import ./segment { BlockLog }
import ./span { whole_recording }

// A count is a volt, and the error is 2 V. A cycle has 8 frames, and a block has 64.
const in_volts = Settings { rate: 400, scale: 1, tolerance: 2 }
const usual = Supply { volts: 230, hz: 50 }

fn segment_of(frames: [[i16; 3]], wheel: Glance? = none) -> Decoded {
  log = frames.chunks(64).map(block => BlockLog {
    frames: block.size,
    bytes: 0,
    changes: Changes {},
    is_corrected: false,
    wheel: wheel,
  })

  Decoded { samples: frames.flat_map(frame => copy frame[..]), log }
}

fn events_in(segments: [Decoded], supply: Supply = usual) -> List<Event> {
  meter = Voltmeter(supply, in_volts, whole_recording)
  var readings = Readings(in_volts.rate), start = 0
  for segment in segments {
    meter.join(edit readings, segment, start, meter.read(segment, start))
    start += segment.samples.size / 3
  }

  readings.timeline.finish()
}

fn verdict(a: i16, b: i16, c: i16) -> Text { verdict_with(none, a, b, c) }

fn verdict_with(margin: settings.VoltageError?, a: i16, b: i16, c: i16) -> Text {
  found = events_in([segment_of(List.filled(8, [a, b, c]))], Supply { ..usual, margin })
  found
    .map(event => {
      wires = event.wires.map(is_in => if is_in { "x" } else { "." }).join("")
      "{event.kind} {wires} {if event.is_sure { "yes" } else { "maybe" }}"
    })
    .join(", ")
}

test verdict {
  209, 230, 251  => ""
  208, 209, 230  => "dip x.. maybe"
  230, -205, 208 => "dip .xx maybe"
  230, -204, 208 => "dip .xx yes"
  251, 252, 255  => "swell .xx maybe"
  -256, 230, 230 => "swell x.. yes"
  0, 230, 300    => "dip x.. yes, swell ..x yes"
  0, 0, 25       => "dip xxx yes"
  0, 0, 24       => "outage xxx maybe"
  0, 21, 0       => "outage xxx maybe"
  20, -20, 20    => "outage xxx yes"
}

test verdict_with {
  5, 212, 230, 248              => ""
  5, 211, 212, 202              => "dip x.x maybe"
  5, 230, 201, 230              => "dip .x. yes"
  5, 248, 249, 258              => "swell .xx maybe"
  5, 259, 230, 230              => "swell x.. yes"
  5, 0, 0, 28                   => "dip xxx yes"
  5, 0, 0, 27                   => "outage xxx maybe"
  5, 0, 18, 0                   => "outage xxx maybe"
  5, 17, 17, 17                 => "outage xxx yes"

  // A margin isn't rounded to counts, either up or down.
  5.000000000001, 212, 230, 248 => "dip x.. maybe, swell ..x maybe"
  4.999999999999, 202, 212, 258 => "dip x.. yes, swell ..x yes"

  // One that's under the error of 2 V gives way to it.
  0, 208, 230, 252              => "dip x.. maybe, swell ..x maybe"
  1.999999999999, 205, 209, 255 => "dip x.. maybe, swell ..x maybe"
  0, 21, 21, 21                 => "outage xxx maybe"

  9_000_000, 0, 230, -32_768    => "swell xxx maybe, outage xxx maybe"
}

test "an error that's larger than a limit makes nothing sure, and hides nothing" {
  found = events_in([segment_of(List.filled(8, [0, 0, 0]))], Supply { volts: 1, hz: 50 })
  expect found.map(event => (event.kind, event.is_sure)) == [(:swell, false), (:outage, false)]
}

test "a reading lasts a turn of the wheel at the speed of its own first frame" {
  var frames = List.filled(40, [i16(230); 3])
  frames[9][0] = 1_000

  // At frames 0, 4 and 8, a turn takes 16, 8 and 5.3 frames.
  (speed, acceleration) = (quarter_turn / 4, quarter_turn / 16)
  sign = each(1, -1)
  wheel = Glance { speed: sign * speed, acceleration: sign * acceleration, size: 1, imbalance: 0 }

  [swell] = events_in([segment_of(frames, wheel)]) else panic("there's one swell")
  expect (swell.start, swell.end, swell.worst.count) == (0, 16, 5)
}

test "a reading can run through any number of segments, but not past the last" (
  frames: [[i16; 3]],
) {
  expect events_in(frames.chunks(each(1, 3, 8)).map(part => segment_of(part)))
    == events_in([segment_of(frames)])
}

test "the squares are summed on their own wires, in whole rows and after them" (
  frames: [[i16; 3]],
) {
  repeated = List.filled(each(1, 9), copy frames).flat_map(part => part)
  sums = sums_of_squares(segment_of(repeated).samples)
  for wire, sum in sums { expect sum == repeated.sum(frame => Int(frame[wire]).pow(2)) }
}
