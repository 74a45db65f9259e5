import ./changes { Changes }
import ./span { whole_recording }

// A second has two blocks. Every speed in these tests is then a whole Angle.
const rate = 128
const usual = Supply { volts: 230, hz: 50, slow: 47.5, fast: 52.5 }

fn block(hertz: Fine?, nudge: Int = 0) -> BlockLog {
  wheel = hertz.map(known => {
    Glance { speed: Int(angle_in_a_second(known, :floor) / rate) + nudge, size: 1, imbalance: 0 }
  })

  BlockLog { frames: 64, bytes: 0, changes: Changes {}, is_corrected: false, wheel }
}

fn at(hertz: supply.Figure, nudge: Int = 0) -> BlockLog { block(supply.fine(hertz), nudge) }

// Returns how many seconds had a speed, and each event's kind, start, end and worst tenths.
fn measured(log: [BlockLog], span: Span = whole_recording) -> (Int, List<(Kind, Int, Int, Int)>) {
  var meter = Tachometer(usual, rate, span)
  for i in 0..log.size { meter.add(log[i..i + 1], 64 * i) }
  found = meter.timeline.finish()
  (
    meter.seconds_with_a_speed,
    found.map(one => (one.kind, Int(one.start), Int(one.end), tenths_of_hertz(one.worst))),
  )
}

test "a second that equals a limit is neither slow nor fast" {
  expect measured([at(47.5), at(47.5), at(52.5), at(52.5)]) == (2, [])
  expect measured([at(47.5), at(47.5, -1), at(52.5), at(52.5, 1)])
    == (2, [(:slow, 0, 128, 475), (:fast, 128, 256, 525)])
}

test "a second's speed is the mean of its frames', whichever way the wheel turns" {
  expect measured([at(40), at(60), at(-50), at(50)]) == (2, [])
  expect measured([at(-40), at(-40.5)]) == (1, [(:slow, 0, 128, 403)])
}

test "only whole seconds that are tracked throughout, and are in the span, have a speed" {
  expect measured([block(none), at(40), at(40), block(none), at(40)]) == (0, [])

  slow = List.filled(8, at(40))
  expect measured(slow, Span { first: 128, end: 384 }) == (2, [(:slow, 128, 384, 400)])
  expect measured(slow, Span { first: 1, end: 383 }) == (1, [(:slow, 128, 256, 400)])
}

test "slow seconds join only if they're next to each other" {
  log = [at(45), at(45), at(40), at(40), at(50), at(50), at(46), at(46)]
  expect measured(log) == (4, [(:slow, 0, 256, 400), (:slow, 384, 512, 460)])
}

test "the angle turned is the sum of the speeds" (wheel: Glance, from: u8, more: u8) {
  to = Int(from) + more + 1
  var total = i128(0)
  for frame in Int(from)..to {
    total += i128(wheel.speed +% frame *% wheel.acceleration).abs()
  }

  expect angle_turned(wheel, from, to) == total
}
