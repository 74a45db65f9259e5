fn event(kind: Kind, start: Size, end: Size, worst: Int = 5) -> Event {
  Event { kind, start, end, worst: Mean { sum: worst, count: 1 } }
}

// A second has ten frames.
fn joined(readings: [Event]) -> List<Event> {
  var timeline = Timeline(10)
  for reading in readings { timeline.add(reading) }
  timeline.finish()
}

test "readings of a kind join if they're less than a second apart" {
  kind = each(Kind.all)
  expect joined([event(kind, 0, 4), event(kind, 13, 17)]) == [event(kind, 0, 17)]
  expect joined([event(kind, 0, 4), event(kind, 14, 18)]).size == 2
}

test "a long reading holds an event open past a short one inside it" {
  expect joined([event(:dip, 0, 20), event(:dip, 5, 10), event(:dip, 29, 33)])
    == [event(:dip, 0, 33)]
}

test "a long reading that's finished late joins all the events that it's near" {
  expect joined([event(:dip, 20, 22), event(:dip, 40, 42), event(:dip, 10, 50)])
    == [event(:dip, 10, 50)]
}

test "an event has the wires of all its readings, their worst figure, and is sure if any is" {
  (kind, worst) = each((Kind.dip, 3), (Kind.swell, 8))
  found = joined([
    Event { ..event(kind, 0, 4, worst: 3), wires: [true, false, false] },
    Event { ..event(kind, 2, 6, worst: 8), wires: [false, false, true], is_sure: true },
    Event { ..event(kind, 4, 8, worst: 5), wires: [true, false, false] },
  ])
  expect found == [Event { ..event(kind, 0, 8, worst), wires: [true, false, true], is_sure: true }]
}

test "only a dip of under a second that overlaps an outage becomes part of it" {
  outage = event(:outage, 20, 40)
  expect joined([event(:dip, 12, 21), outage, event(:dip, 39, 48)]) == [event(:outage, 12, 48)]

  for (start, end) in [(11, 21), (16, 20), (39, 49), (40, 44)] {
    found = joined([event(:dip, start, end), outage])
    expect found.size == 2 and found.has(outage)
  }
}

test "a dip can make an outage worse, but never sure" {
  dip = Event { ..event(:dip, 18, 22, worst: 0), is_sure: true }
  expect joined([dip, event(:outage, 20, 40)]) == [event(:outage, 18, 40, worst: 0)]
}

test "events are listed by start, and then by kind" {
  found = joined(Kind.all.reversed().map(kind => event(kind, 30, 50)) + [event(:fast, 60, 70)])
  expect found.map(one => one.kind) == [:dip, :swell, :outage, :slow, :fast, :fast]
  expect joined([event(:dip, 5, 9), event(:fast, 0, 10)]).map(one => one.kind) == [:fast, :dip]
}
