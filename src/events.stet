// Joins the readings and the seconds that passed a limit into events.
import ./rms { Mean }
import ./samples { wire_count }
import ./settings { Rate }

// Events that start together are listed in this order.
pub table Kind | is_voltage: Bool | is_too_high: Bool {
  dip          | true             | false
  swell        | true             | true
  outage       | true             | false
  slow         | false            | false
  fast         | false            | true
}

// Of two figures, returns the one that's further past this kind's limit.
pub fn Kind.worse(self, one: Mean, other: Mean) -> Mean {
  if one.is_below(other) == @is_too_high { other } else { one }
}

// The frames from `start` up to `end`. `worst` is the mean of a wire's squares in one reading, or
// of the wheel's speeds in one second. Only a voltage has wires, or can be sure.
pub data Event {
  kind: Kind,
  start: Size,
  end: Size,
  worst: Mean,
  wires: [Bool; wire_count] = [false; wire_count],
  is_sure: Bool = false,
} where start < end

pub fn Event.frames(self) -> Size { @end - @start }

fn Event.take_in(edit self, other: Event) {
  claim @kind == old @kind
    and @start == min(old @start, other.start)
    and @end == max(old @end, other.end)
  claim @is_sure == (old @is_sure or (other.kind == @kind and other.is_sure))

  self = Event { ..self, start: min(@start, other.start), end: max(@end, other.end) }
  @worst = @kind.worse(@worst, other.worst)
  for wire in 0..wire_count { @wires[wire] = @wires[wire] or other.wires[wire] }

  // A dip that's sure has only passed its own limit, and not an outage's.
  if other.kind == @kind and other.is_sure { @is_sure = true }
}

// Whether one event has all the frames from `start` up to `end`.
spec fn covers(events: [Event], start: Int, end: Int) -> Bool {
  any event in events { event.start <= start and end <= event.end }
}

// The events of each kind so far, in order, and at least a second apart.
pub type Timeline { rate: Rate, by_kind: [List<Event>; 5] = [[], [], [], [], []] }

pub fn Timeline.new(rate: Rate) -> Timeline { Timeline { rate } }

// Readings differ in length, so they needn't come quite in order. But each has to end after all the
// earlier ones of its kind have started.
pub fn Timeline.add(edit self, take event: Event) {
  join(edit @by_kind[Int(event.kind)], event, @rate)
}

fn join(edit earlier: List<Event>, take event: Event, rate: Rate) {
  // Neither the new reading nor any earlier one is lost.
  claim covers(earlier, (old event).start, (old event).end)
  claim every one in old earlier { covers(earlier, one.start, one.end) }

  while earlier.last() is some(last) and event.start - last.end < rate {
    event.take_in(last)
    _ = earlier.pop()
  }

  earlier.push(event)
}

pub fn Timeline.append(edit self, later: Timeline) {
  for events in later.by_kind {
    for event in events { @add(event) }
  }
}

// Returns every event, by its start.
pub fn Timeline.finish(take self) -> List<Event> {
  dips = replace(edit @by_kind[Int(Kind.dip)], [])
  var events = List<Event>()
  for dip in dips {
    if not absorb(edit @by_kind[Int(Kind.outage)], dip, @rate) { events.push(dip) }
  }

  for others in @by_kind { events.extend(others) }
  events.sort_by(event => (event.start, Int(event.kind)))
  events
}

// Returns true if the dip has become part of an outage.
fn absorb(edit outages: List<Event>, dip: Event, rate: Rate) -> Bool {
  claim if result { dip.frames() < rate and covers(outages, dip.start, dip.end) }
  claim every one in old outages { covers(outages, one.start, one.end) }
  claim outages.size == (old outages).size
  claim every i in 0..outages.size {
    if (old outages)[i].kind != dip.kind { outages[i].is_sure == (old outages)[i].is_sure }
  }

  next = outages.partition_point(outage => outage.end <= dip.start)
  if dip.frames() >= rate or next == outages.size or outages[next].start >= dip.end { return false }
  outages[next].take_in(dip)
  true
}
