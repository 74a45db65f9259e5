// Checks the events against a slow model of the rules, and against the original recording.
import io
import system { FakeDisk }
import ./elapsed { Elapsed }
import ./encoding
import ./generator { Generator, Running }
import ./samples
import ./segment { FrameCount }
import ./settings { Settings, VoltageError }
import ./span { whole_recording }

with Fs, Disk, FileInfo, FileControl = FakeDisk.new()

// A count is a volt, and a frame lasts 8 ms. The supply should be 230 V, so the limits are these.
const rate = 125
const tenth = 23
const low = 207
const high = 253

// How the generator runs for a while. Most of the voltages are near a limit.
table Strength | rms: F64 {
  usual        | 230.0
  dead         | 0.0
  faint        | 22.0
  sagging      | 206.0
  straining    | 254.0
  surging      | 300.0
}

type Part {
  frames: u8,
  volts: Strength,
  wire_b: Strength?,
  hertz: Hertz,
  is_backward: Bool,
  ramps: Bool,
}

type Hertz = Int where 0 <= it <= 28
type Nominal = Int where 1 <= it <= 31
type Error = Int where 0 <= it <= 30

// A margin is drawn in quarters of a volt, which floats hold exactly.
type Quarters = Int where 0 <= it <= 160

fn record(parts: [Part]) -> List<i16> {
  var generator = Generator(rate), original = List<i16>()
  for part in parts {
    peaks = [part.volts, part.wire_b else part.volts, part.volts].map(one => one.rms * 1.414)
    began = F64(original.size / 3) / F64(rate)
    original += generator.record(part.frames, time => {
      hertz = F64(part.hertz) + if part.ramps { time - began } else { 0.0 }
      Running {
        hertz: if part.is_backward { -hertz } else { hertz },
        peaks: [peaks[0], peaks[1], peaks[2]],
        offsets: [0.0, 3.0, -1.0],
        noise: 1.0,
      }
    })
  }

  original
}

// The restored samples, and the wheel's speed at each frame, of which 2^64 would be a turn.
type Restored { samples: List<i16> = [], speeds: List<i128?> = [] }

const turn = i128(1 << 32) * (1 << 32)

// Codes a recording into the file `coded`.
fn code(original: [i16], error: Error, segment_frames: FrameCount) -> Restored {
  settings = Settings { rate, scale: 1, tolerance: error }
  Fs.files["raw"] = samples.to_bytes(original)
  var coded = List<u8>()
  _ = encoding.encode(io.reader("raw"), settings, 0, segment_frames, part => coded.extend(part))
  Fs.files["coded"] = coded

  var file = FileReader(io.reader("coded")), restored = Restored {}
  while file.next() is some(next) {
    decoded = segment.decode(next, settings)
    restored.samples += decoded.samples
    for block in decoded.log {
      for i in 0..block.frames {
        speed = block.wheel.map(wheel => i128(wheel.speed +% i *% wheel.acceleration).abs())
        restored.speeds.push(speed)
      }
    }
  }

  restored
}

// Returns the start and the end of every reading.
fn Restored.windows(self, hz: Int) -> List<(Int, Int)> {
  var windows = List<(Int, Int)>()
  for start, speed in @speeds {
    halves = start * 2 * hz / rate
    if halves * rate <= (start - 1) * 2 * hz { continue }

    var (frames, per) = (i128(rate), i128(hz))
    if speed is some(known) and turn * hz <= 2 * known * rate and known * rate <= 2 * turn * hz {
      (frames, per) = (turn, known)
    }

    end = start + Int(frames / per) + if 2 * (frames % per) >= per { 1 } else { 0 }
    if end <= @speeds.size { windows.push((start, end)) }
  }

  windows
}

// Floats are exact enough here: an RMS that isn't a whole number of quarters is well off one.
fn rms_of(recording: [i16], start: Int, end: Int) -> List<F64> {
  List.filled_by(3, wire => {
    var sum = 0
    for frame in start..end { sum += Int(recording[3 * frame + wire]).pow(2) }
    (F64(sum) / F64(end - start)).sqrt()
  })
}

// A reading, a second or an event, with all of its figures.
type Row { kind: Text, start: Int, end: Int, figures: List<F64>, wires: List<Bool>, is_sure: Bool }

fn Row.swallow(edit self, other: Row) {
  (@start, @end) = (min(@start, other.start), max(@end, other.end))
  @figures += other.figures
  for wire, is_in in other.wires { @wires[wire] = @wires[wire] or is_in }
}

fn Restored.rows(self, hz: Int, margin: F64, first: Int, stop: Int) -> List<Row> {
  var rows = List<Row>()
  for (start, end) in @windows(hz).filter(window => first <= window.0 and window.1 <= stop) {
    figures = rms_of(@samples, start, end)
    is_out = figures.all(rms => rms < F64(tenth) + margin)
    wires = figures.map(rms => is_out or rms < F64(low) + margin)
    if is_out {
      is_sure = figures.all(rms => rms < F64(tenth) - margin)
      rows.push(Row { kind: "outage", start, end, figures, wires, is_sure })
    } else if wires.has(true) {
      is_sure = figures.any(rms => rms < F64(low) - margin)
      rows.push(Row { kind: "dip", start, end, figures, wires, is_sure })
    }

    over = figures.map(rms => rms > F64(high) - margin)
    if over.has(true) {
      is_sure = figures.any(rms => rms > F64(high) + margin)
      rows.push(Row { kind: "swell", start, end, figures, wires: over, is_sure })
    }
  }

  for start in @seconds_with_a_speed(first, stop) {
    var turned = i128(0)
    for speed in @speeds[start..start + rate] { turned += speed else panic("it's tracked") }
    if turn * hz * 95 <= turned * 100 <= turn * hz * 105 { continue }
    kind = if turned < turn * hz { "slow" } else { "fast" }
    figures: List<F64> = [F64(Int(turned * 1_000_000_000 / turn)) / 1e9]
    rows.push(Row { kind, start, end: start + rate, figures, wires: [], is_sure: false })
  }

  rows
}

fn Restored.seconds_with_a_speed(self, first: Int, stop: Int) -> List<Int> {
  List
    .filled_by(stop / rate, second => second * rate)
    .filter(start => start >= first and not @speeds[start..start + rate].has(none))
}

fn events_of(rows: [Row]) -> List<Row> {
  var joined = List<Row>()
  for row in rows {
    if edit joined.first_where(one => one.kind == row.kind and row.start - one.end < rate)
        is some(event) {
      event.swallow(row)
      event.is_sure = event.is_sure or row.is_sure
    } else {
      joined.push(row)
    }
  }

  var events = joined.filter(event => event.kind != "dip")
  for dip in joined.filter(event => event.kind == "dip") {
    overlapped = events.find_where(
      one => one.kind == "outage" and max(one.start, dip.start) < min(one.end, dip.end)
    )
    if overlapped is some(at) and dip.end - dip.start < rate {
      events[at].swallow(dip)
    } else {
      events.push(dip)
    }
  }

  events.sorted_by(
    event => (
      event.start,
      "dip swell outage slow fast".find_bytes(event.kind) else panic("that's a kind"),
    )
  )
}

fn Row.line(self) -> Text {
  rising = @figures.sorted_by(figure => figure)
  worst = if @kind == "swell" or @kind == "fast" { rising[rising.size - 1] } else { rising[0] }
  names = List.filled_by(@wires.size, wire => if @wires[wire] { "ABC"[wire..wire + 1] } else { "" })
  (wires, sure) = if @wires.is_empty() {
    ("-", "-")
  } else {
    (names.join(""), if @is_sure { "yes" } else { "maybe" })
  }

  (start, lasted) = (F64(@start) / F64(rate), F64(@end - @start) / F64(rate))
  figure = ((worst * 10.0 + 0.5 + 1e-11).floor() / 10.0).to_fixed(1)
  "{start.to_fixed(3)},{lasted.to_fixed(3)},{@kind},{wires},{figure},{sure}\n"
}

fn found_in(span: Span, hz: Int, quarters: Quarters?) -> Findings {
  margin = quarters.map(count => VoltageError(supply.Figure(0.25) * count))
  var file = FileReader(io.reader("coded"))
  find_events(edit file, span, Supply { volts: 230, hz: supply.Figure(hz), margin })
}

test "the events match a plain model" (
  parts: [Part; 4],
  hz: Nominal,
  error: Error,
  quarters: Quarters,
  from: u8,
  short_by: u8,
) {
  restored = code(record(parts), error, segment_frames: each(3, 150))
  length = restored.speeds.size
  for (first, stop) in [(0, length), (Int(from), length - short_by)] {
    if first > 0 and first >= stop or stop < 0 { continue }
    (begins, ends) = (Elapsed { milliseconds: 8 * first }, Elapsed { milliseconds: 8 * stop })
    span = Span.between(begins, ends, rate)
    for given in [none, some(quarters)] {
      found = found_in(span, hz, given)
      margin = if given is none or quarters < 4 * error { F64(error) } else { F64(quarters) / 4.0 }
      lines = events_of(restored.rows(hz, margin, first, stop)).map(event => event.line())
      expect found.csv() == "start,lasted,kind,wires,worst,sure\n{lines.join("")}"
      expect found.frames == stop - first
      expect found.frames_with_a_speed == restored.seconds_with_a_speed(first, stop).size * rate
    }
  }
}

test "coding hides no harm, and a sure event really happened" (
  parts: [Part; 4],
  hz: Nominal,
  error: Error,
  quarters: Quarters,
) {
  original = record(parts)
  windows = code(original, error, segment_frames: 150).windows(hz)
  listed = found_in(whole_recording, hz, each(none, some(0), some(quarters))).events
  var confirmed = List.filled(listed.size, false)
  for (start, end) in windows {
    truth = rms_of(original, start, end)
    var is_covered_low = false, is_covered_high = false
    (was_low, was_high) = (truth.any(rms => rms < F64(low)), truth.any(rms => rms > F64(high)))
    for i, event in listed {
      if start < event.start or event.end < end { continue }
      if event.kind is :dip | :outage { is_covered_low = true }
      if event.kind is :swell { is_covered_high = true }
      confirmed[i] = confirmed[i] or match event.kind {
        :dip => was_low
        :swell => was_high
        :outage => truth.all(rms => rms < F64(tenth))
        :slow | :fast => false
      }
    }

    expect (is_covered_low or not was_low) and (is_covered_high or not was_high)
  }

  for i, event in listed { expect confirmed[i] or not event.is_sure }
}

test "the margin never changes a slow or fast event" (
  parts: [Part; 4],
  hz: Nominal,
  error: Error,
  quarters: Quarters,
) {
  _ = code(record(parts), error, segment_frames: 150)
  (usual, found) = (found_in(whole_recording, hz, none), found_in(whole_recording, hz, quarters))
  expect found.events.filter(event => event.kind is :slow | :fast)
    == usual.events.filter(event => event.kind is :slow | :fast)
}
