// Restores a recording from a coded file, on all cores, in memory that doesn't grow with its
// length.
import io
import parallel
import ./elapsed { Elapsed }
import ./file_format { BadFile, FileReader }
import ./findings { Findings }
import ./moments { Ledger }
import ./range_coder { Malformed }
import ./report { Report }
import ./samples { spells, wire_count }
import ./segment { Decoded, Segment }
import ./settings { Settings }
import ./span { Span, endless, whole_recording }
import ./supply { Supply }
import ./tachometer { Tachometer }
import ./voltmeter { Readings, Voltmeter }

// This many segments are decoded at once.
const batch_size = 8

// A segment, and the frame of the recording that it starts at.
type Placed { segment: Segment, start: Size }

spec fn Placed.end(self) -> Int { @start + @segment.frames }

// CSV has the time and the three voltages of a frame on each line.
pub type Format = raw | csv

// The span starts after the last frame of a recording this long.
pub data PastTheEnd { length: Elapsed }

pub PastTheEnd is Shown {
  fn text(self) -> Text { "the recording ends at {@length}, so --from is too late" }
}

// Passes a span of the restored recording to `write`, a part at a time. It reads no further than it
// needs to, so it can restore what comes before any damage.
pub fn decode(edit file: FileReader, span: Span, format: Format, write: fn([u8]) fails io.Error) {
  // A file that was cut short within the span never passes for a whole one.
  claim if succeeds and not file.has_ended {
    every frame in file.frames..endless { not span.has(frame) }
  }

  settings = file.settings
  if format == :csv { write("seconds,a,b,c\n") }
  while next_batch(edit file, span) is some(batch) {
    parts = parallel.map(batch, placed => placed.restore(span, format, settings))
    for part in parts { write(part) }
  }

  check_reached(file, span)
  if format == :raw and span.is_whole { write(file.leftover) }
}

// Finds where the supply left its limits in a span. It reads just what `decode` would.
pub fn find_events(edit file: FileReader, span: Span, supply: Supply) -> Findings {
  // A file that was cut short within the span never passes for a healthy one.
  claim if succeeds and not file.has_ended {
    every frame in file.frames..endless { not span.has(frame) }
  }

  settings = file.settings
  volts = Voltmeter(supply, settings, span)
  var readings = Readings(settings.rate), speeds = Tachometer(supply, settings.rate, span)
  while next_batch(edit file, span) is some(batch) {
    parts = parallel.map(batch, placed => {
      decoded = placed.decode(settings)
      own = volts.read(decoded, placed.start)
      (decoded, own)
    })

    for i, (decoded, own) in parts {
      volts.join(edit readings, decoded, batch[i].start, own)
      speeds.add(decoded.log, batch[i].start)
    }
  }

  check_reached(file, span)
  var timeline = copy readings.timeline
  timeline.append(speeds.timeline)
  Findings {
    settings,
    frames: min(file.frames, span.end) - span.first,
    frames_with_a_speed: speeds.seconds_with_a_speed * settings.rate,
    events: timeline.finish(),
  }
}

// This comes once there are no more batches.
fn check_reached(file: FileReader, span: Span) {
  if span.first > 0 and file.frames <= span.first and file.frames < span.end {
    fail PastTheEnd { length: Elapsed.at_frame(file.frames, file.settings.rate) }
  }
}

// Returns the same report that encoding the file did.
pub fn survey(edit file: FileReader, moment_count: Size) -> Report {
  settings = file.settings
  var ledger = Ledger(settings.rate, moment_count)
  while next_batch(edit file, whole_recording) is some(batch) {
    for log in parallel.map(batch, placed => placed.decode(settings).log) {
      for block in log { ledger.add(block) }
    }
  }

  Report { settings, coded_bytes: file.bytes_read(), leftover_bytes: file.leftover.size, ledger }
}

// Returns the next segments that have any of the span's frames.
fn next_batch(edit file: FileReader, span: Span) -> List<Placed>? {
  // A batch takes up where the last one left off, and has no gaps.
  claim if succeeds and result is some(batch) {
    batch.size > 0
      and old file.frames <= batch[0].start <= max(old file.frames, span.first)
      and batch[batch.size - 1].end() == file.frames
      and every i in 1..batch.size { batch[i].start == batch[i - 1].end() }
  }

  // The batches only stop at the end of the span, or at the file's proper end.
  claim if succeeds and result is none {
    (file.frames >= span.end or file.has_ended) and file.frames <= max(old file.frames, span.first)
  }

  var batch = List<Placed>()
  while batch.size < batch_size and file.frames < span.end {
    invariant if batch.size > 0 {
      batch[batch.size - 1].end() == file.frames and file.frames > span.first
    }

    start = file.frames
    next = file.next() else break
    if file.frames > span.first { batch.push(Placed { segment: next, start }) }
  }

  if batch.is_empty() { none } else { batch }
}

fn Placed.decode(self, settings: Settings) -> Decoded {
  segment.decode(@segment, settings) catch Malformed {} {
    fail BadFile.damaged(:corrupt, @start, settings.rate)
  }
}

fn Placed.restore(self, span: Span, format: Format, settings: Settings) -> List<u8> {
  // It gives the frames that are both in the segment and in the span.
  spec low = max(span.first, @start) - @start
  spec high = min(span.end, @end()) - @start
  claim if succeeds and format == :raw {
    0 <= low <= high
      and spells(result, segment.decode(@segment, settings).samples[3 * low..3 * high])
  }

  decoded = @decode(settings)
  skipped = max(span.first - @start, 0)
  stop = min(span.end - @start, @segment.frames)
  wanted = decoded.samples[skipped * wire_count..stop * wire_count]
  match format {
    :raw => samples.to_bytes(wanted)
    :csv => csv_lines(wanted, @start + skipped, settings).into_bytes()
  }
}

// Voltages are printed exactly, since rounding them could take one past the chosen error.
fn csv_lines(restored: [i16], start: Size, settings: Settings) -> Text {
  var lines = "", frame = start
  for counts in restored.chunks(wire_count) {
    nanoseconds = frame % settings.rate * 1_000_000_000 / settings.rate
    lines.add("{frame / settings.rate}.{nanoseconds.zero_pad(9)}")
    for count in counts {
      lines.add(",{(settings.scale * Int(count)).text().without_trailing_zeros()}")
    }

    lines.add("\n")
    frame += 1
  }

  lines
}
