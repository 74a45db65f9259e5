// Restores a recording from a coded file, on all cores, in memory that doesn't grow with its
// length.
import io
import parallel
import ./elapsed { Elapsed }
import ./file_format { BadFile, FileReader }
import ./moments { Ledger }
import ./range_coder { Malformed }
import ./report { Report }
import ./samples { wire_count }
import ./segment { Decoded, Segment }
import ./settings { Settings }

// This many segments are decoded at once.
const batch_size = 8

// More frames than any recording has.
const endless = 1 << 56

// A segment, and the frame of the recording that it starts at.
type Placed { segment: Segment, start: Size }

// CSV has the time and the three voltages of a frame on each line.
pub type Format = raw | csv

// The frames from one time up to another. Either end may be left open.
pub data Span { from: Elapsed? = none, to: Elapsed? = none }

// The span starts after the last frame of a recording this long.
pub data PastTheEnd { length: Elapsed }

// Passes a span of the restored recording to `write`, a part at a time. It reads no further than it
// needs to, so it can restore what comes before any damage.
pub fn decode(edit file: FileReader, span: Span, format: Format, write: fn([u8]) fails io.Error) {
  settings = file.settings
  first = if span.from is some(from) { frames_before(from, settings) } else { 0 }
  end = if span.to is some(to) { frames_before(to, settings) } else { endless }

  if format == :csv { write("seconds,a,b,c\n") }
  while next_batch(edit file, first, end) is some(batch) {
    parts = parallel.map(batch, placed => placed.restore(first, end, format, settings))
    for part in parts { write(part) }
  }

  if first > 0 and file.frames <= first and file.frames < end {
    fail PastTheEnd { length: Elapsed.at_frame(file.frames, settings.rate) }
  }
}

// Returns the same report that encoding the file did.
pub fn survey(edit file: FileReader, moment_count: Size) -> Report {
  settings = file.settings
  var ledger = Ledger(settings.rate, moment_count)
  while next_batch(edit file, 0, endless) is some(batch) {
    for log in parallel.map(batch, placed => placed.decode(settings).log) {
      for block in log { ledger.add(block) }
    }
  }

  Report { settings, coded_bytes: file.bytes_read(), ledger }
}

fn frames_before(time: Elapsed, settings: Settings) -> Size {
  time.frames(settings.rate) else endless
}

// Returns the next segments that have any frames from `first` up to `end`.
fn next_batch(edit file: FileReader, first: Size, end: Size) -> List<Placed>? {
  var batch = List<Placed>()
  while batch.size < batch_size and file.frames < end {
    start = file.frames
    next = file.next() else break
    if file.frames > first { batch.push(Placed { segment: next, start }) }
  }

  if batch.is_empty() { none } else { batch }
}

fn Placed.decode(self, settings: Settings) -> Decoded {
  segment.decode(@segment, settings) catch Malformed {} {
    fail BadFile.damaged(:corrupt, @start, settings.rate)
  }
}

fn Placed.restore(self, first: Size, end: Size, format: Format, settings: Settings) -> List<u8> {
  decoded = @decode(settings)
  skipped = max(first - @start, 0)
  wanted = decoded.samples[skipped * wire_count..min(end - @start, @segment.frames) * wire_count]
  match format {
    :raw => samples.to_bytes(wanted)
    :csv => csv_lines(wanted, @start + skipped, settings).into_bytes()
  }
}

// Voltages are printed exactly, since rounding them could take one past the chosen error.
fn csv_lines(restored: [i16], first: Size, settings: Settings) -> Text {
  var lines = "", frame = first
  for counts in restored.chunks(wire_count) {
    nanoseconds = frame % settings.rate * 1_000_000_000 / settings.rate
    lines.add("{frame / settings.rate}.{nanoseconds.zero_pad(9)}")
    for count in counts {
      lines.add(",{(settings.scale * Int(count)).text().without_trailing_zeros()}")
    }

    lines.add("\n")
    frame += 1
  }

  lines
}
