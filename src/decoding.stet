// Restores a recording from a coded file, on all cores, in memory that doesn't grow with its
// length.
import io
import parallel
import ./batches { Placed, check_reached, next_batch }
import ./file_format { FileReader }
import ./samples { spells, wire_count }
import ./segment
import ./settings { Settings }
import ./span { Span, endless }

// CSV has the time and the three voltages of a frame on each line.
pub type Format = raw | csv

// Passes a span of the restored recording to `write`, a part at a time. It reads no further than it
// needs to, so it can restore what comes before any damage.
pub fn decode(edit file: FileReader, span: Span, format: Format, write: fn([u8]) fails io.Error) {
  // A file that was cut short within the span never passes for a whole one.
  claim if succeeds and not file.has_ended {
    every frame in file.frames..endless { not span.has(frame) }
  }

  settings = file.settings
  if format == :csv { write("seconds,a,b,c\n") }
  while next_batch(edit file, span) is some(batch) {
    parts = parallel.map(batch, placed => restore_part(placed, span, format, settings))
    for part in parts { write(part) }
  }

  check_reached(file, span)
  if format == :raw and span.is_whole { write(file.leftover) }
}

fn restore_part(placed: Placed, span: Span, format: Format, settings: Settings) -> List<u8> {
  // It gives the frames that are both in the segment and in the span.
  spec low = max(span.first, placed.start) - placed.start
  spec high = min(span.end, placed.end()) - placed.start
  claim if succeeds and format == :raw {
    0 <= low <= high
      and spells(result, segment.decode(placed.segment, settings).samples[3 * low..3 * high])
  }

  decoded = placed.decode(settings)
  skipped = max(span.first - placed.start, 0)
  stop = min(span.end - placed.start, placed.segment.frames)
  wanted = decoded.samples[skipped * wire_count..stop * wire_count]
  match format {
    :raw => samples.to_bytes(wanted)
    :csv => csv_lines(wanted, placed.start + skipped, settings).into_bytes()
  }
}

// Voltages are printed exactly, since rounding them could take one past the chosen error.
fn csv_lines(restored: [i16], start: Size, settings: Settings) -> Text {
  var lines = "", frame = start
  for counts in restored.chunks(wire_count) {
    nanoseconds = frame % settings.rate * 1_000_000_000 / settings.rate
    lines.add("{frame / settings.rate}.{nanoseconds.zero_pad(9)}")
    for count in counts {
      lines.add(",{(settings.scale * Int(count)).text().without_trailing_zeros()}")
    }

    lines.add("\n")
    frame += 1
  }

  lines
}
