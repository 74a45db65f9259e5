// Runs a coded file's segments past the voltmeter and the tachometer, on all cores.
import parallel
import ./batches { check_reached, next_batch }
import ./file_format { FileReader }
import ./findings { Findings }
import ./span { Span, endless }
import ./supply { Supply }
import ./tachometer { Tachometer }
import ./voltmeter { Readings, Voltmeter }

// Finds where the supply left its limits in a span. It reads just what `decode` would.
pub fn find_events(edit file: FileReader, span: Span, supply: Supply) -> Findings {
  // A file that was cut short within the span never passes for a healthy one.
  claim if succeeds and not file.has_ended {
    every frame in file.frames..endless { not span.has(frame) }
  }

  settings = file.settings
  volts = Voltmeter(supply, settings, span)
  var readings = Readings(settings.rate), speeds = Tachometer(supply, settings.rate, span)
  while next_batch(edit file, span) is some(batch) {
    parts = parallel.map(batch, placed => {
      decoded = placed.decode(settings)
      own = volts.read(decoded, placed.start)
      (decoded, own)
    })

    for i, (decoded, own) in parts {
      volts.join(edit readings, decoded, batch[i].start, own)
      speeds.add(decoded.log, batch[i].start)
    }
  }

  check_reached(file, span)
  var timeline = copy readings.timeline
  timeline.append(speeds.timeline)
  Findings {
    settings,
    frames: min(file.frames, span.end) - span.first,
    frames_with_a_speed: speeds.seconds_with_a_speed * settings.rate,
    events: timeline.finish(),
  }
}
