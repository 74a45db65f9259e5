// What each command reads, writes and prints.
import io
import ./decoding { Format }
import ./demo
import ./encoding
import ./event_search { find_events }
import ./file_format { FileReader }
import ./options { Command, Decode, Demo, Encode, Events, Moments }
import ./replacing { Output, check_stdout_apart, first_look }
import ./settings { Settings, tolerance_for }
import ./span { Span }
import ./survey { survey }

pub fn run(command: Command) {
  // Reading and printing can take hours, so a run looks at its output's name again after both.
  claim if succeeds and command is not :moments(_) and command is not :events(_) {
    after io.write_stdout(_) returned _ { Output.last_look returned _ }
      and after encoding.encode(_, _, _, _, _) returned _ { Output.last_look returned _ }
      and after decoding.decode(_, _, _, _) returned _ { Output.last_look returned _ }
      and after demo.record(_, _) returned _ { Output.last_look returned _ }
  }

  // At every look, only `encode` counts as writing a coded file.
  claim before Output.check_contents(looked_at) {
    (looked_at.contents == :coded) == (command is :encode(_))
  }

  match command {
    :encode(options) => encode(options)
    :decode(options) => decode(options)
    :moments(options) => list_moments(options)
    :events(options) => list_events(options)
    :demo(options) => make_demo(options)
  }
}

fn encode(options: Encode) {
  // A recording that's refused prints no report, and replaces nothing.
  claim before io.write_stdout(_) { encoding.check_start returned _ }
  claim if succeeds { encoding.check_start returned _ }

  tolerance = tolerance_for(options.error, options.scale)
  settings = Settings { rate: options.rate, scale: options.scale, tolerance }
  output = first_look(options.input.path(), options.output.path(), :coded, options.force)
  output.save_coded(write => {
    var input = io.reader_or_stdin(options.input.path())
    encoding.check_start(edit input)
    report = encoding.encode(input, settings, options.top, write)

    // Printing can fail, so it has to come before the new file takes the old one's place.
    io.write_stdout(report.text())
  })
}

fn decode(options: Decode) {
  claim before decoding.decode(coded, asked_for, _, _) {
    asked_for.is_between(options.from, options.to, coded.settings.rate)
  }

  output = first_look(options.input.path(), options.output.path(), :recording, options.force)
  var file = FileReader(io.reader_or_stdin(options.input.path()))
  span = Span.between(options.from, options.to, file.settings.rate)
  format: Format = if options.csv { :csv } else { :raw }
  output.save_recording(write => decoding.decode(edit file, span, format, write))
}

fn list_moments(options: Moments) {
  check_stdout_apart(options.input.path())
  var file = FileReader(io.reader_or_stdin(options.input.path()))
  io.write_stdout(survey(edit file, options.top).text())
}

fn list_events(options: Events) {
  claim before find_events(coded, asked_for, _) {
    asked_for.is_between(options.from, options.to, coded.settings.rate)
  }

  // A file that's refused prints nothing.
  claim before io.write_stdout(_) { find_events returned _ }

  check_stdout_apart(options.input.path())
  var file = FileReader(io.reader_or_stdin(options.input.path()))
  span = Span.between(options.from, options.to, file.settings.rate)
  findings = find_events(edit file, span, options.supply)

  // The engineer mustn't think that this file was judged like the others.
  used = options.supply.margin_for(file.settings)
  if options.supply.margin is some(given) and given != used {
    error = used.text().without_trailing_zeros()
    io.print_error("threephase: --margin is under the file's error, so {error} V was used")
  }

  io.write_stdout(if options.csv { findings.csv() } else { findings.text() })
}

fn make_demo(options: Demo) {
  output = first_look(none, options.output.path(), :recording, options.force)
  frames = Int(options.minutes) * 60 * demo.rate
  output.save_recording(write => demo.record(frames, write))
}
