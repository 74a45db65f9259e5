// The command line: its options, its files and its messages.
import cli
import io
import sockets
import system
import ./cycles { TooFewSamples }
import ./decoding { Format, PastTheEnd, Span }
import ./demo
import ./elapsed { Elapsed }
import ./encoding { BadRecording }
import ./figure_errors
import ./file_format { BadFile, Damage, FileReader }
import ./options { Command, Decode, Demo, Encode, Events, Moments, Options }
import ./replacing { BadOutput, Output, check_stdout_apart, first_look }
import ./settings { Settings, tolerance_for }

// Files are only written by these two saves, which replace one whole or not at all.
claim never uses files except [files.read, io.save_with, io.save_or_print]

fn main() -> u8 {
  // Nothing can fail once a file has been replaced.
  claim if result != 0 {
    io.save_with never returned _ and io.save_or_print never returned _
  }

  // A command that exits with 0 has saved its file.
  claim after cli.read<Options> returned given {
    if result == 0 and given.command.saves_a_file() {
      io.save_with returned _ or io.save_or_print returned _
    }
  }

  options = cli.read<Options>("threephase") catch e { return cli.report(figure_errors.reworded(e)) }
  if not options.command.saves_a_file() { return run_and_report(options.command) }

  // A save that's canceled removes its unfinished file, which may have gigabytes.
  (exit_code, received) =
    sockets.until_signal([:int, :term, :hup], 5s, () => run_and_report(options.command))
  if received is some(signal) { Signals.exit_with_signal(signal) }
  exit_code
}

fn run_and_report(command: Command) -> u8 {
  run(command) catch failure {
    message = match failure {
      io.Error(e) => "{e}"
      BadFile(bad) => describe(bad)
      BadRecording(:empty) => "the recording is empty"
      BadRecording(:wav) => "the recording is a WAV file, but raw samples are needed"
      BadOutput(:is_the_input) => "the output is the same file as the input"
      BadOutput(:exists) => "the output already exists; use --force to replace it"
      BadOutput(:holds(:coded)) => "the output is a coded file, so it won't be replaced"
      BadOutput(:holds(:recording)) => "the output isn't a coded file, so it won't be replaced"
      PastTheEnd(past) => "the recording ends at {past.length}, so --from is too late"
      TooFewSamples(_) => "too few samples in a cycle"
    }

    return io.report(1, "threephase: {system.unquoted_line(message)}")
  }

  0
}

fn run(command: Command) {
  // Reading and printing can take hours, so a run looks at its output's name again after both.
  claim if succeeds and command is not :moments(_) and command is not :events(_) {
    after io.write_stdout(_) returned _ { Output.last_look returned _ }
      and after encoding.encode(_, _, _, _, _) returned _ { Output.last_look returned _ }
      and after decoding.decode(_, _, _, _) returned _ { Output.last_look returned _ }
      and after demo.record(_, _) returned _ { Output.last_look returned _ }
  }

  // At every look, only `encode` counts as writing a coded file.
  claim before Output.check_contents(looked_at) {
    (looked_at.contents == :coded) == (command is :encode(_))
  }

  match command {
    :encode(options) => encode(options)
    :decode(options) => decode(options)
    :moments(options) => list_moments(options)
    :events(options) => list_events(options)
    :demo(options) => make_demo(options)
  }
}

fn encode(options: Encode) {
  // A recording that's refused prints no report, and replaces nothing.
  claim before io.write_stdout(_) { encoding.check_start returned _ }
  claim if succeeds { encoding.check_start returned _ }

  tolerance = tolerance_for(options.error, options.scale)
  settings = Settings { rate: options.rate, scale: options.scale, tolerance }
  output = first_look(options.input.path(), options.output.path(), :coded, options.force)
  output.save_coded(write => {
    var input = io.reader_or_stdin(options.input.path())
    encoding.check_start(edit input)
    report = encoding.encode(input, settings, options.top, write)

    // Printing can fail, so it has to come before the new file takes the old one's place.
    io.write_stdout(report.text())
  })
}

fn decode(options: Decode) {
  output = first_look(options.input.path(), options.output.path(), :recording, options.force)
  var file = FileReader(io.reader_or_stdin(options.input.path()))
  span = Span { from: options.from, to: options.to }
  format: Format = if options.csv { :csv } else { :raw }
  output.save_recording(write => decoding.decode(edit file, span, format, write))
}

fn list_moments(options: Moments) {
  check_stdout_apart(options.input.path())
  var file = FileReader(io.reader_or_stdin(options.input.path()))
  io.write_stdout(decoding.survey(edit file, options.top).text())
}

fn list_events(options: Events) {
  // A file that's refused prints nothing.
  claim before io.write_stdout(_) { decoding.find_events returned _ }

  check_stdout_apart(options.input.path())
  var file = FileReader(io.reader_or_stdin(options.input.path()))
  Events { supply, from, to, .. } = options
  findings = decoding.find_events(edit file, Span { from, to }, supply)

  // The engineer mustn't think that this file was judged like the others.
  used = supply.margin_for(file.settings)
  if supply.margin is some(given) and given != used {
    error = used.text().without_trailing_zeros()
    io.print_error("threephase: --margin is under the file's error, so {error} V was used")
  }

  io.write_stdout(if options.csv { findings.csv() } else { findings.text() })
}

fn make_demo(options: Demo) {
  output = first_look(none, options.output.path(), :recording, options.force)
  frames = Int(options.minutes) * 60 * demo.rate
  output.save_recording(write => demo.record(frames, write))
}

fn describe(bad: BadFile) -> Text {
  match bad {
    :not_coded => "that isn't a coded recording"
    :bad_header => "the coded file's header is damaged"
    :damaged(damage, good_frames, rate) =>
      "the coded file {symptom(damage)} after {Elapsed.at_frame(good_frames, rate)}"
  }
}

table symptom(damage: Damage) -> Str {
  :cut_short   => "is cut short"
  :corrupt     => "is damaged"
  :extra_bytes => "has extra bytes"
}
