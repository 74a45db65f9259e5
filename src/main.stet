// The command line: its options, its files and its messages.
import cli
import io
import sockets
import system
import ./cycles { TooFewSamples }
import ./decoding { Format, PastTheEnd, Span }
import ./demo
import ./elapsed { Elapsed }
import ./encoding { BadRecording }
import ./file_format { BadFile, Damage, FileReader }
import ./replacing { BadOutput, Output, check_stdout_apart, first_look }
import ./settings { Rate, Scale, Settings, VoltageError, is_beyond_volts, tolerance_for }
import ./supply { Positive, Supply }

// Codes a three-phase generator's voltages into a small file, and restores them.
data Options { command: Command }

type Command =
  | encode(Encode)    // code a recording, and list its costliest moments
  | decode(Decode)    // restore a recording
  | moments(Moments)  // check a coded file, and list its costliest moments
  | events(Events)    // list dips, swells, outages and wrong speeds
  | demo(Demo)        // make up a recording, for --rate 3200 --scale 0.02

data Encode {
  input: cli.FileOrDash,  // signed 16-bit little-endian samples: A, B, C, A, B, C...
  output: cli.File,       // the coded file to write
  rate: Rate,             // samples a second on each wire
  scale: Scale,           // volts in one count of a sample
  error: VoltageError,    // the most that a restored sample may be off by
  top: Size = 10,         // how many moments to list
  force: Bool,            // replace the output if it's a coded file, or empty
}

data Decode {
  input: cli.FileOrDash,   // the coded file
  output: cli.FileOrDash,  // the recording to write
  from: Elapsed?,          // start at this time, as in 26:01:30.5
  to: Elapsed?,            // stop just before this time
  csv: Bool,               // write seconds and volts as text
  force: Bool,             // replace the output, unless it's a coded file
} where is_in_order(from, to), "--from has to be before --to"

fn is_in_order(from: Elapsed?, to: Elapsed?) -> Bool {
  (some(first), some(last)) = (from, to) else return true
  first.milliseconds < last.milliseconds
}

data Moments {
  input: cli.FileOrDash,  // the coded file
  top: Size = 10,         // how many moments to list
}

data Events {
  input: cli.FileOrDash,  // the coded file
  volts: Positive,        // the RMS voltage that each wire should have
  hz: Positive,           // the speed that the generator should have
  low: Positive?,         // a dip is under this, or else under 90% of --volts
  high: Positive?,        // a swell is over this, or else over 110% of --volts
  slow: Positive?,        // a slow second is under this, or else under 95% of --hz
  fast: Positive?,        // a fast second is over this, or else over 105% of --hz
  margin: VoltageError?,  // judge readings by this, or by the file's error if that's larger
  from: Elapsed?,         // start at this time, as in 26:01:30.5
  to: Elapsed?,           // stop just before this time
  csv: Bool,              // print only the events, in seconds and without units
}
  where is_in_order(from, to), "--from has to be before --to",
    Supply { volts, hz, low, high, slow, fast }.has_volts_in_order(),
    "--low has to be below --high",
    Supply { volts, hz, low, high, slow, fast }.has_speeds_in_order(),
    "--slow has to be below --fast"

data Demo {
  output: cli.FileOrDash,  // the recording to write
  minutes: u32 = 10,       // how long it lasts
  force: Bool,             // replace the output, unless it's a coded file
}

Options is cli.Cli { command as "COMMAND" }

Encode is cli.Cli {
  input as "RECORDING",
  output as "CODED",
  rate as "--rate HZ",
  scale as "--scale VOLTS",
  error as "--error VOLTS"
}

Decode is cli.Cli {
  input as "CODED", output as "RECORDING", from as "--from TIME", to as "--to TIME"
}

Moments is cli.Cli { input as "CODED" }

Events is cli.Cli {
  input as "CODED",
  volts as "--volts VOLTS",
  hz as "--hz HZ",
  low as "--low VOLTS",
  high as "--high VOLTS",
  slow as "--slow HZ",
  fast as "--fast HZ",
  margin as "--margin VOLTS",
  from as "--from TIME",
  to as "--to TIME"
}

Demo is cli.Cli { output as "--out RECORDING" }

// Files are only written by these two saves, which replace one whole or not at all.
claim never uses files except [files.read, io.save_with, io.save_or_print]

fn main() -> u8 {
  // Nothing can fail once a file has been replaced.
  claim if result != 0 {
    io.save_with never returned _ and io.save_or_print never returned _
  }

  // A command that exits with 0 has saved its file.
  claim after cli.read<Options> returned given {
    if result == 0 and given.command.saves_a_file() {
      io.save_with returned _ or io.save_or_print returned _
    }
  }

  options = cli.read<Options>("threephase") catch e { return cli.report(reworded(e)) }
  if not options.command.saves_a_file() { return run_and_report(options.command) }

  // A save that's canceled removes its unfinished file, which may have gigabytes.
  (exit_code, received) =
    sockets.until_signal([:int, :term, :hup], 5s, () => run_and_report(options.command))
  if received is some(signal) { Signals.exit_with_signal(signal) }
  exit_code
}

// The library blames the decimal places for any figure that it can't read, even a huge one.
fn reworded(take error: cli.Error) -> cli.Error {
  position = error.position else return error
  args = Env.args()
  figure = "{args[position]}".trim_prefix("{error.name.unquoted()}=")
  if not "{error}".contains("decimal places") or not is_beyond_volts(figure) { return error }

  if figure.starts_with("-") {
    cli.invalid("threephase", "{error.name}: can't be negative")
  } else {
    cli.invalid("threephase", "{error.name} is too large")
  }
}

fn Command.saves_a_file(self) -> Bool {
  match self {
    :encode(_) => true
    :decode(options) => options.output.path() is not none
    :moments(_) | :events(_) => false
    :demo(options) => options.output.path() is not none
  }
}

fn run_and_report(command: Command) -> u8 {
  run(command) catch failure {
    message = match failure {
      io.Error(e) => "{e}"
      BadFile(bad) => describe(bad)
      BadRecording(:empty) => "the recording is empty"
      BadRecording(:wav) => "the recording is a WAV file, but raw samples are needed"
      BadOutput(:is_the_input) => "the output is the same file as the input"
      BadOutput(:exists) => "the output already exists; use --force to replace it"
      BadOutput(:holds(:coded)) => "the output is a coded file, so it won't be replaced"
      BadOutput(:holds(:recording)) => "the output isn't a coded file, so it won't be replaced"
      PastTheEnd(past) => "the recording ends at {past.length}, so --from is too late"
      TooFewSamples(_) => "too few samples in a cycle"
    }

    return io.report(1, "threephase: {system.unquoted_line(message)}")
  }

  0
}

fn run(command: Command) {
  // Reading and printing can take hours, so a run looks at its output's name again after both.
  claim if succeeds and command is not :moments(_) and command is not :events(_) {
    after io.write_stdout(_) returned _ { Output.last_look returned _ }
      and after encoding.encode(_, _, _, _, _) returned _ { Output.last_look returned _ }
      and after decoding.decode(_, _, _, _) returned _ { Output.last_look returned _ }
      and after demo.record(_, _) returned _ { Output.last_look returned _ }
  }

  // At every look, only `encode` counts as writing a coded file.
  claim before Output.check_contents(looked_at) {
    (looked_at.contents == :coded) == (command is :encode(_))
  }

  match command {
    :encode(options) => encode(options)
    :decode(options) => decode(options)
    :moments(options) => list_moments(options)
    :events(options) => list_events(options)
    :demo(options) => make_demo(options)
  }
}

fn encode(options: Encode) {
  // A recording that's refused prints no report, and replaces nothing.
  claim before io.write_stdout(_) { encoding.check_start returned _ }
  claim if succeeds { encoding.check_start returned _ }

  tolerance = tolerance_for(options.error, options.scale)
  settings = Settings { rate: options.rate, scale: options.scale, tolerance }
  output = first_look(options.input.path(), options.output.path(), :coded, options.force)
  output.save_coded(write => {
    var input = io.reader_or_stdin(options.input.path())
    encoding.check_start(edit input)
    report = encoding.encode(input, settings, options.top, write)

    // Printing can fail, so it has to come before the new file takes the old one's place.
    io.write_stdout(report.text())
  })
}

fn decode(options: Decode) {
  output = first_look(options.input.path(), options.output.path(), :recording, options.force)
  var file = FileReader(io.reader_or_stdin(options.input.path()))
  span = Span { from: options.from, to: options.to }
  format: Format = if options.csv { :csv } else { :raw }
  output.save_recording(write => decoding.decode(edit file, span, format, write))
}

fn list_moments(options: Moments) {
  check_stdout_apart(options.input.path())
  var file = FileReader(io.reader_or_stdin(options.input.path()))
  io.write_stdout(decoding.survey(edit file, options.top).text())
}

fn list_events(options: Events) {
  // A file that's refused prints nothing.
  claim before io.write_stdout(_) { decoding.find_events returned _ }

  check_stdout_apart(options.input.path())
  var file = FileReader(io.reader_or_stdin(options.input.path()))
  Events { volts, hz, low, high, slow, fast, margin, from, to, .. } = options
  supply = Supply { volts, hz, low, high, slow, fast, margin }
  findings = decoding.find_events(edit file, Span { from, to }, supply)

  // The engineer mustn't think that this file was judged like the others.
  used = supply.margin_for(file.settings)
  if margin is some(given) and given != used {
    error = used.text().without_trailing_zeros()
    io.print_error("threephase: --margin is under the file's error, so {error} V was used")
  }

  io.write_stdout(if options.csv { findings.csv() } else { findings.text() })
}

fn make_demo(options: Demo) {
  output = first_look(none, options.output.path(), :recording, options.force)
  frames = Int(options.minutes) * 60 * demo.rate
  output.save_recording(write => demo.record(frames, write))
}

fn describe(bad: BadFile) -> Text {
  match bad {
    :not_coded => "that isn't a coded recording"
    :bad_header => "the coded file's header is damaged"
    :damaged(damage, good_frames, rate) =>
      "the coded file {symptom(damage)} after {Elapsed.at_frame(good_frames, rate)}"
  }
}

table symptom(damage: Damage) -> Str {
  :cut_short   => "is cut short"
  :corrupt     => "is damaged"
  :extra_bytes => "has extra bytes"
}
