// What the command line may say. The comments on its commands and fields are the text of --help.
import cli
import ./elapsed { Elapsed }
import ./settings { Rate, Scale, VoltageError }
import ./supply { Supply }

// Codes a three-phase generator's voltages into a small file, and restores them.
pub data Options { command: Command }

pub type Command =
  | encode(Encode)    // code a recording, and list its costliest moments
  | decode(Decode)    // restore a recording
  | moments(Moments)  // check a coded file, and list its costliest moments
  | events(Events)    // list dips, swells, outages and wrong speeds
  | demo(Demo)        // make up a recording, for --rate 3200 --scale 0.02

pub data Encode {
  input: cli.FileOrDash,  // signed 16-bit little-endian samples: A, B, C, A, B, C...
  output: cli.File,       // the coded file to write
  rate: Rate,             // samples a second on each wire
  scale: Scale,           // volts in one count of a sample
  error: VoltageError,    // the most that a restored sample may be off by
  top: Size = 10,         // how many moments to list
  force: Bool,            // replace the output if it's a coded file, or empty
}

pub data Decode {
  input: cli.FileOrDash,   // the coded file
  output: cli.FileOrDash,  // the recording to write
  from: Elapsed?,          // start at this time, as in 26:01:30.5
  to: Elapsed?,            // stop just before this time
  csv: Bool,               // write seconds and volts as text
  force: Bool,             // replace the output, unless it's a coded file
} where is_in_order(from, to), "--from has to be before --to"

fn is_in_order(from: Elapsed?, to: Elapsed?) -> Bool {
  (some(first), some(last)) = (from, to) else return true
  first.milliseconds < last.milliseconds
}

pub data Moments {
  input: cli.FileOrDash,  // the coded file
  top: Size = 10,         // how many moments to list
}

pub data Events {
  input: cli.FileOrDash,  // the coded file
  supply: Supply,
  from: Elapsed?,  // start at this time, as in 26:01:30.5
  to: Elapsed?,    // stop just before this time
  csv: Bool,       // print only the events, in seconds and without units
}
  where is_in_order(from, to), "--from has to be before --to",
    supply.has_volts_in_order(), "--low has to be below --high",
    supply.has_speeds_in_order(), "--slow has to be below --fast"

pub data Demo {
  output: cli.FileOrDash,  // the recording to write
  minutes: u32 = 10,       // how long it lasts
  force: Bool,             // replace the output, unless it's a coded file
}

pub Options is cli.Cli { command as "COMMAND" }

pub Encode is cli.Cli {
  input as "RECORDING",
  output as "CODED",
  rate as "--rate HZ",
  scale as "--scale VOLTS",
  error as "--error VOLTS"
}

pub Decode is cli.Cli {
  input as "CODED", output as "RECORDING", from as "--from TIME", to as "--to TIME"
}

pub Moments is cli.Cli { input as "CODED" }

pub Events is cli.Cli { input as "CODED", from as "--from TIME", to as "--to TIME" }

pub Demo is cli.Cli { output as "--out RECORDING" }

pub fn Command.saves_a_file(self) -> Bool {
  match self {
    :encode(_) => true
    :decode(options) => options.output.path() is not none
    :moments(_) | :events(_) => false
    :demo(options) => options.output.path() is not none
  }
}
