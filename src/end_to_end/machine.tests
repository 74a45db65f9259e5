// Runs the real main on a simulated machine, for the other tests in this folder.
import codec
import server/scenarios { CommandResult, read_file_bytes, run_command, write_file }
import ../generator { Generator, Running }
import ../main
import ../samples

pub const encode_it = "encode raw coded --rate 800 --scale 0.02 --error 1.01"
pub const list_events_in_it = "events s.3pw --volts 230 --hz 2"
pub const csv_heading = "start,lasted,kind,wires,worst,sure\n"
pub const keeps_other = "the output isn't a coded file, so it won't be replaced"
pub const keeps_coded = "the output is a coded file, so it won't be replaced"

// Runs a test's commands on a machine that has no files.
pub fn with_machine(scene: fn()) { scenarios.run(main.main, autostart: false, scene) }

// Runs a test's commands on a machine that has a recording in the file `raw`.
pub fn with_recording(frames: Size, scene: fn()) {
  var generator = Generator(800)
  raw = samples.to_bytes(generator.record(frames, _ => Running { fifth: 0.02, noise: 30.0 }))
  with_machine(() => {
    write_file("raw", raw)
    scene()
  })
}

// Runs a test's commands on a machine where `s.3pw` has seven and a half eventful seconds.
pub fn with_events(scene: fn()) {
  runs = [
    ("ZZZZZZ", 4),
    ("ZZAAzz", 4),
    ("ZZZZZZ", 2),
    ("AAZZZZ", 4),
    ("ZZZZZZ", 10),
    ("ZZZZQQ", 4),
    ("ZZZZZZ", 12),
    ("\u{1}", 6 * 14),
    ("ZZZZZZ", 6),
    ("x", 1),
  ]
  with_machine(() => {
    write_file("s.raw", runs.map(((part, times)) => part.repeat(times)).join(""))
    expect run_command("encode s.raw s.3pw --rate 8 --scale 0.01 --error 2 --top 0").stdout == """
      Length:   0:00:07.500, 60 samples on each wire
      Size:     99 bytes, from 361
      Error:    at most 2 V
      Tracking: lost 0 times, 0:00:07.500 coded directly
      Leftover: 1 byte

      """
    scene()
  })
}

pub fn save_older_coded_file() -> List<u8> {
  expect run_command("encode - coded --rate 1 --scale 1 --error 0", input: "old").exit_code == 0
  contents("coded")
}

// Earlier builds coded a recording of no bytes, here at a rate of 800.
pub fn empty_coded_file() -> List<u8> {
  codec.from_base64("M1BXASADAAAAyBeoBAAAADIAbedePwAAAAAAAAAASrQ+/Q==") else panic("that's base64")
}

pub fn contents(name: Str) -> List<u8> { read_file_bytes(name) else panic("the file is missing") }

pub fn refusal(message: Str) -> CommandResult {
  CommandResult { exit_code: 1, stderr: "threephase: {message}\n" }
}
