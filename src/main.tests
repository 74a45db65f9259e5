// These tests run the real main on a simulated machine.
import codec
import crc
import file_details
import server/scenarios {
  CommandResult, check_all_or_nothing, main_host, read_file_bytes, run_command, start_command,
  write_file,
}
import ./file_format { FileWriter }
import ./generator { Generator, Running }
import ./samples
import ./segment { Segment }
import ./settings { Settings }

const encode_it = "encode raw coded --rate 800 --scale 0.02 --error 1.01"

// Runs a test's commands on a machine that has no files.
fn with_machine(scene: fn()) { scenarios.run(main, autostart: false, scene) }

// Runs a test's commands on a machine that has a recording in the file `raw`.
fn with_recording(frames: Size, scene: fn()) {
  var generator = Generator(800)
  raw = samples.to_bytes(generator.record(frames, _ => Running { fifth: 0.02, noise: 30.0 }))
  with_machine(() => {
    write_file("raw", raw)
    scene()
  })
}

fn contents(name: Str) -> List<u8> { read_file_bytes(name) else panic("the file is missing") }

fn refusal(message: Str) -> CommandResult {
  CommandResult { exit_code: 1, stderr: "threephase: {message}\n" }
}

test "every sample comes back, within the chosen voltage error" with scenarios {
  frames = each(1, 200)
  with_recording(frames, () => {
    expect run_command(encode_it).exit_code == 0
    expect run_command("decode coded restored") == CommandResult {}
    expect contents("restored").size == 6 * frames

    restored = samples.from_bytes(contents("restored"))
    for i, sample in samples.from_bytes(contents("raw")) {
      expect (F64(restored[i]) - F64(sample)).abs() * 0.02 <= 1.01
    }
  })
}

test "an error of 0 restores the recording exactly, even from standard input" with scenarios {
  with_recording(100, () => {
    encoded =
      run_command("encode - coded --rate 800 --scale 0.02 --error 0", input: contents("raw"))
    expect encoded.exit_code == 0
    expect run_command("decode - restored", input: contents("coded")) == CommandResult {}
    expect contents("restored") == contents("raw")
  })
}

test "a span can be restored as seconds and volts" with scenarios {
  with_machine(() => {
    write_file("raw", samples.to_bytes([1, 2, 3, 16_260, -1, 0, -32_768, 50, 7, 4, 5, 6]))
    expect run_command("encode raw coded --rate 800 --scale 0.02 --error 0").exit_code == 0
    expect run_command("decode coded - --csv --from 0.001 --to 0.003").stdout
      == "seconds,a,b,c\n0.001250000,325.2,-0.02,0\n0.002500000,-655.36,1,0.14\n"
    expect run_command("decode coded part --from 0.005")
      == refusal("the recording ends at 0:00:00.005, so --from is too late")
    expect run_command("decode coded part --from 2 --to 1").exit_code == 2
  })
}

test "a time with a point in its minutes is refused" with scenarios {
  command = each("decode coded -", "events coded --volts 230 --hz 50")
  option = each("--from", "--to")
  with_recording(1, () => {
    expect run_command(encode_it).exit_code == 0
    stderr = "threephase: {option} must be a time such as 90, 1:30 or 26:01:30.5 (see --help)\n"
    expect run_command("{command} {option} 1.30:00") == CommandResult { exit_code: 2, stderr }
  })
}

test "both ends get the same list, and it points at the sag" with scenarios {
  var generator = Generator(800)
  sag = Running { peaks: [10_000.0, 16_260.0, 16_260.0] }
  raw = generator.record(3_200, time => if 3.32 < time < 3.5999 { sag } else { Running {} })
  with_machine(() => {
    write_file("raw", samples.to_bytes(raw))
    encoded = run_command("{encode_it} --top 1")

    // Wire A loses 88.5 V. A third of that comes off the size, and a third is imbalance.
    expect encoded.stdout == """
      Length:   0:00:04.000, 3,200 samples on each wire
      Size:     128 bytes, from 19,200
      Error:    at most 1 V
      Tracking: lost 0 times, 0:00:00.000 coded directly

             Time  Bytes  Hz    Volts           Imbalance  Recorded
      0:00:03.280     63  50.0  200.5 to 230.0  29.5       size, imbalance, corrections

      """
    expect run_command("moments coded --top 1") == encoded
  })
}

test "a recording that a power cut ended is coded, with nothing dropped" with scenarios {
  with_machine(() => {
    write_file("cut.raw", "AABBCCDDEEFFGGHHI")
    write_file("cut.3pw", "")
    encoded = run_command("encode cut.raw cut.3pw --force --rate 2 --scale 1 --error 0 --top 0")
    report = """
      Length:   0:00:01.000, 2 samples on each wire
      Size:     69 bytes, from 17
      Error:    at most 0 V
      Tracking: lost 0 times, 0:00:01.000 coded directly
      Leftover: 5 bytes

      """
    expect encoded == CommandResult { stdout: report }
    expect run_command("moments cut.3pw --top 0") == encoded
    expect run_command("demo --out cut.3pw --minutes 1 --force") == refusal(keeps_coded)

    expect run_command("decode cut.3pw -") == CommandResult { stdout: "AABBCCDDEEFFGGHHI" }
    expect run_command("decode cut.3pw - --from 0.5") == CommandResult { stdout: "DDEEFF" }
    csv = "seconds,a,b,c\n0.000000000,16705,16962,17219\n0.500000000,17476,17733,17990\n"
    expect run_command("decode cut.3pw - --csv") == CommandResult { stdout: csv }
  })
}

test "a recording of one byte is kept" with scenarios {
  with_machine(() => {
    write_file("raw", "A")
    expect run_command(encode_it).stdout == """
      Length:   0:00:00.000, 0 samples on each wire
      Size:     35 bytes, from 1
      Error:    at most 1 V
      Tracking: lost 0 times, 0:00:00.000 coded directly
      Leftover: 1 byte

      """
    expect run_command("decode coded -") == CommandResult { stdout: "A" }
  })
}

test "bad input is refused, and leaves no output" with scenarios {
  with_recording(100, () => {
    expect run_command("decode raw restored") == refusal("that isn't a coded recording")
    expect run_command("decode x restored") == refusal("\"x\": no such file or folder")
    expect run_command("encode x coded --rate 800 --scale 1 --error 1")
      == refusal("\"x\": no such file or folder")
    expect read_file_bytes("coded") is none and read_file_bytes("restored") is none
  })
}

test "a file that was cut short is refused, but what came before can be asked for" with scenarios {
  with_recording(200, () => {
    expect run_command(encode_it).exit_code == 0
    coded = contents("coded")
    write_file("coded", coded[..coded.size - 1])
    expect run_command("decode coded restored")
      == refusal("the coded file is cut short after 0:00:00.250")
    expect read_file_bytes("restored") is none

    expect run_command("decode coded restored --to 0:00:00.250") == CommandResult {}
    expect contents("restored").size == 6 * 200
  })
}

test "a file that was changed on the way is refused by both commands" with scenarios {
  (at, message) = each(
    (16, "the coded file's header is damaged"),
    (31, "the coded file is damaged after 0:00:00.000"),
  )
  with_recording(10, () => {
    expect run_command(encode_it).exit_code == 0
    var coded = contents("coded")
    coded[at] ^= 1
    write_file("coded", coded)
    write_file("restored", "an older file")
    expect run_command("moments coded") == refusal(message)
    expect run_command("decode coded restored --force") == refusal(message)
    expect contents("restored") == "an older file".bytes
  })
}

test "a segment that makes no sense is refused, even if its checksum is right" with scenarios {
  var file = FileWriter()
  header = file.header(Settings { rate: 800, scale: 1, tolerance: 0 })
  nonsense = file.segment(Segment { frames: 64, payload: [1, 2, 3] })
  coded = header + nonsense + file.end([])
  with_machine(() => {
    expect run_command("decode - -", input: coded)
      == refusal("the coded file is damaged after 0:00:00.000")
  })
}

test "settings that are missing or out of range are refused" with scenarios {
  settings = each(
    "--rate 800 --scale 0.02",
    "--rate 0 --scale 0.02 --error 1",
    "--rate 800 --scale 0 --error 1",
    "--rate 800 --scale 0.0200000000001 --error 1",
    "--rate 800 --scale 0.02 --error=-1",
  )
  with_recording(1, () => {
    expect run_command("encode raw coded {settings}").exit_code == 2
  })
}

test "a file is only replaced by force, and the input never is" with scenarios {
  with_recording(10, () => {
    raw = contents("raw")
    expect run_command(encode_it).exit_code == 0
    expect run_command("decode coded raw")
      == refusal("the output already exists; use --force to replace it")
    expect run_command("encode raw ./raw --rate 800 --scale 1 --error 1 --force")
      == refusal("the output is the same file as the input")
    expect contents("raw") == raw
  })
}

const keeps_other = "the output isn't a coded file, so it won't be replaced"
const keeps_coded = "the output is a coded file, so it won't be replaced"

test "a recording that's piped in isn't replaced by its coded form" with scenarios {
  with_machine(() => {
    write_file("v.raw", "AABBCCDDEEFF")
    expect run_command("encode - v.raw --force --rate 2 --scale 1 --error 0", input: "AABBCCDDEEFF")
      == refusal(keeps_other)
    expect contents("v.raw") == "AABBCCDDEEFF".bytes
  })
}

test "a coded file that's piped in isn't replaced by a part of its recording" with scenarios {
  with_recording(10, () => {
    expect run_command(encode_it).exit_code == 0
    coded = contents("coded")
    expect run_command("decode - coded --force --to 0.005", input: coded) == refusal(keeps_coded)
    expect contents("coded") == coded
  })
}

const encode_to_out = "encode - out --rate 800 --scale 1 --error 9"

// A file that's in a run's way: a coded one, the start of one and then anything, or a damaged one.
type InTheWay = whole | cut(size: u8, rest: List<u8>) | flipped(at: u8)

fn InTheWay.made_from(self, take coded: List<u8>) -> List<u8> {
  match self {
    :whole => {}
    :cut(size, rest) => return concat([coded.first_items(size % 32), rest])
    :flipped(at) => coded[at % 32] ^= 1
  }

  coded
}

// Runs a command on `raw` or `coded`, and puts a file at its output before or during the run.
fn expect_kind_kept(command: Str, in_the_way: InTheWay, comes_late: Bool) {
  with_recording(1, () => {
    expect run_command(encode_it).exit_code == 0
    older = in_the_way.made_from(contents("coded"))
    is_encoding = command.starts_with("encode")

    if not comes_late { write_file("out", older) }
    process = start_command("{command} --force")
    process.type_bytes(contents(if is_encoding { "raw" } else { "coded" }))
    if comes_late {
      expect process.wait_for_exit(1s) is none
      write_file("out", older)
    }

    was_coded = older.starts_with(contents("coded")[..22])
    if older.is_empty() or was_coded == is_encoding {
      process.close_input()
      expect process.wait_for_exit(10s) == 0
      expect contents("out") != older or (older.is_empty() and command.starts_with("demo"))
    } else {
      // If the file was there all along, the run doesn't wait for the end of its input to say so.
      if comes_late { process.close_input() }
      expect process.wait_for_exit(10s) == 1
      expect process.stderr() == refusal(if was_coded { keeps_coded } else { keeps_other }).stderr
      expect contents("out") == older
    }
  })
}

test "a file is replaced only by one of its own kind" (in_the_way: InTheWay) with scenarios {
  for comes_late in [false, true] {
    expect_kind_kept(encode_to_out, in_the_way, comes_late)
    expect_kind_kept("decode - out", in_the_way, comes_late)
  }

  expect_kind_kept("demo --out out --minutes 0", in_the_way, comes_late: false)
}

test "it takes all of a header, and no more, to make a file a coded one" with scenarios {
  command = each(encode_to_out, "decode - out --csv")
  expect_kind_kept(command, :cut(each(0, 1, 4, 21, 22, 23), []), comes_late: false)
}

test "a file that can't be read isn't replaced" with scenarios {
  command = each(encode_to_out, "decode coded out", "demo --out out --minutes 0")
  older = each("", "an older file")
  with_recording(1, () => {
    expect run_command(encode_it).exit_code == 0
    write_file("out", older)
    main_host().run_function(() => file_details.chmod("out", 0o200) catch e { panic("{e}") })
    expect run_command("{command} --force") == refusal("\"out\": access is denied")
    expect contents("out") == older.bytes
  })
}

fn save_older_coded_file() -> List<u8> {
  expect run_command("encode - coded --rate 1 --scale 1 --error 0", input: "old").exit_code == 0
  contents("coded")
}

const is_empty = "the recording is empty"

test "a feeder that fails doesn't wipe out the week" with scenarios {
  options = "--rate 2 --scale 1 --error 0 --top 0"
  with_machine(() => {
    write_file("week.raw", "RIFFAABBWAVX")
    expect run_command("encode week.raw week.3pw {options}").stdout == """
      Length:   0:00:01.000, 2 samples on each wire
      Size:     65 bytes, from 12
      Error:    at most 0 V
      Tracking: lost 0 times, 0:00:01.000 coded directly

      """
    expect run_command("encode - week.3pw --force {options}", input: "") == refusal(is_empty)
    expect run_command("decode week.3pw -") == CommandResult { stdout: "RIFFAABBWAVX" }
  })
}

const is_wav = "the recording is a WAV file, but raw samples are needed"

test "a WAV file's header isn't taken for samples" with scenarios {
  rest = "sizeWAVEfmt 0123456789abcdefghijdatasizeAABBCCDDEEFF"
  options = "--rate 2 --scale 1 --error 0 --top 0"
  with_machine(() => {
    older = save_older_coded_file()
    expect run_command("encode - coded --force {options}", input: "RIFF{rest}") == refusal(is_wav)
    expect contents("coded") == older

    write_file("long.wav", "RF64{rest}")
    expect run_command("encode long.wav new.3pw {options}") == refusal(is_wav)
    expect read_file_bytes("new.3pw") is none
  })
}

// A pipe pauses after some of the recording's bytes.
type Feed = file | pipe(first: u8)
type Older = missing | empty | coded

// Encodes a recording. It has to come back whole, or else be refused and change nothing.
fn expect_kept_or_refused(raw: [u8], feed: Feed, older: Older, refused: Str?) {
  with_recording(1, () => {
    if older == :empty { write_file("coded", "") }
    if older == :coded { expect run_command(encode_it).exit_code == 0 }
    before = read_file_bytes("coded")

    write_file("raw", raw)
    input = if feed == :file { "raw" } else { "-" }
    process = start_command("encode {input} coded --force --rate 2 --scale 1 --error 0")
    if feed is :pipe(first) {
      pause = min(first % 16, raw.size)
      process.type_bytes(raw[..pause])
      if process.wait_for_exit(1s) is none {
        process.type_bytes(raw[pause..])
        process.close_input()
      }
    }

    exit_code = process.wait_for_exit(10s)
    if refused is some(message) {
      expect (exit_code, process.stdout(), process.stderr()) == (1, "", refusal(message).stderr)
      expect read_file_bytes("coded") == before
    } else {
      expect exit_code == 0
      expect run_command("decode coded restored") == CommandResult {}
      expect contents("restored") == raw
    }
  })
}

test "a recording is refused only if it has no bytes, and then nothing changes" with scenarios {
  raw = "AABBCCDDEEFFG".bytes[..each(0, 1, 5, 6, 13)]
  refused: Str? = if raw.is_empty() { is_empty } else { none }
  expect_kept_or_refused(raw, each(Feed.file, :pipe(0), :pipe(3)), each(Older.all), refused)
}

// Spoils a WAV file's first twelve bytes, unless it only changes the size that's among them.
type Alteration = nothing | cut(size: u8) | flipped(at: u8, bit: u8) | shifted(by: u8)

test "a WAV file is refused, and all that's nearly one is kept" (
  is_long: Bool,
  size: [u8; 4],
  rest: List<u8>,
  alteration: Alteration,
  feed: Feed,
  older: Older,
) with scenarios {
  var raw = concat([if is_long { "RF64" } else { "RIFF" }, size, "WAVE", rest])
  var refused: Str? = none
  match alteration {
    :nothing => refused = is_wav
    :cut(kept) => raw.truncate(1 + kept % 11)
    :shifted(by) => raw.insert(0, by % 64)
    :flipped(at, bit) => {
      raw[at % 12] ^= u8(1) << (bit % 8)
      if 4 <= at % 12 < 8 { refused = is_wav }
    }
  }

  expect_kept_or_refused(raw, feed, older, refused)
}

test "a refusal about the output comes before one about the recording" with scenarios {
  options = "--rate 2 --scale 1 --error 0"
  raw = each("", "RIFFsizeWAVE")
  with_machine(() => {
    write_file("raw", raw)
    write_file("notes", "not coded")
    expect run_command("encode raw raw {options} --force")
      == refusal("the output is the same file as the input")
    expect run_command("encode raw notes {options}")
      == refusal("the output already exists; use --force to replace it")
    expect run_command("encode raw notes {options} --force") == refusal(keeps_other)
    expect run_command("encode raw nowhere/coded {options}").stderr.contains("no such file")
  })
}

test "whatever fails, the output is the old file or the whole new one" with scenarios {
  with_recording(10, () => {
    _ = save_older_coded_file()
    check_all_or_nothing("{encode_it} --force")
  })
}

test "whatever fails, a restored recording is the old file or the whole new one" with scenarios {
  with_recording(10, () => {
    expect run_command(encode_it).exit_code == 0
    check_all_or_nothing("decode coded raw --force")
  })
}

test "a run that can't print its report leaves the old output as it was" with scenarios {
  with_recording(10, () => {
    older = save_older_coded_file()
    process = start_command("{encode_it} --force", has_piped_output: true)
    process.close_output()
    expect process.wait_for_exit(10s) == 1
    expect contents("coded") == older
  })
}

test "a run doesn't replace a file that another run saved while it was reading" with scenarios {
  (command, input) = each((encode_to_out, "raw"), ("decode - out", "coded"))
  with_recording(10, () => {
    expect run_command(encode_it).exit_code == 0
    slow = start_command(command)
    slow.type_bytes(contents(input))
    expect slow.wait_for_exit(1s) is none

    expect run_command("decode coded out --csv") == CommandResult {}
    saved = contents("out")
    slow.close_input()
    expect slow.wait_for_exit(10s) == 1
    expect slow.stderr() == "threephase: the output already exists; use --force to replace it\n"
    expect contents("out") == saved
  })
}

// The committee and the engineer may have different builds. If this fails, the format has changed,
// and needs a new version. The file has a lock, steers, new terms, corrections and direct coding.
test "a file of version 1 still restores to the same samples" with scenarios {
  lines = [
    "M1BXASADAAAAyBeoBAAAABQASWSA/EcBAABvAAAAfm/8Av//gBmeL+U0Ojo74SeZ8M2H+YIvh3rzersk",
    "kzfxareWwamOQK3xGXo1v+m0en69KSS+2ZVXCwkodjtTXXU3BV/My+GRVblSl7+Z6sRumEUcLOCNjpSz",
    "c2ZagpADvx8nbVC9gqQFSc2AAAAAa4NuWwAAAAAAAAAAGwNgLA==",
  ]
  with_machine(() => {
    write_file("coded", codec.from_base64(lines.join("")) else panic("that's base64"))
    expect run_command("decode coded restored") == CommandResult {}
    expect crc.crc32(0, contents("restored")) == 0x82d2d2dd
  })
}

// Earlier builds coded a recording of no bytes, here at a rate of 800.
fn empty_coded_file() -> List<u8> {
  codec.from_base64("M1BXASADAAAAyBeoBAAAADIAbedePwAAAAAAAAAASrQ+/Q==") else panic("that's base64")
}

test "an empty coded file still restores" with scenarios {
  with_machine(() => {
    write_file("coded", empty_coded_file())
    expect run_command("decode coded restored") == CommandResult {}
    expect contents("restored").is_empty()
    expect run_command("moments coded").stdout.starts_with("Length:   0:00:00.000, 0 samples")
  })
}

const list_events_in_it = "events s.3pw --volts 230 --hz 2"

// Runs a test's commands on a machine where `s.3pw` has seven and a half eventful seconds.
fn with_events(scene: fn()) {
  runs = [
    ("ZZZZZZ", 4),
    ("ZZAAzz", 4),
    ("ZZZZZZ", 2),
    ("AAZZZZ", 4),
    ("ZZZZZZ", 10),
    ("ZZZZQQ", 4),
    ("ZZZZZZ", 12),
    ("\u{1}", 6 * 14),
    ("ZZZZZZ", 6),
    ("x", 1),
  ]
  with_machine(() => {
    write_file("s.raw", runs.map(((part, times)) => part.repeat(times)).join(""))
    expect run_command("encode s.raw s.3pw --rate 8 --scale 0.01 --error 2 --top 0").stdout == """
      Length:   0:00:07.500, 60 samples on each wire
      Size:     99 bytes, from 361
      Error:    at most 2 V
      Tracking: lost 0 times, 0:00:07.500 coded directly
      Leftover: 1 byte

      """
    scene()
  })
}

test "events are summed up and listed, from a file or a pipe" with scenarios {
  listed = """
    Checked: 0:00:07.500, with a speed for 0:00:00.000
    Dip:     2, 0:00:02.250 in all, worst 168.4 V
    Swell:   1, 0:00:01.000 in all, worst 312.8 V
    Outage:  1, 0:00:02.250 in all, worst 4.0 V
    Slow:    none
    Fast:    none

          Start       Lasted  Kind    Wires  Worst    Sure
    0:00:00.250  0:00:01.750  dip     AB     168.4 V  yes
    0:00:00.250  0:00:01.000  swell   C      312.8 V  yes
    0:00:03.000  0:00:00.500  dip     C      208.5 V  maybe
    0:00:04.750  0:00:02.250  outage  ABC    4.0 V    yes

    """
  with_events(() => {
    expect run_command(list_events_in_it) == CommandResult { stdout: listed }
    expect run_command("events - --volts 230 --hz 2", input: contents("s.3pw")).stdout == listed
  })
}

const csv_heading = "start,lasted,kind,wires,worst,sure\n"

test "a span has the events of the readings that are wholly in it" with scenarios {
  with_events(() => {
    expect run_command("{list_events_in_it} --csv --from 3 --to 3.5").stdout
      == "{csv_heading}3.000,0.500,dip,C,208.5,maybe\n"
    expect run_command("{list_events_in_it} --csv --from 3.001 --to 3.5").stdout == csv_heading
    expect run_command("{list_events_in_it} --csv --from 3 --to 3.375").stdout == csv_heading
    expect run_command("{list_events_in_it} --from 7.5")
      == refusal("the recording ends at 0:00:07.500, so --from is too late")
    expect run_command("{list_events_in_it} --from 7 --to 1:00").stdout == """
      Checked: 0:00:00.500, with a speed for 0:00:00.000
      Dip:     none
      Swell:   none
      Outage:  none
      Slow:    none
      Fast:    none

      """
  })
}

test "a recording that's empty, or shorter than a cycle, has no events" with scenarios {
  (frames, length) = each((0, "0:00:00.000"), (15, "0:00:00.018"))
  with_recording(frames, () => {
    if frames == 0 {
      write_file("coded", empty_coded_file())
    } else {
      expect run_command(encode_it).exit_code == 0
    }

    listed = run_command("events coded --volts 9000000 --hz {each("50", "0.000000000001")}")
    expect listed.stdout.starts_with("Checked: {length}, with a speed for 0:00:00.000\n")
    expect listed.stdout.count("none") == 5
  })
}

test "events aren't looked for with too few samples in a cycle" with scenarios {
  with_events(() => {
    expect run_command("events s.3pw --volts 230 --hz 2.5") == refusal("too few samples in a cycle")
  })
}

test "limits that are missing, out of order or not above zero are refused" with scenarios {
  limits = each(
    "--volts 230",
    "--hz 2",
    "--volts 0 --hz 2",
    "--volts 230 --hz -2",
    "--volts 230 --hz 2 --low 0",
    "--volts 230 --hz 2 --slow 0",
    "--volts 230 --hz 2 --low 253",
    "--volts 230 --hz 2 --high 207",
    "--volts 230 --hz 2 --slow 2.1",
    "--volts 230 --hz 2 --slow 3 --fast 2.5",
    "--volts 230 --hz 2 --from 1 --to 1",
  )
  with_events(() => {
    refused = run_command("events s.3pw {limits}")
    expect (refused.exit_code, refused.stdout) == (2, "")
  })
}

test "a damaged file lists no events, but the time that it gives can be asked for" with scenarios {
  with_events(() => {
    whole = run_command(list_events_in_it)
    var coded = contents("s.3pw")
    write_file("s.3pw", coded[..coded.size - 1])
    expect run_command("{list_events_in_it} --csv")
      == refusal("the coded file is cut short after 0:00:07.500")
    expect run_command("{list_events_in_it} --to 0:00:07.500") == whole

    coded[31] ^= 1
    write_file("s.3pw", coded)
    expect run_command(list_events_in_it) == refusal("the coded file is damaged after 0:00:00.000")
    expect run_command("{list_events_in_it} --to 0:00:00.000 --csv")
      == CommandResult { stdout: csv_heading }
  })
}

// Runs a test's commands on a machine where `m.3pw` is exact, and has five half seconds in which a
// wire is near a limit: 208 V, 205.2 V, 203 V, 252 V and 210.5 V.
fn with_near_misses(scene: fn()) {
  usual = "<Z<Z<Z"
  misses = ["@Q<Z<Z", "<Z(P<Z", "<Z<ZLO", "pb<Z<Z", "<Z:R<Z"].map(frame => frame.repeat(4))
  with_machine(() => {
    write_file("m.raw", usual.repeat(4) + misses.join(usual.repeat(12)) + usual.repeat(4))
    expect run_command("encode m.raw m.3pw --rate 8 --scale 0.01 --error 0 --top 0").stdout == """
      Length:   0:00:09.500, 76 samples on each wire
      Size:     216 bytes, from 456
      Error:    at most 0 V
      Tracking: lost 0 times, 0:00:09.500 coded directly

      """
    scene()
  })
}

const list_near_misses = "events m.3pw --volts 230 --hz 2"

test "a margin takes the place of the file's error" with scenarios {
  listed = """
    Checked: 0:00:09.500, with a speed for 0:00:00.000
    Dip:     3, 0:00:01.500 in all, worst 203.0 V
    Swell:   1, 0:00:00.500 in all, worst 252.0 V
    Outage:  none
    Slow:    none
    Fast:    none

          Start       Lasted  Kind   Wires  Worst    Sure
    0:00:00.500  0:00:00.500  dip    A      208.0 V  maybe
    0:00:02.500  0:00:00.500  dip    B      205.2 V  maybe
    0:00:04.500  0:00:00.500  dip    C      203.0 V  yes
    0:00:06.500  0:00:00.500  swell  A      252.0 V  maybe

    """
  with_near_misses(() => {
    expect run_command("{list_near_misses} --margin 3.5") == CommandResult { stdout: listed }
  })
}

test "a margin is used exactly, and may be zero" with scenarios {
  listed = """
    start,lasted,kind,wires,worst,sure
    0.500,0.500,dip,A,208.0,maybe
    2.500,0.500,dip,B,205.2,maybe
    4.500,0.500,dip,C,203.0,yes
    6.500,0.500,swell,A,252.0,maybe
    8.500,0.500,dip,B,210.5,maybe

    """
  with_near_misses(() => {
    for margin in ["3.505", "3.500000000001"] {
      expect run_command("{list_near_misses} --margin {margin} --csv")
        == CommandResult { stdout: listed }
    }

    expect run_command("{list_near_misses} --margin 0 --csv") == CommandResult {
      stdout: "{csv_heading}2.500,0.500,dip,B,205.2,yes\n4.500,0.500,dip,C,203.0,yes\n",
    }
  })
}

test "a margin that's under the file's error gives way to it, and the run says so" with scenarios {
  stderr = "threephase: --margin is under the file's error, so 2 V was used\n"
  with_events(() => {
    command = "{list_events_in_it}{each("", " --csv")}"
    usual = run_command(command)
    expect run_command("{command} --margin 2") == usual
    expect run_command("{command} --margin 1.999999999999") == CommandResult { ..usual, stderr }
    expect run_command("{command} --margin 0") == CommandResult { ..usual, stderr }
  })
}

test "a margin that's negative, too fine or not a number is refused" with scenarios {
  margin = each("wide", "-1", "-0.000000000001", "3.0000000000001")
  with_events(() => {
    refused = run_command("{list_events_in_it} --margin {margin}")
    expect (refused.exit_code, refused.stdout) == (2, "")
    expect refused.stderr.lines()[0].contains("--margin")
  })
}

fn bad_option(message: Str) -> CommandResult {
  CommandResult { exit_code: 2, stderr: "threephase: {message} (see --help)\n" }
}

const for_its_places = " has to be a number with at most 12 decimal places"

test "every figure that can't be read is refused for its real fault" with scenarios {
  encoding_with = "encode raw coded --rate 8 --scale 1 --error 1"
  (command, option) = each(
    (encoding_with, "--scale"),
    (encoding_with, "--error"),
    (list_events_in_it, each("--volts", "--hz", "--low", "--high", "--slow", "--fast", "--margin")),
  )
  with_recording(1, () => {
    for (figure, fault) in [
      ("9223372.036854775808", " is too large"),
      ("10000000", " is too large"),
      ("10000000.5", " is too large"),
      ("123456789012345678901234567890123456789012345", " is too large"),
      ("1e999", " is too large"),
      ("-10000000", ": can't be negative"),
      ("-1e999", ": can't be negative"),
      ("9000000.0000000000001", for_its_places),
      ("1e-999", for_its_places),
      ("10000000V", for_its_places),
      ("inf", for_its_places),
    ] {
      expect run_command("{command} {option} {figure}") == bad_option("{option}{fault}")
      expect run_command("{command} {option}={figure}") == bad_option("{option}{fault}")
    }
  })
}

test "the largest figure is accepted, and other options keep their own messages" with scenarios {
  with_events(() => {
    expect run_command("{list_events_in_it} --margin 9223372.036854775807").exit_code == 0
    expect run_command("encode raw coded --rate 10000000000 --scale 1 --error 1")
      == bad_option("--rate must be 1 to 4294967295")
  })
}
