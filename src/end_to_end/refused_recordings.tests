// `encode` refuses an empty recording or a WAV file, and then changes nothing.
import server/scenarios { CommandResult, read_file_bytes, run_command, start_command, write_file }
import ./machine {
  contents, encode_it, keeps_other, refusal, save_older_coded_file, with_machine, with_recording,
}

const is_empty = "the recording is empty"
const is_wav = "the recording is a WAV file, but raw samples are needed"

// A pipe pauses after some of the recording's bytes.
type Feed = file | pipe(first: u8)
type Older = missing | empty | coded

// Spoils a WAV file's first twelve bytes, unless it only changes the size that's among them.
type Alteration = nothing | cut(size: u8) | flipped(at: u8, bit: u8) | shifted(by: u8)

// Encodes a recording. It has to come back whole, or else be refused and change nothing.
fn expect_kept_or_refused(raw: [u8], feed: Feed, older: Older, refused: Str?) {
  with_recording(1, () => {
    if older == :empty { write_file("coded", "") }
    if older == :coded { expect run_command(encode_it).exit_code == 0 }
    before = read_file_bytes("coded")

    write_file("raw", raw)
    input = if feed == :file { "raw" } else { "-" }
    process = start_command("encode {input} coded --force --rate 2 --scale 1 --error 0")
    if feed is :pipe(first) {
      pause = min(first % 16, raw.size)
      process.type_bytes(raw[..pause])
      if process.wait_for_exit(1s) is none {
        process.type_bytes(raw[pause..])
        process.close_input()
      }
    }

    exit_code = process.wait_for_exit(10s)
    if refused is some(message) {
      expect (exit_code, process.stdout(), process.stderr()) == (1, "", refusal(message).stderr)
      expect read_file_bytes("coded") == before
    } else {
      expect exit_code == 0
      expect run_command("decode coded restored") == CommandResult {}
      expect contents("restored") == raw
    }
  })
}

test "a feeder that fails doesn't wipe out the week" with scenarios {
  options = "--rate 2 --scale 1 --error 0 --top 0"
  with_machine(() => {
    write_file("week.raw", "RIFFAABBWAVX")
    expect run_command("encode week.raw week.3pw {options}").stdout == """
      Length:   0:00:01.000, 2 samples on each wire
      Size:     65 bytes, from 12
      Error:    at most 0 V
      Tracking: lost 0 times, 0:00:01.000 coded directly

      """
    expect run_command("encode - week.3pw --force {options}", input: "") == refusal(is_empty)
    expect run_command("decode week.3pw -") == CommandResult { stdout: "RIFFAABBWAVX" }
  })
}

test "a recording is refused only if it has no bytes, and then nothing changes" with scenarios {
  raw = "AABBCCDDEEFFG".bytes[..each(0, 1, 5, 6, 13)]
  refused: Str? = if raw.is_empty() { is_empty } else { none }
  expect_kept_or_refused(raw, each(Feed.file, :pipe(0), :pipe(3)), each(Older.all), refused)
}

test "a WAV file's header isn't taken for samples" with scenarios {
  rest = "sizeWAVEfmt 0123456789abcdefghijdatasizeAABBCCDDEEFF"
  options = "--rate 2 --scale 1 --error 0 --top 0"
  with_machine(() => {
    older = save_older_coded_file()
    expect run_command("encode - coded --force {options}", input: "RIFF{rest}") == refusal(is_wav)
    expect contents("coded") == older

    write_file("long.wav", "RF64{rest}")
    expect run_command("encode long.wav new.3pw {options}") == refusal(is_wav)
    expect read_file_bytes("new.3pw") is none
  })
}

test "a WAV file is refused, and all that's nearly one is kept" (
  is_long: Bool,
  size: [u8; 4],
  rest: List<u8>,
  alteration: Alteration,
  feed: Feed,
  older: Older,
) with scenarios {
  var raw = concat([if is_long { "RF64" } else { "RIFF" }, size, "WAVE", rest])
  var refused: Str? = none
  match alteration {
    :nothing => refused = is_wav
    :cut(kept) => raw.truncate(1 + kept % 11)
    :shifted(by) => raw.insert(0, by % 64)
    :flipped(at, bit) => {
      raw[at % 12] ^= u8(1) << (bit % 8)
      if 4 <= at % 12 < 8 { refused = is_wav }
    }
  }

  expect_kept_or_refused(raw, feed, older, refused)
}

test "a refusal about the output comes before one about the recording" with scenarios {
  options = "--rate 2 --scale 1 --error 0"
  raw = each("", "RIFFsizeWAVE")
  with_machine(() => {
    write_file("raw", raw)
    write_file("notes", "not coded")
    expect run_command("encode raw raw {options} --force")
      == refusal("the output is the same file as the input")
    expect run_command("encode raw notes {options}")
      == refusal("the output already exists; use --force to replace it")
    expect run_command("encode raw notes {options} --force") == refusal(keeps_other)
    expect run_command("encode raw nowhere/coded {options}").stderr.contains("no such file")
  })
}
