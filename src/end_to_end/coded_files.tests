// A coded file is refused if it's missing or damaged, and is read whichever build made it.
import codec
import crc
import server/scenarios { CommandResult, read_file_bytes, run_command, write_file }
import ../file_format { FileWriter }
import ../segment { Segment }
import ../settings { Settings }
import ./machine {
  contents, csv_heading, empty_coded_file, encode_it, list_events_in_it, refusal, with_events,
  with_machine, with_recording,
}

test "bad input is refused, and leaves no output" with scenarios {
  with_recording(100, () => {
    expect run_command("decode raw restored") == refusal("that isn't a coded recording")
    expect run_command("moments raw") == refusal("that isn't a coded recording")
    expect run_command("decode x restored") == refusal("\"x\": no such file or folder")
    expect run_command("encode x coded --rate 800 --scale 1 --error 1")
      == refusal("\"x\": no such file or folder")
    expect read_file_bytes("coded") is none and read_file_bytes("restored") is none
  })
}

test "a file that was cut short is refused, but what came before can be asked for" with scenarios {
  with_recording(200, () => {
    expect run_command(encode_it).exit_code == 0
    coded = contents("coded")
    write_file("coded", coded[..coded.size - 1])
    expect run_command("decode coded restored")
      == refusal("the coded file is cut short after 0:00:00.250")
    expect read_file_bytes("restored") is none

    expect run_command("decode coded restored --to 0:00:00.250") == CommandResult {}
    expect contents("restored").size == 6 * 200
  })
}

test "a file that was changed on the way is refused by both commands" with scenarios {
  (at, message) = each(
    (16, "the coded file's header is damaged"),
    (31, "the coded file is damaged after 0:00:00.000"),
  )
  with_recording(10, () => {
    expect run_command(encode_it).exit_code == 0
    var coded = contents("coded")
    coded[at] ^= 1
    write_file("coded", coded)
    write_file("restored", "an older file")
    expect run_command("moments coded") == refusal(message)
    expect run_command("decode coded restored --force") == refusal(message)
    expect contents("restored") == "an older file".bytes
  })
}

test "a segment that makes no sense is refused, even if its checksum is right" with scenarios {
  var file = FileWriter()
  header = file.header(Settings { rate: 800, scale: 1, tolerance: 0 })
  nonsense = file.segment(Segment { frames: 64, payload: [1, 2, 3] })
  coded = header + nonsense + file.end([])
  with_machine(() => {
    expect run_command("decode - -", input: coded)
      == refusal("the coded file is damaged after 0:00:00.000")
  })
}

test "a damaged file lists no events, but the time that it gives can be asked for" with scenarios {
  with_events(() => {
    whole = run_command(list_events_in_it)
    var coded = contents("s.3pw")
    write_file("s.3pw", coded[..coded.size - 1])
    expect run_command("{list_events_in_it} --csv")
      == refusal("the coded file is cut short after 0:00:07.500")
    expect run_command("{list_events_in_it} --to 0:00:07.500") == whole

    coded[31] ^= 1
    write_file("s.3pw", coded)
    expect run_command(list_events_in_it) == refusal("the coded file is damaged after 0:00:00.000")
    expect run_command("{list_events_in_it} --to 0:00:00.000 --csv")
      == CommandResult { stdout: csv_heading }
  })
}

// The committee and the engineer may have different builds. If this fails, the format has changed,
// and needs a new version. The file has a lock, steers, new terms, corrections and direct coding.
test "a file of version 1 still restores to the same samples" with scenarios {
  lines = [
    "M1BXASADAAAAyBeoBAAAABQASWSA/EcBAABvAAAAfm/8Av//gBmeL+U0Ojo74SeZ8M2H+YIvh3rzersk",
    "kzfxareWwamOQK3xGXo1v+m0en69KSS+2ZVXCwkodjtTXXU3BV/My+GRVblSl7+Z6sRumEUcLOCNjpSz",
    "c2ZagpADvx8nbVC9gqQFSc2AAAAAa4NuWwAAAAAAAAAAGwNgLA==",
  ]
  with_machine(() => {
    write_file("coded", codec.from_base64(lines.join("")) else panic("that's base64"))
    expect run_command("decode coded restored") == CommandResult {}
    expect crc.crc32(0, contents("restored")) == 0x82d2d2dd
  })
}

test "an empty coded file still restores" with scenarios {
  with_machine(() => {
    write_file("coded", empty_coded_file())
    expect run_command("decode coded restored") == CommandResult {}
    expect contents("restored").is_empty()
    expect run_command("moments coded").stdout.starts_with("Length:   0:00:00.000, 0 samples")
  })
}
