// A recording is coded, reported on and restored.
import server/scenarios { CommandResult, run_command, write_file }
import ../generator { Generator, Running }
import ../samples
import ./machine { contents, encode_it, keeps_coded, refusal, with_machine, with_recording }

test "every sample comes back, within the chosen voltage error" with scenarios {
  frames = each(1, 200)
  with_recording(frames, () => {
    expect run_command(encode_it).exit_code == 0
    expect run_command("decode coded restored") == CommandResult {}
    expect contents("restored").size == 6 * frames

    restored = samples.from_bytes(contents("restored"))
    for i, sample in samples.from_bytes(contents("raw")) {
      expect (F64(restored[i]) - F64(sample)).abs() * 0.02 <= 1.01
    }
  })
}

test "an error of 0 restores the recording exactly, even from standard input" with scenarios {
  with_recording(100, () => {
    encoded =
      run_command("encode - coded --rate 800 --scale 0.02 --error 0", input: contents("raw"))
    expect encoded.exit_code == 0
    expect run_command("decode - restored", input: contents("coded")) == CommandResult {}
    expect contents("restored") == contents("raw")
  })
}

test "a span can be restored as seconds and volts" with scenarios {
  with_machine(() => {
    write_file("raw", samples.to_bytes([1, 2, 3, 16_260, -1, 0, -32_768, 50, 7, 4, 5, 6]))
    expect run_command("encode raw coded --rate 800 --scale 0.02 --error 0").exit_code == 0
    expect run_command("decode coded - --csv --from 0.001 --to 0.003").stdout
      == "seconds,a,b,c\n0.001250000,325.2,-0.02,0\n0.002500000,-655.36,1,0.14\n"
    expect run_command("decode coded part --from 0.005")
      == refusal("the recording ends at 0:00:00.005, so --from is too late")
    expect run_command("decode coded part --from 2 --to 1").exit_code == 2
  })
}

test "both ends get the same list, and it points at the sag" with scenarios {
  var generator = Generator(800)
  sag = Running { peaks: [10_000.0, 16_260.0, 16_260.0] }
  raw = generator.record(3_200, time => if 3.32 < time < 3.5999 { sag } else { Running {} })
  with_machine(() => {
    write_file("raw", samples.to_bytes(raw))
    encoded = run_command("{encode_it} --top 1")

    // Wire A loses 88.5 V. A third of that comes off the size, and a third is imbalance.
    expect encoded.stdout == """
      Length:   0:00:04.000, 3,200 samples on each wire
      Size:     128 bytes, from 19,200
      Error:    at most 1 V
      Tracking: lost 0 times, 0:00:00.000 coded directly

             Time  Bytes  Hz    Volts           Imbalance  Recorded
      0:00:03.280     63  50.0  200.5 to 230.0  29.5       size, imbalance, corrections

      """
    expect run_command("moments coded --top 1") == encoded
  })
}

test "a recording that a power cut ended is coded, with nothing dropped" with scenarios {
  with_machine(() => {
    write_file("cut.raw", "AABBCCDDEEFFGGHHI")
    write_file("cut.3pw", "")
    encoded = run_command("encode cut.raw cut.3pw --force --rate 2 --scale 1 --error 0 --top 0")
    report = """
      Length:   0:00:01.000, 2 samples on each wire
      Size:     69 bytes, from 17
      Error:    at most 0 V
      Tracking: lost 0 times, 0:00:01.000 coded directly
      Leftover: 5 bytes

      """
    expect encoded == CommandResult { stdout: report }
    expect run_command("moments cut.3pw --top 0") == encoded
    expect run_command("demo --out cut.3pw --minutes 1 --force") == refusal(keeps_coded)

    expect run_command("decode cut.3pw -") == CommandResult { stdout: "AABBCCDDEEFFGGHHI" }
    expect run_command("decode cut.3pw - --from 0.5") == CommandResult { stdout: "DDEEFF" }
    csv = "seconds,a,b,c\n0.000000000,16705,16962,17219\n0.500000000,17476,17733,17990\n"
    expect run_command("decode cut.3pw - --csv") == CommandResult { stdout: csv }
  })
}

test "a recording of one byte is kept" with scenarios {
  with_machine(() => {
    write_file("raw", "A")
    expect run_command(encode_it).stdout == """
      Length:   0:00:00.000, 0 samples on each wire
      Size:     35 bytes, from 1
      Error:    at most 1 V
      Tracking: lost 0 times, 0:00:00.000 coded directly
      Leftover: 1 byte

      """
    expect run_command("decode coded -") == CommandResult { stdout: "A" }
  })
}

test "an error of under one count is exact, and a span may end between frames" with scenarios {
  report = """
    Length:   0:00:01.666, 5 samples on each wire
    Size:     83 bytes, from 30
    Error:    at most 0 V
    Tracking: lost 0 times, 0:00:01.666 coded directly

    """
  moments = """
           Time  Bytes  Hz  Volts  Imbalance  Recorded
    0:00:00.000     49  -   -      -          direct coding

    """
  with_machine(() => {
    write_file("t.raw", "A0B1C2!~ @z05P0001ZZAAzz9a8b7c")
    expect run_command("encode t.raw t.3pw --rate 3 --scale 0.02 --error 0.019 --top 0")
      == CommandResult { stdout: report }
    expect run_command("moments t.3pw") == CommandResult { stdout: "{report}\n{moments}" }

    csv = "seconds,a,b,c\n0.333333333,645.78,328.32,248.2\n0.666666666,410.66,246.72,251.84\n"
    expect run_command("decode t.3pw - --csv --from 0.001 --to 1") == CommandResult { stdout: csv }
    expect run_command("decode t.3pw - --from 1.667")
      == refusal("the recording ends at 0:00:01.666, so --from is too late")
  })
}
