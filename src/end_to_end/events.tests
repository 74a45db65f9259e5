// `events` lists what it finds, in a span and with a margin.
import server/scenarios { CommandResult, run_command, write_file }
import ./machine {
  contents, csv_heading, empty_coded_file, encode_it, list_events_in_it, refusal, with_events,
  with_machine, with_recording,
}

const list_near_misses = "events m.3pw --volts 230 --hz 2"

// Runs a test's commands on a machine where `m.3pw` is exact, and has five half seconds in which a
// wire is near a limit: 208 V, 205.2 V, 203 V, 252 V and 210.5 V.
fn with_near_misses(scene: fn()) {
  usual = "<Z<Z<Z"
  misses = ["@Q<Z<Z", "<Z(P<Z", "<Z<ZLO", "pb<Z<Z", "<Z:R<Z"].map(frame => frame.repeat(4))
  with_machine(() => {
    write_file("m.raw", usual.repeat(4) + misses.join(usual.repeat(12)) + usual.repeat(4))
    expect run_command("encode m.raw m.3pw --rate 8 --scale 0.01 --error 0 --top 0").stdout == """
      Length:   0:00:09.500, 76 samples on each wire
      Size:     216 bytes, from 456
      Error:    at most 0 V
      Tracking: lost 0 times, 0:00:09.500 coded directly

      """
    scene()
  })
}

test "events are summed up and listed, from a file or a pipe" with scenarios {
  listed = """
    Checked: 0:00:07.500, with a speed for 0:00:00.000
    Dip:     2, 0:00:02.250 in all, worst 168.4 V
    Swell:   1, 0:00:01.000 in all, worst 312.8 V
    Outage:  1, 0:00:02.250 in all, worst 4.0 V
    Slow:    none
    Fast:    none

          Start       Lasted  Kind    Wires  Worst    Sure
    0:00:00.250  0:00:01.750  dip     AB     168.4 V  yes
    0:00:00.250  0:00:01.000  swell   C      312.8 V  yes
    0:00:03.000  0:00:00.500  dip     C      208.5 V  maybe
    0:00:04.750  0:00:02.250  outage  ABC    4.0 V    yes

    """
  with_events(() => {
    expect run_command(list_events_in_it) == CommandResult { stdout: listed }
    expect run_command("events - --volts 230 --hz 2", input: contents("s.3pw")).stdout == listed
  })
}

test "a span has the events of the readings that are wholly in it" with scenarios {
  with_events(() => {
    expect run_command("{list_events_in_it} --csv --from 3 --to 3.5").stdout
      == "{csv_heading}3.000,0.500,dip,C,208.5,maybe\n"
    expect run_command("{list_events_in_it} --csv --from 3.001 --to 3.5").stdout == csv_heading
    expect run_command("{list_events_in_it} --csv --from 3 --to 3.375").stdout == csv_heading
    expect run_command("{list_events_in_it} --from 7.5")
      == refusal("the recording ends at 0:00:07.500, so --from is too late")
    expect run_command("{list_events_in_it} --from 7 --to 1:00").stdout == """
      Checked: 0:00:00.500, with a speed for 0:00:00.000
      Dip:     none
      Swell:   none
      Outage:  none
      Slow:    none
      Fast:    none

      """
  })
}

test "a recording that's empty, or shorter than a cycle, has no events" with scenarios {
  (frames, length) = each((0, "0:00:00.000"), (15, "0:00:00.018"))
  with_recording(frames, () => {
    if frames == 0 {
      write_file("coded", empty_coded_file())
    } else {
      expect run_command(encode_it).exit_code == 0
    }

    listed = run_command("events coded --volts 9000000 --hz {each("50", "0.000000000001")}")
    expect listed.stdout.starts_with("Checked: {length}, with a speed for 0:00:00.000\n")
    expect listed.stdout.count("none") == 5
  })
}

test "events aren't looked for with too few samples in a cycle" with scenarios {
  with_events(() => {
    expect run_command("events s.3pw --volts 230 --hz 2.5") == refusal("too few samples in a cycle")
  })
}

test "a margin takes the place of the file's error" with scenarios {
  listed = """
    Checked: 0:00:09.500, with a speed for 0:00:00.000
    Dip:     3, 0:00:01.500 in all, worst 203.0 V
    Swell:   1, 0:00:00.500 in all, worst 252.0 V
    Outage:  none
    Slow:    none
    Fast:    none

          Start       Lasted  Kind   Wires  Worst    Sure
    0:00:00.500  0:00:00.500  dip    A      208.0 V  maybe
    0:00:02.500  0:00:00.500  dip    B      205.2 V  maybe
    0:00:04.500  0:00:00.500  dip    C      203.0 V  yes
    0:00:06.500  0:00:00.500  swell  A      252.0 V  maybe

    """
  with_near_misses(() => {
    expect run_command("{list_near_misses} --margin 3.5") == CommandResult { stdout: listed }
  })
}

test "a margin is used exactly, and may be zero" with scenarios {
  listed = """
    start,lasted,kind,wires,worst,sure
    0.500,0.500,dip,A,208.0,maybe
    2.500,0.500,dip,B,205.2,maybe
    4.500,0.500,dip,C,203.0,yes
    6.500,0.500,swell,A,252.0,maybe
    8.500,0.500,dip,B,210.5,maybe

    """
  with_near_misses(() => {
    for margin in ["3.505", "3.500000000001"] {
      expect run_command("{list_near_misses} --margin {margin} --csv")
        == CommandResult { stdout: listed }
    }

    expect run_command("{list_near_misses} --margin 0 --csv") == CommandResult {
      stdout: "{csv_heading}2.500,0.500,dip,B,205.2,yes\n4.500,0.500,dip,C,203.0,yes\n",
    }
  })
}

test "a margin that's under the file's error gives way to it, and the run says so" with scenarios {
  stderr = "threephase: --margin is under the file's error, so 2 V was used\n"
  with_events(() => {
    command = "{list_events_in_it}{each("", " --csv")}"
    usual = run_command(command)
    expect run_command("{command} --margin 2") == usual
    expect run_command("{command} --margin 1.999999999999") == CommandResult { ..usual, stderr }
    expect run_command("{command} --margin 0") == CommandResult { ..usual, stderr }
  })
}

test "a margin gives way to the error in whole counts, not to the one asked for" with scenarios {
  with_machine(() => {
    write_file("u.raw", "ZZZZZZ".repeat(8) + "ZZZZQQ".repeat(4) + "ZZZZZZ".repeat(8))
    expect run_command("encode u.raw u.3pw --rate 8 --scale 0.01 --error 2.009 --top 0").stdout
      == """
        Length:   0:00:02.500, 20 samples on each wire
        Size:     64 bytes, from 120
        Error:    at most 2 V
        Tracking: lost 0 times, 0:00:02.500 coded directly

        """
    expect run_command("events u.3pw --volts 230 --hz 2 --margin 1 --csv") == CommandResult {
      stdout: "{csv_heading}1.000,0.500,dip,C,208.5,maybe\n",
      stderr: "threephase: --margin is under the file's error, so 2 V was used\n",
    }
  })
}
