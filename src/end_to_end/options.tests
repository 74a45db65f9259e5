// A bad command line exits with 2, and says what's wrong with it.
import server/scenarios { CommandResult, run_command }
import ./machine { encode_it, list_events_in_it, with_events, with_recording }

const for_its_places = " has to be a number with at most 12 decimal places"

fn bad_option(message: Str) -> CommandResult {
  CommandResult { exit_code: 2, stderr: "threephase: {message} (see --help)\n" }
}

test "settings that are missing or out of range are refused" with scenarios {
  settings = each(
    "--rate 800 --scale 0.02",
    "--rate 0 --scale 0.02 --error 1",
    "--rate 800 --scale 0 --error 1",
    "--rate 800 --scale 0.0200000000001 --error 1",
    "--rate 800 --scale 0.02 --error=-1",
  )
  with_recording(1, () => {
    expect run_command("encode raw coded {settings}").exit_code == 2
  })
}

test "limits that are missing, out of order or not above zero are refused" with scenarios {
  limits = each(
    "--volts 230",
    "--hz 2",
    "--volts 0 --hz 2",
    "--volts 230 --hz -2",
    "--volts 230 --hz 2 --low 0",
    "--volts 230 --hz 2 --slow 0",
    "--volts 230 --hz 2 --low 253",
    "--volts 230 --hz 2 --high 207",
    "--volts 230 --hz 2 --slow 2.1",
    "--volts 230 --hz 2 --slow 3 --fast 2.5",
    "--volts 230 --hz 2 --from 1 --to 1",
  )
  with_events(() => {
    refused = run_command("events s.3pw {limits}")
    expect (refused.exit_code, refused.stdout) == (2, "")
  })
}

test "a time with a point in its minutes is refused" with scenarios {
  command = each("decode coded -", "events coded --volts 230 --hz 50")
  option = each("--from", "--to")
  with_recording(1, () => {
    expect run_command(encode_it).exit_code == 0
    stderr = "threephase: {option} must be a time such as 90, 1:30 or 26:01:30.5 (see --help)\n"
    expect run_command("{command} {option} 1.30:00") == CommandResult { exit_code: 2, stderr }
  })
}

test "a margin that's negative, too fine or not a number is refused" with scenarios {
  margin = each("wide", "-1", "-0.000000000001", "3.0000000000001")
  with_events(() => {
    refused = run_command("{list_events_in_it} --margin {margin}")
    expect (refused.exit_code, refused.stdout) == (2, "")
    expect refused.stderr.lines()[0].contains("--margin")
  })
}

test "every figure that can't be read is refused for its real fault" with scenarios {
  encoding_with = "encode raw coded --rate 8 --scale 1 --error 1"
  (command, option) = each(
    (encoding_with, "--scale"),
    (encoding_with, "--error"),
    (list_events_in_it, each("--volts", "--hz", "--low", "--high", "--slow", "--fast", "--margin")),
  )
  with_recording(1, () => {
    for (figure, fault) in [
      ("9223372.036854775808", " is too large"),
      ("10000000", " is too large"),
      ("10000000.5", " is too large"),
      ("123456789012345678901234567890123456789012345", " is too large"),
      ("1e999", " is too large"),
      ("-10000000", ": can't be negative"),
      ("-1e999", ": can't be negative"),
      ("9000000.0000000000001", for_its_places),
      ("1e-999", for_its_places),
      ("10000000V", for_its_places),
      ("inf", for_its_places),
    ] {
      expect run_command("{command} {option} {figure}") == bad_option("{option}{fault}")
      expect run_command("{command} {option}={figure}") == bad_option("{option}{fault}")
    }
  })
}

test "the largest figure is accepted, and other options keep their own messages" with scenarios {
  with_events(() => {
    expect run_command("{list_events_in_it} --margin 9223372.036854775807").exit_code == 0
    expect run_command("encode raw coded --rate 10000000000 --scale 1 --error 1")
      == bad_option("--rate must be 1 to 4294967295")
  })
}
