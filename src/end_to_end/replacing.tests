// Which files a run may replace, and what it leaves when it fails.
import file_details
import server/scenarios {
  CommandResult, check_all_or_nothing, main_host, run_command, start_command, write_file,
}
import ./machine {
  contents, encode_it, keeps_coded, keeps_other, refusal, save_older_coded_file, with_machine,
  with_recording,
}

const encode_to_out = "encode - out --rate 800 --scale 1 --error 9"

// A file that's in a run's way: a coded one, the start of one and then anything, or a damaged one.
type InTheWay = whole | cut(size: u8, rest: List<u8>) | flipped(at: u8)

fn InTheWay.made_from(self, take coded: List<u8>) -> List<u8> {
  match self {
    :whole => {}
    :cut(size, rest) => return concat([coded.first_items(size % 32), rest])
    :flipped(at) => coded[at % 32] ^= 1
  }

  coded
}

// Runs a command on `raw` or `coded`, and puts a file at its output before or during the run.
fn expect_kind_kept(command: Str, in_the_way: InTheWay, comes_late: Bool) {
  with_recording(1, () => {
    expect run_command(encode_it).exit_code == 0
    older = in_the_way.made_from(contents("coded"))
    is_encoding = command.starts_with("encode")

    if not comes_late { write_file("out", older) }
    process = start_command("{command} --force")
    process.type_bytes(contents(if is_encoding { "raw" } else { "coded" }))
    if comes_late {
      expect process.wait_for_exit(1s) is none
      write_file("out", older)
    }

    was_coded = older.starts_with(contents("coded")[..22])
    if older.is_empty() or was_coded == is_encoding {
      process.close_input()
      expect process.wait_for_exit(10s) == 0
      expect contents("out") != older or (older.is_empty() and command.starts_with("demo"))
    } else {
      // If the file was there all along, the run doesn't wait for the end of its input to say so.
      if comes_late { process.close_input() }
      expect process.wait_for_exit(10s) == 1
      expect process.stderr() == refusal(if was_coded { keeps_coded } else { keeps_other }).stderr
      expect contents("out") == older
    }
  })
}

test "a file is only replaced by force, and the input never is" with scenarios {
  with_recording(10, () => {
    raw = contents("raw")
    expect run_command(encode_it).exit_code == 0
    expect run_command("decode coded raw")
      == refusal("the output already exists; use --force to replace it")
    expect run_command("encode raw ./raw --rate 800 --scale 1 --error 1 --force")
      == refusal("the output is the same file as the input")
    expect contents("raw") == raw
  })
}

test "a run doesn't replace a file that another run saved while it was reading" with scenarios {
  (command, input) = each((encode_to_out, "raw"), ("decode - out", "coded"))
  with_recording(10, () => {
    expect run_command(encode_it).exit_code == 0
    slow = start_command(command)
    slow.type_bytes(contents(input))
    expect slow.wait_for_exit(1s) is none

    expect run_command("decode coded out --csv") == CommandResult {}
    saved = contents("out")
    slow.close_input()
    expect slow.wait_for_exit(10s) == 1
    expect slow.stderr() == "threephase: the output already exists; use --force to replace it\n"
    expect contents("out") == saved
  })
}

test "a recording that's piped in isn't replaced by its coded form" with scenarios {
  with_machine(() => {
    write_file("v.raw", "AABBCCDDEEFF")
    expect run_command("encode - v.raw --force --rate 2 --scale 1 --error 0", input: "AABBCCDDEEFF")
      == refusal(keeps_other)
    expect contents("v.raw") == "AABBCCDDEEFF".bytes
  })
}

test "a coded file that's piped in isn't replaced by a part of its recording" with scenarios {
  with_recording(10, () => {
    expect run_command(encode_it).exit_code == 0
    coded = contents("coded")
    expect run_command("decode - coded --force --to 0.005", input: coded) == refusal(keeps_coded)
    expect contents("coded") == coded
  })
}

test "a file is replaced only by one of its own kind" (in_the_way: InTheWay) with scenarios {
  for comes_late in [false, true] {
    expect_kind_kept(encode_to_out, in_the_way, comes_late)
    expect_kind_kept("decode - out", in_the_way, comes_late)
  }

  expect_kind_kept("demo --out out --minutes 0", in_the_way, comes_late: false)
}

test "it takes all of a header, and no more, to make a file a coded one" with scenarios {
  command = each(encode_to_out, "decode - out --csv")
  expect_kind_kept(command, :cut(each(0, 1, 4, 21, 22, 23), []), comes_late: false)
}

test "a file that can't be read isn't replaced" with scenarios {
  command = each(encode_to_out, "decode coded out", "demo --out out --minutes 0")
  older = each("", "an older file")
  with_recording(1, () => {
    expect run_command(encode_it).exit_code == 0
    write_file("out", older)
    main_host().run_function(() => file_details.chmod("out", 0o200) catch e { panic("{e}") })
    expect run_command("{command} --force") == refusal("\"out\": access is denied")
    expect contents("out") == older.bytes
  })
}

test "whatever fails, the output is the old file or the whole new one" with scenarios {
  with_recording(10, () => {
    _ = save_older_coded_file()
    check_all_or_nothing("{encode_it} --force")
  })
}

test "whatever fails, a restored recording is the old file or the whole new one" with scenarios {
  with_recording(10, () => {
    expect run_command(encode_it).exit_code == 0
    check_all_or_nothing("decode coded raw --force")
  })
}

test "a run that can't print its report leaves the old output as it was" with scenarios {
  with_recording(10, () => {
    older = save_older_coded_file()
    process = start_command("{encode_it} --force", has_piped_output: true)
    process.close_output()
    expect process.wait_for_exit(10s) == 1
    expect contents("coded") == older
  })
}
