expect "{Elapsed.at_frame(3_200 * 612_123 + 801, 3_200)}" == "170:02:03.250"
expect Elapsed.read("90") == Elapsed { milliseconds: 90_000 }
expect Elapsed.read("1:30.5") == Elapsed { milliseconds: 90_500 }
expect Elapsed { milliseconds: Int.max_value() }.frames(3_200) is none

test "what isn't a time is refused" {
  text =
    each("", ":", "1:", "-1", "-0:30", "1:60", "1:2:3:4", "1.0001", "1s", "9000000000000000:0:0")
  expect Elapsed.read(text) is none
}

test "only the seconds may have a decimal point or a fraction" {
  (text, milliseconds) =
    each(("2", 2_000), ("2.", 2_000), ("2.0", 2_000), ("2.25", 2_250), ("25e-1", 2_500))
  (before, counted) = each(("", 0), ("1:", 60_000), ("1:01:", 3_660_000))
  expect Elapsed.read("{before}{text}") == Elapsed { milliseconds: counted + milliseconds }

  as_minutes_or_hours = each("{text}:00", "1:{text}:00", "{text}:00:00")
  expect (Elapsed.read(as_minutes_or_hours) is not none) == (text == "2")
}

test "a time is read back as it was printed" (time: Elapsed) {
  expect Elapsed.read("{time}") == time
}

test "stopping at a frame's printed time never goes past that frame" (frame: u32, rate: Rate) {
  expect Elapsed.at_frame(frame, rate).frames(rate) is some(frames) and frames <= frame
}
