expect "{Elapsed.at_frame(3_200 * 612_123 + 801, 3_200)}" == "170:02:03.250"
expect Elapsed.read("90") == Elapsed { milliseconds: 90_000 }
expect Elapsed.read("1:30.5") == Elapsed { milliseconds: 90_500 }
expect Elapsed { milliseconds: Int.max_value() }.frames(3_200) is none

test "what isn't a time is refused" {
  text =
    each("", ":", "1:", "-1", "-0:30", "1:60", "1:2:3:4", "1.0001", "1s", "9000000000000000:0:0")
  expect Elapsed.read(text) is none
}

test "a time is read back as it was printed" (time: Elapsed) {
  expect Elapsed.read("{time}") == time
}

test "stopping at a frame's printed time never goes past that frame" (frame: u32, rate: Rate) {
  expect Elapsed.at_frame(frame, rate).frames(rate) is some(frames) and frames <= frame
}
