import system { FakeDisk }

with Fs, Disk, FileInfo, FileControl = FakeDisk.new()

const usual = Settings { rate: 3_200, scale: 0.02, tolerance: 100 }

const two_segments: List<Segment> = [
  Segment { frames: 5, payload: [1, 2, 3] },
  Segment { frames: 7, payload: [4] },
]

fn parts_of(settings: Settings, segments: [Segment], leftover: Leftover = []) -> List<List<u8>> {
  var writer = FileWriter()
  var parts: List<List<u8>> = [writer.header(settings)]
  for segment in segments { parts.push(writer.segment(segment)) }
  parts + [writer.end(leftover)]
}

fn read_back(file: [u8]) -> (Settings, List<Segment>, Leftover) {
  Fs.files["coded"] = copy file
  var reader = FileReader(io.reader("coded")), segments = List<Segment>()
  while reader.next() is some(segment) { segments.push(segment) }
  (reader.settings, segments, reader.leftover)
}

test "a file is read back as it was written" (
  settings: Settings,
  segments: List<Segment>,
  leftover: Leftover,
) {
  file = parts_of(settings, segments, leftover).flatten()
  expect read_back(file) == (settings, segments, leftover)
}

test "every flipped bit is refused as damage, and every cut as a cut" {
  // Leftover zeros look like the start of another end.
  leftover = List.filled(each(0..6), u8(each(0, 1, 255)))
  file = parts_of(usual, two_segments, leftover).flatten()
  for at in 0..file.size {
    is_in_header = at < header_size + checksum_size
    if is_in_header {
      expect read_back(file[..at]) fails BadFile(:not_coded | :bad_header)
    } else {
      expect read_back(file[..at]) fails BadFile(:damaged(:cut_short, _, _))
    }

    for bit in 0..8 {
      var flipped = copy file
      flipped[at] ^= u8(1) << bit
      if is_in_header {
        expect read_back(flipped) fails BadFile(:not_coded | :bad_header)
      } else {
        expect read_back(flipped) fails BadFile(:damaged(:corrupt, _, _))
      }
    }
  }
}

test "the end holds the leftover bytes, but never a whole frame" {
  expect parts_of(usual, [], [7, 9])[1] == [0, 0, 0, 0, 2, 0, 0, 0, 7, 9, 0xc7, 0x9f, 0x3f, 0xea]

  var writer = FileWriter()
  header = writer.header(usual)
  end = writer.seal(framed(0, [1, 2, 3, 4, 5, 6]))
  expect read_back(header + end) fails BadFile(:damaged(:corrupt, 0, 3_200))
}

test "segments that are missing, repeated or swapped are refused" {
  parts = parts_of(usual, two_segments)
  order = each("023", "013", "01123", "0213")
  file = order.bytes.flat_map(digit => parts[digit - '0'])
  expect read_back(file) fails BadFile(:damaged(:corrupt, _, _))
}

test "a failure says how much came before it" {
  file = parts_of(usual, two_segments).flatten()
  expect read_back(file[..file.size - 13]) fails BadFile(:damaged(:cut_short, 5, 3_200))
  expect read_back(file + [0]) fails BadFile(:damaged(:extra_bytes, 12, 3_200))
}

test "a damaged size isn't taken for a file that was cut short" {
  var file = parts_of(usual, two_segments).flatten()
  file[22 + each(5, 7)] ^= 0x40
  expect read_back(file) fails BadFile(:damaged(:corrupt, 0, 3_200))
}
