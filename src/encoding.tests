import system { FakeDisk }
import ./decoding { Span }
import ./elapsed { Elapsed }
import ./file_format { FileReader }

with Fs, Disk, FileInfo, FileControl = FakeDisk.new()

fn counting(frames: Size) -> List<u8> { samples.to_bytes(List.filled_by(3 * frames, i => i16(i))) }

// Codes a recording exactly, in segments of two frames, at one frame a millisecond.
fn round_trip(raw: [u8], span: Span) -> List<u8> {
  Fs.files["raw"] = copy raw
  var coded = List<u8>(), restored = List<u8>()
  settings = Settings { rate: 1_000, scale: 1, tolerance: 0 }
  _ = encode(
    io.reader("raw"),
    settings,
    moment_count: 0,
    segment_frames: 2,
    part => coded.extend(part),
  )

  Fs.files["coded"] = coded
  var file = FileReader(io.reader("coded"))
  decoding.decode(edit file, span, :raw, part => restored.extend(part))
  restored
}

test "frames keep their number and order across the edges of segments and batches" {
  raw = counting(each(0, 1, 2, 3, 15, 16, 17, 127, 128, 129, 257))
  expect round_trip(raw, Span {}) == raw
}

test "a span is that part of the whole, wherever its ends fall" {
  raw = counting(21)
  from = each(0, 1, 2, 3, 19, 20)
  to = from + each(1, 2, 3, 17, 30)
  span = Span { from: Elapsed { milliseconds: from }, to: Elapsed { milliseconds: to } }
  expect round_trip(raw, span) == raw[6 * from..6 * min(to, 21)]
}
