import system { FakeDisk }
import ./coded_file { all_moments, code, counting, exact, restore }
import ./elapsed { Elapsed }
import ./file_format { BadFile }
import ./segment { FrameCount }
import ./span { whole_recording }
import ./survey { survey }

with Fs, Disk, FileInfo, FileControl = FakeDisk.new()

fn ms(milliseconds: Size) -> Elapsed { Elapsed { milliseconds } }

// Codes a recording exactly, in segments of two frames.
fn round_trip(raw: [u8], span: Span) -> List<u8> {
  _ = code(raw, exact, segment_frames: 2)
  restore(span)
}

test "frames keep their number and order across the edges of segments and batches" {
  raw = counting(each(0, 1, 2, 3, 15, 16, 17, 127, 128, 129, 257))
  expect round_trip(raw, whole_recording) == raw
}

// The bytes after the last whole frame come back as they were, and change nothing else.
fn expect_leftover_kept(raw: [u8], settings: Settings, segment_frames: FrameCount) {
  leftover = raw.last_items(raw.size % 6)
  without = code(raw[..raw.size - leftover.size], settings, segment_frames)
  (frames, lines) = (restore(whole_recording), restore(whole_recording, :csv))

  report = code(raw, settings, segment_frames)
  expect Fs.files["coded"].size == without.coded_bytes + leftover.size
  expect report.ledger.moments() == without.ledger.moments()

  var file = FileReader(io.reader("coded"))
  expect survey(edit file, all_moments).text() == report.text()
  expect report.text().contains(" bytes, from {raw.size.with_commas()}\n")

  restored = restore(whole_recording)
  expect restored.size == raw.size and restored == concat([frames, leftover])
  expect restore(whole_recording, :csv) == lines
  expect restore(Span.between(ms(0), none, settings.rate)) == frames
  expect restore(Span.between(none, ms(1_000_000), settings.rate)) == frames
}

type FewFrames = Int where 1 <= it <= 8

test "a recording keeps its size, wherever it ends" (
  raw: List<u8>,
  tolerance: u8,
  frames: FewFrames,
) {
  expect_leftover_kept(raw, Settings { ..exact, tolerance }, segment_frames: frames)
}

test "a recording can end within a frame at the edge of a block, a segment or a batch" {
  (segment_frames, edge) = each((2, 128), (128, 64), (128, 128), (128, 192))
  raw = counting(edge + 1)[..6 * edge + each(-5, -1, 1, 5)]
  expect_leftover_kept(raw, exact, segment_frames)
}

test "a span is that part of the whole, wherever its ends fall" {
  raw = counting(21)
  from = each(0, 1, 2, 3, 19, 20)
  to = from + each(1, 2, 3, 17, 30)
  span = Span.between(ms(from), ms(to), exact.rate)
  expect round_trip(raw, span) == raw[6 * from..6 * min(to, 21)]
}

test "a span's lines have the right times, when it starts and ends between frames" {
  _ = code(counting(7), Settings { ..exact, rate: 3 }, segment_frames: 2)
  span = Span.between(ms(667), ms(1_667), rate: 3)
  expect restore(span, :csv).utf8() == """
    seconds,a,b,c
    1.000000000,9,10,11
    1.333333333,12,13,14
    1.666666666,15,16,17

    """
}

// Ten segments are more than are decoded at once, and most end partway through a millisecond.
test "damage in any segment is refused, and the time that it's reported at can be restored to" {
  raw = counting(50)
  _ = code(raw, Settings { ..exact, rate: 3_200 }, segment_frames: 5)
  sound_segments = each(0, 1, 7, 8, 9, 10)
  var file = FileReader(io.reader("coded"))
  for _ in 0..sound_segments { _ = file.next() }
  Fs.files["coded"][file.bytes_read() + 9] ^= 1

  good = 5 * sound_segments
  expect restore(whole_recording) fails BadFile(:damaged(:corrupt, good, 3_200))

  // The time is rounded down to a millisecond, which has at most four frames.
  restored = restore(Span.between(none, Elapsed.at_frame(good, 3_200), 3_200))
  expect raw.starts_with(restored) and good - 4 < restored.size / 6 <= good
}
