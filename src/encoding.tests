import system { FakeDisk }
import ./coded_file { all_moments, code, counting, exact, restore }
import ./file_format { FileReader }
import ./generator { Generator, Running }
import ./span { whole_recording }
import ./survey { survey }

with Fs, Disk, FileInfo, FileControl = FakeDisk.new()

test "a recording that ends just after a segment does isn't taken for a lost lock" {
  var generator = Generator(1_000)
  original = generator.record(256 + each(0, 1, 63, 64, 65), _ => Running {})
  report =
    code(samples.to_bytes(original), Settings { ..exact, tolerance: 100 }, segment_frames: 256)
  expect (report.ledger.losses, report.ledger.direct_frames) == (0, 0)
  expect samples.is_within(samples.from_bytes(restore(whole_recording)), original, 100)
}

// At this rate the blocks are over three seconds apart, so none is left out for a costlier
// neighbor. The wheel is tracked, so none is left out of a run of direct coding either.
test "the moments account for all of the file but its header and its end" {
  var generator = Generator(1_000)
  raw = samples.to_bytes(generator.record(each(1, 128, 300), _ => Running { noise: 30.0 }))
  report = code(raw, Settings { ..exact, rate: 20 }, segment_frames: 128)
  size = Fs.files["coded"].size
  expect report.coded_bytes == size
  expect report.ledger.moments().sum(moment => moment.bytes) == size - 22 - 12

  var file = FileReader(io.reader("coded"))
  expect survey(edit file, all_moments).text() == report.text()
}

test "a run of direct coding is charged in full, and takes one row across its segments" {
  report = code(counting(each(1, 128, 300)), Settings { ..exact, rate: 20 }, segment_frames: 128)
  var file = FileReader(io.reader("coded")), costs = List<Size>()
  while file.next() is some(next) {
    for block in segment.decode(next, file.settings).log { costs.push(block.bytes) }
  }

  expect report.ledger.direct_frames == report.ledger.frames
  expect costs.sum() == Fs.files["coded"].size - 22 - 12
  expect report.ledger.moments().map(moment => moment.bytes) == costs.sorted().last_items(1)
}
