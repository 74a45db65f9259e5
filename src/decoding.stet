// Restores a recording from a coded file, on all cores, in memory that doesn't grow with its
// length.
import io
import parallel
import ./file_format { BadFile, FileReader }
import ./range_coder { Malformed }
import ./samples
import ./segment { Decoded, Segment }
import ./settings { Settings }

// This many segments are decoded at once.
const batch_size = 8

// A segment, and the frame of the recording that it starts at.
type Placed { segment: Segment, start: Size }

// Passes the restored recording to `write`, a part at a time.
pub fn decode(edit file: FileReader, write: fn([u8]) fails io.Error) {
  settings = file.settings
  while next_batch(edit file) is some(batch) {
    parts = parallel.map(batch, placed => samples.to_bytes(placed.decode(settings).samples))
    for part in parts { write(part) }
  }
}

fn next_batch(edit file: FileReader) -> List<Placed>? {
  var batch = List<Placed>()
  while batch.size < batch_size {
    start = file.frames
    next = file.next() else break
    batch.push(Placed { segment: next, start })
  }

  if batch.is_empty() { none } else { batch }
}

fn Placed.decode(self, settings: Settings) -> Decoded {
  segment.decode(@segment, settings) catch Malformed {} {
    fail BadFile.damaged(:corrupt, @start, settings.rate)
  }
}
