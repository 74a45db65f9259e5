// Reads the segments that have a span's frames, a few at a time, so that all cores can decode them
// in memory that doesn't grow with the recording.
import ./elapsed { Elapsed }
import ./file_format { BadFile, FileReader }
import ./range_coder { Malformed }
import ./segment { Decoded, Segment }
import ./settings { Settings }
import ./span { Span }

// This many segments are decoded at once.
const batch_size = 8

// A segment, and the frame of the recording that it starts at.
pub data Placed { segment: Segment, start: Size }

pub spec fn Placed.end(self) -> Int { @start + @segment.frames }

pub fn Placed.decode(self, settings: Settings) -> Decoded {
  segment.decode(@segment, settings) catch Malformed {} {
    fail BadFile.damaged(:corrupt, @start, settings.rate)
  }
}

// Returns the next segments that have any of the span's frames.
pub fn next_batch(edit file: FileReader, span: Span) -> List<Placed>? {
  // A batch takes up where the last one left off, and has no gaps.
  claim if succeeds and result is some(batch) {
    batch.size > 0
      and old file.frames <= batch[0].start <= max(old file.frames, span.first)
      and batch[batch.size - 1].end() == file.frames
      and every i in 1..batch.size { batch[i].start == batch[i - 1].end() }
  }

  // The batches only stop at the end of the span, or at the file's proper end.
  claim if succeeds and result is none {
    (file.frames >= span.end or file.has_ended) and file.frames <= max(old file.frames, span.first)
  }

  var batch = List<Placed>()
  while batch.size < batch_size and file.frames < span.end {
    invariant if batch.size > 0 {
      batch[batch.size - 1].end() == file.frames and file.frames > span.first
    }

    start = file.frames
    next = file.next() else break
    if file.frames > span.first { batch.push(Placed { segment: next, start }) }
  }

  if batch.is_empty() { none } else { batch }
}

// The span starts after the last frame of a recording this long.
pub data PastTheEnd { length: Elapsed }

pub PastTheEnd is Shown {
  fn text(self) -> Text { "the recording ends at {@length}, so --from is too late" }
}

// This comes once there are no more batches.
pub fn check_reached(file: FileReader, span: Span) {
  if span.first > 0 and file.frames <= span.first and file.frames < span.end {
    fail PastTheEnd { length: Elapsed.at_frame(file.frames, file.settings.rate) }
  }
}
