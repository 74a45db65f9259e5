// The part of a recording that --from and --to ask for. Times become frames here, once the file's
// rate is known, and everything else works in frames.
import ./elapsed { Elapsed }
import ./settings { Rate }

// More frames than any recording has.
pub const endless = 1 << 56

// The frames from `first` up to `end`. It's only whole if neither time was given.
pub data Span { first: Size, end: Size, is_whole: Bool = false }

pub const whole_recording = Span { first: 0, end: endless, is_whole: true }

// Either end may be left open.
pub fn Span.between(from: Elapsed?, to: Elapsed?, rate: Rate) -> Span {
  claim result.is_between(from, to, rate)

  Span {
    first: if from is some(time) { time.frames(rate) else endless } else { 0 },
    end: to?.frames(rate) else endless,
    is_whole: from is none and to is none,
  }
}

pub spec fn Span.has(self, frame: Int) -> Bool { @first <= frame < @end }

// Says that it has exactly the frames that were taken from the one time until just before the
// other.
pub spec fn Span.is_between(self, from: Elapsed?, to: Elapsed?, rate: Int) -> Bool {
  every frame in 0..endless { @has(frame) == was_taken_between(frame, from, to, rate) }
}

spec fn was_taken_between(frame: Int, from: Elapsed?, to: Elapsed?, rate: Int) -> Bool {
  has_begun = if from is some(time) { not time.is_after(frame, rate) } else { true }
  has_begun and if to is some(time) { time.is_after(frame, rate) } else { true }
}
