// Says which frames a reading covers. One starts every half cycle, and lasts a turn of the wheel.
import ./angles { whole_turn }
import ./settings { Rate }
import ./supply { Figure, Positive }

pub data TooFewSamples {}

pub TooFewSamples is Shown {
  fn text(self) -> Text { "too few samples in a cycle" }
}

// A cycle has `rate / hz` frames, which is `nominal` once it's rounded. A wheel only sets a
// reading's length if its speed is from `slowest` to `fastest`.
pub type Cycles { rate: i128, hz: i128, nominal: i128, slowest: i128, fastest: i128 }

pub fn Cycles.new(frame_rate: Rate, hertz: Positive) -> Cycles {
  // Small numbers are quicker to divide.
  one = Figure(1).units
  common = hertz.units.gcd(one)
  (rate, hz) = (i128(frame_rate) * (one / common), i128(hertz.units / common))
  if rate < 4 * hz { fail TooFewSamples {} }

  Cycles {
    rate,
    hz,
    nominal: nearest(rate, hz),
    slowest: hz.mul_div(whole_turn / 2, rate, :ceiling) else panic("that's under a turn"),
    fastest: hz.mul_div(whole_turn * 2, rate, :floor) else panic("that's under a turn"),
  }
}

// Returns the number of the first reading that starts at this frame or later.
pub fn Cycles.first_from(self, frame: Size) -> Int {
  if frame == 0 { return 0 }
  Int((2 * @hz).mul_div(frame - 1, @rate, :floor) else panic("that's under `frame`")) + 1
}

// Returns the first frame that's at least this many half cycles into the recording.
pub fn Cycles.start_of(self, number: Int) -> i128 {
  (@rate * number + 2 * @hz - 1).floor_div(2 * @hz)
}

// `speed` is the wheel's at the reading's first frame, or none if it isn't tracked there.
pub fn Cycles.length(self, speed: i128?) -> i128 {
  if speed is some(known) and @slowest <= known <= @fastest {
    nearest(whole_turn, known)
  } else {
    @nominal
  }
}

// Halves round up.
fn nearest(dividend: i128, divisor: i128) -> i128 { (2 * dividend + divisor) / (2 * divisor) }
