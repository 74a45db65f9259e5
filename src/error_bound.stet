// Why an error of at most E in each sample moves an RMS by at most E. None of this is ever run.
import ./rms { is_over, is_under }
import ./samples { is_faithful, wire_count }

// Adds up the squares of one wire's samples in the first frames.
pub spec fn squares_on(wire: Int, recording: [i16], frames: Int) -> Int {
  require 0 <= wire < wire_count, frames * wire_count <= recording.size

  claim result >= 0

  if frames <= 0 { return 0 }
  sample = Int(recording[(frames - 1) * wire_count + wire])
  squares_on(wire, recording, frames - 1) + sample * sample
}

// `one` and `other` are the original and the restored samples, in either order. `error` may be
// more than the tolerance comes to, as a margin is.
pub proof fn rms_moves_by_at_most_the_error(
  one: [i16],
  other: [i16],
  wire: Int,
  frames: Int,
  tolerance: Int,
  step: Int,
  volts: Int,
  error: Int,
) {
  require is_faithful(one, other, tolerance), one.size == frames * wire_count
  require 0 <= wire < wire_count, frames > 0, tolerance >= 0, step > 0, error >= step * tolerance

  spec ours = squares_on(wire, one, frames)
  spec theirs = squares_on(wire, other, frames)
  claim if is_under(ours, frames, step, volts) { is_under(theirs, frames, step, volts + error) }
  claim if is_over(theirs, frames, step, volts + error) { is_over(ours, frames, step, volts) }

  if volts > 0 {
    sums_are_near(one, other, wire, frames, tolerance, step, volts, error)

    // That bound on the sums is one on the RMS, once both sides are divided by `volts`.
    bound_carries_over(ours * (step * step), theirs * (step * step), frames, volts, error)
  } else if volts == 0 and ours == 0 {
    silence_stays_quiet(one, other, wire, frames, tolerance)
    prove theirs * (step * step) <= (step * tolerance) * (step * tolerance) * frames
    prove (step * tolerance) * (step * tolerance) <= error * error
  }
}

// This holds for any `volts`, and is tight when that's the RMS of `one`.
proof fn sums_are_near(
  one: [i16],
  other: [i16],
  wire: Int,
  frames: Int,
  tolerance: Int,
  step: Int,
  volts: Int,
  error: Int,
) {
  require is_faithful(one, other, tolerance), 0 <= frames * wire_count <= one.size
  require 0 <= wire < wire_count, tolerance >= 0, step > 0, volts > 0, error >= step * tolerance

  claim volts * (squares_on(wire, other, frames) * (step * step))
    <= (volts + error) * (squares_on(wire, one, frames) * (step * step) + frames * volts * error)

  if frames > 0 {
    sums_are_near(one, other, wire, frames - 1, tolerance, step, volts, error)
    at = (frames - 1) * wire_count + wire
    squares_are_near(step * one[at], step * other[at], volts, error)
  }
}

proof fn squares_are_near(one: Int, other: Int, volts: Int, error: Int) {
  require -error <= other - one <= error, volts > 0

  claim volts * (other * other) <= (volts + error) * (one * one + volts * error)

  // The worst `other` is `error` further from zero, and then the claim's two sides differ by this
  // multiple of a square.
  size = max(one, -one)
  prove error * ((size - volts) * (size - volts)) >= 0
}

proof fn bound_carries_over(ours: Int, theirs: Int, frames: Int, volts: Int, error: Int) {
  require volts > 0, error >= 0, volts * theirs <= (volts + error) * (ours + frames * volts * error)

  claim if ours < volts * volts * frames { theirs < (volts + error) * (volts + error) * frames }
  claim if ours <= volts * volts * frames { theirs <= (volts + error) * (volts + error) * frames }
}

proof fn silence_stays_quiet(one: [i16], other: [i16], wire: Int, frames: Int, tolerance: Int) {
  require is_faithful(one, other, tolerance), 0 <= frames * wire_count <= one.size
  require 0 <= wire < wire_count, squares_on(wire, one, frames) == 0

  claim squares_on(wire, other, frames) <= tolerance * tolerance * frames

  if frames > 0 { silence_stays_quiet(one, other, wire, frames - 1, tolerance) }
}
