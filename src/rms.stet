// Compares and rounds RMS voltages exactly, so that one that equals a limit is never taken for
// under or over it.
import big { Integer }
import ./settings { Scale }
import ./supply { Fine, fine, fine_per_whole }

// The mean of some numbers, kept as a fraction.
pub data Mean { sum: i128, count: Size } where sum >= 0, count > 0

pub fn Mean.is_below(self, other: Mean) -> Bool { @sum * other.count < other.sum * @count }

// The mean of some samples' squares, in counts. Its root is their RMS.
const largest_square = 1 << 30
pub type MeanSquare = Mean where it.sum <= i128(it.count) * largest_square

// Whether the RMS of `count` samples, whose squares add up to `sum`, is under or over a voltage.
// Each count of a sample is `step` of that voltage's units.
pub spec fn is_under(sum: Int, count: Int, step: Int, volts: Int) -> Bool {
  volts > 0 and sum * (step * step) < volts * volts * count
}

pub spec fn is_over(sum: Int, count: Int, step: Int, volts: Int) -> Bool {
  volts < 0 or sum * (step * step) > volts * volts * count
}

// A voltage to compare an RMS with. It may be negative, once the margin has been taken off a limit.
// `square` is its square in counts, with its sign. That's rounded down, and goes no further than
// just past what samples can reach.
pub type Level { pub readonly volts: Fine, pub readonly scale: Scale, square: i32 }
  claim if @volts < 0 { @square == -1 } else { 0 <= @square <= largest_square + 1 }
  claim @square * (@step() * @step()) <= @volts * @volts
  claim if 0 <= @square <= largest_square { @volts * @volts < (@square + 1) * (@step() * @step()) }

pub spec fn Level.step(self) -> Int { 100 * @scale.units }

pub fn Level.new(volts: Fine, scale: Scale) -> Level {
  claim result.volts == volts and result.scale == scale

  if volts < 0 { return Level { volts, scale, square: -1 } }
  exact = squared(volts).div_rem_floor(squared(fine(scale))) else panic("a scale is above zero")
  square = min(exact.quotient.to_int() else Int.max_value(), largest_square + 1)
  Level { volts, scale, square: i32(square) }
}

pub inline fn Level.is_above(self, squares: MeanSquare) -> Bool {
  claim result == is_under(squares.sum, squares.count, @step(), @volts)

  @compare(squares) > 0
}

pub inline fn Level.is_below(self, squares: MeanSquare) -> Bool {
  claim result == is_over(squares.sum, squares.count, @step(), @volts)

  @compare(squares) < 0
}

// Returns 1, 0 or -1, as the level is above the RMS, equal to it or below it.
inline fn Level.compare(self, squares: MeanSquare) -> Int {
  claim (result > 0) == is_under(squares.sum, squares.count, @step(), @volts)
  claim (result < 0) == is_over(squares.sum, squares.count, @step(), @volts)

  if squares.sum < i128(@square) * squares.count { return 1 }
  if squares.sum >= (i128(@square) + 1) * squares.count { return -1 }
  @compare_closely(squares)
}

// Only an RMS that's very near the level needs numbers of over 128 bits.
fn Level.compare_closely(self, squares: MeanSquare) -> Int {
  squared(@volts).mul_int(squares.count).compare(in_fine_volts(squares, @scale))
}

// Returns the RMS in tenths of a volt. Halves round up.
pub fn tenths_of_volts(squares: MeanSquare, scale: Scale) -> Int {
  divisor = squared(fine_per_whole / 20).mul_int(squares.count)
  square = in_fine_volts(squares, scale).div_rem_floor(divisor) else panic("a count is above zero")
  twentieths = (square.quotient.to_int() else panic("a scale is at most 100 V")).isqrt()
  (twentieths + 1) / 2
}

// Returns the sum of the squares, as if the samples were Fine volts.
fn in_fine_volts(squares: MeanSquare, scale: Scale) -> Integer {
  Integer.from_i128(squares.sum).mul(squared(fine(scale)))
}

fn squared(number: i128) -> Integer {
  wide = Integer.from_i128(number)
  wide.mul(wide)
}
