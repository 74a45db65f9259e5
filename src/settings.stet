// What the user says about a recording, and how volts relate to the logger's counts.

pub type Volts = Decimal(12)
pub type VoltageError = Volts where it >= 0, "can't be negative"

// The volts in one count. The largest lets a logger measure three million volts.
pub type Scale = Volts where 0 < it <= 100

// Frames in a second. A frame is one sample from each of the three wires.
pub type Rate = Int where 1 <= it <= 0xffff_ffff

// How many counts a restored sample may be off by. No two samples are further apart than this.
const max_tolerance = 65_535
pub type Tolerance = Int where 0 <= it <= max_tolerance

pub data Settings { rate: Rate, scale: Scale, tolerance: Tolerance }

// The most that a restored sample may be off by.
pub fn Settings.error(self) -> Volts { @scale * @tolerance }

// Returns the most counts that fit in a voltage error.
pub fn tolerance_for(error: Volts, scale: Scale) -> Tolerance {
  require error >= 0

  claim result * scale.units <= error.units
  claim result == 65_535 or (result + 1) * scale.units > error.units

  min(error.units / scale.units, max_tolerance)
}

expect tolerance_for(2, 0.02) == 100
expect tolerance_for(0.059, 0.02) == 2
expect tolerance_for(0.019, 0.02) == 0
expect tolerance_for(9_000_000, 0.000000000001) == 65_535
