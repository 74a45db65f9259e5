// Fixed-point angles. A whole turn is 2^64, so an angle wraps around just as an Int does.
import math { tau }

pub type Angle = Int

pub const quarter_turn: Angle = 1 << 62
pub const whole_turn = i128(quarter_turn) * 4

// Tables divide a turn into this many spokes. A third and a quarter of a turn are both whole
// spokes.
pub const spoke_count = 768
pub type Spoke = Int where 0 <= it < spoke_count

// Cosines have this many bits after the point.
pub const cosine_bits = 15

// Floats only fill in the tables, when the program is built.
const cosines = wave_table(0)
const sines = wave_table(spoke_count * 3 / 4)
const halving_angles = halving_table()

fn wave_table(lead: Spoke) -> [i32; spoke_count] {
  var wave = [i32(0); spoke_count]
  for spoke in 0..spoke_count {
    radians = tau * F64((spoke + lead) % spoke_count) / F64(spoke_count)
    wave[spoke] = i32(nearest(radians.cos() * F64(1 << cosine_bits)))
  }

  wave
}

// Returns the angles whose tangents are 1, 1/2, 1/4 and so on.
fn halving_table() -> [Angle; 26] {
  var angles = [0; 26]
  for i in 0..angles.size {
    angles[i] = nearest(F64(1).atan2(F64(1 << i)) / tau * F64(1 << 32)) << 32
  }

  angles
}

fn nearest(number: F64) -> Int {
  number.round().to_int() else panic("a table's entries are small")
}

pub fn cosine(spoke: Spoke) -> i32 { cosines[spoke] }
pub fn sine(spoke: Spoke) -> i32 { sines[spoke] }

// Returns an angle in spokes, with 32 bits after the point.
pub fn in_spokes(angle: Angle) -> Int { Int(u64.wrap(angle) >> 32) * spoke_count }

pub fn nearest_spoke(angle: Angle) -> Spoke {
  in_spokes(angle +% quarter_turn / (spoke_count / 2)) >> 32
}

// Returns the angle from the x axis to a point, by turning the point onto that axis (CORDIC).
pub fn direction(x: Int, y: Int) -> Angle {
  if x == 0 and y == 0 { return 0 }

  // Make the point about 2^40 long, so that the shifts below lose nothing that matters.
  excess = u64(max(x.abs(), y.abs())).bit_width() - 40
  var along = if excess > 0 { x >> excess } else { x * (1 << -excess) }
  var across = if excess > 0 { y >> excess } else { y * (1 << -excess) }
  var angle = 0
  if x < 0 {
    (along, across, angle) = (-along, -across, -2 * quarter_turn)
  }

  for i, halving_angle in halving_angles {
    side = (across >> 63) | 1
    (along, across) = (along + side * (across >> i), across - side * (along >> i))
    angle = angle +% side * halving_angle
  }

  angle
}
