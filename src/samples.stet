// A recording is a series of frames, each with a 16-bit sample from wires A, B and C in that order.
// In memory it's one flat list, so wire `w` of frame `f` is at `f * wire_count + w`.
import ./settings { Tolerance }

pub const wire_count = 3
pub type Wire = Int where 0 <= it < wire_count
pub const frame_bytes = 2 * wire_count

// The bytes after a recording's last whole frame, which a logger leaves when it loses power.
pub type Leftover = List<u8> where it.size < frame_bytes

// A sample is two bytes, the low one first, in two's complement.
pub spec fn spells(raw: [u8], samples: [i16]) -> Bool {
  raw.size == 2 * samples.size
    and every i in 0..samples.size { samples[i] == value_of(raw[2 * i], raw[2 * i + 1]) }
}

spec fn value_of(low: Int, high: Int) -> Int {
  low + 256 * (if high < 128 { high } else { high - 256 })
}

pub fn from_bytes(raw: [u8]) -> List<i16> {
  require raw.size % 2 == 0

  claim spells(raw, result)

  raw.load_le16s(bits => i16.wrap(bits))
}

pub simd fn to_bytes(samples: [i16]) -> List<u8> {
  claim spells(result, samples)

  var raw = List.filled(2 * samples.size, u8(0))
  for i, sample in samples { raw.store_le16(2 * i, u16.wrap(sample)) }
  raw
}

// Returns the nearest value that a sample can have, as a logger does with a voltage out of range.
pub fn clip(value: i32) -> i16 { i16(value.clamp(-32_768, 32_767)) }

// The promise to the user: no sample is lost or added, and none is off by more than the tolerance.
pub spec fn is_faithful(restored: [i16], original: [i16], tolerance: Int) -> Bool {
  restored.size == original.size
    and every i in 0..original.size { -tolerance <= Int(restored[i]) - original[i] <= tolerance }
}

pub simd fn is_within(restored: [i16], original: [i16], tolerance: Tolerance) -> Bool {
  claim result == is_faithful(restored, original, tolerance)

  if restored.size != original.size { return false }

  // The distance between two samples fits in 16 bits with no sign, so a vector holds twice as many.
  var worst = u16(0)
  for i, sample in original {
    worst = max(worst, u16.wrap(max(restored[i], sample) -% min(restored[i], sample)))
  }

  worst <= tolerance
}
