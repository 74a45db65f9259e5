// Measures a fit's misses from a frame that rotates with the wheel. Noise averages out there, while
// a slip of the wheel or an error in a term stands still and can be read off.
import ./angles { cosine, cosine_bits, nearest_spoke, sine }
import ./rounding { rounded_div }
import ./samples { wire_count }
import ./shape { Order, Term }
import ./wheel { Wheel }

// For each wire, what's left of a block's samples after the prediction.
pub type Misses = [List<i32>; wire_count]

// The misses as seen from the frame that rotates with one order: each wire's sum of misses times
// the cosine of that frame's angle, and times its sine.
pub type View { frames: Size, cosines: [Int; wire_count], sines: [Int; wire_count] }

// Frames are viewed this many at a time. It's half of the smallest block.
const run = 32

// A miss is below 2^16 and a cosine is at most 2^15, so their products never really wrap.
pub simd fn View.of(misses: Misses, wheel: Wheel, order: Order, first: Size, frames: Size) -> View {
  require frames % run == 0

  var view = View { frames, cosines: [0; wire_count], sines: [0; wire_count] }
  var at_first = copy wheel
  at_first.advance(first)
  var motion = at_first.motion.times(order)
  var cosines = [i32(0); run], sines = [i32(0); run]
  for start in first..first + frames by run {
    for k in 0..run {
      spoke = nearest_spoke(motion.tick())
      (cosines[k], sines[k]) = (cosine(spoke), sine(spoke))
    }

    for wire in 0..wire_count {
      in_run = misses[wire][start..start + run]
      var by_cosine = 0, by_sine = 0
      for k, miss in in_run {
        by_cosine += miss *% cosines[k]
        by_sine += miss *% sines[k]
      }

      view.cosines[wire] += by_cosine
      view.sines[wire] += by_sine
    }
  }

  view
}

// Returns how many counts of a term there are in the misses. The term has to be of the view's
// order.
pub fn View.amount(self, term: Term) -> Int {
  var sum = 0
  for wire in 0..wire_count {
    lead = term.lead(wire)
    sum += (@cosines[wire] >> cosine_bits) * cosine(lead)
      - (@sines[wire] >> cosine_bits) * sine(lead)
  }

  // The mean square of a wave is a half, unless it's a constant.
  gain = if term.order == 0 { 1 } else { 2 }
  rounded_div(gain * sum, (@frames * wire_count) << cosine_bits)
}
