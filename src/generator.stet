// A made-up generator and logger, for the demo and the tests. It works in floats, and shares no
// arithmetic with the coder.
import math { tau }
import random

// How the generator is running. Voltages are in counts.
pub data Running {
  hertz: F64 = 50.0,  // This is negative if two wires are swapped.
  peaks: [F64; 3] = [16_260.0; 3],
  third: F64 = 0.0,  // The third, fifth and seventh harmonics are shares of the peak.
  fifth: F64 = 0.0,
  seventh: F64 = 0.0,
  offsets: [F64; 3] = [0.0; 3],
  noise: F64 = 0.0,  // This is a standard deviation.
}

pub type Generator { rate: F64, rng: random.Rng, frame: Int = 0, turns: F64 = 0.3 }

pub fn Generator.new(rate: Int) -> Generator { Generator { rate: F64(rate), rng: random.new(7) } }

// Returns the next frames. `running_at` is given the seconds since the first frame of all.
pub fn Generator.record(edit self, frames: Size, running_at: fn(F64) -> Running) -> List<i16> {
  var samples = List<i16>()
  for _ in 0..frames {
    running = running_at(F64(@frame) / @rate)
    for wire in 0..3 {
      voltage = running.peaks[wire] * running.wave(tau * (@turns - F64(wire) / 3.0))
      measured = voltage + running.offsets[wire] + running.noise * @rng.normal()
      samples.push(i16(measured.round().to_int_clamped(-32_768, 32_767)))
    }

    @frame += 1
    @turns += running.hertz / @rate
    @turns -= @turns.floor()
  }

  samples
}

fn Running.wave(self, radians: F64) -> F64 {
  radians.sin()
    + @third * (3.0 * radians + 0.4).sin()
    + @fifth * (5.0 * radians + 2.0).sin()
    + @seventh * (7.0 * radians - 1.0).sin()
}
