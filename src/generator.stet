// A made-up generator and logger, for the demo and the tests. It works in floats, and shares no
// arithmetic with the coder.
import math { tau }
import random { Rng }

// What the generator does at one instant. A wire's voltage is in counts, at its angle in radians.
pub trait Waveform {
  speed(self) -> F64
  voltage(self, wire: Size, radians: F64, edit rng: Rng) -> F64
}

// The usual waveform. Voltages are in counts.
pub data Running {
  hertz: F64 = 50.0,  // This is negative if two wires are swapped.
  peaks: [F64; 3] = [16_260.0; 3],
  third: F64 = 0.0,  // The third, fifth and seventh harmonics are shares of the peak.
  fifth: F64 = 0.0,
  seventh: F64 = 0.0,
  offsets: [F64; 3] = [0.0; 3],
  noise: F64 = 0.0,  // This is a standard deviation.
}

pub Running is Waveform {
  fn speed(self) -> F64 { @hertz }

  inline fn voltage(self, wire: Size, radians: F64, edit rng: Rng) -> F64 {
    wave = radians.sin()
      + @third * (3.0 * radians + 0.4).sin()
      + @fifth * (5.0 * radians + 2.0).sin()
      + @seventh * (7.0 * radians - 1.0).sin()
    @peaks[wire] * wave + @offsets[wire] + @noise * rng.normal()
  }
}

// `turns` is wire A's angle.
pub type Generator { rate: F64, turns: F64, rng: Rng, frame: Int = 0 }

pub fn Generator.new(rate: Int, turns: F64 = 0.3, rng: Rng = random.new(7)) -> Generator {
  Generator { rate: F64(rate), turns, rng }
}

// Returns the next frames. `running_at` is given the seconds since the first frame of all.
pub fn Generator.record<W: Waveform>(
  edit self,
  frames: Size,
  running_at: fn(F64) -> W,
) -> List<i16> {
  var samples = List<i16>()
  for _ in 0..frames {
    running = running_at(F64(@frame) / @rate)
    for wire in 0..3 {
      measured = running.voltage(wire, tau * (@turns - F64(wire) / 3.0), edit @rng)
      samples.push(i16(measured.round().to_int_clamped(-32_768, 32_767)))
    }

    @frame += 1
    @turns += running.speed() / @rate
    @turns -= @turns.floor()
  }

  samples
}
