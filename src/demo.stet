// A made-up recording from a 230 V, 50 Hz village generator, at 0.02 V a count. The same four
// things go wrong every ten minutes.
import io
import ./generator { Generator, Running }
import ./samples

pub const rate = 3_200

pub fn record(frames: Size, write: fn([u8]) fails io.Error) {
  var generator = Generator(rate)
  for start in 0..frames by rate {
    write(samples.to_bytes(generator.record(min(rate, frames - start), running_at)))
  }
}

fn running_at(seconds: F64) -> Running {
  var running = Running {
    hertz: 50.0 + 0.15 * (seconds / 23.0).sin() + 0.02 * (seconds / 1.7).sin(),
    peaks: [16_260.0, 16_050.0, 16_400.0],
    third: 0.03,
    fifth: 0.02,
    seventh: 0.01,
    offsets: [12.0, -30.0, 5.0],
    noise: 10.0,
  }

  var strength = 1.0 + 0.01 * (seconds / 11.0).sin()
  time = seconds - 600.0 * (seconds / 600.0).floor()

  if 60.0 <= time < 90.0 {
    // The mill's motor starts, and drags down the voltage and then the speed.
    since = time - 60.0
    strength *= 1.0 - 0.25 * (-1.5 * since).exp()
    running.hertz -= 5.0 * since * (-since).exp()
  } else if 150.3 <= time < 150.75 {
    // A branch falls across wire B.
    running.peaks[1] = 2_500.0
  } else if 240.1 <= time < 260.1 {
    // Somebody is welding.
    (running.fifth, running.seventh) = (0.09, 0.05)
  } else if 360.0 <= time < 400.0 {
    // The intake clogs. The turbine runs down, stands for twenty seconds, and is started again.
    speed = max((time - 380.0).abs() - 10.0, 0.0) / 10.0
    running.hertz *= speed
    strength *= speed * speed
  }

  for edit peak in running.peaks { peak *= strength }
  running
}
