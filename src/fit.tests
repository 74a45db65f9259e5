import ./generator { Generator, Running }

// Fits a block of 256 frames at 3,200 a second, starting from an empty wheel that turns at 50 Hz.
fn fitted(block: [i16]) -> Fit {
  var wheel = Wheel(16, 8)
  wheel.steer(Steer { speed: 4 * 4 * 65_536 })
  var fit = Fit(block, wheel, Shape(), tolerance: 16, noise: 0)
  fit.settle(0)
  fit
}

fn block_of(running: Running) -> List<i16> {
  var generator = Generator(3_200)
  generator.record(256, _ => running)
}

fn Fit.hertz(self) -> F64 { F64(@wheel.motion.speed) / F64(1 << 62) / 4.0 * 3_200.0 }

fn Fit.has(self, order: Order, sequence: Sequence, counts: F64) -> Bool {
  along = @shape.value(Term { order, sequence, axis: :along })
  across = @shape.value(Term { order, sequence, axis: :across })
  (F64(along).hypot(F64(across)) - counts).abs() <= 4.0
}

test "it finds the speed, the size and the ripples" {
  hertz = each(46.3, 50.0, 53.1)
  block = block_of(Running { hertz, peaks: [10_000.0; 3], third: 0.05, fifth: 0.03, seventh: 0.01 })
  fit = fitted(block)
  expect fit.holds()
  expect (fit.hertz() - hertz).abs() < 0.005
  expect fit.has(1, :forward, 10_000.0) and fit.has(1, :backward, 0.0)
  expect fit.has(3, :common, 500.0) and fit.has(5, :backward, 300.0) and fit.has(7, :forward, 100.0)
}

test "a dead wire is a third each of backward and common imbalance" {
  block = block_of(Running { hertz: 49.0, peaks: [9_000.0, 0.0, 9_000.0], offsets: [2_048.0; 3] })
  fit = fitted(block)
  expect fit.has(1, :forward, 6_000.0) and fit.has(0, :common, 2_048.0)
  expect fit.has(1, :backward, 3_000.0) and fit.has(1, :common, 3_000.0)
}

test "noise isn't mistaken for ripples, or for a wheel" {
  noisy = block_of(Running { noise: 300.0 })
  expect fitted(noisy).changes().terms.map(change => change.term) == [size_term]

  only_noise = block_of(Running { peaks: [0.0; 3], noise: 300.0 })
  expect not fitted(only_noise).holds()
}
