// Decides how to change the model when it no longer fits. The tracker only proposes: corrections
// make up whatever it gets wrong, so a poor choice here costs bytes and never accuracy.
import ./angles { quarter_turn }
import ./changes { Changes, Levels }
import ./fit { Fit, Refitter }
import ./model { Model }
import ./samples { wire_count }
import ./settings { Rate, Tolerance }
import ./shape { Shape, size_term }
import ./turns
import ./wheel { BlockBits, Precision, Steer, Wheel }

// `steered_at` is the frame of the last steer, and `noise` is what the last fit couldn't explain.
pub type Tracker {
  tolerance: Tolerance,
  block_bits: BlockBits,
  refitter: Refitter,
  steered_at: Size = 0,
  noise: Int = 0,
}

pub fn Tracker.new(tolerance: Tolerance, rate: Rate, block_bits: BlockBits) -> Tracker {
  Tracker { tolerance, block_bits, refitter: Refitter(rate) }
}

// A wheel this small can stay within the tolerance of voltages that turn at another speed, or not
// at all. So a good prediction says nothing about it, and it has to be fitted to every block.
pub fn Tracker.is_faint(self, model: Model) -> Bool {
  model is :locked(_, shape) and shape.value(size_term) <= 2 * @tolerance
}

// `frame` is where the block starts in its segment.
pub fn Tracker.propose(edit self, model: Model, block: [i16], frame: Size) -> Changes {
  // A short block is the last, so no change could pay for itself.
  if block.size < wire_count << @block_bits { return Changes {} }

  match model {
    :locked(wheel, shape) => @follow(wheel, shape, block, frame) else Spread.of(block).to_direct()
    :direct(levels) => {
      spread = Spread.of(block)
      if @lock(spread, block, frame) is some(changes) { return changes }
      if spread.is_centered_on(levels, @tolerance) { Changes {} } else { spread.to_direct() }
    }
  }
}

// Returns none if tracking is lost.
fn Tracker.follow(edit self, wheel: Wheel, shape: Shape, block: [i16], frame: Size) -> Changes? {
  // A notch that suited a low voltage is too coarse once the voltage has built up.
  needed = precision_for(shape.value(size_term), @tolerance)
  precision: Precision? = if needed > wheel.precision { needed } else { none }
  var steerable = wheel
  if precision is some(finer) { steerable.set_precision(finer, @block_bits) }

  var fit = Fit(block, steerable, shape, @tolerance, @noise)
  fit.settle(coasted: frame - @steered_at)
  if not fit.is_tracking() { return none }

  @refitter.improve(edit fit, frame)
  Changes { ..@adopt(fit, frame), precision }
}

// Looks for a wheel, starting from a rough count of its turns. Returns none if there isn't one.
// Each segment starts with this, so it should find any wheel that `follow` can stay with.
fn Tracker.lock(edit self, spread: Spread, block: [i16], frame: Size) -> Changes? {
  if spread.reach <= @tolerance { return none }

  turned = turns.count_quarters(block, spread.means)
  if @lock_at(turned, spread, block, frame) is some(changes) { return changes }

  // That count means nothing if only one phase is live, but a wire's swings still give the speed.
  wire = spread.widest_wire
  swung = try turns.count_quarters_on_wire(block, wire, spread.means[wire], spread.reach)
  @lock_at(if turned < 0 { -swung } else { swung }, spread, block, frame)
}

fn Tracker.lock_at(
  edit self,
  quarters: Int,
  spread: Spread,
  block: [i16],
  frame: Size,
) -> Changes? {
  if not turns.can_track(quarters) { return none }

  precision = precision_for(spread.reach, @tolerance)
  var wheel = Wheel(precision, @block_bits)
  spin_up = Steer { speed: i32(quarters * ((quarter_turn >> @block_bits) / wheel.notch.speed)) }
  wheel.steer(spin_up)

  var fit = Fit(block, wheel, Shape(), @tolerance, noise: 0)
  fit.settle(coasted: 0)
  if not fit.is_tracking() { return none }

  @refitter.improve(edit fit, frame)
  changes = @adopt(fit, frame)
  Changes { switch: :to_wheel(precision), steer: spin_up.plus(changes.steer), terms: changes.terms }
}

// Returns a fit's changes, and keeps what the next block's fit needs to know of it.
fn Tracker.adopt(edit self, fit: Fit, frame: Size) -> Changes {
  changes = fit.changes()
  if changes.has_steer() { @steered_at = frame }
  @noise = fit.noise
  changes
}

// Chooses a notch that moves a voltage by at most about a third of the tolerance.
fn precision_for(size: Int, tolerance: Tolerance) -> Precision {
  max(u64(16 * size / (tolerance + 1)).bit_width(), 6)
}

// Each wire's mean in a block, and the furthest that any sample is from its wire's mean.
type Spread { means: Levels, reach: Int, widest_wire: Size = 0 }

fn Spread.of(block: [i16]) -> Spread {
  var spread = Spread { means: [0; wire_count], reach: 0 }
  for wire in 0..wire_count {
    var sum = 0, lowest = block[wire], highest = block[wire]
    for at in wire..block.size by wire_count {
      sum += block[at]
      lowest = min(lowest, block[at])
      highest = max(highest, block[at])
    }

    mean = sum / (block.size / wire_count)
    spread.means[wire] = i16(mean)
    reach = max(highest - mean, mean - lowest)
    if reach > spread.reach { (spread.reach, spread.widest_wire) = (reach, wire) }
  }

  spread
}

fn Spread.to_direct(self) -> Changes { Changes { switch: :to_direct(@means) } }

// Whether moving the levels to the means would gain too little to pay for itself.
fn Spread.is_centered_on(self, levels: Levels, tolerance: Tolerance) -> Bool {
  slack = max(tolerance / 8, @reach / 4)
  for wire, level in levels {
    if (Int(@means[wire]) - level).abs() > slack { return false }
  }

  true
}
