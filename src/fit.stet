// Fits a wheel and its shape to one block, in fixed point. It works from the misses, which are
// what's left of the samples after the prediction.
part refit

import ./angles { Angle, direction, quarter_turn }
import ./changes { Changes, TermChange }
import ./rounding { rounded_div }
import ./samples { is_within, wire_count }
import ./settings { Rate, Tolerance }
import ./shape { Axis, Order, Sequence, Shape, Term, all_terms, max_order, size_term }
import ./turns { can_track }
import ./view { Misses, View }
import ./wheel { Motion, Steer, Wheel }

const max_rounds = 10

// A measurement is ignored unless it's over `confidence` times its standard error, and over the
// tolerance divided by `fineness`.
type Care { confidence: Int, fineness: Int }

const usual_care = Care { confidence: 4, fineness: 16 }

// `energy` is the sum of the squares of the misses. `noise` is the energy that was left when every
// term was last tried in vain, so it's the part that no change can be expected to remove.
pub type Fit {
  block: [i16],
  tolerance: Tolerance,
  wheel: Wheel,
  shape: Shape,
  predicted: List<i16>,
  misses: Misses,
  energy: Int,
  pub readonly noise: Int,
  care: Care = usual_care,
  steered: Steer = Steer {},
  terms: List<TermChange> = [],
}

pub fn Fit.new(
  block: [i16],
  take wheel: Wheel,
  take shape: Shape,
  tolerance: Tolerance,
  noise: Int,
) -> Fit {
  predicted = List.filled(block.size, i16(0))
  zeros = List.filled(block.size / wire_count, i32(0))
  misses = [zeros, zeros, zeros]
  var fit = Fit { block, tolerance, wheel, shape, predicted, misses, energy: 0, noise }
  fit.redraw()
  fit
}

// Returns all that has been changed since the fit began.
pub fn Fit.changes(self) -> Changes {
  Changes { steer: @steered, terms: @terms.sorted_by(change => change.term.index()) }
}

// Whether the wheel describes the block: the misses have under an eighth of the wheel's energy.
// Voltages that the logger clips flat can drive the size up without end, and past what a shape can
// draw.
fn Fit.holds(self) -> Bool { @size() < 1 << 16 and 8 * @energy < @wheel_energy() }

// Whether it holds, at a speed that can be followed. The block has to be a whole one.
pub fn Fit.is_tracking(self) -> Bool {
  @holds() and can_track(@wheel.motion.speed / (quarter_turn / @frames()))
}

// Makes the likeliest and cheapest changes first, and stops once only noise is left.
// `coasted` is how many frames the wheel has run since it was last steered.
pub fn Fit.settle(edit self, coasted: Size) {
  energy_at_first = @energy
  for round in 0..max_rounds {
    @steer(if round == 0 { coasted } else { 0 })
    if @is_down_to_noise() {
      // A real change may happen to be as strong as the noise. Letting the noise fade makes sure
      // that every term is tried again within a few dozen blocks.
      @noise -= @noise / 128
      return
    }

    if @reshape(0, 1) { continue }

    // Ripples can outweigh a wheel that's far out of balance, so progress counts for hope too.
    is_hopeless = @energy > max(@wheel_energy(), energy_at_first / 8)
    if is_hopeless or not @reshape(2, max_order) { break }
  }

  // A change of shape partway through the block leaves misses that aren't noise.
  @noise = if @terms.is_empty() { @energy } else { min(@noise, @energy) }
}

fn Fit.frames(self) -> Size { @block.size / wire_count }
fn Fit.size(self) -> Int { @shape.value(size_term) }
fn Fit.wheel_energy(self) -> Int { max(@size(), 0).pow(2) * @block.size / 2 }

// An error of this many counts isn't worth a change.
fn Fit.slack(self) -> Int { @tolerance / @care.fineness }

// An energy that's within this much of another is as good as the same.
fn Fit.leeway(self, energy: Int) -> Int { energy / 6 + 2 * @slack().pow(2) * @block.size }

// Energy far below the noise means that a disturbance has passed, so the shape is fitted again.
fn Fit.is_down_to_noise(self) -> Bool { (@energy - @noise).abs() <= @leeway(@noise) }

// How far off a term's measurement is likely to be, in sixteenths of a count, if this energy is
// noise.
fn Fit.standard_error(self, energy: Int) -> Int { (2 * 256 * energy).isqrt() / @block.size }

// A measurement of no more than this many counts is ignored.
fn Fit.threshold(self) -> Int {
  max(@slack(), @care.confidence * @standard_error(@energy) / 16)
}

// Returns the slip that moves a voltage by this many sixteenths of a count. The size must be
// positive.
fn Fit.angle_of(self, sixteenths: Int) -> Angle { direction(16 * @size(), sixteenths).abs() }

// Compares the wheel with the voltages in each half of the block, and steers it to match.
fn Fit.steer(edit self, coasted: Size) {
  half = @frames() / 2
  early = @slip(0, half)
  late = @slip(half, half)
  if @size() > 0 {
    least = @angle_of(16 * @threshold())
    if -least <= early <= least and -least <= late <= least { return }
  }

  slip = early +% (late -% early) / 2
  var speed = (late -% early) / half, acceleration = 0
  if coasted > 0 {
    // One block gives a noisy speed. The slip that built up while coasting gives a steadier one,
    // which is trusted as far as the noise could explain the difference.
    doubt = @angle_of(8 * @standard_error(min(@noise, @energy))) / @frames()
    speed = (slip / coasted * 3 / 2).clamp(speed - doubt, speed + doubt)
    acceleration = speed / coasted * 3 / 4
  }

  @steer_middle_by(Motion { angle: slip, speed, acceleration })
}

// Returns how far the voltages are ahead of the wheel, over some of the block's frames.
fn Fit.slip(self, first: Size, frames: Size) -> Angle {
  view = View.of(@misses, @wheel, 1, first, frames)
  direction(@size() + view.amount(size_term), view.amount(Term { ..size_term, axis: :across }))
}

// A steer takes effect at the start of the block, so this works back from the middle. Each number
// makes up for the rounding of the one before.
fn Fit.steer_middle_by(edit self, wanted: Motion) {
  notch = @wheel.notch
  frames = @frames()
  acceleration = rounded_div(wanted.acceleration, notch.acceleration)
  speed_gained = acceleration * notch.acceleration * (frames / 2)
  speed = rounded_div(wanted.speed - speed_gained, notch.speed)
  angle_gained = (speed * notch.speed) *% (frames / 2) +% speed_gained *% (frames / 3)
  angle = rounded_div(wanted.angle -% angle_gained, notch.angle)

  steer = Steer { angle: i32(angle), speed: i32(speed), acceleration: i32(acceleration) }
  @wheel.steer(steer)
  @steered = @steered.plus(steer)
  @redraw()
}

// Changes each term of these orders that's clearly wrong. Returns whether there were any.
fn Fit.reshape(edit self, lowest: Order, highest: Order) -> Bool {
  var has_changed = false
  for order in lowest..=highest {
    if @is_aliased(order) { break }
    wrong = @wrong_terms(order)
    if wrong.is_empty() { continue }

    for change in wrong { @change_term(change) }
    @redraw()
    has_changed = true
  }

  has_changed
}

// A ripple that makes half a turn or more between two frames looks like a slower one.
fn Fit.is_aliased(self, order: Order) -> Bool {
  order * (@wheel.motion.speed >> 32).abs() >= 1 << 31
}

fn Fit.wrong_terms(self, order: Order) -> List<TermChange> {
  view = View.of(@misses, @wheel, order, 0, @frames())
  threshold = @threshold()
  var wrong = List<TermChange>()
  for sequence in Sequence.all {
    for axis in Axis.all {
      term = Term { order, sequence, axis }
      amount = view.amount(term)
      if amount.abs() > threshold and not is_redundant(term) {
        wrong.push(TermChange { term, amount: i32(amount) })
      }
    }
  }

  wrong
}

// A constant is the same backward as forward, and the wheel's own angle is set by steering.
fn is_redundant(term: Term) -> Bool {
  (term.order == 0 and term.sequence == :backward) or term == Term { ..size_term, axis: :across }
}

fn Fit.change_term(edit self, change: TermChange) {
  @shape.add(change.term, change.amount)
  if edit @terms.first_where(earlier => earlier.term == change.term) is some(earlier) {
    earlier.amount += change.amount
  } else {
    @terms.push(change)
  }
}

fn Fit.redraw(edit self) {
  @shape.draw(@wheel.motion, edit @predicted)
  @energy = 0
  for wire in 0..wire_count {
    @energy += find_misses(@block[wire..], @predicted[wire..], edit @misses[wire])
  }
}

// Fills in the misses of the wire that both slices start with, and returns their energy.
simd fn find_misses(block: [i16], predicted: [i16], edit misses: [i32]) -> Int {
  require block.size == predicted.size, wire_count * (misses.size - 1) < block.size < 1 << 20

  for frame in 0..misses.size {
    misses[frame] = i32(block[frame * wire_count]) - i32(predicted[frame * wire_count])
  }

  // A square is below 2^32, so it's exact when it's read with no sign.
  var energy = 0
  for miss in misses { energy += u32.wrap(miss *% miss) }
  energy
}
