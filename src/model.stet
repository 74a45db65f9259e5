// What the decoder believes about the voltages. The encoder keeps an identical one, so it knows
// exactly what the decoder will predict.
import ./angles { Angle }
import ./changes { Changes, Levels }
import ./range_coder { Malformed }
import ./samples { wire_count }
import ./shape { Shape, Term, size_term }
import ./wheel { BlockBits, Motion, Wheel }

pub type Model = direct(Levels) | locked(Wheel, Shape)

pub fn Model.new() -> Model { :direct([0; wire_count]) }

pub fn Model.apply(edit self, changes: Changes, block_bits: BlockBits) {
  claim if changes.is_empty() { succeeds and self == old self }

  match changes.switch {
    some(:to_direct(levels)) => self = :direct(levels)
    some(:to_wheel(precision)) => self = :locked(Wheel(precision, block_bits), Shape())
    none => {}
  }

  if edit self is :locked(wheel, shape) {
    if changes.precision is some(precision) { wheel.set_precision(precision, block_bits) }
    wheel.steer(changes.steer)
    for change in changes.terms { shape.add(change.term, change.amount) }
  } else if changes.precision is not none or changes.has_steer() or not changes.terms.is_empty() {
    fail Malformed {}
  }
}

pub fn Model.predict(self, edit block: [i16]) {
  // What the block held before makes no difference.
  claim if block.size % wire_count == 0 { block == @prediction(block.size / wire_count) }

  match self {
    :locked(wheel, shape) => shape.draw(wheel.motion, edit block)
    :direct(levels) => for frame in 0..block.size / wire_count {
      for wire, level in levels { block[frame * wire_count + wire] = level }
    }
  }
}

pub fn Model.advance(edit self, frames: Size) {
  if edit self is :locked(wheel, _) { wheel.advance(frames) }
}

pub spec fn Model.prediction(self, frames: Size) -> [i16] {
  range_list(0, frames * wire_count).map(i => match self {
    :locked(wheel, shape) => shape.sample(wheel.motion, i)
    :direct(levels) => levels[i % wire_count]
  })
}

// These two let a claim name what `apply` and `advance` do. They're none if the call doesn't
// succeed.
pub fn Model.changed(take self, changes: Changes, block_bits: BlockBits) -> Model? {
  @apply(changes, block_bits) catch Malformed {} { return none }
  self
}

pub fn Model.advanced(take self, frames: Size) -> Model? {
  @advance(frames)
  self
}

// The wheel at a glance. Its size, and that of the wave that turns against it, are peaks in counts.
pub data Glance { speed: Angle, acceleration: Angle = 0, size: Int, imbalance: Int }

// Returns the speed this many frames into the block, ignoring its direction.
pub fn Glance.speed_after(self, frames: Size) -> i128 {
  i128(@speed +% frames *% @acceleration).abs()
}

pub fn Model.glance(self) -> Glance? {
  :locked(wheel, shape) = self else return none
  along = shape.value(Term { order: 1, sequence: :backward, axis: :along })
  across = shape.value(Term { order: 1, sequence: :backward, axis: :across })
  imbalance = F64(along).hypot(F64(across)).round().to_int()
    else panic("a segment has too few changes to make a term that large")
  Motion { speed, acceleration, .. } = wheel.motion
  Glance { speed, acceleration, size: shape.value(size_term), imbalance }
}
