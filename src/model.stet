// What the decoder believes about the voltages. The encoder keeps an identical one, so it knows
// exactly what the decoder will predict.
import ./changes { Changes, Levels }
import ./range_coder { Malformed }
import ./samples { wire_count }
import ./shape { Shape }
import ./wheel { BlockBits, Wheel }

pub type Model = direct(Levels) | locked(Wheel, Shape)

pub fn Model.new() -> Model { :direct([0; wire_count]) }

pub fn Model.apply(edit self, changes: Changes, block_bits: BlockBits) {
  match changes.switch {
    some(:to_direct(levels)) => self = :direct(levels)
    some(:to_wheel(precision)) => self = :locked(Wheel(precision, block_bits), Shape())
    none => {}
  }

  if edit self is :locked(wheel, shape) {
    wheel.steer(changes.steer)
    for change in changes.terms { shape.add(change.term, change.amount) }
  } else if changes.has_steer() or not changes.terms.is_empty() {
    fail Malformed {}
  }
}

pub fn Model.predict(self, edit block: [i16]) {
  match self {
    :locked(wheel, shape) => shape.draw(wheel.motion, edit block)
    :direct(levels) => for frame in 0..block.size / wire_count {
      for wire, level in levels { block[frame * wire_count + wire] = level }
    }
  }
}

pub fn Model.advance(edit self, frames: Size) {
  if edit self is :locked(wheel, _) { wheel.advance(frames) }
}
