// The spinning wheel that the three voltages ride on. Its numbers all wrap: a wheel that gains a
// whole turn between two samples can't be told from one that doesn't.
import ./angles { Angle }

// A block of 2^BlockBits frames is the least time between two changes to the wheel.
pub type BlockBits = Int where 6 <= it <= 16

// The wheel's angle is steered in notches, and a turn has 2^Precision of them.
pub type Precision = Int where 6 <= it <= 22

// A change to the wheel, in notches of each kind.
pub data Steer { angle: i32 = 0, speed: i32 = 0, acceleration: i32 = 0 }

pub fn Steer.plus(self, other: Steer) -> Steer {
  Steer {
    angle: @angle + other.angle,
    speed: @speed + other.speed,
    acceleration: @acceleration + other.acceleration,
  }
}

// An angle, how much it grows with each frame, and how much that grows with each frame.
pub data Motion { angle: Angle = 0, speed: Angle = 0, acceleration: Angle = 0 }

// Returns the motion of a wheel that's geared to turn this many times as fast.
pub fn Motion.times(self, ratio: Int) -> Motion {
  Motion { angle: @angle *% ratio, speed: @speed *% ratio, acceleration: @acceleration *% ratio }
}

// Returns the angle at this frame, and moves on to the next.
pub inline fn Motion.tick(edit self) -> Angle {
  angle = @angle
  @angle = @angle +% @speed
  @speed = @speed +% @acceleration
  angle
}

pub spec fn Motion.after(self, ticks: Int) -> Motion {
  if ticks <= 0 { return self }
  var motion = @after(ticks - 1)
  _ = motion.tick()
  motion
}

// `motion` is as of the first frame of the current block. `notch` has the size of each kind of
// notch.
pub type Wheel {
  pub readonly motion: Motion = Motion {},
  pub readonly precision: Precision,
  pub readonly notch: Motion,
}

// Returns a wheel at rest. A notch of speed or of acceleration moves the wheel by one notch of
// angle in four blocks, so that one steer can last a while.
pub fn Wheel.new(precision: Precision, block_bits: BlockBits) -> Wheel {
  angle = 1 << (64 - precision)
  speed = angle >> (block_bits + 2)
  Wheel { precision, notch: Motion { angle, speed, acceleration: speed >> (block_bits + 1) } }
}

pub fn Wheel.set_precision(edit self, precision: Precision, block_bits: BlockBits) {
  self = Wheel { ..Wheel(precision, block_bits), motion: @motion }
}

pub fn Wheel.steer(edit self, steer: Steer) {
  claim if steer == Steer {} { self == old self }

  @motion = Motion {
    angle: @motion.angle +% Int(steer.angle) *% @notch.angle,
    speed: @motion.speed +% Int(steer.speed) *% @notch.speed,
    acceleration: @motion.acceleration +% Int(steer.acceleration) *% @notch.acceleration,
  }
}

pub fn Wheel.advance(edit self, frames: Size) {
  gained = frames * (frames - 1) / 2
  @motion.angle = @motion.angle +% frames *% @motion.speed +% gained *% @motion.acceleration
  @motion.speed = @motion.speed +% frames *% @motion.acceleration
}
