// What a block's corrections mean. Each function here asks whether the bytes at a cursor bring the
// predicted samples within the tolerance of the original ones. If they do, it returns what the
// coder has learned by then, and the place after them.
part of corrections

pub spec fn CorrectionCoder.past_block(
  self,
  start: Cursor,
  original: [i16],
  predicted: [i16],
) -> (CorrectionCoder, Cursor)? {
  opaque

  if original.size != predicted.size or original.size % wire_count != 0 { return none }
  (has_any, block_has_any, at_a) = try start.decision(@block_has_any)
  before_a = CorrectionCoder { ..self, block_has_any }
  if not has_any {
    return if is_faithful(predicted, original, @tolerance) { (before_a, at_a) } else { none }
  }

  (before_b, at_b) = try before_a.past_wire(at_a, original, predicted, 0)
  (before_c, at_c) = try before_b.past_wire(at_b, original, predicted, 1)
  before_c.past_wire(at_c, original, predicted, 2)
}

spec fn CorrectionCoder.past_wire(
  self,
  start: Cursor,
  original: [i16],
  predicted: [i16],
  wire: Wire,
) -> (CorrectionCoder, Cursor)? {
  opaque

  if original.size != predicted.size or original.size % wire_count != 0 { return none }
  (has_any, wire_has_any, at_carry) = try start.decision(@wire_has_any)
  if not has_any {
    if not is_faithful_on(wire, predicted, original, @tolerance) { return none }
    return (CorrectionCoder { ..self, wire_has_any }, at_carry)
  }

  (index, carry, at_samples) = try at_carry.unsigned(@carry)
  if not 0 <= index < Carry.all.size { return none }
  coder = CorrectionCoder { ..self, wire_has_any, carry }
  coder.past_samples(at_samples, original, predicted, wire, 0, Follower(Carry.all[index]))
}

// Goes past a wire's corrections from this frame on.
spec fn CorrectionCoder.past_samples(
  self,
  start: Cursor,
  original: [i16],
  predicted: [i16],
  wire: Wire,
  frame: Int,
  follower: Follower,
) -> (CorrectionCoder, Cursor)? {
  decreases original.size - frame

  at = frame * wire_count + wire
  if not 0 <= at < min(original.size, predicted.size) { return (self, start) }
  (correction, coder, next) = try @correction(start, wire)
  restored = corrected(follower.guess(predicted[at]), correction, @tolerance)
  if (Int(restored) - original[at]).abs() > @tolerance { return none }
  coder.past_samples(
    next,
    original,
    predicted,
    wire,
    frame + 1,
    follower.after(predicted[at], restored),
  )
}

spec fn CorrectionCoder.correction(
  self,
  start: Cursor,
  wire: Wire,
) -> (Correction, CorrectionCoder, Cursor)? {
  opaque

  claim if result is some((correction, _, _)) { is_possible(correction, @tolerance) }

  activity = @activity[wire]
  (correction, odds, next) = try start.signed(@sizes[activity.class()], activity.plain_bits())
  if correction.abs() > 65_535 or not is_possible(correction, @tolerance) { return none }
  var coder = self
  coder.sizes[activity.class()] = odds
  coder.activity[wire].note(correction)
  (correction, coder, next)
}

spec fn Follower.after(self, predicted: i16, restored: i16) -> Follower {
  var follower = self
  follower.follow(predicted, restored)
  follower
}

spec fn is_faithful_on(wire: Wire, restored: [i16], original: [i16], tolerance: Int) -> Bool {
  restored.size == original.size and every i in 0..original.size {
    if i % wire_count == wire { -tolerance <= Int(restored[i]) - original[i] <= tolerance }
  }
}

// The writer's follower, after this many frames that it has corrected.
spec fn follower_at(
  frame: Int,
  carry: Carry,
  original: [i16],
  predicted: [i16],
  wire: Wire,
  tolerance: Tolerance,
) -> Follower {
  decreases frame

  at = (frame - 1) * wire_count + wire
  if not 0 <= at < min(original.size, predicted.size) { return Follower(carry) }
  follower = follower_at(frame - 1, carry, original, predicted, wire, tolerance)
  guess = follower.guess(predicted[at])
  follower.after(
    predicted[at],
    corrected(guess, correction_for(original[at], guess, tolerance), tolerance),
  )
}

spec fn needed_at(
  frame: Int,
  carry: Carry,
  original: [i16],
  predicted: [i16],
  wire: Wire,
  tolerance: Tolerance,
) -> i32 {
  require 0 <= frame * wire_count + wire < original.size, original.size == predicted.size

  at = frame * wire_count + wire
  follower = follower_at(frame, carry, original, predicted, wire, tolerance)
  correction_for(original[at], follower.guess(predicted[at]), tolerance)
}

// Whether a plan has the correction that each of a wire's samples needs.
spec fn Plan.is_right(
  self,
  original: [i16],
  predicted: [i16],
  wire: Wire,
  tolerance: Tolerance,
) -> Bool {
  wire_count * @corrections.size == original.size
    and original.size == predicted.size
    and every frame, correction in @corrections {
      correction == needed_at(frame, @carry, original, predicted, wire, tolerance)
    }
}
