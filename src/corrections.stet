// Sample corrections, which bring a block's predicted samples within the tolerance of the real
// ones, however bad the prediction was. A correction counts in steps of 2 * tolerance + 1.
//
// A block says whether it has any corrections. If so, each wire says whether it has any, and if
// so, it names its `Carry` and gives a correction for every sample.
part format/corrections

import ./range_coder { Cursor, Decoder, Encoder, Malformed, NumberOdds, Odds, PlainBits }
import ./samples { Wire, clip, is_faithful, is_within, wire_count }
import ./settings { Tolerance }

type Correction = Int where -65_535 <= it <= 65_535

fn correction_for(sample: i16, guess: i16, tolerance: Tolerance) -> i32 {
  claim is_possible(result, tolerance)
  claim -tolerance <= Int(corrected(guess, result, tolerance)) - sample <= tolerance
  claim (result == 0) == (-tolerance <= Int(sample) - guess <= tolerance)

  miss = i32(sample) - i32(guess)
  reach = i32(tolerance)
  (miss + (if miss < 0 { -reach } else { reach })) / (2 * reach + 1)
}

fn corrected(guess: i16, correction: Int, tolerance: Tolerance) -> i16 {
  require is_possible(correction, tolerance)

  clip(i32(guess + correction * (2 * tolerance + 1)))
}

// Whether a correction stays within the distance from one end of the samples' range to the other.
fn is_possible(correction: Int, tolerance: Tolerance) -> Bool {
  -65_535 <= correction <= 65_535
    and -65_535 - tolerance <= correction * (2 * tolerance + 1) <= 65_535 + tolerance
}

// A disturbance lasts many samples, so a guess may carry on from how far the last two restored
// samples were from their predictions. The columns are the weights of those two distances.
table Carry | of_last: i32 | of_earlier: i32 {
  nothing   | 0            | 0
  offset    | 1            | 0
  slope     | 2            | -1
}

type Weight = i32 where -1 <= it <= 2
type Distance = i32 where -65_535 <= it <= 65_535

// Restores one wire of one block, a sample at a time. The encoder runs one too.
type Follower { of_last: Weight, of_earlier: Weight, last: Distance = 0, earlier: Distance = 0 }

fn Follower.new(carry: Carry) -> Follower {
  Follower { of_last: carry.of_last, of_earlier: carry.of_earlier }
}

fn Follower.guess(self, predicted: i16) -> i16 {
  clip(i32(predicted) + @of_last * @last + @of_earlier * @earlier)
}

fn Follower.follow(edit self, predicted: i16, restored: i16) {
  @earlier = @last
  @last = i32(restored) - i32(predicted)
}

// The recent mean size of a wire's corrections, times 64. Its width chooses the odds for the next.
type Activity { level: u32 = 0 } where level <= 64 * 65_535

const activity_classes = 23

fn Activity.class(self) -> Int { @level.bit_width() }
fn Activity.plain_bits(self) -> PlainBits { max(@class() - 7, 0) }

fn Activity.note(edit self, correction: Correction) {
  @level = u32((7 * Int(@level) + 64 * correction.abs()) / 8)
}

// What the encoder and the decoder have both learned about a segment's corrections so far.
pub type CorrectionCoder {
  pub readonly tolerance: Tolerance,
  block_has_any: Odds = Odds(),
  wire_has_any: Odds = Odds(),
  carry: NumberOdds = NumberOdds(),
  sizes: [NumberOdds; activity_classes] = [NumberOdds(); activity_classes],
  activity: [Activity; wire_count] = [Activity {}; wire_count],
}

pub fn CorrectionCoder.new(tolerance: Tolerance) -> CorrectionCoder {
  CorrectionCoder { tolerance }
}

pub fn CorrectionCoder.write(edit self, edit encoder: Encoder, block: [i16], predicted: [i16]) {
  require block.size == predicted.size, block.size % wire_count == 0

  claim every coded: List<u8> {
    if encoder.cursor(coded) is some(next) {
      (old encoder).cursor(coded) is some(start)
        and (old self).past_block(start, block, predicted) == (self, next)
    }
  }

  has_any = not is_within(predicted, block, @tolerance)
  encoder.put(edit @block_has_any, has_any)
  if not has_any { return }

  for wire in 0..wire_count { @write_wire(edit encoder, block, predicted, wire) }
}

// Turns a predicted block into the restored one. Returns whether it had any corrections.
pub fn CorrectionCoder.read(edit self, edit decoder: Decoder, edit block: [i16]) -> Bool {
  claim every original: List<i16> {
    if (old self).past_block((old decoder).cursor(), original, old block) is some(next) {
      succeeds and next == (self, decoder.cursor()) and is_faithful(block, original, @tolerance)
    }
  }

  if not decoder.get(edit @block_has_any) { return false }

  for wire in 0..wire_count {
    @read_wire(edit decoder, edit block, wire, proof_only(old block))
  }

  true
}

fn CorrectionCoder.write_wire(
  edit self,
  edit encoder: Encoder,
  block: [i16],
  predicted: [i16],
  wire: Wire,
) {
  proved require block.size == predicted.size, block.size % wire_count == 0
  claim every coded: List<u8> {
    if encoder.cursor(coded) is some(next) {
      (old encoder).cursor(coded) is some(start)
        and (old self).past_wire(start, block, predicted, wire) == (self, next)
    }
  }

  plan = cheapest_plan(block, predicted, wire, @tolerance)
  encoder.put(edit @wire_has_any, plan.cost > 0)
  if plan.cost == 0 { return }

  encoder.put_unsigned(edit @carry, Int(plan.carry))
  for frame, correction in plan.corrections {
    spec follower = follower_at(frame, plan.carry, block, predicted, wire, @tolerance)

    invariant every coded: List<u8> {
      if encoder.cursor(coded) is some(now) {
        (old encoder).cursor(coded) is some(start)
          and (old self).past_wire(start, block, predicted, wire)
            == @past_samples(now, block, predicted, wire, frame, follower)
      }
    }

    @write_one(edit encoder, wire, correction)
  }
}

// The block's earlier wires have been restored, and the rest of it is still as `predicted`.
fn CorrectionCoder.read_wire(
  edit self,
  edit decoder: Decoder,
  edit block: [i16],
  wire: Wire,
  predicted: ProofOnly<List<i16>>,
) {
  proved require block.size == predicted.size
  proved require every i in 0..block.size { i % wire_count != wire or block[i] == predicted[i] }
  claim every i in 0..block.size { i % wire_count == wire or block[i] == old block[i] }
  claim every original: List<i16> {
    if (old self).past_wire((old decoder).cursor(), original, predicted, wire) is some(next) {
      succeeds
        and next == (self, decoder.cursor())
        and is_faithful_on(wire, block, original, @tolerance)
    }
  }

  if not decoder.get(edit @wire_has_any) { return }

  carry = Carry.all.get(decoder.get_unsigned(edit @carry)) else fail Malformed {}
  var follower = Follower(carry)
  for frame in 0..block.size / wire_count {
    spec done = frame * wire_count

    // The samples still to come are as they were predicted, so the guesses are the writer's.
    invariant every i in 0..block.size {
      (i < done and i % wire_count == wire) or block[i] == old block[i]
    }

    invariant every original: List<i16> {
      if (old self).past_wire((old decoder).cursor(), original, predicted, wire) is some(next) {
        @past_samples(decoder.cursor(), original, predicted, wire, frame, follower) == next
          and is_faithful_on(wire, block[..done], original[..done], @tolerance)
      }
    }

    at = frame * wire_count + wire
    restored = corrected(follower.guess(block[at]), @read_one(edit decoder, wire), @tolerance)
    follower.follow(block[at], restored)
    block[at] = restored
  }
}

inline fn CorrectionCoder.write_one(
  edit self,
  edit encoder: Encoder,
  wire: Wire,
  correction: Correction,
) {
  proved require is_possible(correction, @tolerance)
  claim every coded: List<u8> {
    if encoder.cursor(coded) is some(next) {
      (old encoder).cursor(coded) is some(start)
        and (old self).correction(start, wire) == (correction, self, next)
    }
  }

  edit activity = @activity[wire]
  encoder.put_signed(edit @sizes[activity.class()], correction, activity.plain_bits())
  activity.note(correction)
}

inline fn CorrectionCoder.read_one(edit self, edit decoder: Decoder, wire: Wire) -> Correction {
  claim if (old self).correction((old decoder).cursor(), wire) is some(meant) {
    succeeds and meant == (result, self, decoder.cursor())
  }

  edit activity = @activity[wire]
  correction = decoder.get_signed(edit @sizes[activity.class()], activity.plain_bits())
  if not is_possible(correction, @tolerance) { fail Malformed {} }
  activity.note(correction)
  correction
}

// One way to correct a wire. The cost is a rough count of bits, and is 0 if all corrections are.
type Plan { carry: Carry, corrections: List<i32>, cost: Size }

// Tries each carry in turn, until one is cheap, or is no better than the one before.
fn cheapest_plan(block: [i16], predicted: [i16], wire: Wire, tolerance: Tolerance) -> Plan {
  proved require block.size == predicted.size, block.size % wire_count == 0
  claim result.is_right(block, predicted, wire, tolerance)
  claim if result.cost == 0 { is_faithful_on(wire, predicted, block, tolerance) }

  var best = plan_with(:nothing, block, predicted, wire, tolerance)
  for carry in [Carry.offset, Carry.slope] {
    if best.cost <= best.corrections.size / 4 { break }
    plan = plan_with(carry, block, predicted, wire, tolerance)
    if plan.cost >= best.cost { break }
    best = plan
  }

  best
}

fn plan_with(
  carry: Carry,
  block: [i16],
  predicted: [i16],
  wire: Wire,
  tolerance: Tolerance,
) -> Plan {
  proved require block.size == predicted.size, block.size % wire_count == 0
  claim result.is_right(block, predicted, wire, tolerance)
  claim if result.cost == 0 { is_faithful_on(wire, predicted, block, tolerance) }

  var corrections = List.filled(block.size / wire_count, i32(0))
  var follower = Follower(carry), cost = 0
  for frame in 0..corrections.size {
    spec done = frame * wire_count

    invariant follower == follower_at(frame, carry, block, predicted, wire, tolerance)
    invariant if cost == 0 {
      follower == Follower(carry)
        and is_faithful_on(wire, predicted[..done], block[..done], tolerance)
    }

    at = frame * wire_count + wire
    guess = follower.guess(predicted[at])
    correction = correction_for(block[at], guess, tolerance)
    follower.follow(predicted[at], corrected(guess, correction, tolerance))
    corrections[frame] = correction
    cost += u64(4 * Int(correction).abs()).bit_width()
  }

  Plan { carry, corrections, cost }
}
