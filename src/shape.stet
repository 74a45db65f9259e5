// The three voltages as seen from the wheel. In steady running this picture stands still.
//
// It's a sum of terms. Each is a three-phase wave that turns `order` times for each turn of the
// wheel, so it's one constant coordinate in a frame that rotates with it.
import ./angles { Angle, Spoke, cosine, cosine_bits, in_spokes, spoke_count }
import ./samples { clip, wire_count }
import ./wheel { Motion }

pub const max_order = 25
pub type Order = Int where 0 <= it <= max_order

// How many spokes each wire leads the one before by. A healthy generator only turns forward.
pub table Sequence | lead: Spoke {
  forward          | spoke_count * 2 / 3
  backward         | spoke_count / 3
  common           | 0
}

pub table Axis | lead: Spoke {
  along        | 0
  across       | spoke_count / 4
}

pub data Term { order: Order, sequence: Sequence, axis: Axis }

const terms_per_order = 6
pub const term_count = (max_order + 1) * terms_per_order
pub const size_term = Term { order: 1, sequence: :forward, axis: :along }

pub fn Term.index(self) -> Size {
  claim Term.at(result) == self

  @order * terms_per_order + 2 * Int(@sequence) + Int(@axis)
}

pub fn Term.at(index: Int) -> Term? {
  if not 0 <= index < term_count { return none }
  Term {
    order: index / terms_per_order,
    sequence: Sequence.all[index % terms_per_order / 2],
    axis: Axis.all[index % 2],
  }
}

pub const all_terms: List<Term> =
  List.filled_by(term_count, index => Term.at(index) else panic("that's a term's index"))

// On a wire, a term's wave is cos(order * angle + lead).
pub fn Term.lead(self, wire: Size) -> Spoke { (wire * @sequence.lead + @axis.lead) % spoke_count }

// A value for each wire. The spare lane makes it one vector.
type Row = [i32; 4]

// For each sequence, a wave of size 1 at each spoke.
const waves = [unit_wave(:forward), unit_wave(:backward), unit_wave(:common)]

fn unit_wave(sequence: Sequence) -> [Row; spoke_count] {
  var wave = [[i32(0); 4]; spoke_count]
  for spoke in 0..spoke_count {
    for wire in 0..wire_count {
      wave[spoke][wire] = cosine((spoke + wire * sequence.lead) % spoke_count)
    }
  }

  wave
}

// Values are in counts. `outline` has the sum of the terms at each spoke, with `cosine_bits` after
// the point, and ends by repeating the first spoke.
pub type Shape {
  values: [Int; term_count] = [0; term_count],
  outline: [Row; spoke_count + 1] = [[0; 4]; spoke_count + 1],
}

pub fn Shape.new() -> Shape { Shape {} }

pub fn Shape.value(self, term: Term) -> Int { @values[term.index()] }

// The outline is summed without rounding, and wraps at twice the samples' range, so it's the same
// whatever order the changes come in. An outline that wrapped is only a bad prediction.
pub simd fn Shape.add(edit self, term: Term, amount: i32) {
  @values[term.index()] += amount
  wave = waves[Int(term.sequence)]
  var spoke: Int = term.axis.lead
  for edit row in @outline {
    unit = wave[spoke]
    for k in 0..4 { row[k] = row[k] +% amount *% unit[k] }
    spoke += term.order
    if spoke >= spoke_count { spoke -= spoke_count }
  }
}

// Between two spokes, a voltage keeps `kept_bits` after the point and a position `between_bits`.
// That's all that fits in 32 bits.
const kept_bits = 3
const between_bits = 10

// Fills a block with the voltages at each frame's angle.
pub simd fn Shape.draw(self, start: Motion, edit block: [i16]) {
  claim every i in 0..block.size / wire_count * wire_count { block[i] == @sample(start, i) }

  var motion = copy start
  for frame in 0..block.size / wire_count {
    invariant motion == start.after(frame)

    row = @voltages_at(motion.tick())
    for wire in 0..wire_count { block[frame * wire_count + wire] = row[wire] }
  }
}

pub spec fn Shape.sample(self, start: Motion, index: Int) -> i16 {
  require index >= 0

  @voltages_at(start.after(index / wire_count).angle)[index % wire_count]
}

// Returns each wire's voltage, along a line between the two nearest spokes.
inline fn Shape.voltages_at(self, angle: Angle) -> [i16; 4] {
  position = in_spokes(angle)
  between = i32((position >> (32 - between_bits)) & ((1 << between_bits) - 1))
  before = @outline[position >> 32]
  after = @outline[(position >> 32) + 1]
  var row = [i16(0); 4]
  for k in 0..4 {
    from = before[k] >> (cosine_bits - kept_bits)
    to = after[k] >> (cosine_bits - kept_bits)
    exact = from * (1 << between_bits) + (to - from) * between
    row[k] = clip((exact + (1 << (kept_bits + between_bits - 1))) >> (kept_bits + between_bits))
  }

  row
}
