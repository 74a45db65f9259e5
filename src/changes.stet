// What a block changes about the model, and how that's coded.
import ./range_coder { Decoder, Encoder, Malformed, NumberOdds, Odds }
import ./samples { wire_count }
import ./shape { Term }
import ./wheel { Precision, Steer }

pub type Levels = [i16; wire_count]

// A switch starts the model afresh, with a flat line on each wire or with an empty wheel at rest.
pub type Switch = to_direct(Levels) | to_wheel(Precision)

pub data TermChange { term: Term, amount: i32 }

// These take effect in the order of the fields. The terms are in order of their indexes.
pub data Changes {
  switch: Switch? = none,
  precision: Precision? = none,
  steer: Steer = Steer {},
  terms: List<TermChange> = [],
}

pub fn Changes.is_empty(self) -> Bool { self == Changes {} }
pub fn Changes.has_steer(self) -> Bool { @steer != Steer {} }

// What the encoder and the decoder have both learned about a segment's changes so far.
pub type ChangeCoder {
  is_empty: Odds = Odds(),
  has_switch: Odds = Odds(),
  is_to_wheel: Odds = Odds(),
  has_precision: Odds = Odds(),
  level: NumberOdds = NumberOdds(),
  precision: NumberOdds = NumberOdds(),
  angle: NumberOdds = NumberOdds(),
  speed: NumberOdds = NumberOdds(),
  acceleration: NumberOdds = NumberOdds(),
  term_count: NumberOdds = NumberOdds(),
  terms_skipped: NumberOdds = NumberOdds(),
  amount: NumberOdds = NumberOdds(),
}

pub fn ChangeCoder.new() -> ChangeCoder { ChangeCoder {} }

pub fn ChangeCoder.write(edit self, edit encoder: Encoder, changes: Changes) {
  encoder.put(edit @is_empty, changes.is_empty())
  if changes.is_empty() { return }

  encoder.put(edit @has_switch, changes.switch is not none)
  if changes.switch is some(switch) { @write_switch(edit encoder, switch) }

  encoder.put(edit @has_precision, changes.precision is not none)
  if changes.precision is some(precision) { encoder.put_unsigned(edit @precision, precision) }

  encoder.put_signed(edit @angle, changes.steer.angle)
  encoder.put_signed(edit @speed, changes.steer.speed)
  encoder.put_signed(edit @acceleration, changes.steer.acceleration)

  encoder.put_unsigned(edit @term_count, changes.terms.size)
  var next_index = 0
  for change in changes.terms {
    encoder.put_unsigned(edit @terms_skipped, change.term.index() - next_index)
    encoder.put_signed(edit @amount, change.amount)
    next_index = change.term.index() + 1
  }
}

pub fn ChangeCoder.read(edit self, edit decoder: Decoder) -> Changes {
  if decoder.get(edit @is_empty) { return Changes {} }

  var changes = Changes {}
  if decoder.get(edit @has_switch) { changes.switch = @read_switch(edit decoder) }
  if decoder.get(edit @has_precision) { changes.precision = @read_precision(edit decoder) }

  changes.steer.angle = read_i32(edit decoder, edit @angle)
  changes.steer.speed = read_i32(edit decoder, edit @speed)
  changes.steer.acceleration = read_i32(edit decoder, edit @acceleration)

  var next_index = 0
  for _ in 0..decoder.get_unsigned(edit @term_count) {
    term = Term.at(next_index + decoder.get_unsigned(edit @terms_skipped)) else fail Malformed {}
    changes.terms.push(TermChange { term, amount: read_i32(edit decoder, edit @amount) })
    next_index = term.index() + 1
  }

  changes
}

fn ChangeCoder.write_switch(edit self, edit encoder: Encoder, switch: Switch) {
  encoder.put(edit @is_to_wheel, switch is :to_wheel(_))
  match switch {
    :to_wheel(precision) => encoder.put_unsigned(edit @precision, precision)
    :to_direct(levels) => for level in levels { encoder.put_signed(edit @level, level) }
  }
}

fn ChangeCoder.read_switch(edit self, edit decoder: Decoder) -> Switch {
  if decoder.get(edit @is_to_wheel) { return :to_wheel(@read_precision(edit decoder)) }

  var levels = [i16(0); wire_count]
  for edit level in levels {
    level = i16.of(decoder.get_signed(edit @level)) else fail Malformed {}
  }

  :to_direct(levels)
}

fn ChangeCoder.read_precision(edit self, edit decoder: Decoder) -> Precision {
  Precision.of(decoder.get_unsigned(edit @precision)) else fail Malformed {}
}

fn read_i32(edit decoder: Decoder, edit odds: NumberOdds) -> i32 {
  i32.of(decoder.get_signed(edit odds)) else fail Malformed {}
}
