// What a block changes about the model, and how that's coded.
part format/changes

import ./range_coder { Cursor, Decoder, Encoder, Malformed, NumberOdds, Odds }
import ./samples { wire_count }
import ./shape { Term }
import ./wheel { Precision, Steer }

pub type Levels = [i16; wire_count]

// A switch starts the model afresh, with a flat line on each wire or with an empty wheel at rest.
pub type Switch = to_direct(Levels) | to_wheel(Precision)

pub data TermChange { term: Term, amount: i32 }

// These take effect in the order of the fields. The terms are in order of their indexes.
pub data Changes {
  switch: Switch? = none,
  precision: Precision? = none,
  steer: Steer = Steer {},
  terms: List<TermChange> = [],
}

pub fn Changes.is_empty(self) -> Bool { self == Changes {} }
pub fn Changes.has_steer(self) -> Bool { @steer != Steer {} }

// What the encoder and the decoder have both learned about a segment's changes so far.
pub type ChangeCoder {
  is_empty: Odds = Odds(),
  has_switch: Odds = Odds(),
  is_to_wheel: Odds = Odds(),
  has_precision: Odds = Odds(),
  level: NumberOdds = NumberOdds(),
  precision: NumberOdds = NumberOdds(),
  angle: NumberOdds = NumberOdds(),
  speed: NumberOdds = NumberOdds(),
  acceleration: NumberOdds = NumberOdds(),
  term_count: NumberOdds = NumberOdds(),
  terms_skipped: NumberOdds = NumberOdds(),
  amount: NumberOdds = NumberOdds(),
}

pub fn ChangeCoder.new() -> ChangeCoder { ChangeCoder {} }

pub fn ChangeCoder.write(edit self, edit encoder: Encoder, changes: Changes) {
  claim every coded: List<u8> {
    if encoder.cursor(coded) is some(next) {
      (old encoder).cursor(coded) is some(start)
        and (old self).changes_at(start) == (changes, self, next)
    }
  }

  encoder.put(edit @is_empty, changes.is_empty())
  if changes.is_empty() { return }

  @write_switch(edit encoder, changes.switch)
  @write_new_precision(edit encoder, changes.precision)
  @write_steer(edit encoder, changes.steer)
  @write_terms(edit encoder, changes.terms)
}

pub fn ChangeCoder.read(edit self, edit decoder: Decoder) -> Changes {
  claim if (old self).changes_at((old decoder).cursor()) is some(meant) {
    succeeds and meant == (result, self, decoder.cursor())
  }

  if decoder.get(edit @is_empty) { return Changes {} }

  switch = @read_switch(edit decoder)
  precision = @read_new_precision(edit decoder)
  steer = @read_steer(edit decoder)
  Changes { switch, precision, steer, terms: @read_terms(edit decoder) }
}

fn ChangeCoder.write_switch(edit self, edit encoder: Encoder, switch: Switch?) {
  claim every coded: List<u8> {
    if encoder.cursor(coded) is some(next) {
      (old encoder).cursor(coded) is some(start)
        and (old self).switch_at(start) == (switch, self, next)
    }
  }

  encoder.put(edit @has_switch, switch is not none)
  chosen = switch else return
  encoder.put(edit @is_to_wheel, chosen is :to_wheel(_))
  match chosen {
    :to_wheel(precision) => encoder.put_unsigned(edit @precision, precision)
    :to_direct(levels) => for level in levels { encoder.put_signed(edit @level, level) }
  }
}

fn ChangeCoder.read_switch(edit self, edit decoder: Decoder) -> Switch? {
  claim if (old self).switch_at((old decoder).cursor()) is some(meant) {
    succeeds and meant == (result, self, decoder.cursor())
  }

  if not decoder.get(edit @has_switch) { return none }
  if decoder.get(edit @is_to_wheel) { return :to_wheel(@read_precision(edit decoder)) }

  var levels = [i16(0); wire_count]
  for edit level in levels {
    level = i16.of(decoder.get_signed(edit @level)) else fail Malformed {}
  }

  :to_direct(levels)
}

fn ChangeCoder.write_new_precision(edit self, edit encoder: Encoder, precision: Precision?) {
  claim every coded: List<u8> {
    if encoder.cursor(coded) is some(next) {
      (old encoder).cursor(coded) is some(start)
        and (old self).new_precision_at(start) == (precision, self, next)
    }
  }

  encoder.put(edit @has_precision, precision is not none)
  if precision is some(chosen) { encoder.put_unsigned(edit @precision, chosen) }
}

fn ChangeCoder.read_new_precision(edit self, edit decoder: Decoder) -> Precision? {
  claim if (old self).new_precision_at((old decoder).cursor()) is some(meant) {
    succeeds and meant == (result, self, decoder.cursor())
  }

  if decoder.get(edit @has_precision) { @read_precision(edit decoder) } else { none }
}

fn ChangeCoder.write_steer(edit self, edit encoder: Encoder, steer: Steer) {
  claim every coded: List<u8> {
    if encoder.cursor(coded) is some(next) {
      (old encoder).cursor(coded) is some(start)
        and (old self).steer_at(start) == (steer, self, next)
    }
  }

  encoder.put_signed(edit @angle, steer.angle)
  encoder.put_signed(edit @speed, steer.speed)
  encoder.put_signed(edit @acceleration, steer.acceleration)
}

fn ChangeCoder.read_steer(edit self, edit decoder: Decoder) -> Steer {
  claim if (old self).steer_at((old decoder).cursor()) is some(meant) {
    succeeds and meant == (result, self, decoder.cursor())
  }

  angle = read_i32(edit decoder, edit @angle)
  speed = read_i32(edit decoder, edit @speed)
  Steer { angle, speed, acceleration: read_i32(edit decoder, edit @acceleration) }
}

fn ChangeCoder.write_terms(edit self, edit encoder: Encoder, terms: List<TermChange>) {
  claim terms.size < 1 << 32
  claim every coded: List<u8> {
    if encoder.cursor(coded) is some(next) {
      (old encoder).cursor(coded) is some(start)
        and (old self).terms_at(start) == (terms, self, next)
    }
  }

  encoder.put_unsigned(edit @term_count, terms.size)
  var next_index = 0
  for i, change in terms {
    invariant every coded: List<u8> {
      if encoder.cursor(coded) is some(now) {
        (old encoder).cursor(coded) is some(start)
          and (old self).terms_at(start) == @more_terms_at(now, terms[..i], terms.size, next_index)
      }
    }

    encoder.put_unsigned(edit @terms_skipped, change.term.index() - next_index)
    encoder.put_signed(edit @amount, change.amount)
    next_index = change.term.index() + 1
  }
}

fn ChangeCoder.read_terms(edit self, edit decoder: Decoder) -> List<TermChange> {
  claim if (old self).terms_at((old decoder).cursor()) is some(meant) {
    succeeds and meant == (result, self, decoder.cursor())
  }

  count = decoder.get_unsigned(edit @term_count)
  var terms = List<TermChange>(), next_index = 0
  while terms.size < count {
    invariant if (old self).terms_at((old decoder).cursor()) is some(meant) {
      @more_terms_at(decoder.cursor(), terms, count, next_index) == meant
    }

    term = Term.at(next_index + decoder.get_unsigned(edit @terms_skipped)) else fail Malformed {}
    terms.push(TermChange { term, amount: read_i32(edit decoder, edit @amount) })
    next_index = term.index() + 1
  }

  terms
}

fn ChangeCoder.read_precision(edit self, edit decoder: Decoder) -> Precision {
  Precision.of(decoder.get_unsigned(edit @precision)) else fail Malformed {}
}

fn read_i32(edit decoder: Decoder, edit odds: NumberOdds) -> i32 {
  i32.of(decoder.get_signed(edit odds)) else fail Malformed {}
}
