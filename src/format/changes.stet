// What a block's coded changes mean. Each function returns a value, what the coder has learned by
// then, and the place after it. It's none if the bytes are malformed.
part of changes

pub spec fn ChangeCoder.changes_at(self, start: Cursor) -> (Changes, ChangeCoder, Cursor)? {
  opaque

  (has_none, is_empty, at_switch) = try start.decision(@is_empty)
  before_switch = ChangeCoder { ..self, is_empty }
  if has_none { return (Changes {}, before_switch, at_switch) }

  (switch, before_precision, at_precision) = try before_switch.switch_at(at_switch)
  (precision, before_steer, at_steer) = try before_precision.new_precision_at(at_precision)
  (steer, before_count, at_count) = try before_steer.steer_at(at_steer)
  (terms, coder, next) = try before_count.terms_at(at_count)
  if terms.size >= 1 << 32 { return none }
  (Changes { switch, precision, steer, terms }, coder, next)
}

spec fn ChangeCoder.switch_at(self, start: Cursor) -> (Switch?, ChangeCoder, Cursor)? {
  opaque

  (has_one, has_switch, at_kind) = try start.decision(@has_switch)
  if not has_one { return (none, ChangeCoder { ..self, has_switch }, at_kind) }

  (locks, is_to_wheel, at_value) = try at_kind.decision(@is_to_wheel)
  if locks {
    (value, precision, next) = try precision_at(at_value, @precision)
    return (
      Switch.to_wheel(value),
      ChangeCoder { ..self, has_switch, is_to_wheel, precision },
      next,
    )
  }

  (a, after_a, at_b) = try i16_at(at_value, @level)
  (b, after_b, at_c) = try i16_at(at_b, after_a)
  (c, level, next) = try i16_at(at_c, after_b)
  (Switch.to_direct([a, b, c]), ChangeCoder { ..self, has_switch, is_to_wheel, level }, next)
}

spec fn ChangeCoder.new_precision_at(self, start: Cursor) -> (Precision?, ChangeCoder, Cursor)? {
  opaque

  (has_one, has_precision, at_value) = try start.decision(@has_precision)
  if not has_one {
    return (none, ChangeCoder { ..self, has_precision }, at_value)
  }

  (value, precision, next) = try precision_at(at_value, @precision)
  (value, ChangeCoder { ..self, has_precision, precision }, next)
}

spec fn ChangeCoder.steer_at(self, start: Cursor) -> (Steer, ChangeCoder, Cursor)? {
  opaque

  (by_angle, angle, at_speed) = try i32_at(start, @angle)
  (by_speed, speed, at_acceleration) = try i32_at(at_speed, @speed)
  (by_acceleration, acceleration, next) = try i32_at(at_acceleration, @acceleration)
  steer = Steer { angle: by_angle, speed: by_speed, acceleration: by_acceleration }
  (steer, ChangeCoder { ..self, angle, speed, acceleration }, next)
}

spec fn ChangeCoder.terms_at(self, start: Cursor) -> (List<TermChange>, ChangeCoder, Cursor)? {
  opaque

  (count, term_count, next) = try start.unsigned(@term_count)
  ChangeCoder { ..self, term_count }.more_terms_at(next, [], count, 0)
}

// Reads on from the terms that have been found, until there are `count` of them.
spec fn ChangeCoder.more_terms_at(
  self,
  start: Cursor,
  found: List<TermChange>,
  count: Int,
  next_index: Int,
) -> (List<TermChange>, ChangeCoder, Cursor)? {
  decreases count - found.size

  if found.size >= count { return (found, self, start) }
  (skipped, terms_skipped, at_amount) = try start.unsigned(@terms_skipped)
  if not 0 <= next_index + skipped < shape.term_count { return none }
  term = try Term.at(next_index + skipped)
  (value, amount, next) = try i32_at(at_amount, @amount)
  coder = ChangeCoder { ..self, terms_skipped, amount }
  coder.more_terms_at(next, found + [TermChange { term, amount: value }], count, term.index() + 1)
}

spec fn precision_at(start: Cursor, odds: NumberOdds) -> (Precision, NumberOdds, Cursor)? {
  (number, learned, next) = try start.unsigned(odds)
  (try Precision.of(number), learned, next)
}

spec fn i16_at(start: Cursor, odds: NumberOdds) -> (i16, NumberOdds, Cursor)? {
  (number, learned, next) = try start.signed(odds, 0)
  (try i16.of(number), learned, next)
}

spec fn i32_at(start: Cursor, odds: NumberOdds) -> (i32, NumberOdds, Cursor)? {
  (number, learned, next) = try start.signed(odds, 0)
  (try i32.of(number), learned, next)
}
