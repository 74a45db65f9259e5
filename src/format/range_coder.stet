// What the range coder's bytes mean. The decoder is proved to read them this way, and the encoder
// to write bytes that read this way as what it was given. Each function returns none if they're
// malformed.
part of range_coder

// A decoder's place in some coded bytes.
pub spec data Cursor { bytes: List<u8>, position: Int, offset: Int, range: Int }

pub spec fn Decoder.cursor(self) -> Cursor {
  Cursor { bytes: @bytes, position: @position, offset: @offset, range: @range }
}

// Returns where a decoder of `coded` will be, once it has read all that has been put so far. It's
// none unless this encoder can still go on to produce those bytes. That only rules out more as it
// goes on, so what's claimed of every `coded` that's left is true of the one that `finish` returns.
pub spec fn Encoder.cursor(self, coded: [u8]) -> Cursor? { cursor_in(coded, @bytes, @low, @range) }

spec fn cursor_in(coded: [u8], written: [u8], low: Int, range: Int) -> Cursor? {
  opaque

  position = written.size + 4
  if position > coded.size { return none }
  offset = big_endian(coded[..position]) - floor_of(written, low)
  if 0 <= offset < range { Cursor { bytes: coded, position, offset, range } } else { none }
}

// The bottom of an encoder's range, with the bytes that it has shifted out.
spec fn floor_of(written: [u8], low: Int) -> Int { big_endian(written) * full_range + low }

// A carry is at most one, and never runs past the first byte.
spec fn has_room(written: [u8], low: Int, range: Int) -> Bool {
  0 <= low
    and low + range <= 2 * full_range
    and floor_of(written, low) + range <= pow256(written.size) * full_range
}

pub spec fn Cursor.at_start(coded: [u8]) -> Cursor? { cursor_in(coded, [], 0, full_range) }

spec fn Cursor.narrowed(self, skipped: Int, kept: Int) -> Cursor? {
  Cursor { ..self, offset: @offset - skipped, range: kept }.refilled()
}

spec fn Cursor.refilled(self) -> Cursor? {
  decreases @bytes.size - @position

  if @range >= least_range { return self }
  if not 0 <= @position < @bytes.size { return none }
  offset = 256 * @offset + @bytes[@position]
  Cursor { ..self, position: @position + 1, offset, range: 256 * @range }.refilled()
}

// Like the others, this returns a value, what has been learned from it, and the place after it.
pub spec fn Cursor.decision(self, odds: Odds) -> (Bool, Odds, Cursor)? {
  opaque

  share = (@range * odds.of_false) >> odds_bits
  if @offset < share { return (false, odds.after(false), try @narrowed(0, share)) }
  (true, odds.after(true), try @narrowed(share, @range - share))
}

spec fn Odds.after(self, decision: Bool) -> Odds {
  var odds = self
  odds.learn(decision)
  odds
}

spec fn Cursor.plain(self, count: PlainBits) -> (Int, Cursor)? {
  opaque

  share = @range >> count
  if share <= 0 { return none }
  number = @offset / share
  if 0 <= number < 1 << count { (number, try @narrowed(number * share, share)) } else { none }
}

// Reads the rest of a number's width, which is known to be at least `least`.
spec fn Cursor.width(self, odds: NumberOdds, least: Int) -> (Int, NumberOdds, Cursor)? {
  decreases max_number_bits - least

  if not 0 <= least < max_number_bits { return (least, odds, self) }
  (is_wider, learned, next) = try @decision(odds.is_wider[least])
  var all = odds
  all.is_wider[least] = learned
  if is_wider { next.width(all, least + 1) } else { (least, all, next) }
}

// Reads the bits below the top one, of a number that's this wide.
spec fn Cursor.of_width(self, width: Int) -> (Int, Cursor)? {
  opaque

  if not 0 <= width <= max_number_bits { return none }
  if width <= 1 { return (width, self) }
  (low, middle) = try @plain(min(width - 1, 16))
  (high, next) = if width > 17 { try middle.plain(width - 17) } else { (0, middle) }
  ((1 << (width - 1)) + high * 65_536 + low, next)
}

pub spec fn Cursor.unsigned(self, odds: NumberOdds) -> (Int, NumberOdds, Cursor)? {
  opaque

  (width, learned, middle) = try @width(odds, 0)
  (number, next) = try middle.of_width(width)
  (number, learned, next)
}

pub spec fn Cursor.signed(self, odds: NumberOdds, plain: PlainBits) -> (Int, NumberOdds, Cursor)? {
  opaque

  (high, learned, at_low) = try @unsigned(odds)
  (low, at_sign) = if plain > 0 { try at_low.plain(plain) } else { (0, at_low) }
  magnitude = (high << plain) + low
  if magnitude == 0 { return (0, learned, at_sign) }
  (sign, next) = try at_sign.plain(1)
  (if sign == 0 { magnitude } else { -magnitude }, learned, next)
}

proof fn digit_changes(bytes: [u8], at: Int, digit: u8) {
  require 0 <= at < bytes.size
  claim big_endian(bytes.with_item_at(at, digit))
    == big_endian(bytes) + (Int(digit) - bytes[at]) * pow256(bytes.size - 1 - at)
}
