// An adaptive binary range coder. It learns the odds of each kind of decision as it goes, so an
// answer that's nearly always the same, such as "nothing changed", costs a tiny part of a bit.
part format/range_coder

const full_range = 1 << 32
const least_range = 1 << 24
const odds_bits = 16
const max_plain_bits = 16
const max_number_bits = 32

// Bytes that no encoder would have written.
pub data Malformed {}

// The chance that a decision is false, out of 65,536. It moves quickly at first, and then settles.
pub type Odds { of_false: u16 = 1 << 15, seen: u8 = 0 }
  claim @of_false > 0

pub fn Odds.new() -> Odds { Odds {} }

// Returns the part of a range that stands for false.
fn Odds.share(self, range: Int) -> Int { (range * @of_false) >> odds_bits }

inline fn Odds.learn(edit self, decision: Bool) {
  if @seen < 32 { @seen += 1 }
  inertia = u32(@seen).bit_width()
  if decision { @of_false -= @of_false >> inertia } else { @of_false += ~@of_false >> inertia }
}

// The odds for one kind of number. A number is coded as its width in unary, which is learned, and
// then its remaining bits and its sign, which aren't.
pub type NumberOdds { is_wider: [Odds; max_number_bits] }

pub fn NumberOdds.new() -> NumberOdds { NumberOdds { is_wider: [Odds {}; max_number_bits] } }

// How many of a number's low bits are too random to be worth learning.
pub type PlainBits = Int where 0 <= it <= max_plain_bits

type Width = Int where 0 <= it <= max_number_bits

pub type Encoder { bytes: List<u8> = [], low: Int = 0, range: Int = full_range }
  claim least_range <= @range <= full_range and has_room(@bytes, @low, @range)

pub fn Encoder.new() -> Encoder {
  claim every coded: List<u8> { result.cursor(coded) == Cursor.at_start(coded) }

  Encoder {}
}

pub inline fn Encoder.put(edit self, edit odds: Odds, decision: Bool) {
  claim every coded: List<u8> {
    if @cursor(coded) is some(next) {
      (old self).cursor(coded)?.decision(old odds) == (decision, odds, next)
    }
  }

  share = odds.share(@range)
  if decision { @narrow(share, @range - share) } else { @narrow(0, share) }
  odds.learn(decision)
}

pub fn Encoder.put_unsigned(edit self, edit odds: NumberOdds, number: Int) {
  require 0 <= number < 1 << max_number_bits

  claim every coded: List<u8> {
    if @cursor(coded) is some(next) {
      (old self).cursor(coded)?.unsigned(old odds) == (number, odds, next)
    }
  }

  width = u64(number).bit_width()
  @put_width(edit odds, width)
  @put_of_width(number, width)
}

pub fn Encoder.put_signed(edit self, edit odds: NumberOdds, number: Int, plain: PlainBits = 0) {
  claim every coded: List<u8> {
    if @cursor(coded) is some(next) {
      (old self).cursor(coded)?.signed(old odds, plain) == (number, odds, next)
    }
  }

  @put_unsigned(edit odds, number.abs() >> plain)
  if plain > 0 { @put_plain(number.abs(), plain) }
  if number != 0 { @put_plain(Int(number < 0), 1) }
}

pub fn Encoder.finish(take self) -> List<u8> {
  claim @cursor(result)?.position == result.size

  for _ in 0..4 { shift_out(edit @bytes, edit @low) }
  @bytes
}

inline fn Encoder.put_width(edit self, edit odds: NumberOdds, width: Width) {
  claim every coded: List<u8> {
    if @cursor(coded) is some(next) {
      (old self).cursor(coded)?.width(old odds, 0) == (width, odds, next)
    }
  }

  for i in 0..width {
    invariant every coded: List<u8> {
      if @cursor(coded) is some(now) {
        (old self).cursor(coded)?.width(old odds, 0) == now.width(odds, i)
      }
    }

    @put(edit odds.is_wider[i], true)
  }

  if width < max_number_bits { @put(edit odds.is_wider[width], false) }
}

inline fn Encoder.put_of_width(edit self, number: Int, width: Width) {
  proved require (1 << width) >> 1 <= number < 1 << width
  claim every coded: List<u8> {
    if @cursor(coded) is some(next) { (old self).cursor(coded)?.of_width(width) == (number, next) }
  }

  count = width - 1
  if count > 0 { @put_plain(number, min(count, max_plain_bits)) }
  if count > max_plain_bits { @put_plain(number >> max_plain_bits, count - max_plain_bits) }
}

// Writes a number's lowest bits, each at even odds.
inline fn Encoder.put_plain(edit self, number: Int, count: PlainBits) {
  claim every coded: List<u8> {
    if @cursor(coded) is some(next) {
      (old self).cursor(coded)?.plain(count) == (number & ((1 << count) - 1), next)
    }
  }

  share = @range >> count
  @narrow((number & ((1 << count) - 1)) * share, share)
}

inline fn Encoder.narrow(edit self, skipped: Int, kept: Int) {
  proved require 0 <= skipped, 0 < kept <= @range - skipped
  claim every coded: List<u8> {
    if @cursor(coded) is some(next) {
      (old self).cursor(coded) is some(start)
        and 0 <= start.offset - skipped < kept
        and start.range == old @range
        and start.narrowed(skipped, kept) == next
    }
  }

  @low += skipped
  @range = kept
  while @range < least_range {
    invariant every coded: List<u8> {
      if cursor_in(coded, @bytes, @low, @range) is some(now) {
        cursor_in(coded, old @bytes, old @low + skipped, kept) is some(start)
          and start.refilled() == now.refilled()
      }
    }

    shift_out(edit @bytes, edit @low)
    @range <<= 8
  }
}

// Writes the top byte of `low`, after carrying any overflow into the bytes before it.
fn shift_out(edit bytes: List<u8>, edit low: Int) {
  proved require has_room(bytes, low, 1)
  claim bytes.size == old bytes.size + 1 and 0 <= low < full_range
  claim low == old low % least_range * 256
  claim floor_of(bytes, low) == 256 * floor_of(old bytes, old low)

  if low >= full_range { add_one(edit bytes) }
  bytes.push(u8.wrap(low >> 24))
  low = (low % least_range) << 8
}

fn add_one(edit bytes: [u8]) {
  proved require big_endian(bytes) + 1 < pow256(bytes.size)
  claim big_endian(bytes) == big_endian(old bytes) + 1

  for i in reverse 0..bytes.size {
    invariant big_endian(bytes) + pow256(bytes.size - i) == big_endian(old bytes) + 1

    proof digit_changes(bytes, i, bytes[i] +% 1)
    bytes[i] = bytes[i] +% 1
    if bytes[i] != 0 { break }
  }
}

// `offset` is how far the coded value is above the encoder's `low`. It's always below `range`.
pub type Decoder { bytes: [u8], pub readonly position: Size, offset: Int, range: Int = full_range }

pub fn Decoder.new(bytes: [u8]) -> Decoder {
  claim if Cursor.at_start(bytes) is some(start) { succeeds and result.cursor() == start }

  offset = bytes.be32(0) else fail Malformed {}
  Decoder { bytes, position: 4, offset }
}

pub inline fn Decoder.get(edit self, edit odds: Odds) -> Bool {
  claim if (old self).cursor().decision(old odds) is some(meant) {
    succeeds and meant == (result, odds, @cursor())
  }

  share = odds.share(@range)
  decision = @offset >= share
  if decision { @narrow(share, @range - share) } else { @narrow(0, share) }
  odds.learn(decision)
  decision
}

pub fn Decoder.get_unsigned(edit self, edit odds: NumberOdds) -> Int {
  claim if (old self).cursor().unsigned(old odds) is some(meant) {
    succeeds and meant == (result, odds, @cursor())
  }

  @get_of_width(@get_width(edit odds))
}

pub fn Decoder.get_signed(edit self, edit odds: NumberOdds, plain: PlainBits = 0) -> Int {
  claim if (old self).cursor().signed(old odds, plain) is some(meant) {
    succeeds and meant == (result, odds, @cursor())
  }

  var magnitude = @get_unsigned(edit odds) << plain
  if plain > 0 { magnitude += @get_plain(plain) }
  if magnitude == 0 { 0 } else { magnitude * (1 - 2 * @get_plain(1)) }
}

inline fn Decoder.get_width(edit self, edit odds: NumberOdds) -> Width {
  claim if (old self).cursor().width(old odds, 0) is some(meant) {
    succeeds and meant == (result, odds, @cursor())
  }

  for width in 0..max_number_bits {
    invariant if (old self).cursor().width(old odds, 0) is some(meant) {
      @cursor().width(odds, width) == meant
    }

    if not @get(edit odds.is_wider[width]) { return width }
  }

  max_number_bits
}

inline fn Decoder.get_of_width(edit self, width: Width) -> Int {
  claim if (old self).cursor().of_width(width) is some(meant) {
    succeeds and meant == (result, @cursor())
  }

  count = width - 1
  var number = (1 << width) >> 1
  if count > 0 { number += @get_plain(min(count, max_plain_bits)) }
  if count > max_plain_bits {
    number += @get_plain(count - max_plain_bits) << max_plain_bits
  }

  number
}

inline fn Decoder.get_plain(edit self, count: PlainBits) -> Int {
  claim if (old self).cursor().plain(count) is some(meant) {
    succeeds and meant == (result, @cursor())
  }

  share = @range >> count
  number = @offset / share
  if number >= 1 << count { fail Malformed {} }
  @narrow(number * share, share)
  number
}

inline fn Decoder.narrow(edit self, skipped: Int, kept: Int) {
  claim if (old self).cursor().narrowed(skipped, kept) is some(next) {
    succeeds and @cursor() == next
  }

  @offset -= skipped
  @range = kept
  while @range < least_range {
    invariant @cursor().refilled() == (old self).cursor().narrowed(skipped, kept)

    byte = @bytes.get(@position) else fail Malformed {}
    @position += 1
    @offset = (@offset << 8) | byte
    @range <<= 8
  }
}
