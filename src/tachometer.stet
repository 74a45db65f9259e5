// Finds the wheel's mean speed in each whole second that's tracked throughout, as the blocks go by.
import ./angles { whole_turn }
import ./events { Event, Kind, Timeline }
import ./model { Glance }
import ./rms { Mean }
import ./segment { BlockLog }
import ./settings { Rate }
import ./span { Span }
import ./supply { Fine, Supply, fine_per_whole }

// How far the wheel has turned in the second that begins at frame `start`, in the frames of it that
// were tracked. Once that's all of them, the number of turns is its speed in hertz.
type TurnCount { start: Size, tracked: Size = 0, turned: i128 = 0 }

// Only seconds that are wholly in the span count. In a second, the wheel should turn by an angle
// from `least` to `most`.
pub type Tachometer {
  rate: Rate,
  span: Span,
  least: i128,
  most: i128,
  current: TurnCount = TurnCount { start: 0 },
  pub readonly seconds_with_a_speed: Size = 0,
  pub readonly timeline: Timeline,
}

pub fn Tachometer.new(supply: Supply, rate: Rate, span: Span) -> Tachometer {
  least = angle_in_a_second(supply.slow_limit(), :ceiling)
  most = angle_in_a_second(supply.fast_limit(), :floor)
  Tachometer { rate, span, least, most, timeline: Timeline(rate) }
}

// The margin has no part in judging speeds.
pub proof fn speeds_ignore_the_margin(supply: Supply, rate: Rate, span: Span) {
  claim identical(
    Tachometer(supply, rate, span),
    Tachometer(Supply { ..supply, margin: none }, rate, span),
  )
}

fn angle_in_a_second(hertz: Fine, rounding: Round) -> i128 {
  hertz.mul_div(whole_turn, fine_per_whole, rounding) else panic("a limit is under 2^24 Hz")
}

// Adds the next segment's blocks.
pub fn Tachometer.add(edit self, log: [BlockLog], segment_start: Size) {
  var start = segment_start
  for block in log {
    if block.wheel is some(wheel) { @add_tracked(wheel, start, block.frames) }
    start += block.frames
  }
}

fn Tachometer.add_tracked(edit self, wheel: Glance, start: Size, frames: Size) {
  stop = min(start + frames, @span.end)
  var frame = max(start, @span.first)
  while frame < stop {
    if frame - @current.start >= @rate { @current = TurnCount { start: frame - frame % @rate } }
    next = min(@current.start + @rate, stop)
    @current.turned += angle_turned(wheel, frame - start, next - start)
    @current.tracked += next - frame
    if @current.tracked == @rate { @judge(@current) }
    frame = next
  }
}

fn Tachometer.judge(edit self, second: TurnCount) {
  @seconds_with_a_speed += 1
  if @least <= second.turned <= @most { return }

  kind: Kind = if second.turned < @least { :slow } else { :fast }
  worst = Mean { sum: second.turned, count: @rate }
  @timeline.add(Event { kind, start: second.start, end: second.start + @rate, worst })
}

// Adds up the wheel's speeds at a block's frames, from one up to another, ignoring direction.
fn angle_turned(wheel: Glance, from: Size, to: Size) -> i128 {
  require from < to

  // The speeds rise or fall evenly, unless they pass through zero or wrap.
  at_first = i128(wheel.speed) + i128(from) * wheel.acceleration
  at_last = i128(wheel.speed) + i128(to - 1) * wheel.acceleration
  if Int.of(at_first) is some(one) and Int.of(at_last) is some(other) and (one < 0) == (other < 0) {
    return (at_first + at_last).abs() * (to - from) / 2
  }

  var turned = i128(0)
  for frame in from..to { turned += wheel.speed_after(frame) }
  turned
}

// Returns the speed of a whole second in tenths of a hertz. Halves round up.
pub fn tenths_of_hertz(speeds: Mean) -> Int { Int((10 * speeds.sum + whole_turn / 2) / whole_turn) }
