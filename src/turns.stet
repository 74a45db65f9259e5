// Rough counts of the quarter turns that the voltages make in a block, for a fit to start from.
import ./changes { Levels }
import ./samples { wire_count }

// The quarter turns that a wheel may make in a block and still be tracked. With less than a whole
// turn, its terms can't be told apart. The upper limit keeps a steer within 32 bits.
const fewest_quarters = 4
const most_quarters = 256

pub fn can_track(quarters: Int) -> Bool { fewest_quarters <= quarters.abs() <= most_quarters }

// Counts the frames' moves from one quadrant of the plane to the next. Moves backward count as
// negative, so jitter cancels out, and swapped wires are tracked too.
pub fn count_quarters(block: [i16], means: Levels) -> Int {
  var quarters = 0, last = quadrant(block, means)
  for frame in block.chunks(wire_count) {
    next = quadrant(frame, means)
    quarters += [0, 1, 0, -1][(next - last) & 3]
    last = next
  }

  // A single phase has no direction, so it mustn't pass for swapped wires.
  if quarters < 0 and is_single_phase(block, means) { -quarters } else { quarters }
}

// Times one wire's swings from one side of its mean to the other, each of which is half a turn.
// Returns none if there are none, or if they're as uneven as those of noise.
pub fn count_quarters_on_wire(block: [i16], wire: Size, mean: i16, reach: Int) -> Int? {
  frames = block.size / wire_count
  var swings = List<Int>(), side = 0
  for frame in 0..frames {
    height = Int(block[frame * wire_count + wire]) - mean
    if 3 * height.abs() > reach and height.sign() != side {
      if side != 0 { swings.push(frame) }
      side = height.sign()
    }
  }

  // A lone swing can't be timed, but it's all that a block of about one turn may show.
  if swings.size == 1 { return 4 }

  length = (try swings.last()) - swings[0]
  halves = swings.size - 1
  for i in 0..halves {
    if 2 * ((swings[i + 1] - swings[i]) * halves - length).abs() > length { return none }
  }

  (2 * halves * frames + length / 2) / length
}

// Whether the frames swing along a line, or round an ellipse that's over ten times as long as it's
// wide. The determinant of their moments over the square of the trace is about (width / length)^2.
fn is_single_phase(block: [i16], means: Levels) -> Bool {
  var xx = 0, yy = 0, xy = 0
  for frame in block.chunks(wire_count) {
    (x, y) = on_plane(frame, means)
    (xx, yy, xy) = (xx + x * x, yy + y * y, xy + x * y)
  }

  determinant = 3 * (i128(xx) * yy - i128(xy) * xy)
  total = i128(xx + 3 * yy)
  100 * determinant <= total * total
}

inline fn quadrant(frame: [i16], means: Levels) -> Int {
  (x, y) = on_plane(frame, means)
  2 * Int(y < 0) + Int((x < 0) != (y < 0))
}

// Places a frame on a plane (the Clarke transform). A unit of y is √3 units of x.
inline fn on_plane(frame: [i16], means: Levels) -> (Int, Int) {
  a = Int(frame[0]) - means[0]
  b = Int(frame[1]) - means[1]
  c = Int(frame[2]) - means[2]
  (2 * a - b - c, b - c)
}
