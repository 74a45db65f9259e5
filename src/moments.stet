// Finds the costliest seconds of a recording as its blocks go by, and notes what happened in them.
import ./model { Glance }
import ./segment { BlockLog }
import ./settings { Rate }
import ./shape { Term }

// A second isn't listed if one this near cost more, so that one disturbance doesn't fill the list.
const nearby_seconds = 2

// What a moment lists under Recorded.
pub table Label | words: Str {
  lost          | "lost tracking"
  direct        | "direct coding"
  locked        | "locked"
  new_segment   | "new segment"
  speed         | "speed"
  size          | "size"
  imbalance     | "imbalance"
  ripples       | "ripples"
  offset        | "offset"
  corrections   | "corrections"
}

// The lowest and highest of each part of some glances at the wheel.
pub data Extremes { lowest: Glance, highest: Glance }

// The blocks that start in one second. `frame` is the start of the costliest, and `extremes` is
// none if the wheel wasn't tracked in any.
pub data Second {
  index: Size,
  frame: Size,
  bytes: Size = 0,
  most_in_a_block: Size = 0,
  extremes: Extremes? = none,
  labels: u16 = 0,
}

pub fn Second.has(self, label: Label) -> Bool { (@labels >> Int(label)) & 1 == 1 }

fn Second.note(edit self, label: Label) { @labels |= u16(1) << Int(label) }

fn Second.add(edit self, block: BlockLog, frame: Size, was_locked: Bool) {
  @bytes += block.bytes
  if block.bytes > @most_in_a_block { (@frame, @most_in_a_block) = (frame, block.bytes) }

  wheel = block.wheel else {
    @note(:direct)
    if was_locked { @note(:lost) }
    return
  }

  known = @extremes else Extremes { lowest: wheel, highest: wheel }
  @extremes = Extremes {
    lowest: combine(known.lowest, wheel, (a, b) => min(a, b)),
    highest: combine(known.highest, wheel, (a, b) => max(a, b)),
  }

  if block.is_corrected { @note(:corrections) }
  if block.changes.switch is not none {
    @note(if was_locked { :new_segment } else { :locked })
    return
  }

  if block.changes.has_steer() { @note(:speed) }
  for change in block.changes.terms { @note(label_for(change.term)) }
}

fn combine(a: Glance, b: Glance, pick: fn(Int, Int) -> Int) -> Glance {
  Glance {
    speed: pick(a.speed, b.speed),
    acceleration: pick(a.acceleration, b.acceleration),
    size: pick(a.size, b.size),
    imbalance: pick(a.imbalance, b.imbalance),
  }
}

fn label_for(term: Term) -> Label {
  match term.order {
    0 => :offset
    1 => if term.sequence == :forward { :size } else { :imbalance }
    else => :ripples
  }
}

type Candidate { second: Second, is_outdone: Bool }

// A second goes from `current` to `recent`, where its neighbors may outdo it, and then to
// `costliest`. One with direct coding first waits in `best_of_run` until its run of those ends.
pub type Ledger {
  rate: Rate,
  wanted: Size,
  pub readonly frames: Size = 0,
  pub readonly direct_frames: Size = 0,
  pub readonly losses: Size = 0,
  is_locked: Bool = false,
  current: Second = Second { index: 0, frame: 0 },
  recent: List<Candidate> = [],
  best_of_run: Second? = none,
  costliest: List<Second> = [],
}

pub fn Ledger.new(rate: Rate, wanted: Size) -> Ledger { Ledger { rate, wanted } }

pub fn Ledger.add(edit self, block: BlockLog) {
  if @frames / @rate != @current.index { @begin_second(@frames / @rate) }
  @current.add(block, @frames, @is_locked)

  if not block.is_locked() {
    @direct_frames += block.frames
    if @is_locked { @losses += 1 }
  }

  @frames += block.frames
  @is_locked = block.is_locked()
}

// Returns the costliest seconds, costliest first. Of two that cost the same, the earlier wins.
pub fn Ledger.moments(take self) -> List<Second> {
  @begin_second(@current.index + nearby_seconds + 1)
  @end_run()
  @trim()
  @costliest
}

fn Ledger.begin_second(edit self, index: Size) {
  finished = replace(edit @current, Second { index, frame: @frames })
  is_outdone = @recent.any(earlier => earlier.second.bytes >= finished.bytes)
  for edit earlier in @recent {
    if finished.bytes > earlier.second.bytes { earlier.is_outdone = true }
  }

  @recent.push(Candidate { second: finished, is_outdone })
  while not @recent.is_empty() and @recent[0].second.index < index - nearby_seconds {
    @settle(@recent.remove(0))
  }

  if @costliest.size > 2 * @wanted { @trim() }
}

// A second in which no block starts never comes here, so it doesn't end a run.
fn Ledger.settle(edit self, candidate: Candidate) {
  second = candidate.second
  if not second.has(:direct) { @end_run() }
  if candidate.is_outdone or second.bytes == 0 { return }

  if not second.has(:direct) {
    @costliest.push(second)
  } else if second.bytes > (@best_of_run?.bytes else 0) {
    @best_of_run = second
  }
}

fn Ledger.end_run(edit self) {
  if @best_of_run.take() is some(best) { @costliest.push(best) }
}

fn Ledger.trim(edit self) {
  @costliest.sort_by(second => (-second.bytes, second.index))
  @costliest.truncate(@wanted)
}
