// Decides how to change the model when it no longer fits. The tracker only proposes: corrections
// make up whatever it gets wrong, so a poor choice here costs bytes and never accuracy.
import ./changes { Changes, Levels }
import ./model { Model }
import ./samples { wire_count }
import ./settings { Tolerance }

pub type Tracker { tolerance: Tolerance }

pub fn Tracker.new(tolerance: Tolerance) -> Tracker { Tracker { tolerance } }

pub fn Tracker.propose(edit self, model: Model, block: [i16]) -> Changes {
  spread = Spread.of(block)
  if model is :direct(levels) and spread.is_centered_on(levels, @tolerance) { return Changes {} }
  Changes { switch: :to_direct(spread.means) }
}

// Each wire's mean in a block, and the furthest that any sample is from its wire's mean.
type Spread { means: Levels, reach: Int }

fn Spread.of(block: [i16]) -> Spread {
  var spread = Spread { means: [0; wire_count], reach: 0 }
  for wire in 0..wire_count {
    var sum = 0, lowest = block[wire], highest = block[wire]
    for at in wire..block.size by wire_count {
      sum += block[at]
      lowest = min(lowest, block[at])
      highest = max(highest, block[at])
    }

    mean = sum / (block.size / wire_count)
    spread.means[wire] = i16(mean)
    spread.reach = max(spread.reach, max(highest - mean, mean - lowest))
  }

  spread
}

// Whether moving the levels to the means would gain too little to pay for itself.
fn Spread.is_centered_on(self, levels: Levels, tolerance: Tolerance) -> Bool {
  slack = max(tolerance / 8, @reach / 4)
  for wire, level in levels {
    if (Int(@means[wire]) - level).abs() > slack { return false }
  }

  true
}
