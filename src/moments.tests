import ./changes { Changes, TermChange }

const usual = Reading { speed: 5, size: 100, imbalance: 1 }

fn block(bytes: Size, reading: Reading? = usual, changes: Changes = Changes {}) -> BlockLog {
  BlockLog { frames: 64, bytes, changes, is_corrected: false, reading }
}

fn ledger_of(blocks: [BlockLog], rate: Rate, wanted: Size) -> Ledger {
  var ledger = Ledger(rate, wanted)
  for one in blocks { ledger.add(one) }
  ledger
}

// With so few values, there are many ties.
type Few = Int where 0 <= it <= 4

test "the list matches a plain search of every second" (costs: List<[Few; 4]>, wanted: Few) {
  rate = each(20, 64, 150)
  block_costs = costs.flat_map(four => copy four[..])
  var seconds = List.filled(block_costs.size * 64 / rate + 1, 0)
  for i, bytes in block_costs { seconds[i * 64 / rate] += bytes }

  var expected = List<(Int, Int)>()
  for i, bytes in seconds {
    beats_earlier = seconds[..i].last_items(2).all(other => bytes > other)
    matches_later = seconds[i + 1..].first_items(2).all(other => bytes >= other)
    if bytes > 0 and beats_earlier and matches_later { expected.push((-bytes, i)) }
  }

  found = ledger_of(block_costs.map(bytes => block(bytes)), rate, wanted).moments()
  expect found.map(second => (-second.bytes, Int(second.index)))
    == expected.sorted().first_items(wanted)

  // Whichever seconds are left out, the costliest of all never is.
  if wanted > 0 { expect (found.first()?.bytes else 0) == seconds.max() }
}

test "a moment says when, how far the readings moved, and what happened" {
  backward = TermChange { term: Term { order: 1, sequence: :backward, axis: :along }, amount: 30 }
  sagging = block(9, Reading { speed: 4, size: 70, imbalance: 31 }, Changes { terms: [backward] })
  locking = block(20, changes: Changes { switch: :to_wheel(10) })
  ledger = ledger_of([locking, sagging, block(50, none), block(50, none), locking], 640, 1)
  expect (ledger.frames, ledger.direct_frames, ledger.losses) == (320, 128, 1)

  moment = ledger.moments()[0]
  expect (moment.frame, moment.bytes) == (128, 149)
  expect moment.extremes == Extremes {
    lowest: Reading { speed: 4, size: 70, imbalance: 1 },
    highest: Reading { speed: 5, size: 100, imbalance: 31 },
  }

  expect Event.all.filter(event => moment.has(event)) == [:lost, :direct, :locked, :imbalance]
}

test "the start of a segment isn't taken for a lost lock" {
  locking = block(20, changes: Changes { switch: :to_wheel(10) })
  ledger = ledger_of([block(0), locking], 64, 1)
  expect ledger.losses == 0
  moment = ledger.moments()[0]
  expect Event.all.filter(event => moment.has(event)) == [:new_segment]
}

test event_for {
  Term { order: 0, sequence: :common, axis: :along }  => :offset
  Term { order: 1, sequence: :forward, axis: :along } => :size
  Term { order: 1, sequence: :common, axis: :across } => :imbalance
  Term { order: 2, sequence: :forward, axis: :along } => :ripples
}
