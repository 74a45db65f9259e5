import ./changes { Changes, TermChange }

const usual = Glance { speed: 5, size: 100, imbalance: 1 }

fn block(bytes: Size, wheel: Glance? = usual, changes: Changes = Changes {}) -> BlockLog {
  BlockLog { frames: 64, bytes, changes, is_corrected: false, wheel }
}

fn ledger_of(blocks: [BlockLog], rate: Rate, wanted: Size) -> Ledger {
  var ledger = Ledger(rate, wanted)
  for one in blocks { ledger.add(one) }
  ledger
}

// With so few values, there are many ties.
type Few = Int where 0 <= it <= 4

// With a share of 0 every block is tracked, and with 5 none is.
fn blocks_of(drawn: [[(Few, Few); 4]], direct_share: Int) -> List<BlockLog> {
  pairs = drawn.flat_map(four => copy four[..])
  pairs.map(((bytes, luck)) => if luck < direct_share { block(bytes, none) } else { block(bytes) })
}

// Whether each second from one to the other has direct coding, or has no block that starts in it.
fn is_one_run(blocks: [BlockLog], rate: Rate, one: Int, other: Int) -> Bool {
  for second in min(one, other)..=max(one, other) {
    first = (second * rate).ceil_div(64)
    started = blocks.first_items(((second + 1) * rate).ceil_div(64))[first..]
    if not started.is_empty() and started.all(entry => entry.wheel is not none) { return false }
  }

  true
}

test "the list matches a plain search of every second" (drawn: List<[(Few, Few); 4]>, wanted: Few) {
  rate = each(20, 64, 150)
  blocks = blocks_of(drawn, each(0, 2, 4))
  var seconds = List.filled(blocks.size * 64 / rate + 1, 0)
  for i, entry in blocks { seconds[i * 64 / rate] += entry.bytes }

  var peaks = List<(Int, Int)>()
  for i, bytes in seconds {
    beats_earlier = seconds[..i].last_items(2).all(other => bytes > other)
    matches_later = seconds[i + 1..].first_items(2).all(other => bytes >= other)
    if bytes > 0 and beats_earlier and matches_later { peaks.push((-bytes, i)) }
  }

  expected = peaks.filter(peak => {
    not peaks.any(other => other < peak and is_one_run(blocks, rate, other.1, peak.1))
  })

  found = ledger_of(blocks, rate, wanted).moments()
  expect found.map(second => (-second.bytes, Int(second.index)))
    == expected.sorted().first_items(wanted)

  // Whichever seconds are left out, the costliest of all never is.
  if wanted > 0 { expect (found.first()?.bytes else 0) == seconds.max() }
}

test "an outage takes one row, however long it is" (drawn: List<[(Few, Few); 4]>, ends: Bool) {
  quiet = List.filled(10, block(0))
  var blocks: List<BlockLog> = [block(1)]
  blocks += quiet + [block(2, none)] + blocks_of(drawn, direct_share: 5)
  if ends { blocks += quiet }

  found = ledger_of(blocks, each(20, 64, 150), wanted: 2).moments()
  expect found.map(second => second.has(:direct)) == [true, false]
}

test "a moment says when, how far the wheel's figures moved, and what happened" {
  backward = TermChange { term: Term { order: 1, sequence: :backward, axis: :along }, amount: 30 }
  sagging = block(9, Glance { speed: 4, size: 70, imbalance: 31 }, Changes { terms: [backward] })
  locking = block(20, changes: Changes { switch: :to_wheel(10) })
  ledger = ledger_of([locking, sagging, block(50, none), block(50, none), locking], 640, 1)
  expect (ledger.frames, ledger.direct_frames, ledger.losses) == (320, 128, 1)

  moment = ledger.moments()[0]
  expect (moment.frame, moment.bytes) == (128, 149)
  expect moment.extremes == Extremes {
    lowest: Glance { speed: 4, size: 70, imbalance: 1 },
    highest: Glance { speed: 5, size: 100, imbalance: 31 },
  }

  expect Label.all.filter(label => moment.has(label)) == [:lost, :direct, :locked, :imbalance]
}

test "the start of a segment isn't taken for a lost lock" {
  locking = block(20, changes: Changes { switch: :to_wheel(10) })
  ledger = ledger_of([block(0), locking], 64, 1)
  expect ledger.losses == 0
  moment = ledger.moments()[0]
  expect Label.all.filter(label => moment.has(label)) == [:new_segment]
}

test label_for {
  Term { order: 0, sequence: :common, axis: :along }  => :offset
  Term { order: 1, sequence: :forward, axis: :along } => :size
  Term { order: 1, sequence: :common, axis: :across } => :imbalance
  Term { order: 2, sequence: :forward, axis: :along } => :ripples
}
