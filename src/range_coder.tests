import random

type Item = decision(Bool) | unsigned(u32) | signed(i32, PlainBits)

fn encode(items: [Item]) -> List<u8> {
  var encoder = Encoder(), odds = Odds(), number_odds = NumberOdds()
  for item in items {
    match item {
      :decision(decision) => encoder.put(edit odds, decision)
      :unsigned(number) => encoder.put_unsigned(edit number_odds, number)
      :signed(number, plain) => encoder.put_signed(edit number_odds, number, plain)
    }
  }

  encoder.finish()
}

fn reads_as(bytes: [u8], items: [Item]) -> Bool {
  var decoder = Decoder(bytes), odds = Odds(), number_odds = NumberOdds()
  for item in items {
    is_same = match item {
      :decision(decision) => decoder.get(edit odds) == decision
      :unsigned(number) => decoder.get_unsigned(edit number_odds) == number
      :signed(number, plain) => decoder.get_signed(edit number_odds, plain) == number
    }

    if not is_same { return false }
  }

  decoder.position == bytes.size
}

test "what's written is read back, and needs every byte" (items: List<Item>) {
  bytes = encode(items)
  expect reads_as(bytes, items)
  expect reads_as(bytes[..bytes.size - 1], items) fails Malformed {}
}

// Numbers that are all ones make runs of 0xff, which a carry has to cross.
test "carries cross many bytes" {
  var rng = random.new(1), items = List<Item>()
  for _ in 0..5_000 {
    items.push(:unsigned(if rng.chance(0.8) { u32.max_value() } else { u32.wrap(rng.next()) }))
  }

  expect reads_as(encode(items), items)
}

test "a decision that never changes is nearly free, and can still change" {
  usual = each(false, true)
  items = List.filled(10_000, Item.decision(usual)) + [Item.decision(not usual)]
  expect encode(items).size <= 9
  expect reads_as(encode(items), items)
}

test "any bytes are read or refused without a panic" (bytes: List<u8>, plain: PlainBits) {
  var odds = NumberOdds()
  var decoder = Decoder(bytes) catch Malformed {} { return }
  for _ in 0..100 {
    _ = decoder.get_signed(edit odds, plain) catch Malformed {} { return }
  }
}
