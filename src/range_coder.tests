import random

type Item = bit(Bool) | choice(Choices, u32) | number(Number)

fn encode(items: [Item]) -> List<u8> {
  var encoder = Encoder(), chance = Chance(), model = NumberModel()
  for item in items {
    match item {
      :bit(bit) => encoder.put_bit(edit chance, bit)
      :choice(choices, drawn) => encoder.put_choice(choices, Int(drawn) % choices)
      :number(number) => encoder.put_number(edit model, number)
    }
  }

  encoder.finish()
}

fn decodes_to(input: [u8], items: [Item]) -> Bool {
  var decoder = Decoder(input), chance = Chance(), model = NumberModel()
  for item in items {
    is_same = match item {
      :bit(bit) => decoder.bit(edit chance) == bit
      :choice(choices, drawn) => decoder.choice(choices) == Int(drawn) % choices
      :number(number) => decoder.number(edit model) == number
    }

    if not is_same { return false }
  }

  decoder.finish()
  true
}

test "decoding undoes encoding" (items: List<Item>) { expect decodes_to(encode(items), items) }

test "a long run of numbers of every width reads back" {
  var rng = random.new(1), items = List<Item>()
  for _ in 0..100 {
    for width in 0..=max_number_width {
      items.extend([:number((1 << width) - 1), :number(rng.below(1 << width))])
    }
  }

  expect decodes_to(encode(items), items)
}

test "a carry passes through digits that are full" {
  var encoder = Encoder { digits: [5, 7, u32.max_value(), u32.max_value()] }
  encoder.carry()
  expect encoder.digits == [5, 8, 0, 0]
}

test "a bit that's easy to guess takes under a fiftieth of a bit, and a surprise still reads back" {
  usual = each(false, true)
  items = List.filled(20_000, Item.bit(usual)) + [Item.bit(not usual)]
  expect encode(items).size < 20_000 / 8 / 50
  expect decodes_to(encode(items), items)
}

test "input that's cut short or too long is refused" {
  items = List.filled_by(40, i => Item.number(i * i * i))
  encoded = encode(items)
  for size in 0..encoded.size { expect decodes_to(encoded[..size], items) fails Malformed {} }
  expect decodes_to(encoded + [0], items) fails Malformed {}
}
