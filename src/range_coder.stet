// An adaptive range coder. A choice that's easy to guess takes a small part of a bit.
//
// The bytes are the digits of one long fraction, in base 2^32. Each choice narrows the range that
// the fraction may be in, and a digit is written whenever the range falls below 2^32.

// The bytes aren't anything that the encoder could have written.
pub data Malformed {}

const chance_bits = 12
const certain = 1 << chance_bits
const least_range: u64 = 1 << 32

// Each bit moves its chance by 1/32 of the way toward what was seen.
const learning_shift = 5

// How likely a bit is to be false, out of `certain`.
pub type Chance { of_false: u16 where 0 < it < certain = certain / 2 }

pub fn Chance.new() -> Chance { Chance {} }

fn Chance.learn(edit self, bit: Bool) {
  @of_false = if bit {
    @of_false - (@of_false >> learning_shift)
  } else {
    @of_false + ((certain - @of_false) >> learning_shift)
  }
}

// The part of the range that stands for false.
fn Chance.part_of(self, range: u64) -> u64 { (range >> chance_bits) * u64(@of_false) }

// This is wide enough for the difference between two u32s, with its sign.
const max_number_width = 33
pub type Number = Int where 0 <= it < 1 << max_number_width

// A number of equally likely values.
pub type Choices = Int where 1 <= it <= 1 << 32

// A number is coded as its width in unary, then the two bits after its leading 1, and then the
// rest. The model learns the first two parts, and the rest is too noisy to learn.
pub type NumberModel {
  is_wider: [Chance; max_number_width],
  top_bits: [[Chance; 4]; max_number_width + 1],
}

pub fn NumberModel.new() -> NumberModel {
  NumberModel {
    is_wider: [Chance(); max_number_width],
    top_bits: [[Chance(); 4]; max_number_width + 1],
  }
}

pub type Encoder { digits: List<u32> = [], low: u64 = 0, range: u64 = u64.max_value() }

pub fn Encoder.new() -> Encoder { Encoder {} }

pub inline fn Encoder.put_bit(edit self, edit chance: Chance, bit: Bool) {
  part = chance.part_of(@range)
  @narrow(if bit { part } else { 0 }, if bit { @range - part } else { part })
  chance.learn(bit)
}

pub fn Encoder.put_choice(edit self, choices: Choices, choice: Int) {
  require 0 <= choice < choices

  part = @range / u64(choices)
  @narrow(part * u64(choice), part)
}

pub fn Encoder.put_number(edit self, edit model: NumberModel, number: Number) {
  width = u64(number).bit_width()
  for passed in 0..width { @put_bit(edit model.is_wider[passed], true) }
  if width < max_number_width { @put_bit(edit model.is_wider[width], false) }

  var top = 1, bits_left = width - 1
  while bits_left > 0 and top < 4 {
    bits_left -= 1
    bit = (number >> bits_left) & 1
    @put_bit(edit model.top_bits[width][top], bit == 1)
    top = 2 * top + bit
  }

  if bits_left > 0 { @put_choice(1 << bits_left, number - (top << bits_left)) }
}

inline fn Encoder.narrow(edit self, start: u64, size: u64) {
  @low = @low +% start
  if @low < start { @carry() }
  @range = size
  if size < least_range {
    @digits.push(u32(@low >> 32))
    @low = @low <<% 32
    @range = size << 32
  }
}

// Adds the 1 that overflowed from `low` to the digits before it.
fn Encoder.carry(edit self) {
  for i in reverse 0..@digits.size {
    @digits[i] = @digits[i] +% 1
    if @digits[i] != 0 { return }
  }
}

pub fn Encoder.finish(self) -> List<u8> {
  var output = List<u8>()
  for digit in @digits { output.put_be32(digit) }
  output.put_be64(@low)
  output
}

// `offset` is how far into the range the fraction is.
pub type Decoder { rest: [u8], offset: u64, range: u64 }

pub fn Decoder.new(input: [u8]) -> Decoder {
  offset = input.be64(0) else fail Malformed {}
  Decoder { rest: input[8..], offset, range: u64.max_value() }
}

pub inline fn Decoder.bit(edit self, edit chance: Chance) -> Bool {
  part = chance.part_of(@range)
  bit = @offset >= part
  @narrow(if bit { part } else { 0 }, if bit { @range - part } else { part })
  chance.learn(bit)
  bit
}

pub fn Decoder.choice(edit self, choices: Choices) -> Int {
  claim if succeeds { 0 <= result < choices }

  part = @range / u64(choices)
  choice = @offset / part
  if choice >= u64(choices) { fail Malformed {} }
  @narrow(part * choice, part)
  Int(choice)
}

pub fn Decoder.number(edit self, edit model: NumberModel) -> Number {
  var width = 0
  while width < max_number_width and @bit(edit model.is_wider[width]) { width += 1 }
  if width == 0 { return 0 }

  var top = 1, bits_left = width - 1
  while bits_left > 0 and top < 4 {
    bits_left -= 1
    top = 2 * top + Int(@bit(edit model.top_bits[width][top]))
  }

  if bits_left > 0 { (top << bits_left) + @choice(1 << bits_left) } else { top }
}

inline fn Decoder.narrow(edit self, start: u64, size: u64) {
  offset = @offset - start
  if size < least_range {
    digit = @rest.be32(0) else fail Malformed {}
    self = Decoder { rest: @rest[4..], offset: (offset << 32) + u64(digit), range: size << 32 }
  } else {
    (@offset, @range) = (offset, size)
  }
}

// Fails unless the input ends just where the encoder would have ended it.
pub fn Decoder.finish(self) {
  if not @rest.is_empty() or @offset != 0 { fail Malformed {} }
}
