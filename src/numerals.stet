// Reads and writes decimal numbers exactly, as whole *units* of some decimal place. At 3 places,
// 1.25 is 1250 units. Stet's Decimal won't do, since a grade's places are chosen at run time.

pub type Places = Int where 0 <= it <= 6

const powers_of_ten = [1, 10, 100, 1000, 10_000, 100_000, 1_000_000]

pub fn units_in_one(places: Places) -> Int {
  claim result == 10.pow(places)

  powers_of_ten[places]
}

// A number of any length. `whole` has no leading zeros, and `fraction` has no trailing ones.
pub type Numeral { has_minus: Bool, whole: [u8], fraction: [u8] }

pub fn Numeral.read(text: [u8]) -> Numeral? {
  has_minus = text.starts_with("-")
  (whole, after_point) = text[Int(has_minus or text.starts_with("+"))..].cut('.')
  fraction = after_point else whole[..0]
  if whole.is_empty() and fraction.is_empty() { return none }
  if not are_digits(whole) or not are_digits(fraction) { return none }
  Numeral { has_minus, whole: whole.trim_start_chars("0"), fraction: fraction.trim_end_chars("0") }
}

fn are_digits(text: [u8]) -> Bool { text.all(byte => byte.is_digit()) }

pub fn Numeral.is_minus_one_or_lower(self) -> Bool { @has_minus and not @whole.is_empty() }

// Returns none if the number is finer than `places`, or has too many units for an Int.
pub fn Numeral.units(self, places: Places) -> Int? {
  if @fraction.size > places { none } else { @units_rounded_down(places) }
}

// Returns none if there are too many for an Int.
pub fn Numeral.units_rounded_down(self, places: Places) -> Int? {
  kept = @fraction.first_items(places)
  var units = 0
  for digit in @whole { units = try with_digit(units, digit) }
  for digit in kept { units = try with_digit(units, digit) }
  units = try units.checked_mul(units_in_one(places - kept.size))
  if @has_minus { -units - Int(kept.size < @fraction.size) } else { units }
}

fn with_digit(number: Int, digit: u8) -> Int? {
  (try number.checked_mul(10)).checked_add(digit - '0')
}

// Returns none unless the text is a number that's a whole count of units.
pub fn parse(text: [u8], places: Places) -> Int? { (try Numeral.read(text)).units(places) }

// A whole part and a fraction, for a number that may have too many units for an i128. `one` is the
// units in 1, a power of ten.
pub data MixedNumber { whole: i128, fraction: i128, one: i128 }
  where whole >= 0 and 0 <= fraction < one

// The nearest whole number, with a half going up.
pub fn MixedNumber.rounded(self) -> i128 { @whole + Int(2 * @fraction >= @one) }

// Writes every place, as in 0.500.
pub fn write_fixed(edit out: List<u8>, units: Int, places: Places) {
  if units < 0 { out.push('-') }
  number = without_sign(units, places)
  write_digits(edit out, number.whole)
  if places > 0 { write_fraction(edit out, number) }
}

// Writes no trailing zeros, as in 0.5 or 345.
pub fn write_short(edit out: List<u8>, units: Int, places: Places) {
  if units < 0 { out.push('-') }
  write_mixed(edit out, without_sign(units, places))
}

// Writes no trailing zeros. This and its helpers are inlined, so that an Int needs no 128-bit math.
pub inline fn write_mixed(edit out: List<u8>, number: MixedNumber) {
  write_digits(edit out, number.whole)
  if number.fraction == 0 { return }

  write_fraction(edit out, number)
  while out.last() == '0' { _ = out.pop() }
}

pub fn fixed(units: Int, places: Places) -> Text {
  text_of((edit out) => write_fixed(edit out, units, places))
}

pub fn short(units: Int, places: Places) -> Text {
  text_of((edit out) => write_short(edit out, units, places))
}

fn text_of(write: fn(edit List<u8>)) -> Text {
  var out = List<u8>()
  write(edit out)
  out.into_text() else panic("a number is ASCII")
}

inline fn without_sign(units: Int, places: Places) -> MixedNumber {
  (size, one) = (units.abs(), units_in_one(places))
  MixedNumber { whole: size / one, fraction: size % one, one }
}

// A leading 1 keeps the fraction's leading zeros, and then gives its place to the point.
inline fn write_fraction(edit out: List<u8>, number: MixedNumber) {
  point = out.size
  write_digits(edit out, number.one + number.fraction)
  out[point] = '.'
}

// An Int is written without making a Text, which matters over millions of rows.
inline fn write_digits(edit out: List<u8>, number: i128) {
  if Int.of(number) is some(small) {
    out.extend_number(small, 10)
  } else {
    out.extend(number.text())
  }
}
