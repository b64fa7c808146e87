// Reads and writes decimal numbers exactly, as whole *units* of some decimal place. At 3 places,
// 1.25 is 1250 units. Stet's Decimal won't do, since a grade's places are chosen at run time.

pub type Places = Int where 0 <= it <= 6

const powers_of_ten = [1, 10, 100, 1000, 10_000, 100_000, 1_000_000]

pub fn units_in_one(places: Places) -> Int {
  claim result == 10.pow(places)

  powers_of_ten[places]
}

// A number of any length. `whole` has no leading zeros, and `fraction` has no trailing ones.
pub type Numeral { has_minus: Bool, whole: [u8], fraction: [u8] }

pub fn Numeral.read(text: [u8]) -> Numeral? {
  has_minus = text.starts_with("-")
  (whole, after_point) = text[Int(has_minus or text.starts_with("+"))..].cut('.')
  fraction = after_point else whole[..0]
  if whole.is_empty() and fraction.is_empty() { return none }
  if not are_digits(whole) or not are_digits(fraction) { return none }
  Numeral { has_minus, whole: whole.trim_start_chars("0"), fraction: fraction.trim_end_chars("0") }
}

fn are_digits(text: [u8]) -> Bool { text.all(byte => byte.is_digit()) }

pub fn Numeral.is_minus_one_or_lower(self) -> Bool { @has_minus and not @whole.is_empty() }

// Returns none if the number is finer than `places`, or has too many units for an Int.
pub fn Numeral.units(self, places: Places) -> Int? {
  if @fraction.size > places { none } else { @units_rounded_down(places) }
}

// Returns none if there are too many for an Int.
pub fn Numeral.units_rounded_down(self, places: Places) -> Int? {
  kept = @fraction.first_items(places)
  var units = 0
  for digit in @whole { units = try with_digit(units, digit) }
  for digit in kept { units = try with_digit(units, digit) }
  units = try units.checked_mul(units_in_one(places - kept.size))
  if @has_minus { -units - Int(kept.size < @fraction.size) } else { units }
}

fn with_digit(number: Int, digit: u8) -> Int? {
  (try number.checked_mul(10)).checked_add(digit - '0')
}

// Returns none unless the text is a number that's a whole count of units.
pub fn parse(text: [u8], places: Places) -> Int? { (try Numeral.read(text)).units(places) }

// Writes every place, as in 0.500.
pub fn write_fixed(edit out: List<u8>, units: Int, places: Places) {
  if units < 0 { out.push('-') }
  (size, one) = (units.abs(), units_in_one(places))
  out.extend_number(size / one, 10)
  if places == 0 { return }

  // A leading 1 keeps the fraction's leading zeros, and then gives its place to the point.
  point = out.size
  out.extend_number(one + size % one, 10)
  out[point] = '.'
}

// Writes no trailing zeros, as in 0.5 or 345.
pub fn write_short(edit out: List<u8>, units: Int, places: Places) {
  var digits = units, places_left = places
  while places_left > 0 and digits % 10 == 0 {
    digits /= 10
    places_left -= 1
  }

  write_fixed(edit out, digits, places_left)
}

pub fn fixed(units: Int, places: Places) -> Text {
  var out = List<u8>()
  write_fixed(edit out, units, places)
  out.into_text() else panic("a number is ASCII")
}

pub fn short(units: Int, places: Places) -> Text { fixed(units, places).without_trailing_zeros() }

// A number that may have too many units for an i128. `one` is the units in 1, a power of ten.
pub data MixedNumber { whole: i128, fraction: i128, one: i128 }
  where whole >= 0 and 0 <= fraction < one

// Writes no trailing zeros.
pub fn write_mixed(edit out: List<u8>, number: MixedNumber) {
  out.extend(number.whole.text())
  if number.fraction == 0 { return }

  // A leading 1 keeps the fraction's leading zeros.
  digits = (number.one + number.fraction).text()
  out.push('.')
  out.extend(digits[1..].trim_end_chars("0"))
}
