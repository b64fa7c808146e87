test parse {
  "1.25", 3                             => 1250
  "+007", 0                             => 7
  "-3.125", 4                           => -31_250
  ".5", 1                               => 5
  "5.", 1                               => 50
  "-0.000", 0                           => 0
  "100", 2                              => 10_000
  "0.620000000000000000000000000000", 2 => 62
  "0.7001", 3                           => none
  "0.000000000000000000000000000001", 6 => none
  "9223372036854.775807", 6             => Int.max_value()
  "9223372036854.775808", 6             => none
  "9223372036855", 6                    => none
  "18446744073709551617", 0             => none
}

test "only a sign, digits and one point make a number" {
  text = each("", "-", "+", ".", "-.", "--1", "+-1", "1.2.3", "1.-2", "1e3", "1,000", "1 0", "NaN")
  expect Numeral.read(text) is none
}

fn rounded_down(text: Str) -> Int? { (try Numeral.read(text)).units_rounded_down(1) }

test rounded_down {
  "349.999" => 3499
  "350"     => 3500
  "-2.5"    => -25
  "-2.5001" => -26
  "-0.01"   => -1
}

test "a number of any length is compared with -1" {
  for text in ["-1", "-1.000", "-1.0000001", "-99", "-99999999999999999999999999999999"] {
    expect Numeral.read(text)?.is_minus_one_or_lower() == true
  }

  for text in ["-0.99999999999999999999", "-00.5", "-0", "0", "1"] {
    expect Numeral.read(text)?.is_minus_one_or_lower() == false
  }
}

test fixed {
  500, 3           => "0.500"
  51, 3            => "0.051"
  0, 6             => "0.000000"
  -5, 1            => "-0.5"
  4_294_967_295, 0 => "4294967295"
}

test short {
  35_000_000, 5 => "350"
  -125_000, 5   => "-1.25"
  5, 5          => "0.00005"
  0, 5          => "0"
  100, 0        => "100"
}

test "what's written reads back" (digits: i32, zeros: Places, places: Places) {
  units = units_in_one(zeros) * digits
  expect parse(fixed(units, places), places) == units
  expect parse(short(units, places), places) == units

  var out: List<u8> = ['0']
  write_short(edit out, units, places)
  expect out.utf8() == "0{short(units, places)}"
  expect short(units, places) == fixed(units, places).without_trailing_zeros()
}
