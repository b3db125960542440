test read_level {
  "14.425"    => 14.43
  "14.4249"   => 14.42
  "14,425"    => 14.43
  "1.005"     => 1.01
  "-0,125"    => -0.13
  "-0.004"    => 0
  "+1,81"     => 1.81
  "1,8100"    => 1.81
  "01,810"    => 1.81
  ",5"        => 0.5
  "1810"      => 1810
  "1.2e3"     => 1200
  "9000.0049" => 9000
  "-500.0049" => -500
}

test "what isn't plainly one level in the range is refused" {
  for text in [
    "1,810", "+1,810", "-9,999", "1,808.50", "1.808,50", "1,2,3", "1.234.5", "14.4251.", "14.4251m",
    "1 810", "9000.005", "-500.005", "99999999999999999999.5", "", "-", ",", "--1", "1.23é",
  ] {
    expect read_level(text) is none
  }
}

// This goes a little past each end of the range.
type Micrometers = Int where -500_010_000 <= it <= 9_000_010_000

test "any level is taken to the nearest centimeter, with either mark and any decimals" (
  exact: Micrometers,
) {
  (sign, size) = (if exact < 0 { "-" } else { "" }, exact.abs())
  digits = "{(size % 1_000_000).zero_pad(6)}{"9".repeat(30)}"
  for places in [0, 1, 2, 3, 4, 6, 36] {
    written = "{sign}{size / 1_000_000}.{digits.first_bytes(places)}"
    centimeters = (size.round_down(10.pow(max(6 - places, 0))) + 5000) / 10_000
    expected = Level.of(Meters.units(if exact < 0 { -centimeters } else { centimeters }))
    expect read_level(written) == expected
    is_ambiguous = places == 3 and 1 <= size / 1_000_000 <= 9
    expect read_level(written.replace(".", ",")) == (if is_ambiguous { none } else { expected })
  }
}

test "a level reads back as it's shown" (shown: Reading) { expect Reading.read("{shown}") == shown }
