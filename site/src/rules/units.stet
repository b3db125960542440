// People enter lengths to the centimeter, and water levels are worked out to the millimeter. Both
// are exact, so that sums and comparisons can be proved.

pub type Meters = Decimal(2)
pub type MetersPerSecond = Decimal(2)
pub type Millimeters = Int
pub type WattsPerCubicMeter = Int

pub fn millimeters(length: Meters) -> Millimeters { length.units * 10 }

// Whether `shown` is a number of millimeters to the nearest centimeter, with a half going up.
pub spec fn rounds_to(exact: Int, shown: Meters) -> Bool {
  shown.units * 10 - 5 <= exact < shown.units * 10 + 5
}

// Whether `shown` is a height in meters to the nearest millimeter. A near tie may go either way.
pub spec fn is_millimeter_of(shown: Millimeters, meters: F64) -> Bool {
  opaque
  (F64(shown) - meters * 1000.0).abs() <= 0.51
}

pub fn nearest_millimeter(meters: F64) -> Millimeters { nearest(meters * 1000.0) }

pub proof fn rounding_keeps_close(found: F64, exact: F64) {
  require found.abs() <= 1e6, (found - exact).abs() <= 1e-7
  claim is_millimeter_of(nearest_millimeter(found), exact)
}

pub fn nearest_centimeter(length: Millimeters) -> Meters {
  claim rounds_to(length, result)

  Meters.units((length + 5).floor_div(10))
}

pub fn in_meters(length: Millimeters) -> F64 { F64(length) / 1000.0 }

pub fn nearest(number: F64) -> Int { number.round().to_int() else panic("a figure isn't finite") }

expect nearest_centimeter(994) == 0.99 and nearest_centimeter(995) == 1.00
expect nearest_centimeter(-16) == -0.02
expect nearest_millimeter(12.3456) == 12_346
