// A river level as people type or paste it, often straight from a gauge.
import ./river { Level }
import ./units { Meters }

type FineMeters = Decimal(3)

pub const what_fits =
  "a number from -500 to 9000, with at most one point or comma. For 1,810, write 1810 or 1.810."

pub data Reading { level: Level }

pub Reading is Shown, FromText {
  misfit = "must be {what_fits}"
  fn text(self) -> Text { "{@level}" }
  fn read(text: Str) -> Reading? { Reading { level: try read_level(text) } }
}

// Rounds to the nearest centimeter, with halves away from zero, and then checks the range.
fn read_level(text: Str) -> Level? {
  if could_mark_thousands(text) { return none }
  fine = try FineMeters.read(cut_to_millimeters(text.replace(",", ".")))
  Level.of(try Meters.from_decimal(fine, :half_up))
}

fn could_mark_thousands(text: Str) -> Bool {
  unsigned = text.strip_prefix("-") else text.strip_prefix("+") else text
  unsigned.bytes is ['1'..='9', ',', '0'..='9', '0'..='9', '0'..='9']
}

// Later digits can't change which centimeter is nearest, since a half already rounds away from
// zero.
fn cut_to_millimeters(number: Str) -> Text {
  (whole, some(decimals)) = number.cut('.') else return number
  if decimals.bytes.all(it => it.is_digit()) { "{whole}.{decimals.first_bytes(3)}" } else { number }
}
