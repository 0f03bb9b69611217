// Error rates and risks. They're kept exactly as they were typed, so that a count that lands
// exactly on a boundary can be recognized.

// The number of parts in 100%.
pub const whole = 100_000_000

type Number = Decimal(6)
pub type Parts = Int where 0 < it < whole

// A percentage above 0% and below 100%.
pub data Percent { parts: Parts }

pub Percent is Shown {
  fn text(self) -> Text { "{Number.units(@parts).text().without_trailing_zeros()}%" }
}

pub Percent is FromText {
  misfit = "must be above 0% and below 100%, with a % sign and at most 6 decimals"

  // The sign is required, because a bare 0.5 could mean either 0.5% or 50%.
  fn read(text: Str) -> Percent? {
    number = try Number.read(try text.strip_suffix("%"))
    Percent { parts: try Parts.of(number.units) }
  }
}

// Returns what's left of 100%.
pub fn Percent.complement(self) -> Percent { Percent { parts: whole - @parts } }

pub fn Percent.fraction(self) -> F64 { F64(@parts) / F64(whole) }
