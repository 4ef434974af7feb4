// The names and quantities that the records are made of.

pub type Name = Text where not it.is_blank(), "can't be blank"

// Mileposts are exact, so that "exactly at the split point" means what it says.
pub type Miles = Decimal(3)
pub type Milepost = Miles where it >= 0, "can't be negative"

pub type Pounds = Int where it > 0, "has to be above 0"
pub type Inches = Int where it > 0, "has to be above 0"

pub fn milepost_text(milepost: Milepost) -> Text { milepost.text().without_trailing_zeros() }

pub fn parse_milepost(typed: Str) -> Milepost? { Milepost.of(try Miles.read(typed.trim())) }

pub fn weight_text(weight: Pounds) -> Text { "{weight.with_commas()} lb" }

pub fn height_text(height: Inches) -> Text { "{height / 12}'{height % 12}\"" }

test milepost_text {
  0      => "0"
  100    => "100"
  12.5   => "12.5"
  12.125 => "12.125"
}

expect weight_text(80_000) == "80,000 lb" and height_text(162) == `13'6"`

test parse_milepost {
  " 12.5 "  => 12.5
  "0"       => 0
  "12.0001" => none
  "-1"      => none
  "1,5"     => none
  ""        => none
}
