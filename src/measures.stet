// The names and quantities that the records are made of.

pub type Name = Text where not it.is_blank(), "can't be blank"

// Mileposts are exact, so that "exactly at the split point" means what it says.
pub type Miles = Decimal(3)
pub type Milepost = Miles where it >= 0, "can't be negative"

// In thousandths of a mile. A route can be longer than the highest milepost.
pub type Distance = i128

pub type Pounds = Int where it > 0, "has to be above 0"
pub type Inches = Int where it > 0, "has to be above 0"

pub fn milepost_text(milepost: Milepost) -> Text { milepost.text().without_trailing_zeros() }

pub fn parse_milepost(typed: Str) -> Milepost? { Milepost.of(try Miles.read(typed.trim())) }

pub fn distance_text(distance: Distance) -> Text {
  "{distance / 1000}.{Int(distance % 1000).zero_pad(3)}".without_trailing_zeros()
}

pub fn weight_text(weight: Pounds) -> Text { "{weight.with_commas()} lb" }

// Commas have to mark thousands, so that "80,5" isn't taken for 805.
pub fn parse_weight(typed: Str) -> Pounds? {
  number = typed.trim().trim_suffix("lb").trim()
  weight = try Pounds.of(try number.replace(",", "").to_int())
  if number.has(',') and number != weight.with_commas() { none } else { weight }
}

pub fn height_text(height: Inches) -> Text { "{height / 12}'{height % 12}\"" }

// Reads feet and inches, as in 13'6" or 14'. A bare number could be either, so it isn't accepted.
pub fn parse_height(typed: Str) -> Inches? {
  (feet_text, some(rest)) = typed.cut('\'') else return none
  inches_text = rest.trim().trim_suffix("\"")
  feet = try Int.of(try feet_text.trim().to_u64())
  inches = if inches_text.is_empty() { 0 } else { try inches_text.to_int() }
  if not 0 <= inches < 12 { return none }
  Inches.of(try (try feet.checked_mul(12)).checked_add(inches))
}

test milepost_text {
  0      => "0"
  100    => "100"
  12.5   => "12.5"
  12.125 => "12.125"
}

test distance_text {
  1       => "0.001"
  90_000  => "90"
  128_019 => "128.019"
  148_900 => "148.9"
}

expect weight_text(80_000) == "80,000 lb" and height_text(162) == `13'6"`

test parse_milepost {
  " 12.5 "  => 12.5
  "0"       => 0
  "12.0001" => none
  "-1"      => none
  "1,5"     => none
  ""        => none
}

test parse_weight {
  "80000"      => 80_000
  "80,000 lb " => 80_000
  "80,5"       => none
  "0"          => none
  "40 tons"    => none
}

test parse_height {
  `13'6"`                => 162
  "13' 6"                => 162
  "14'"                  => 168
  "14"                   => none
  "13'12"                => none
  "13'-6"                => none
  "0'0"                  => none
  "999999999999999999'0" => none
}

test "a form reads back what it shows" (milepost: Milepost, weight: Pounds, height: Inches) {
  expect parse_milepost(milepost_text(milepost)) == milepost
  expect parse_weight(weight_text(weight)) == weight
  expect parse_height(height_text(height)) == height
}
