// The names and quantities that the records are made of.

pub type Name = Text where not it.is_blank(), "can't be blank"

// Mileposts are exact, so that "exactly at the split point" means what it says.
pub type Miles = Decimal(3)
pub type Milepost = Miles where it >= 0, "can't be negative"

pub fn milepost_text(milepost: Milepost) -> Text { milepost.text().without_trailing_zeros() }

test milepost_text {
  0      => "0"
  100    => "100"
  12.5   => "12.5"
  12.125 => "12.125"
}
