// What's known about a count.

pub type Count = Int where it >= 0

// A count is from `lower` to `upper`, and may be either.
pub data Bounds { lower: Count, upper: Count } where lower <= upper

// Returns the count if the bounds meet.
pub fn Bounds.exact(self) -> Count? {
  if @lower == @upper { @lower } else { none }
}

Bounds is Shown {
  fn text(self) -> Text {
    if @exact() is some(count) { "{count}" } else { "{@lower} to {@upper}" }
  }
}
