// What's known about a count.

pub type Count = Int where it >= 0

// A count is from `lower` to `upper`, and may be either.
pub data Bounds { lower: Count, upper: Count } where lower <= upper

// Returns the count if the bounds meet.
pub fn Bounds.exact(self) -> Count? {
  claim (result is not none) == (@lower == @upper)

  // No other count is possible.
  claim if result is some(exact) {
    every count: Count { @has(count) == (count == exact) }
  }

  if @lower == @upper { @lower } else { none }
}

pub spec fn Bounds.has(self, count: Int) -> Bool { @lower <= count <= @upper }

// Whether no key's bounds are wider than they were, at either end.
pub spec fn are_within(now: [Bounds], before: [Bounds]) -> Bool {
  now.size == before.size and every position, bounds in now {
    before[position].lower <= bounds.lower and bounds.upper <= before[position].upper
  }
}

Bounds is Shown {
  fn text(self) -> Text {
    if @exact() is some(count) { "{count}" } else { "{@lower} to {@upper}" }
  }
}
