test "pairs behave like a plain list" (writes: List<(u8, Count, u64)>) {
  var pairs = Pairs.new(5), model = List.filled(5, Pair { first: 0, second: 0 })
  for (pick, first, second) in writes {
    pairs.set(pick % 5, Pair { first, second })
    model[pick % 5] = Pair { first, second }
    expect List.filled_by(5, i => pairs.get(i)) == model
  }
}

test "a pair takes one word exactly when both of its numbers are small" {
  (first, second) = (each(0, (1 << 31) - 1, 1 << 31), each(0, (1 << 31) - 1, 1 << 31))
  var pairs = Pairs.new(1)
  pairs.set(0, Pair { first, second })
  expect pairs.get(0) == Pair { first, second }
  expect pairs.large.is_empty() == (max(first, second) < 1 << 31)
  expect (pairs.word(0) >= 0) == (max(first, second) < 1 << 31)
}
