test "bounds come back as they were set" (bounds: Bounds) {
  var list = BoundsList.new(1)
  list.set(0, bounds)
  expect list.all() == [bounds]
}

test "a filled list has those bounds at every index" (bounds: Bounds) {
  size = each(0, 1, 5)
  expect BoundsList.filled(size, bounds).all() == List.filled(size, bounds)
}
