test "cells behave like a plain list" (width: Width, writes: List<(u8, u64)>) {
  var cells = Cells.new(19, width), model = List.filled(19, 0)
  for (pick, number) in writes {
    index = u32(pick % 19)
    value = Int(number % (u64(1) << width))
    cells.set(index, value)
    model[index] = value
    expect List.filled_by(19, i => cells.get(u32(i))) == model
  }
}

test "filling or clearing a cell leaves its neighbors alone, at every width and offset" {
  width: Width = each(1..=56)
  largest = (1 << width) - 1
  (background, value) = each((0, largest), (largest, 0))
  for index in 0..9 {
    var cells = Cells.new(9, width)
    for i in 0..9 { cells.set(u32(i), background) }
    cells.set(u32(index), value)
    for i in 0..9 {
      expect cells.get(u32(i)) == if i == index { value } else { background }
    }
  }
}

expect Cells.new(8000, 5).size_in_bytes() == 5008

test "increasing a cell up to its largest value is the same as setting it" {
  width: Width = each(1..=56)
  var increased = Cells.new(9, width), set = Cells.new(9, width)
  for index in 0..9 {
    increased.increase(u32(index), 1)
    increased.increase(u32(index), (1 << width) - 2)
    set.set(u32(index), (1 << width) - 1)
    expect increased == set
  }
}
