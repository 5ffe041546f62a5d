// Asks for keys' ceilings, through public calls alone.

import ./braid { Braid, Count, LayerShape }
import ./helpers { exactly, tiny }

fn ceilings(edit counted: Braid, keys: [u64]) -> List<Count> {
  keys.map(key => counted.ceiling(key))
}

test "ceilings follow the counting, and decoding is still exact" {
  var views = Braid.sized_for(keys: 1000, total: 1_000_000, seed: 7)
  pages = ["/home", "/news", "/about"].map(page => views.key_of(page))
  expect views.ceiling(pages[0]) == 0

  views.add(pages[0], 2)
  views.add(pages[1], 500)
  expect ceilings(edit views, pages) == [2, 500, 0]

  views.add(pages[0], 3)
  expect ceilings(edit views, pages) == [5, 500, 0]
  expect views.decode(pages).all_bounds() == [5, 500, 0].map(exactly)
}

test "keys that share all their counters have one ceiling, counted or not" {
  var counted = Braid.new([LayerShape { counters: 3, bits: 8 }], 7)
  counted.add(1, 5)
  counted.add(2, 7)
  expect ceilings(edit counted, [1, 2, 3]) == [12, 12, 12]
}

test "in one layer, a ceiling is the least that the key's counters were given" {
  var counted = Braid.new([LayerShape { counters: 9, bits: 8 }], 7)
  for at, amount in [1, 10, 100, 40] { counted.add(u64(at + 1), amount) }
  expect ceilings(edit counted, [1, 2, 3, 4, 5, 6, 7]) == [1, 10, 140, 140, 10, 0, 11]
}

test "shared carries don't take a ceiling above the total" {
  var counted = Braid.new([tiny, tiny], 0)
  counted.add(1, 40)
  expect counted.ceiling(1) == 40
}

test "a ceiling has every event so far, and asking changes no saved bytes" {
  var asked = Braid.sized_for(keys: 100_000, total: 1_000_000, seed: 7)
  asked.add(2, 5000)
  var never_asked = copy asked
  for count in 1..=1000 {
    asked.add(1)
    never_asked.add(1)
    expect ceilings(edit asked, [1, 2]) == [count, 5000]
  }

  expect asked.save() == never_asked.save()
}

test "ceilings pick out the busy keys among twice as many as the braid was sized for" {
  counts = List.filled_by(40_000, key => if key < 10 { 500_000 } else { 1 + key % 50 })
  var counted = Braid.sized_for(keys: 20_000, total: 10_000_000, seed: 7)
  for key, count in counts { counted.add(u64(key), count) }

  for key in 0..10 { expect 500_000 <= counted.ceiling(u64(key)) <= 501_000 }
  for key in 10..41_000 {
    expect (counts.get(key) else 0) <= counted.ceiling(u64(key)) < 1000
  }
}

test "a ceiling can be the largest total" {
  var counted = Braid.new(List.filled(2, LayerShape { counters: 30, bits: 56 }), 7)
  counted.add(1, Int.max_value())
  expect ceilings(edit counted, [1, 2]) == [Int.max_value(), 0]
}

test "from the event that overflows a braid, its ceilings are given only on request" {
  (layers, most) = each((1, 15), (2, 55))
  var counted = Braid.new(List.filled(layers, tiny), 0)
  counted.add(1, most)
  expect counted.ceiling(1) == most

  counted.add(1)
  expect counted.ceiling(each(1, 2)) fails :overflowed
  expect counted.ceiling_despite_overflow(1) == most + 1 and counted.has_overflowed()
}

test "after an overflow, a busy key's ceiling is still true, and a light key's is still close" {
  var counted = Braid.new([LayerShape { counters: 300, bits: 8 }], 7)
  counted.add(1, 5)
  counted.add(2, 1000)
  counted.add(3, 1 << 40)
  expect counted.ceiling(1) fails :overflowed
  expect counted.ceiling_despite_overflow(1) == 5
  expect 1000 <= counted.ceiling_despite_overflow(2) <= counted.total()
  expect 1 << 40 <= counted.ceiling_despite_overflow(3) <= counted.total()
}
