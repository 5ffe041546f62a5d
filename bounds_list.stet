// A list of bounds, in which small ones take only a word.

must only panic explicitly

import ./bounds { Bounds }
import ./pairs { Pair, Pairs, first_in, is_small, pair_in, second_in }

// Each pair is some bounds' upper end and their width.
pub type BoundsList { pub readonly pairs: Pairs }
  claim every pair in @pairs.values() { pair.second <= pair.first }

// The bounds in the list.
pub spec fn BoundsList.values(self) -> [Bounds] { @pairs.values().map(pair => bounds_in(pair)) }

pub spec fn bounds_in(pair: Pair) -> Bounds {
  Bounds { lower: Int(max(pair.first - pair.second, 0)), upper: pair.first }
}

// Returns a list in which every count is exactly 0.
pub fn BoundsList.new(size: Size) -> BoundsList {
  claim result.size() == size
  claim every each in result.values() { each == Bounds { lower: 0, upper: 0 } }

  BoundsList { pairs: Pairs.new(size) }
}

// Returns a list that has the same bounds this many times.
pub fn BoundsList.filled(size: Size, bounds: Bounds) -> BoundsList {
  claim result.size() == size
  claim every each in result.values() { each == bounds }

  var list = BoundsList.new(size)
  for index in 0..size { list.set(index, bounds) }

  list
}

pub inline fn BoundsList.size(self) -> Size { @pairs.words.size }

pub inline fn BoundsList.get(self, index: Int) -> Bounds {
  require 0 <= index < @size()
  claim result == @values()[index]

  word = @pairs.word(index)
  if word >= 0 {
    return Bounds { lower: first_in(word) - second_in(word), upper: first_in(word) }
  }

  pair = @pairs.get(index)
  Bounds { lower: Int(pair.first - pair.second), upper: pair.first }
}

pub inline fn BoundsList.set(edit self, index: Int, bounds: Bounds) {
  require 0 <= index < @size()
  claim @values() == (old self).values().with_item_at(index, bounds)

  @pairs.set(index, Pair { first: bounds.upper, second: bounds.upper - bounds.lower })
}

// A faster `set`, for small bounds whose pair is already in a word.
pub inline fn BoundsList.set_word(edit self, index: Int, word: Int) {
  require 0 <= index < @size()
  proved require is_small(word) and pair_in(word).second <= pair_in(word).first
  claim @values() == (old self).values().with_item_at(index, bounds_in(pair_in(word)))

  @pairs.set_word(index, word)
}

pub fn BoundsList.all(self) -> List<Bounds> {
  claim result == @values()

  List.filled_by(@size(), i => @get(i))
}

// Gives up the pairs, so that their memory can be used for something else.
pub fn BoundsList.into_pairs(take self) -> Pairs {
  claim identical(result, old @pairs)

  BoundsList { pairs } = take self
  pairs
}
