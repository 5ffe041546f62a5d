// A list of pairs of numbers, in which a pair of small ones takes only a word.
//
// Decoding spends its time waiting for memory, and nearly all of its numbers are small. The few
// that aren't go in a second list, so that they don't make the others take more room.

import ./bounds { Bounds, Count }

pub data Pair { first: Count, second: i128 } where second >= 0

pub type Small = Int where 0 <= it < 1 << 31

// A word that isn't negative has a small pair in its two halves. A negative one is the complement
// of a position in `large`.
pub type Pairs { pub words: List<Int> = [], large: List<Pair> = [] }

pub inline fn word_of(first: Small, second: Small) -> Int { (first << 32) | second }
pub inline fn first_in(word: Int) -> Int { word >> 32 }
pub inline fn second_in(word: Int) -> Int { word & 0xffff_ffff }

// Returns this many pairs of zeros.
pub fn Pairs.new(size: Size) -> Pairs { Pairs { words: List.filled(size, 0) } }

pub inline fn Pairs.get(self, index: Int) -> Pair {
  require 0 <= index < @words.size

  word = @words[index]
  if word < 0 { return @large[~word] }
  Pair { first: first_in(word), second: second_in(word) }
}

pub inline fn Pairs.set(edit self, index: Int, pair: Pair) {
  require 0 <= index < @words.size

  if pair.first < 1 << 31 and pair.second < 1 << 31 {
    @words[index] = word_of(pair.first, Int(pair.second))
  } else if @words[index] < 0 {
    @large[~@words[index]] = pair
  } else {
    @words[index] = ~@large.size
    @large.push(pair)
  }
}

// Asks for a large pair from memory. It's only a hint, so the index may be out of range.
pub inline fn Pairs.prefetch_if_large(self, index: Int) {
  if @words.get(index) is some(word) { @large.prefetch(max(~word, 0)) }
}

// Bounds are kept as their upper end and their width.
pub inline fn Pairs.bounds(self, index: Int) -> Bounds {
  require 0 <= index < @words.size

  word = @words[index]
  if word >= 0 {
    return Bounds { lower: first_in(word) - second_in(word), upper: first_in(word) }
  }

  pair = @large[~word]
  Bounds { lower: Int(pair.first - pair.second), upper: pair.first }
}

pub inline fn Pairs.set_bounds(edit self, index: Int, bounds: Bounds) {
  require 0 <= index < @words.size

  @set(index, Pair { first: bounds.upper, second: bounds.upper - bounds.lower })
}

pub fn Pairs.all_bounds(self) -> List<Bounds> { List.filled_by(@words.size, i => @bounds(i)) }
