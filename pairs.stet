// A list of pairs of numbers, in which a pair of small ones takes only a word.
//
// Decoding spends its time waiting for memory, and nearly all of its numbers are small. The few
// that aren't go in a second list, so that they don't make the others take more room.

must only panic explicitly

import ./bounds { Count }

pub data Pair { first: Count, second: i128 } where second >= 0

pub type Small = Int where 0 <= it < 1 << 31

// A word that isn't negative has a small pair in its two halves. A negative one is the complement
// of a position in `large`.
pub type Pairs { pub readonly words: List<Int> = [], large: List<Pair> = [] }
  claim every word in @words {
    if word < 0 { ~word < @large.size } else { is_small(word) }
  }
  // No two indexes share a large pair.
  claim every j in 0..@words.size {
    every i in 0..j { @words[i] >= 0 or @words[i] != @words[j] }
  }

pub inline fn word_of(first: Small, second: Small) -> Int {
  claim result == first * (1 << 32) + second

  (first << 32) | second
}

pub inline fn first_in(word: Int) -> Int {
  claim if word >= 0 { result == word / (1 << 32) }

  word >> 32
}

pub inline fn second_in(word: Int) -> Int {
  claim if word >= 0 { result == word % (1 << 32) }

  word & 0xffff_ffff
}

// Whether a word has two small numbers in its halves.
pub spec fn is_small(word: Int) -> Bool { 0 <= word < 1 << 63 and word % (1 << 32) < 1 << 31 }

pub spec fn pair_in(word: Int) -> Pair {
  require 0 <= word < 1 << 63

  Pair { first: word / (1 << 32), second: word % (1 << 32) }
}

// The pairs in the list.
pub spec fn Pairs.values(self) -> [Pair] {
  opaque

  claim result.size == @words.size

  @words.map(word => if word < 0 { @large[~word] } else { pair_in(word) })
}

// Returns this many pairs of zeros.
pub fn Pairs.new(size: Size) -> Pairs {
  claim result.words.size == size
  claim every pair in result.values() { pair.first == 0 and pair.second == 0 }

  Pairs { words: List.filled(size, 0) }
}

pub inline fn Pairs.get(self, index: Int) -> Pair {
  require 0 <= index < @words.size
  claim result == @values()[index]

  word = @words[index]
  if word < 0 { return @large[~word] }
  Pair { first: first_in(word), second: second_in(word) }
}

pub inline fn Pairs.set(edit self, index: Int, pair: Pair) {
  require 0 <= index < @words.size
  claim @values() == (old self).values().with_item_at(index, pair)

  if pair.first < 1 << 31 and pair.second < 1 << 31 {
    @words[index] = word_of(pair.first, Int(pair.second))
  } else if @words[index] < 0 {
    @large[~@words[index]] = pair
  } else {
    @words[index] = ~@large.size
    @large.push(pair)
  }
}

// A faster `get`, for loops that work on whole words. The word is negative if the pair is large.
pub inline fn Pairs.word(self, index: Int) -> Int {
  require 0 <= index < @words.size
  claim result < 0 or (is_small(result) and @values()[index] == pair_in(result))

  @words[index]
}

// A faster `set`, for a pair that's known to be small.
pub inline fn Pairs.set_word(edit self, index: Int, word: Int) {
  require 0 <= index < @words.size
  proved require is_small(word)
  claim @values() == (old self).values().with_item_at(index, pair_in(word))

  @words[index] = word
}

// Asks for a large pair from memory. It's only a hint, so the index may be out of range.
pub inline fn Pairs.prefetch_if_large(self, index: Int) {
  if @words.get(index) is some(word) { @large.prefetch(max(~word, 0)) }
}
