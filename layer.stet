// One layer of shared counters. It has three equal strands, and each key has a counter in each.
//
// A counter of 4 bits runs from 0 to 15, and then goes back to 8 and carries 1 to the layer above.
// So all that was ever added to it is its reading plus 8 for each carry. Going back to half, and
// not to 0, tells the decoder that a counter which reads less than half has never carried.

import splitmix
import ./bounds { Bounds, Count }
import ./cells { Cells }

// A counter's position is a u32.
pub type CounterCount = Int where 1 <= it <= 0xffff_ffff

// Each event goes to three counters, so narrower ones would pass up more than the layer was given.
pub type Bits = Int where 3 <= it <= 56

// The number of counters is rounded up to a multiple of three.
pub data LayerShape { counters: CounterCount, bits: Bits }

// Which counters a key has.
pub type Wiring { strand_size: StrandSize, seed: u64 }

type StrandSize = Int where 1 <= it <= 0xffff_ffff / 3

pub inline fn Wiring.counters_of(self, key: u64) -> [u32; 3] {
  hash = splitmix.mix(key ^ @seed)
  [
    u32(@place(hash)),
    u32(@strand_size + @place(hash *% 0xd6e8_feb8_6659_fd93)),
    u32(2 * @strand_size + @place(hash *% 0xa076_1d64_78bd_642f)),
  ]
}

inline fn Wiring.place(self, hash: u64) -> Int {
  claim 0 <= result < @strand_size

  Int(hash.mul_high(u64(@strand_size)))
}

// What one counter passes to the layer above.
pub data Carry { counter: u32, amount: Count }

pub type Layer {
  pub readonly wiring: Wiring,
  pub readonly cells: Cells,
  // The sum of the amounts that were added, and the sum of the carries that they caused.
  pub readonly total: Count = 0,
  pub readonly carried: Count = 0,
} where cells.size == 3 * wiring.strand_size

pub fn Layer.new(shape: LayerShape, seed: u64) -> Layer {
  strand_size = shape.counters.ceil_div(3)
  Layer { wiring: Wiring { strand_size, seed }, cells: Cells.new(u32(3 * strand_size), shape.bits) }
}

// Does what `add` does if no counter would carry. Otherwise it does nothing, and returns false.
pub inline fn Layer.add_without_carrying(edit self, key: u64, amount: Count) -> Bool {
  require amount <= Int.max_value() - @total

  [a, b, c] = @wiring.counters_of(key)
  (x, y, z) = (@cells.get(a), @cells.get(b), @cells.get(c))
  if max(x, max(y, z)) >= (1 << @cells.width) - amount { return false }

  @cells.increase(a, amount)
  @cells.increase(b, amount)
  @cells.increase(c, amount)
  @total += amount
  true
}

// Adds the amount to each of the key's counters, and returns their carries.
pub fn Layer.add(edit self, key: u64, amount: Count) -> [Carry; 3] {
  require amount <= Int.max_value() - @total

  [a, b, c] = @wiring.counters_of(key)
  carries = [
    bump(edit @cells, a, amount),
    bump(edit @cells, b, amount),
    bump(edit @cells, c, amount),
  ]

  @total += amount
  @carried += carries[0].amount + carries[1].amount + carries[2].amount
  carries
}

// Lists the counters that read half or more. They're the keys of the layer above.
pub fn Layer.counters_that_may_have_carried(self) -> List<u64> {
  var suspects = List<u64>()
  for counter in 0..@cells.size {
    if @cells.get(counter) >= carry_worth(@cells) { suspects.push(counter) }
  }

  suspects
}

// Returns bounds on all that was added to each counter, given bounds on each suspect's carries.
pub fn Layer.sums(self, suspects: [u64], carries: [Bounds]) -> List<Bounds> {
  var sums =
    List.filled_by(@cells.size, counter => @sum(u32(counter), Bounds { lower: 0, upper: 0 }))
  for position, counter in suspects { sums[counter] = @sum(u32(counter), carries[position]) }
  sums
}

inline fn Layer.sum(self, counter: u32, carries: Bounds) -> Bounds {
  reading = @cells.get(counter)
  half = carry_worth(@cells)

  // No counter got more than the whole layer did.
  most = min(carries.upper, (@total - reading) / half)
  Bounds { lower: reading + half * carries.lower, upper: reading + half * most }
}

// What one carry is worth, which is half of a counter's range.
inline fn carry_worth(cells: Cells) -> Int { 1 << (cells.width - 1) }

inline fn bump(edit cells: Cells, counter: u32, amount: Count) -> Carry {
  half = carry_worth(cells)
  sum = cells.get(counter) + amount
  if sum < 2 * half {
    cells.set(counter, sum)
    return Carry { counter, amount: 0 }
  }

  cells.set(counter, half + sum % half)
  Carry { counter, amount: sum / half - 1 }
}
