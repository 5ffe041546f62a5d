// A plain braid, which the package has to agree with on every answer, round for round. It shares no
// code with the package, so that one slip can't change both.

import splitmix
import ./bounds { Bounds }
import ./layer { LayerShape }

type PlainLayer {
  readings: List<Int>,
  // All that was added to each counter, which a real braid doesn't keep.
  given: List<Int>,
  half: Int,
  seed: u64,
  total: Int = 0,
  carried: Int = 0,
}

pub type PlainBraid { seed: u64, layers: List<PlainLayer> }

pub type PlainDecoding {
  counters: List<[Int; 3]>,
  rooms: List<Int>,
  excesses: List<i128>,
  pub bounds: List<Bounds>,
  pub is_settled: Bool = false,
}

pub type PlainError = repeated_key(u64) | missing_keys

pub fn PlainBraid.new(shapes: [LayerShape], seed: u64) -> PlainBraid {
  var layers = List<PlainLayer>(), state = seed
  for shape in shapes {
    state = splitmix.mix(state +% splitmix.increment)
    readings = List.filled(shape.counters.round_up(3), 0)
    layers.push(PlainLayer { readings, given: readings, half: 1 << (shape.bits - 1), seed: state })
  }

  PlainBraid { seed, layers }
}

fn PlainLayer.counters_of(self, key: u64) -> [Int; 3] {
  strand = @readings.size / 3
  hash = splitmix.mix(key ^ @seed)
  [
    Int(hash.mul_high(u64(strand))),
    strand + Int((hash *% 0xd6e8_feb8_6659_fd93).mul_high(u64(strand))),
    2 * strand + Int((hash *% 0xa076_1d64_78bd_642f).mul_high(u64(strand))),
  ]
}

pub fn PlainBraid.add(edit self, key: u64, amount: Int, level: Int = 0) {
  if level == @layers.size { return }

  @layers[level].total += amount
  half = @layers[level].half
  for counter in @layers[level].counters_of(key) {
    @layers[level].given[counter] += amount
    sum = @layers[level].readings[counter] + amount
    carry = max(sum / half - 1, 0)
    @layers[level].readings[counter] = sum - carry * half
    @layers[level].carried += carry
    if carry > 0 { @add(u64(counter), carry, level + 1) }
  }
}

pub fn PlainBraid.total(self) -> Int { @layers[0].total }
pub fn PlainBraid.has_overflowed(self) -> Bool { @layers[@layers.size - 1].carried > 0 }

// Returns the least and the most that the key's ceiling may be.
pub fn PlainBraid.ceiling_limits(self, key: u64) -> Bounds {
  bottom = @layers[0]
  least = bottom.least_of(bottom.given, key)
  is_known = least < bottom.half or (@layers.size == 1 and not @has_overflowed())
  Bounds { lower: least, upper: if is_known { least } else { @total() } }
}

// Works out the most that any counter can have been given, from the top layer down.
pub fn PlainBraid.ceilings(self, keys: [u64]) -> List<Int> {
  var most = List<Int>()
  for level, layer in reverse @layers {
    most = List.filled_by(layer.readings.size, counter => {
      reading = layer.readings[counter]
      if reading < layer.half { return reading }

      var carries = layer.carried
      if @layers.get(level + 1) is some(above) { carries = above.least_of(most, u64(counter)) }
      reading + layer.half * min(carries, (layer.total - reading) / layer.half)
    })
  }

  keys.map(key => @layers[0].least_of(most, key))
}

fn PlainLayer.least_of(self, numbers: [Int], key: u64) -> Int {
  [a, b, c] = @counters_of(key)
  min(numbers[a], min(numbers[b], numbers[c]))
}

// Writes the layout that README.md gives, a bit at a time.
pub fn PlainBraid.save(self) -> List<u8> {
  var out = concat(["CNTBRAID", u32(1).le_bytes(), @seed.le_bytes(), u64(@total()).le_bytes()])
  out.push(u8(@layers.size))
  for layer in @layers {
    bits = layer.half.bit_width()
    out.extend(u32(layer.readings.size).le_bytes())
    out.push(u8(bits))
    for counter, reading in layer.readings {
      for bit in 0..bits {
        at = (counter * bits + bit) % 8
        if at == 0 { out.push(0) }
        out[out.size - 1] |= u8(((reading >> bit) & 1) << at)
      }
    }
  }

  var check = u64.max_value()
  for byte in out {
    check ^= u64(byte)
    for _ in 0..8 { check = (check >> 1) ^ ((check & 1) * 0xc96c_5795_d787_0f42) }
  }

  concat([out, (~check).le_bytes()])
}

fn PlainBraid.sums(self, level: Int) -> List<Bounds> {
  layer = @layers[level]
  var suspects = List<u64>()
  for counter, reading in layer.readings {
    if reading >= layer.half { suspects.push(u64(counter)) }
  }

  var carries = List.filled(suspects.size, Bounds { lower: 0, upper: layer.carried })
  if level + 1 < @layers.size {
    var above = @start_decoding(suspects, level + 1)
    while not above.is_settled { above.run_round() }
    carries = above.bounds
  }

  var sums = layer.readings.map(reading => Bounds { lower: reading, upper: reading })
  for position, counter in suspects {
    reading = layer.readings[counter]
    most = min(carries[position].upper, (layer.total - reading) / layer.half)
    sums[counter] = Bounds {
      lower: reading + layer.half * carries[position].lower,
      upper: reading + layer.half * most,
    }
  }

  sums
}

// Returns what's known before the first round.
pub fn PlainBraid.start_decoding(self, keys: [u64], level: Int = 0) -> PlainDecoding {
  var seen = Set<u64>()
  for key in keys {
    if seen.has(key) { fail PlainError.repeated_key(key) }
    seen.add(key)
  }

  sums = @sums(level)
  counters = keys.map(key => @layers[level].counters_of(key))
  rooms = sums.map(sum => Int(sum.upper))
  bounds =
    counters.map(([a, b, c]) => Bounds { lower: 0, upper: min(rooms[a], min(rooms[b], rooms[c])) })

  var excesses = sums.map(sum => -i128(sum.lower))
  for position, own in counters {
    for counter in own { excesses[counter] += bounds[position].upper }
  }

  if excesses.any(excess => excess < 0) { fail PlainError.missing_keys }
  PlainDecoding { counters, rooms, excesses, bounds }
}

pub fn PlainDecoding.run_round(edit self) {
  var has_changed = false
  for position in 0..@bounds.size {
    before = @bounds[position]
    var lower = i128(before.lower), upper = i128(before.upper)
    for counter in @counters[position] {
      lower = max(lower, before.upper - @excesses[counter])
      upper = min(upper, i128(before.lower) + @rooms[counter])
    }

    if lower > upper { fail PlainError.missing_keys }
    @bounds[position] = Bounds { lower: Int(lower), upper: Int(upper) }
    if @bounds[position] != before { has_changed = true }
    for counter in @counters[position] {
      @rooms[counter] -= Int(lower) - before.lower
      @excesses[counter] -= before.upper - upper
    }
  }

  @is_settled = not has_changed
}
