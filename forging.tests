// Loads bytes that no braid saved, and that have a right check.

import crc
import random
import cursor/low_bits
import ./braid { Bits, Braid, Count }
import ./helpers { first_keys }

// The parts of a saved form.
data Form { version: u32 = 1, seed: u64, total: u64, layer_count: u8, rows: List<Row> }
data Row { counters: u32, bits: u8, packed: List<u8> }

fn Form.of(bytes: [u8]) -> Form {
  var rows = List<Row>(), at = 29
  for _ in 0..bytes[28] {
    (counters, bits) = (bytes.load_le32(at), bytes[at + 4])
    end = at + 5 + (Int(counters) * bits).ceil_div(8)
    rows.push(Row { counters, bits, packed: copy bytes[at + 5..end] })
    at = end
  }

  Form { seed: bytes.load_le64(12), total: bytes.load_le64(20), layer_count: bytes[28], rows }
}

fn Form.body(self) -> List<u8> {
  concat(["CNTBRAID", @version.le_bytes(), @seed.le_bytes(), @total.le_bytes(), [@layer_count]])
    + @rows.flat_map(row => concat([row.counters.le_bytes(), [row.bits], row.packed]))
}

fn with_check(body: [u8]) -> List<u8> { concat([body, crc.crc64(0, body).le_bytes()]) }
fn Form.load(self) -> Braid { Braid.load(with_check(@body())) }

fn Row.of(readings: [Int], bits: Int) -> Row {
  var writer = low_bits.Writer.new()
  for reading in readings {
    for bit in 0..bits { writer.put(reading >> bit, 1) }
  }

  Row { counters: u32(readings.size), bits: u8(bits), packed: writer.finish() }
}

fn Row.readings(self) -> List<Int> {
  List.filled_by(@counters, at => {
    Int(low_bits.peek_at(@packed, at * @bits) % (u64(1) << @bits))
  })
}

fn form_with(total: u64, rows: [Row]) -> Form {
  Form { seed: 7, total, layer_count: u8(rows.size), rows: copy rows }
}

fn views() -> Braid {
  var counted = Braid.sized_for(keys: 1000, total: 1_000_000, seed: 7)
  counted.add(counted.key_of("/home"), 2)
  counted.add(counted.key_of("/news"), 500)
  counted
}

// Otherwise the tests below could be refused for a wrong check.
expect with_check(Form.of(views().save()).body()) == views().save()

test "another version is refused as unknown" {
  form = Form { ..Form.of(views().save()), version: each(0, 2, 1 + (1 << 24)) }
  expect form.load() fails :unknown_version
}

test "a layer that states more counters than it has is refused" {
  var form = Form.of(views().save())
  edit row = form.rows[each(0..form.rows.size)]
  (row.counters, row.bits) = (4_294_967_295, each(row.bits, 56, 255))
  expect form.load() fails :damaged
}

test "bytes that are cut short or have more after their end are refused, even with a right check" {
  body = Form.of(views().save()).body()
  for size in 12..body.size { expect Braid.load(with_check(body[..size])) fails :damaged }
  expect Braid.load(with_check(body + [0])) fails :damaged
}

test "layers that no braid could have are refused" {
  empty = Row.of([0, 0, 0], 4)
  for count in [1, 8] {
    expect form_with(0, List.filled(count, empty)).load().total() == 0
  }

  for count in [0, 9, 255] {
    expect form_with(0, List.filled(count, empty)).load() fails :damaged
  }

  (counters, bits) = each((0, 4), (1, 4), (4, 4), (3, 0), (3, 1), (3, 2), (3, 57))
  row = Row.of(List.filled(counters, 0), bits)
  expect form_with(0, [row]).load() fails :damaged
  expect form_with(0, [empty, row]).load() fails :damaged
}

test "counters that don't add up to the total are refused" {
  expect form_with(5, [Row.of([5, 5, 5], 4)]).load().total() == 5
  expect form_with(5, [Row.of([5, 5, 4], 4)]).load() fails :damaged
  expect form_with(5, [Row.of([6, 5, 4], 4)]).load() fails :damaged
  expect form_with(5, [Row.of([5, 5, 5, 5, 3, 0], 4)]).load() fails :damaged
  expect form_with(5, [Row.of([5, 5, 5], 4), Row.of([1, 1, 1], 4)]).load() fails :damaged
  expect form_with(1 << 63, [Row.of([8, 8, 8], 4)]).load() fails :damaged
}

test "a bit that's set after a layer's last counter is refused" {
  var row = Row.of([0, 0, 0], 3)
  row.packed[1] = u8(1) << each(1..8)
  expect form_with(0, [row]).load() fails :damaged
}

// Makes every kind of call. Any may be refused, and none may panic.
fn use_fully(take forged: Braid, amounts: [Count]) {
  keys = first_keys(40)
  had_overflowed = forged.has_overflowed()
  for amount in [0] + amounts {
    for key in keys {
      forged.add(key, amount) catch _ {}
    }

    forged.merge(forged) catch :total_too_large {}
    expect forged.has_overflowed() or not had_overflowed
    saved = forged.save()
    expect Braid.load(saved).save() == saved

    for key in keys {
      expect forged.ceiling_despite_overflow(key) <= forged.total()
    }

    _ = forged.ceiling(0) catch :overflowed {}
    expect forged.save() == saved

    var decoding = forged.decode_despite_overflow(keys, 3) catch :missing_keys { continue }
    decoding.tighten(30) catch :missing_keys {}
    expect decoding.all_bounds().size == keys.size
  }
}

test "drawn bytes in place of a layer's counters are refused, or crash nothing" (
  drawn: List<u8>,
  amounts: [Count; 2],
) {
  var form = Form.of(views().save())
  edit packed = form.rows[each(0..form.rows.size)].packed
  packed = List.filled_by(packed.size, at => drawn.get(at % (drawn.size + 1)) else 0)
  use_fully(form.load() catch :damaged { return }, amounts)
}

// Drawn bytes seldom add up to the total, so the next forgeries are made to.
test "a layer's counters in another order crash nothing" (seed: u64, amounts: [Count; 2]) {
  var form = Form.of(views().save()), rng = random.new(seed)
  edit row = form.rows[each(0..form.rows.size)]
  var readings = row.readings()
  rng.shuffle(edit readings)
  row = Row.of(readings, row.bits)
  use_fully(form.load(), amounts)
}

type Strand = List<[u64; 3]> where 1 <= it.size <= 6
type Strands = List<(Strand, Bits)> where 1 <= it.size <= 4

test "drawn readings that add up to their total crash nothing" (
  layers: Strands,
  overflows: u8,
  amounts: [Count; 2],
) {
  // Each layer's total follows from its readings and the total of the one above.
  var rows = List<Row>(), total = Int(overflows % 3)
  for level, (drawn, drawn_bits) in reverse layers {
    // A forged upper layer may take as many rounds as its sums are large, so those are narrow.
    bits = if level == 0 { min(drawn_bits, 44) } else { 3 + drawn_bits % 3 }
    carried = total << (bits - 1)
    var readings = drawn.flat_map(three => three.map(number => Int(number % (u64(1) << bits))))
    readings[0] %= (1 << bits) - 2
    while (readings.sum() + carried) % 3 != 0 { readings[0] += 1 }
    total = (readings.sum() + carried) / 3
    rows.insert(0, Row.of(readings, bits))
    if readings.any(reading => reading > total) {
      expect form_with(u64(total), rows).load() fails :damaged
      return
    }
  }

  use_fully(form_with(u64(total), rows).load(), amounts)
}

test "layers that contradict each other fail to decode" {
  // No counter below is half full, so none could have carried what's above.
  forged = form_with(8, [Row.of([0, 0, 0], 4), Row.of([3, 3, 3], 4)]).load()
  expect forged.decode([1]) fails :missing_keys
}

test "a counter that carried more than its layer's total fails to decode" {
  // Only the first counter is half full, so it made both carries, and was given 24 of these 8.
  forged = form_with(8, [Row.of([8, 0, 0], 4), Row.of([2, 2, 2], 4)]).load()
  expect forged.decode([1]) fails :missing_keys
}

test "a forgery with the largest total and the widest counters crashes nothing" {
  widest = (1 << 56) - 1
  room = each(0, 1)
  row = Row.of([widest, widest, widest - 3 * room], 56)
  use_fully(form_with(u64(Int.max_value() - room), [row]).load(), [1, Int.max_value()])
}
