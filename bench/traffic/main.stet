// Meters network traffic, once in packets and once in bytes, and fails unless every flow's count is
// recovered exactly. The packets arrive in batches, and the time to make them up isn't counted.
// Halfway through, the braid is saved and a new one takes over. The two are merged at the end.
//
//     traffic FLOWS PACKETS
import braid { Braid, KeyCount }
import random

const batch_size = 1 << 16
const shortest_packet = 40
const longest_packet = 1500

type Unit = packets | bytes
data Packet { flow: u64, length: u16 }
data WrongCounts {}

// The flow of rank n gets packets in proportion to about 1 / n.
fn any_rank(edit rng: random.Rng, flows: Int) -> Int {
  F64(flows + 1).pow(rng.float()).to_int_clamped(1, flows) - 1
}

fn timed<E>(edit spent: Duration, work: fn() fails E) fails E {
  start = Clock.monotonic()
  work()
  spent += Clock.monotonic() - start
}

fn meter(unit: Unit, flow_count: KeyCount, packet_count: Int) {
  var rng = random.new(1)
  flows = List.filled_by(flow_count, _ => rng.next())
  var truth = List.filled(flow_count, 0), batch = List<Packet>()
  var adding = 0s, decoding = 0s, reading = 0s
  var saving = 0s, loading = 0s, merging = 0s

  total = if unit is :packets { packet_count } else { packet_count * longest_packet }
  var counted = Braid.sized_for(flow_count, total, seed: 0), saved = List<u8>()
  halfway = packet_count / batch_size / 2 * batch_size
  for start in 0..packet_count by batch_size {
    if start == halfway {
      timed(edit saving, () => { saved = counted.save() })
      counted = Braid.sized_for(flow_count, total, seed: 0)
    }

    batch.clear()
    for _ in start..min(start + batch_size, packet_count) {
      // The multiplier is prime, and scatters the heavy flows through the list.
      position = any_rank(edit rng, flow_count) * 2_147_483_647 % flow_count
      length = shortest_packet + rng.below(longest_packet - shortest_packet + 1)
      batch.push(Packet { flow: flows[position], length: u16(length) })
      truth[position] += if unit is :packets { 1 } else { length }
    }

    timed(edit adding, () => match unit {
      :packets => for packet in batch { counted.add(packet.flow) }
      :bytes => for packet in batch { counted.add(packet.flow, packet.length) }
    })
  }

  var earlier = Braid.sized_for(0, 0, seed: 0)
  timed(edit loading, () => { earlier = Braid.load(saved) })
  timed(edit merging, () => counted.merge(earlier))

  var decoded = Braid.sized_for(0, 0, seed: 0).decode([]), wrong = 0
  timed(edit decoding, () => { decoded = counted.decode(flows) })
  timed(
    edit reading,
    () => for position, flow in flows {
      if decoded.bounds(flow)?.exact() != truth[position] { wrong += 1 }
    },
  )

  if wrong > 0 { fail WrongCounts {} }
  Console.print("{unit}: {flow_count} exact counts from {counted.size_in_bytes()} bytes")
  Log.line("  add {adding.ms()} ms, decode {decoding.ms()} ms, read {reading.ms()} ms")
  Log.line("  save {saving.ms()} ms, load {loading.ms()} ms, merge {merging.ms()} ms")
}

fn main() -> u8 {
  if Env.args() is [first, second]
      and KeyCount.of(first.to_int() else 0) is some(flows)
      and flows > 0
      and second.to_int() is some(packets)
      and packets > 0 {
    for unit in Unit.all { meter(unit, flows, packets) }
    return 0
  }

  Log.line("usage: traffic FLOWS PACKETS")
  2
}
