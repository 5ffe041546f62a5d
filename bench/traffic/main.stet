// Meters network traffic, once in packets and once in bytes, and fails unless every flow's count is
// recovered exactly. The packets arrive in batches, and the time to make them up isn't counted.
// Halfway through, the braid is saved and a new one takes over. The two are merged at the end.
//
//     traffic FLOWS PACKETS
import braid { Braid, KeyCount }
import random
import ../harness { Unit, any_length, sizes_from_arguments, skewed_rank, timed }

const packets_per_batch = 1 << 16

data Packet { flow: u64, length: u16 }
data WrongCounts {}

fn meter(unit: Unit, flow_count: KeyCount, packet_count: Int) {
  var rng = random.new(1)
  flows = List.filled_by(flow_count, _ => rng.next())
  var truth = List.filled(flow_count, 0), batch = List<Packet>()
  var adding = 0s, decoding = 0s, reading = 0s
  var saving = 0s, loading = 0s, merging = 0s

  total = unit.most_in(packet_count)
  var counted = Braid.sized_for(flow_count, total, seed: 0), saved = List<u8>()
  halfway = packet_count / packets_per_batch / 2 * packets_per_batch
  for start in 0..packet_count by packets_per_batch {
    if start == halfway {
      timed(edit saving, () => { saved = counted.save() })
      counted = Braid.sized_for(flow_count, total, seed: 0)
    }

    batch.clear()
    for _ in start..min(start + packets_per_batch, packet_count) {
      // The multiplier is prime, and scatters the heavy flows through the list.
      position = skewed_rank(edit rng, flow_count) * 2_147_483_647 % flow_count
      length = any_length(edit rng)
      batch.push(Packet { flow: flows[position], length: u16(length) })
      truth[position] += unit.amount_of(length)
    }

    timed(edit adding, () => match unit {
      :packets => for packet in batch { counted.add(packet.flow) }
      :bytes => for packet in batch { counted.add(packet.flow, packet.length) }
    })
  }

  var earlier = Braid.sized_for(0, 0, seed: 0)
  timed(edit loading, () => { earlier = Braid.load(saved) })
  timed(edit merging, () => counted.merge(earlier))

  var decoded = Braid.sized_for(0, 0, seed: 0).decode([]), wrong = 0
  timed(edit decoding, () => { decoded = counted.decode(flows) })
  timed(
    edit reading,
    () => for position, flow in flows {
      if decoded.bounds(flow)?.exact() != truth[position] { wrong += 1 }
    },
  )

  if wrong > 0 { fail WrongCounts {} }
  Console.print("{unit}: {flow_count} exact counts from {counted.size_in_bytes()} bytes")
  Log.line("  add {adding.ms()} ms, decode {decoding.ms()} ms, read {reading.ms()} ms")
  Log.line("  save {saving.ms()} ms, load {loading.ms()} ms, merge {merging.ms()} ms")
}

fn main() -> u8 {
  if sizes_from_arguments() is some((flows, packets)) {
    for unit in Unit.all { meter(unit, flows, packets) }
    return 0
  }

  Log.line("usage: traffic FLOWS PACKETS")
  2
}
