// Asks about a thousand flows while their packets are counted, and then decodes once. It fails if a
// ceiling is below its flow's count, or if a decoded count is wrong. A question has to count what's
// in the backlog, so it's slowest when there are just enough busy flows to fill that.
//
//     asking FLOWS PACKETS
import braid { Braid, KeyCount }
import random
import ../harness { Unit, any_length, sizes_from_arguments, skewed_rank, timed }

const questions = 1000

// As many flows as a backlog can tally.
const busy_flows = 8192

type Spread = even | skewed | busy
data Packet { flow: u64, amount: u16 }
data WrongCounts {}

fn any_rank(edit rng: random.Rng, spread: Spread, flows: Int) -> Int {
  match spread {
    :even => rng.below(flows)
    :skewed => skewed_rank(edit rng, flows)
    :busy => rng.below(if rng.below(20) == 0 { flows } else { min(busy_flows, flows) })
  }
}

fn meter(unit: Unit, spread: Spread, flow_count: KeyCount, packet_count: Int) {
  var rng = random.new(1)
  flows = List.filled_by(flow_count, _ => rng.next())
  var truth = List.filled(flow_count, 0), batch = List<Packet>()
  var adding = 0s, asking = 0s, asking_again = 0s, decoding = 0s

  total = unit.most_in(packet_count)
  var counted = Braid.sized_for(flow_count, total, seed: 0), ceiling = 0
  for _ in 0..questions {
    batch.clear()
    for _ in 0..packet_count / questions {
      rank = any_rank(edit rng, spread, flow_count)
      length = any_length(edit rng)
      amount = unit.amount_of(length)
      batch.push(Packet { flow: flows[rank], amount: u16(amount) })
      truth[rank] += amount
    }

    timed(edit adding, () => for packet in batch { counted.add(packet.flow, packet.amount) })
    asked = any_rank(edit rng, spread, flow_count)
    timed(edit asking, () => { ceiling = counted.ceiling(flows[asked]) })
    if ceiling < truth[asked] { fail WrongCounts {} }
  }

  // Nothing is counted between these.
  ranks = List.filled_by(questions, _ => any_rank(edit rng, spread, flow_count))
  timed(
    edit asking_again,
    () => for rank in ranks {
      if counted.ceiling(flows[rank]) < truth[rank] { fail WrongCounts {} }
    },
  )

  var decoded = Braid.sized_for(0, 0, seed: 0).decode([])
  timed(edit decoding, () => { decoded = counted.decode(flows) })
  if decoded.all_bounds().map(bounds => bounds.lower) != truth { fail WrongCounts {} }

  Console.print("{unit}, {spread}: {2 * questions} true ceilings")
  Log.line("  add {adding.ms()} ms, decode {decoding.ms()} ms")
  Log.line("  ask {asking.micros()} us while counting, and {asking_again.micros()} us after")
}

fn main() -> u8 {
  if sizes_from_arguments() is some((flows, packets)) {
    for unit in Unit.all {
      for spread in Spread.all { meter(unit, spread, flows, packets) }
    }

    return 0
  }

  Log.line("usage: asking FLOWS PACKETS")
  2
}
