// Checks quotas while it counts packets. It fails if a ceiling is wrong, or if the two take over
// three times as long as in a braid that's too full to have a backlog.
import braid { Braid, KeyCount }
import ./timing { TooSlow, cpu_time, tries }

const most_slowdown = 3

// Packet i belongs to flow (i * stride) mod flows, and a question follows every `gap` of them.
data Traffic { packets: Int = 1_000_000, flows: Int, stride: Int = 1, gap: Int }

data Run { time: Duration, ceilings: Int }
data WrongCeilings { traffic: Traffic, sum: Int }
data WrongCeiling { key: Int, ceiling: Int }
data WrongBytes {}

fn meter(start: Braid, traffic: Traffic) -> Run {
  var counted = copy start, ceilings = 0, flow = 0, until_question = traffic.gap
  began = cpu_time()
  for _ in 0..traffic.packets {
    counted.add(u64(flow))
    until_question -= 1
    if until_question == 0 {
      ceilings += counted.ceiling_despite_overflow(u64(flow))
      until_question = traffic.gap
    }

    flow += traffic.stride
    if flow >= traffic.flows { flow -= traffic.flows }
  }

  Run { time: cpu_time() - began, ceilings }
}

// Returns the sum of the ceilings.
fn expect_quick(start: Braid, traffic: Traffic) -> Int {
  var fuller = copy start
  fuller.add(2_000_000, 160_000_000)

  var best = meter(start, traffic), time_if_fuller = meter(fuller, traffic).time
  for _ in 1..tries {
    best.time = min(best.time, meter(start, traffic).time)
    time_if_fuller = min(time_if_fuller, meter(fuller, traffic).time)
  }

  Log.line("{traffic}: {best.time}, and {time_if_fuller} in the fuller braid")
  if best.time > time_if_fuller * most_slowdown { fail TooSlow {} }
  best.ceilings
}

fn empty() -> Braid { Braid.sized_for(2_000_000, 100_000_000, seed: 7) }

fn check_many_flows() {
  for (gap, expected) in [(1, 1_127_160), (10, 112_657), (100, 11_292)] {
    traffic = Traffic { flows: 2_000_000, stride: 7919, gap }
    sum = expect_quick(empty(), traffic)
    if sum != expected { fail WrongCeilings { traffic, sum } }
  }
}

fn check_busy_flows() {
  var asked = empty(), never_asked = empty()
  for packet in 0..1_000_000 { asked.add(u64(packet % 1000)) }
  _ = expect_quick(asked, Traffic { flows: 1000, gap: 1 })

  for count in 1001..=2000 {
    for key in 0..1000 {
      asked.add(u64(key))
      ceiling = asked.ceiling(u64(key))
      if ceiling != count { fail WrongCeiling { key, ceiling } }
    }
  }

  for key in 0..1000 { never_asked.add(u64(key), 2000) }
  if asked.save() != never_asked.save() { fail WrongBytes {} }
}

// The flows have been counted for a while, so that the busy ones have their tallies.
fn check_every_gap(keys: KeyCount, flows: Int) {
  var start = Braid.sized_for(keys, 100_000_000, seed: 7)
  for packet in 0..4_000_000 { start.add(u64(packet % flows)) }
  for bits in 0..=14 {
    _ = expect_quick(start, Traffic { packets: 200_000, flows, gap: 1 << bits })
  }
}

pub fn check() {
  for keys in [10_000, 200_000, 2_000_000] {
    for flows in [1, 10, 1000, 8192, keys] { check_every_gap(KeyCount(keys), flows) }
  }

  check_many_flows()
  check_busy_flows()
}
