// Asks about busy flows in braids with different layers, with 100,000 packets before each question.
// It fails if an answer is wrong. It also fails unless the questions are quicker than a decoding in
// a braid from `sized_for`, and much quicker in the others than counting their backlog singly.
import braid { Braid, LayerShape }
import ./timing { TooSlow, cpu_time, tries }

const flows = 2_000_000
const busy_flows = 8192
const gap = 100_000

data WrongAnswers {}

// Packet i gives 40 + (i mod 1,461) to flow i mod 8,192.
type Meter { counted: Braid, packets: Int = 0, ceilings: Int = 0, asking: Duration = 0s }

fn Meter.ask(edit self, questions: Int) {
  for question in 0..questions {
    for packet in @packets..@packets + gap {
      @counted.add(u64(packet % busy_flows), 40 + packet % 1461)
    }

    @packets += gap
    began = cpu_time()
    @ceilings += @counted.ceiling(u64(question))
    @asking += cpu_time() - began
  }
}

// Returns whether a thousand questions were quicker than one decoding.
fn ask_and_decode(title: Str, empty: Braid) -> Bool {
  var meter = Meter { counted: empty }
  meter.ask(1000)

  keys = List.filled_by(flows, key => u64(key))
  began = cpu_time()
  decoding = meter.counted.decode(keys)
  time = cpu_time() - began
  Log.line("{title}: ask {meter.asking.ms()} ms, decode {time.ms()} ms")

  is_right = meter.ceilings == 4_704_688_602
    and meter.counted.total() == 76_999_789_801
    and decoding.all_bounds().all(bounds => bounds.exact() is not none)
    and decoding.bounds(0)?.exact() == 9_407_080
  if not is_right { fail WrongAnswers {} }
  meter.asking < time
}

// Compares questions with giving each busy flow its share of the same packets, in a braid that's
// too full to have a backlog.
fn is_quicker_than_singly(empty: Braid) -> Bool {
  questions = 20

  // The first packets give the flows their tallies, and fill their counters.
  var meter = Meter { counted: empty }
  meter.ask(questions)
  var fuller = copy meter.counted
  fuller.add(flows, 1 << 60)

  meter.asking = 0s
  meter.ask(questions)

  began = cpu_time()
  for _ in 0..questions {
    for flow in 0..busy_flows { fuller.add(u64(flow), 770 * gap / busy_flows) }
  }

  singly = cpu_time() - began
  Log.line("  a question {meter.asking / questions}, singly {singly / questions}")
  meter.asking * 3 < singly * 2
}

fn expect_quick<E>(is_quick: fn() -> Bool fails E) fails E | TooSlow {
  for _ in 0..tries {
    if is_quick() { return }
  }

  fail TooSlow {}
}

fn with_layers(layers: [(Int, Int)]) -> Braid {
  Braid.new(layers.map(((counters, bits)) => LayerShape { counters, bits }), seed: 7)
}

pub fn check() {
  expect_quick(() => ask_and_decode("sized", Braid.sized_for(flows, 150_000_000_000, seed: 7)))

  two = with_layers([(2_600_000, 8), (3_300_000, 32)])
  _ = ask_and_decode("two", two)
  expect_quick(() => is_quicker_than_singly(two))

  four = with_layers([(2_600_000, 8), (600_000, 4), (600_000, 4), (800_000, 32)])
  _ = ask_and_decode("four", four)
  expect_quick(() => is_quicker_than_singly(four))

  // The bottom is large enough for every flow to have a tally, and the flows carry to the top.
  for depth in 2..=5 {
    for counters in [30_000, 600_000] {
      layers = [(4_200_000, 8)] + List.filled(depth - 2, (counters, 3)) + [(counters, 40)]
      Log.line("{layers}")
      expect_quick(() => is_quicker_than_singly(with_layers(layers)))
    }
  }
}
