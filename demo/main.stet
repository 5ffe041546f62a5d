// Counts a site's page views, first in a braid that has room for them, and then in ones that don't.
import braid { Braid, LayerShape }

const page_count = 10_000
const shown_ranks = [1, 10, 100, 10_000]

fn path_of(rank: Int) -> Text { "/page/{rank}" }

// A few pages get most of the views.
fn count_views(edit views: Braid) {
  for rank in 1..=page_count {
    key = views.key_of(path_of(rank))
    for _ in 0..page_count / rank { views.add(key) }
  }
}

fn report(title: Str, take views: Braid) {
  count_views(edit views)
  Console.print("{title}: {views.total()} views in {views.size_in_bytes()} bytes")

  keys = List.filled_by(page_count, i => views.key_of(path_of(i + 1)))
  decoding = views.decode(keys) catch :overflowed {
    Console.print("  The top layer overflowed, so some bounds are wide.")
    views.decode_despite_overflow(keys)
  }

  exact = decoding.all_bounds().count(bounds => bounds.exact() is not none)
  Console.print("  {exact} of {page_count} counts are exact.")
  for rank in shown_ranks {
    bounds = decoding.bounds(views.key_of(path_of(rank))) else panic("every page is listed")
    Console.print("  {path_of(rank).pad_end(12)} {bounds}")
  }
}

fn main() {
  // These pages are our own. If visitors chose them, the seed would have to be random and secret.
  seed: u64 = 0
  report("Sized for the job", Braid.sized_for(keys: page_count, total: 100_000, seed: seed))

  top = LayerShape { counters: 1500, bits: 10 }
  report("Too few counters", Braid.new([LayerShape { counters: 9000, bits: 8 }, top], seed))
  report("No layer to carry to", Braid.new([LayerShape { counters: 13_500, bits: 8 }], seed))
}
