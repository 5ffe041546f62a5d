fn Trail.positions(self) -> List<Int> { List.filled_by(@size(), step => Int(@tally_at(step))) }

test "a trail leads to just the tallies that it noted, until it's outrun, and then to them all" {
  var trail = Trail.new(12)
  for _ in 0..2 {
    expect trail.positions() == []
    for position in [11, 0, 11] { trail.note(position) }
    expect trail.positions() == [11, 0, 11] and trail.queue_limit == 0

    trail.note(5)
    expect trail.positions() == List.filled_by(12, at => at)
      and trail.queue_limit == events_per_batch
    trail.clear()
  }
}
