// Leads to the tallies that may have an amount, so that a backlog can be emptied without a search.
//
// It notes the tally that each event picks. Once an event finds no room, the trail is outrun, and
// leads to every tally.

must only panic explicitly

import ./layer { events_per_batch }

// Searching this many tallies takes no longer than counting one event. So by the time that a trail
// is outrun, a search is cheap beside the counting.
const tallies_per_event = 4

// A tally's position is a u16.
pub type TallyCount = Int where 0 <= it <= 1 << 16

pub type Trail {
  pub readonly tally_count: TallyCount,
  notes: List<u16>,
  noted: Size = 0,
  // The backlog can pass the trail by for an event that leaves its queue shorter than this. That's
  // no event until the trail is outrun. A Bool in its place would cost each event a second test.
  pub readonly queue_limit: Int where it == 0 or it == events_per_batch = 0,
} where noted <= notes.size
  claim every position in @notes { position < @tally_count }

pub spec fn Trail.leads_to(self, position: Int) -> Bool { @is_outrun() or @leads_from(0, position) }

// Whether this step or a later one leads to the tally.
pub spec fn Trail.leads_from(self, step: Int, position: Int) -> Bool {
  any later in max(step, 0)..@size() { @tally_at(later) == position }
}

pub fn Trail.new(tally_count: TallyCount) -> Trail {
  claim result.tally_count == tally_count

  Trail { tally_count, notes: List.filled(tally_count / tallies_per_event, u16(0)) }
}

pub inline fn Trail.is_outrun(self) -> Bool { @queue_limit > 0 }

pub inline fn Trail.note(edit self, position: Int) {
  require 0 <= position < @tally_count
  claim @tally_count == old @tally_count and @leads_to(position)
  claim every other in 0..@tally_count {
    if (old self).leads_to(other) { @leads_to(other) }
  }

  if @noted < @notes.size {
    @notes[@noted] = u16(position)
    @noted += 1
  } else {
    @queue_limit = events_per_batch
  }
}

pub inline fn Trail.clear(edit self) {
  @noted = 0
  @queue_limit = 0
}

// The number of steps that it takes to follow the trail. Several may lead to one tally.
pub inline fn Trail.size(self) -> Size {
  if @is_outrun() { @tally_count } else { @noted }
}

// The position of the tally that this step leads to.
pub inline fn Trail.tally_at(self, step: Int) -> Size {
  require 0 <= step < @size()
  claim result < @tally_count

  if @is_outrun() { step } else { @notes[step] }
}
