import random
import ./layer { LayerShape }

const shapes = [LayerShape { counters: 15_000, bits: 9 }, LayerShape { counters: 300, bits: 30 }]

test "a backlog and its layers always add up to what counting singly leaves" {
  var stack = Stack.new(shapes, 1), singly = Stack.new(shapes, 1), rng = random.new(1)
  var backlog = Backlog.sized_for(stack) else panic("these layers are large enough")
  for phase in 0..4 {
    // Other keys become the busy ones in each phase, so tallies change hands.
    for _ in 0..3000 {
      (key, amount) = (u64(50 * phase + rng.below(2 << rng.below(9))), rng.below(20))
      _ = backlog.add(edit stack, key, amount)
      singly.add(key, amount)
    }

    var caught_up = copy stack
    backlog.copy_waiting_to(edit caught_up)
    expect backlog.total() == singly.layer.total and caught_up.layer.total == singly.layer.total
    expect caught_up.layer.cells == singly.layer.cells
    expect caught_up.above?.layer.cells == singly.above?.layer.cells
  }
}

test "a busy key gets a tally, and then stops filling the queue" {
  var stack = Stack.new(shapes, 1)
  var backlog = Backlog.sized_for(stack) else panic("these layers are large enough")
  for _ in 0..5000 { _ = backlog.add(edit stack, 7, 1) }
  expect backlog.tallies[backlog.tally_for(7)] == Event { key: 7, amount: 5000 - events_per_batch }
}

test "a backlog that's emptied leaves nothing waiting, and goes on counting" {
  var stack = Stack.new(shapes, 1), singly = Stack.new(shapes, 1), rng = random.new(1)
  var backlog = Backlog.sized_for(stack) else panic("these layers are large enough")
  for events in [0, 1, events_per_batch - 1, events_per_batch, 3000, 1, 0, 3000] {
    for _ in 0..events {
      (key, amount) = (u64(rng.below(2 << rng.below(9))), rng.below(20))
      _ = backlog.add(edit stack, key, amount)
      singly.add(key, amount)
    }

    backlog.empty_into(edit stack)
    expect backlog.total() == singly.layer.total and stack.layer.total == singly.layer.total
    expect stack.layer.cells == singly.layer.cells
    expect stack.above?.layer.cells == singly.above?.layer.cells
  }
}

test "emptying finds every tally, whether the trail has room, is just full or was outrun" {
  var stack = Stack.new(shapes, 1), singly = Stack.new(shapes, 1), rng = random.new(1)
  var backlog = Backlog.sized_for(stack) else panic("these layers are large enough")
  key_count = each(1, 3, 30)
  room = backlog.tallies.size / 4
  for events in [5000] + List.filled_by(20 * room, at => at / 10) {
    for _ in 0..events {
      (key, amount) = (u64(rng.below(key_count)), rng.below(4))
      _ = backlog.add(edit stack, key, amount)
      singly.add(key, amount)
    }

    expect backlog.trail.size() == if events <= room { events } else { backlog.tallies.size }
    backlog.empty_into(edit stack)
    expect stack.layer.total == singly.layer.total and stack.layer.cells == singly.layer.cells
  }
}

test "tallies are copied in full, whether they fill no batch, just one or several" {
  large = [LayerShape { counters: 450_000, bits: 9 }, LayerShape { counters: 300, bits: 30 }]
  var stack = Stack.new(large, 1), singly = Stack.new(large, 1)
  var backlog = Backlog.sized_for(stack) else panic("these layers are large enough")
  queued = each(0, 1, events_per_batch - 1)
  for key in 1..=queued {
    _ = backlog.add(edit stack, u64(key), key)
    singly.add(u64(key), key)
  }

  // Every other tally is idle, and the trail is outrun.
  while not backlog.trail.is_outrun() { backlog.trail.note(0) }
  for at in 0..each(0, 1, events_per_batch - 1, events_per_batch, events_per_batch + 1, 490) {
    backlog.tallies[2 * at] = Event { key: u64(at), amount: 5 * at + 1 }
    backlog.allowance -= 5 * at + 1
    singly.add(u64(at), 5 * at + 1)
  }

  backlog.copy_waiting_to(edit stack)
  expect stack.layer.total == singly.layer.total and stack.layer.cells == singly.layer.cells
  expect stack.above?.layer.cells == singly.above?.layer.cells
}

expect Backlog.sized_for(Stack.new([LayerShape { counters: 9000, bits: 8 }], 0)) is none
