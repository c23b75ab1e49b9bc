import ./file_system { Capacity }
import ./options { Setup }
import ./scripts { calls_in, random_calls }

test "a state comes back as it went in, and is only added once" (
  left: Setup,
  right: Setup,
  capacity: Capacity,
  seed: u64,
) {
  var pair = Pair.blank(left, right, capacity)
  var states = States.new(pair), model = Set.of([pair])
  for call in random_calls(seed, 200) {
    _ = pair.perform(call)
    expect states.has(pair) == model.has(pair)
    expect states.add(pair) == model.add(pair)
  }

  expect List.filled_by(states.size(), number => states.get(number)) == model.keys()
}

test "a new state only stores the blocks that changed" {
  setup = Setup { design: :records }
  var pair = Pair.blank(setup, setup, Capacity { blocks: 4, records: 4 })
  _ = pair.replay(calls_in("create a; append a 40; create b"))
  var states = States.new(pair)
  before = states.blocks.size

  // That changes one record, and it's the same block on both sides.
  _ = pair.replay(calls_in("truncate b 24"))
  expect states.add(pair) and states.blocks.size == before + 1
}
