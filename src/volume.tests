import ./model { Model }
import ./scripts { random_calls }

test "a volume answers as the model does" (setup: Setup, capacity: Capacity, seed: u64) {
  var volume = Volume.blank(setup, capacity), model = Model { setup, capacity }
  for call in random_calls(seed, 400) { expect volume.perform(call) == model.perform(call) }
}
