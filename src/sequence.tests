import ./alphabet { calls_over }
import ./call { Verb }
import ./file_system { Capacity }
import ./options { Setup }
import ./scripts { random_calls }

// A long history leaves blocks out of order, gaps in directories and old bytes in free blocks.
test "the canonical form is faithful in long histories, for every call at their ends" (
  left: Setup,
  right: Setup,
  capacity: Capacity,
  seed: u64,
) {
  var pair = Pair.blank(left, right, capacity)
  for call in random_calls(seed, 400) {
    expect is_faithful(pair, call) == true
    if effect(pair, call) is some(:agrees(after)) { pair = after }
  }

  for call in calls_over(4, Verb.all) { expect is_faithful(pair, call) == true }
}
