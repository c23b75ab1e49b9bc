import ./disagreement { Disagreement }
import ./file_system { Capacity }
import ./options { Setup }
import ./pair { Pair }
import ./scripts { random_calls }

test "a topic only gets disagreements that have its cause" (
  left: Setup,
  right: Setup,
  capacity: Capacity,
  seed: u64,
) {
  var pair = Pair.blank(left, right, capacity)
  for call in random_calls(seed, 400) {
    var next = pair
    step = next.perform(call)
    if step.is_agreed() {
      pair = next
      continue
    }

    found = Disagreement.of(pair, step)
    designs_differ = left.design != right.design
    expect match Topic.of(found) {
      :links => call is :link(_, _) and designs_differ
      :replacing => call is :rename(_, _) and left.rules.rename != right.rules.rename
      :open_files =>
        left.rules.unlink != right.rules.unlink or (designs_differ and left.rules.unlink == :keep)
      :file_size => left.design == :records or right.design == :records
      :full_writes => found.left is :short_write | :refused(:no_space)
        or found.right is :short_write | :refused(:no_space)
      :failed_writes => left.rules.full == :spill or right.rules.full == :spill
      :space => step.left == :refused(:no_space) or step.right == :refused(:no_space)
    }
  }
}
