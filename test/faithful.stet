// faithful [DEPTH]
//
// The proofs take for granted that the canonical form is faithful. This tries that for every
// sequence in the default world, on the volumes as the calls really leave them.
import parallel
import /src/alphabet { calls_over }
import /src/call { Call, Verb }
import /src/file_system { Capacity }
import /src/options { Setup }
import /src/pair { Pair }
import /src/sequence { effect, is_faithful }

// A script is built without optimizing, so the default search's last level is left to slow/.
const usual_depth = 6

// Returns the other pairs that one call leads to.
fn try_calls(pair: Pair, alphabet: [Call]) -> List<Pair> {
  var reached = List<Pair>()
  for call in alphabet {
    if is_faithful(pair, call) != true { panic("the canonical form changes what a call does") }
    if effect(pair, call) is some(:agrees(after)) and after != pair { reached.push(after) }
  }

  reached
}

fn main() {
  depth = if Env.args() is [text] { text.to_int() else panic("a bad depth") } else { usual_depth }
  capacity = Capacity { blocks: 4, records: 4 }
  blank = Pair.blank(Setup { design: :entries }, Setup { design: :records }, capacity)
  alphabet = calls_over(3, Verb.all)
  var seen = Set.of([blank]), tried = 0
  for length in 1..=depth {
    level_end = seen.size
    for first in tried..level_end by 1024 {
      count = min(1024, level_end - first)
      batch = parallel.filled_by(count, i => try_calls(seen.key_at(first + i), alphabet))
      if length < depth {
        for reached in batch { seen.extend(reached) }
      }
    }

    tried = level_end
    Console.print("depth {length}: faithful in all {tried} layouts")
  }
}
