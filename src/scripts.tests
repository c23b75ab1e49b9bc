// Helpers that the tests share, for making calls, setups, drafts and examples.
import random
import ./call { Call, FilePath, Name }
import ./choice { Selection }
import ./disagreement { Example }
import ./draft { Draft }
import ./file_system { Capacity, DataBlocks }
import ./options { Setup }
import ./pair { Pair }

// Reads calls that are separated by semicolons.
pub fn calls_in(script: Str) -> List<Call> {
  script.split(';').map(text => Call.parse(text) else panic("a test has a bad call"))
}

// Reads selections that are separated by spaces.
pub fn draft_of(text: Str) -> Draft {
  Draft { selections: text.words().map(word => Selection.read(word) else panic("a bad selection")) }
}

pub fn setup_of(text: Str) -> Setup { Setup.read(text) else panic("a bad setup") }

pub fn capacity_of(blocks: DataBlocks) -> Capacity { Capacity { blocks, records: 4 } }

// Returns none unless the script's last call is the first on which the two setups differ.
pub fn example_between(left: Str, right: Str, script: Str, blocks: DataBlocks = 2) -> Example? {
  blank = Pair.blank(setup_of(left), setup_of(right), capacity_of(blocks))
  Example.by_running(blank, calls_in(script))
}

// Returns a long history over a few names, so that its calls often meet each other's files.
pub fn random_calls(seed: u64, count: Size) -> List<Call> {
  var rng = random.new(seed)
  names = Name.all[..2 + rng.below(3)]
  List.filled_by(count, _ => {
    path = random_path(edit rng, names)
    other = random_path(edit rng, names)
    largest = [9, 41, 41, 256][rng.below(4)]
    size = u8(if rng.below(3) == 0 { 16 * rng.below(6) } else { rng.below(largest) })
    match rng.below(20) {
      0..=2 => :create(path)
      3 | 4 => :mkdir(path)
      5 | 6 => :unlink(path)
      7 => :rmdir(path)
      8..=10 => :rename(path, other)
      11 => :link(path, other)
      12 => :append(path, size)
      13 => :truncate(path, size)
      14 => :stat(path)
      15 => :cat(path)
      16 => :list(if size % 2 == 0 { path } else { none })
      17 => :open(path)
      18 => if size % 2 == 0 { :read } else { :close }
      else => :write(size)
    }
  })
}

fn random_path(edit rng: random.Rng, names: [Name]) -> FilePath {
  parent: Name? = if rng.below(2) == 0 { names[rng.below(2)] } else { none }
  FilePath { parent, name: names[rng.below(names.size)] }
}
