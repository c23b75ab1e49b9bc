// What a design has to provide. Following paths and deciding what's allowed is the same for both,
// and is left to the caller.
import ./call { ByteCount, Name }

// The most that fits on the disk beside the larger design's fixed structures.
pub type DataBlocks = Int where 0 <= it <= 10
pub type RecordCount = Int where 0 <= it <= 7

// Neither counts what the root directory starts with. Only one design has records.
pub data Capacity { blocks: DataBlocks, records: RecordCount }

// Where a file's or a directory's details are kept, in the design's own terms.
pub type Node = u8
pub const root: Node = 0

pub type Kind = file | directory

// Every byte that's written is this one, so that it can be told from a gap, which reads as zeros.
pub const written_byte: u8 = 'x'

pub type Refusal =
  | missing
  | exists
  | not_directory
  | is_directory
  | not_empty
  | invalid
  | unsupported
  | busy
  | stale
  | not_open
  | already_open
  | no_space
  | too_large

// An operation that fails changes nothing.
pub trait FileSystem {
  const max_file_size: ByteCount

  blank(capacity: Capacity) -> Self

  // No block from this one on is ever touched.
  volume_end(self) -> u8

  find(self, directory: Node, name: Name) -> Node?
  is_empty(self, directory: Node) -> Bool
  kind(self, node: Node) -> Kind
  size(self, file: Node) -> ByteCount
  name_count(self, file: Node) -> u8
  contents(self, file: Node) -> List<u8>

  // These three need a name that's free.
  make(edit self, directory: Node, name: Name, kind: Kind) fails Refusal
  link(edit self, file: Node, directory: Node, name: Name) fails Refusal

  // Returns where the details are afterward.
  move(edit self, from: Node, from_name: Name, to: Node, to_name: Name) -> Node fails Refusal

  // Takes a name away. What it named stays on the disk until it's released.
  remove_name(edit self, directory: Node, name: Name)

  // Frees a node that has no name left, along with its blocks.
  release(edit self, node: Node)

  // Writes as many of the bytes as fit, and returns how many that was.
  append(edit self, file: Node, count: ByteCount) -> ByteCount
  resize(edit self, file: Node, size: ByteCount) fails Refusal

  // Returns a copy that's laid out in one fixed order, with all that's free zeroed, and where the
  // open file is in it. So file systems that only differ in where things were put become equal.
  canonical(self, open: Node?) -> (Self, Node?)
}
