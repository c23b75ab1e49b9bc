// The pairs of volumes that a search has reached, numbered in the order they were added.
//
// Each different block is stored once, however many states have it. A state is a row that has the
// two handles, and then the id of each of its blocks.
import ./disk { Block, disk_blocks }
import ./mount { Handle }
import ./pair { Pair }
import ./row_set { RowSet }

const widest_row = 1 + 2 * disk_blocks

pub type States { blank: Pair, blocks: Set<Block>, rows: RowSet }

// State 0 is the blank pair. Every later one has to come from it by calls.
pub fn States.new(blank: Pair) -> States {
  var states = States { blank, blocks: Set(), rows: RowSet.new(row_width(blank)) }
  _ = states.add(blank)
  states
}

pub fn States.size(self) -> Size { @rows.size }

pub fn States.get(self, number: Size) -> Pair {
  row = @rows.row(number)
  var pair = @blank, at = 1
  pair.left.handle() = handle_of(u16(row[0] >> 16))
  pair.right.handle() = handle_of(u16(row[0] & 0xffff))
  for edit block in pair.left.blocks() {
    block = @blocks.key_at(row[at])
    at += 1
  }

  for edit block in pair.right.blocks() {
    block = @blocks.key_at(row[at])
    at += 1
  }

  pair
}

pub fn States.has(self, pair: Pair) -> Bool {
  row = row_of(pair, block => @blocks.position(block)) else return false
  @rows.has(row[..row_width(pair)])
}

// Returns whether the pair is new.
pub fn States.add(edit self, pair: Pair) -> Bool {
  row = row_of(pair, block => {
    @blocks.add(block)
    @blocks.position(block)
  }) else panic("each block was just added")

  @rows.add(row[..row_width(pair)])
}

fn row_width(pair: Pair) -> Size { 1 + pair.left.blocks().size + pair.right.blocks().size }

// Returns none if a block has no id.
inline fn row_of(pair: Pair, id_of: fn(Block) -> Int?) -> [u32; widest_row]? {
  var row = [u32(0); widest_row], at = 1
  row[0] = (u32(code_of(pair.left.handle())) << 16) | code_of(pair.right.handle())
  for block in pair.left.blocks() {
    row[at] = u32(try id_of(block))
    at += 1
  }

  for block in pair.right.blocks() {
    row[at] = u32(try id_of(block))
    at += 1
  }

  row
}

const closed_code: u16 = 256
const stale_code: u16 = 257

fn code_of(handle: Handle) -> u16 {
  claim handle_of(result) == handle

  match handle {
    :open(node) => node
    :closed => closed_code
    :stale => stale_code
  }
}

fn handle_of(code: u16) -> Handle {
  if code == closed_code { :closed } else if code == stale_code { :stale } else { :open(u8(code)) }
}
