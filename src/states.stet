// The pairs of volumes that a search has reached, numbered in the order they were added.
//
// Each different block is stored once, however many states have it. A state is a row that has the
// two handles, and then the id of each of its blocks.
import ./disk { Block, disk_blocks }
import ./mount { Handle }
import ./pair { Pair }
import ./row_set { RowSet }

const widest_row = 1 + 2 * disk_blocks

pub type States {
  blank: Pair,
  blocks: Set<Block>,
  rows: RowSet,
  pub readonly added: ProofOnly<List<Pair>> = proof_only([]),
}
  claim @added.size == @rows.size
  claim every pair in @added { has_frame(pair, @blank) }
  claim every number, pair in @added { spells(@rows.added[number], @blocks, pair) }

// A row leaves out what calls never change, so that has to be the same as in the blank pair.
spec fn has_frame(pair: Pair, blank: Pair) -> Bool {
  pair.left.has_frame_of(blank.left) and pair.right.has_frame_of(blank.right)
}

// The row has the pair's handles, and the ids of its blocks.
spec fn spells(row: [u32], known: Set<Block>, pair: Pair) -> Bool {
  middle = 1 + pair.left.own_blocks().size
  row.size == middle + pair.right.own_blocks().size
    and row[0] == handles_word(pair)
    and are_ids(row[1..middle], known, pair.left.own_blocks())
    and are_ids(row[middle..], known, pair.right.own_blocks())
}

spec fn are_ids(ids: [u32], known: Set<Block>, blocks: [Block]) -> Bool {
  ids.size == blocks.size
    and every i, id in ids { id < known.size and known.key_at(id) == blocks[i] }
}

// State 0 is the blank pair. Every later one has to come from it by calls.
pub fn States.new(blank: Pair) -> States {
  claim result.added == [blank]

  var states = States { blank, blocks: Set(), rows: RowSet.new(row_width(blank)) }
  _ = states.add(blank)
  states
}

pub fn States.size(self) -> Size {
  claim result == @added.size

  @rows.size
}

pub fn States.get(self, number: Size) -> Pair {
  claim number < @added.size and result == @added[number]

  row = @rows.row(number)
  var pair = @blank
  middle = 1 + pair.left.blocks().size
  pair.left.handle() = handle_of(u16(row[0] >> 16))
  pair.right.handle() = handle_of(u16(row[0] & 0xffff))
  load_blocks(edit pair.left.blocks(), @blocks, row[1..middle])
  load_blocks(edit pair.right.blocks(), @blocks, row[middle..])
  pair
}

// A pair is never taken for another.
pub fn States.has(self, pair: Pair) -> Bool {
  claim if result { @added.has(pair) }

  check_frame(pair, @blank)
  row = row_of(pair, @blocks) else return false
  proof row_tells_pair(self, row[..row_width(pair)], pair)
  @rows.has(row[..row_width(pair)])
}

// Returns whether the pair is new.
pub fn States.add(edit self, pair: Pair) -> Bool {
  claim if result {
    @added == old @added + [pair]
  } else {
    @added == old @added and @added.has(pair)
  }

  check_frame(pair, @blank)
  add_blocks(edit @blocks, pair.left.blocks())
  add_blocks(edit @blocks, pair.right.blocks())
  row = row_of(pair, @blocks) else panic("each block was just added")
  proof row_tells_pair(self, row[..row_width(pair)], pair)
  is_new = @rows.add(row[..row_width(pair)])
  if is_new { @added = proof_only(@added + [pair]) }
  is_new
}

fn check_frame(pair: Pair, blank: Pair) {
  claim has_frame(pair, blank)

  if not (pair.left.fits_frame(blank.left) and pair.right.fits_frame(blank.right)) {
    panic("a call changed a volume's setup or size, or wrote past its end")
  }
}

fn row_width(pair: Pair) -> Size { 1 + pair.left.blocks().size + pair.right.blocks().size }

// Returns none if a block has no id.
fn row_of(pair: Pair, known: Set<Block>) -> [u32; widest_row]? {
  claim if result is some(row) { spells(row[..row_width(pair)], known, pair) }

  var row = [u32(0); widest_row]
  middle = 1 + pair.left.blocks().size
  row[0] = handles_word(pair)
  if not find_ids(edit row[1..middle], known, pair.left.blocks()) { return none }
  if not find_ids(edit row[middle..row_width(pair)], known, pair.right.blocks()) { return none }
  row
}

// Returns false if a block has no id.
fn find_ids(edit ids: [u32], known: Set<Block>, blocks: [Block]) -> Bool {
  require ids.size == blocks.size
  claim if result { are_ids(ids, known, blocks) }

  for i, block in blocks { ids[i] = u32(known.position(block) else return false) }
  true
}

fn load_blocks(edit blocks: [Block], known: Set<Block>, ids: [u32]) {
  require ids.size == blocks.size
  claim are_ids(ids, known, blocks)

  for i, id in ids { blocks[i] = known.key_at(id) }
}

fn add_blocks(edit known: Set<Block>, blocks: [Block]) {
  // No block's id changes.
  claim known.size >= (old known).size
  claim every id in 0..(old known).size { known.key_at(id) == (old known).key_at(id) }

  for block in blocks { known.add(block) }
}

fn handles_word(pair: Pair) -> u32 {
  claim handle_of(u16(result >> 16)) == pair.left.handle()
  claim handle_of(u16(result & 0xffff)) == pair.right.handle()

  (u32(code_of(pair.left.handle())) << 16) | code_of(pair.right.handle())
}

const closed_code: u16 = 256
const stale_code: u16 = 257

fn code_of(handle: Handle) -> u16 {
  claim handle_of(result) == handle

  match handle {
    :open(node) => node
    :closed => closed_code
    :stale => stale_code
  }
}

fn handle_of(code: u16) -> Handle {
  if code == closed_code { :closed } else if code == stale_code { :stale } else { :open(u8(code)) }
}

proof fn one_pair_per_row(row: [u32], known: Set<Block>, first: Pair, second: Pair, blank: Pair) {
  require has_frame(first, blank), has_frame(second, blank)
  require spells(row, known, first), spells(row, known, second)
  claim first == second
}

proof fn row_tells_pair(states: States, row: [u32], pair: Pair) {
  require has_frame(pair, states.blank), spells(row, states.blocks, pair)
  claim if states.rows.added.has(row) { states.added.has(pair) }

  if states.rows.added.find_where(each => each == row) is some(number) {
    one_pair_per_row(row, states.blocks, pair, states.added[number], states.blank)
  }
}
