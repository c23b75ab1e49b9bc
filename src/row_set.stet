// A hash set of rows of u32s that all have one width, numbered in the order they were added. The
// rows lie end to end in one list, so a row costs no allocation of its own.

pub type Width = Size where it > 0

const initial_slots = 16

// A slot has the top half of its row's hash, and below that the row's number plus one. The hash
// lets a search pass other rows, and the table grow, without reading any row.
const empty: u64 = 0
const hash_bits: u64 = 0xffff_ffff_0000_0000

// The number of slots is a power of two, and at least half of them are empty.
pub type RowSet {
  width: Width,
  words: List<u32> = [],
  slots: List<u64>,
  pub readonly size: Size = 0,
  pub readonly added: ProofOnly<List<List<u32>>> = proof_only([]),
}
  claim @added.size == @size and @words.size == @size * @width
  claim every number, row in @added { lies_at(@words, @width, number, row) }

spec fn lies_at(words: [u32], width: Int, number: Int, row: [u32]) -> Bool {
  0 <= number * width <= (number + 1) * width <= words.size
    and words[number * width..(number + 1) * width] == row
}

pub fn RowSet.new(width: Width) -> RowSet {
  claim result.size == 0

  RowSet { width, slots: List.filled(initial_slots, empty) }
}

pub fn RowSet.row(self, number: Size) -> [u32] {
  claim number < @size and result == @added[number]

  @words[number * @width..(number + 1) * @width]
}

// That it finds every row that was added is only tested. Missing one would only cost time.
pub fn RowSet.has(self, row: [u32]) -> Bool {
  claim if result { @added.has(row) }

  @slots[@find_slot(row, hash_of(row))] != empty
}

// Returns whether the row is new.
pub fn RowSet.add(edit self, row: [u32]) -> Bool {
  require row.size == @width
  claim if result { @added == old @added + [row] } else { @added == old @added and @added.has(row) }

  hash = hash_of(row)
  slot = @find_slot(row, hash)
  if @slots[slot] != empty { return false }
  @words.extend(row)
  @size += 1
  @added = proof_only(@added + [row])
  @slots[slot] = hash | u32(@size)
  if @size > @slots.size / 2 { @grow() }
  true
}

// Returns the slot that has the row, or else the empty one where it belongs.
fn RowSet.find_slot(self, row: [u32], hash: u64) -> Int {
  claim 0 <= result < @slots.size and (@slots[result] == empty or @added.has(row))

  var slot = home_slot(hash, @slots.size)
  loop {
    entry = @slots[slot]
    if entry == empty { return slot }
    if entry & hash_bits == hash and @row(Int(entry & ~hash_bits) - 1) == row { return slot }
    slot = (slot + 1) & (@slots.size - 1)
  }
}

fn RowSet.grow(edit self) {
  var larger = List.filled(2 * @slots.size, empty)
  for entry in @slots {
    if entry == empty { continue }
    var slot = home_slot(entry, larger.size)
    while larger[slot] != empty { slot = (slot + 1) & (larger.size - 1) }
    larger[slot] = entry
  }

  @slots = larger
}

fn home_slot(hash: u64, slot_count: Size) -> Int { Int(hash >> 32) & (slot_count - 1) }

// The factor is 2^64 over the golden ratio.
fn hash_of(row: [u32]) -> u64 {
  var hash = u64(0)
  for word in row {
    hash = (hash.rotate_left(23) ^ word) *% 0x9e37_79b9_7f4a_7c15
  }

  hash & hash_bits
}
