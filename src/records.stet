// The design that keeps each file's details in a record of its own, as Unix does with inodes. A
// directory only maps names to record numbers, and a Node is a record's number.
//
//   block 0       the number of records, the end of the volume, and a bitmap of the blocks in use
//   blocks 1-4    the records, of 8 bytes each: kind, name count, size and five block numbers
//   block 5       the root directory, whose record is number 0
//   blocks 6-15   data
//
// A directory is one block of 2-byte entries: a letter, or 0 if it's free, and a record's number.
import ./call { ByteCount, Name }
import ./disk { Address, BlockNumber, Disk, block_size, blocks_for, start_of, zero_block }
import ./file_system { Capacity, FileSystem, Kind, Node, Refusal, root, written_byte }

const record_count_at: Address = 0
const volume_end_at: Address = 1
const bitmap_at = 2

const first_record_at: Address = 16
const record_size = 8
const pointers_per_record = 5
const largest_file: ByteCount = pointers_per_record * block_size

const no_block: BlockNumber = 0
const root_block: BlockNumber = 5
const first_data_block: BlockNumber = 6
const entry_size = 2

// The bytes of a record, in order. The other block numbers follow the first.
type Field = kind | name_count | size | first_pointer

const free_kind: u8 = 0
const file_kind: u8 = 1
const directory_kind: u8 = 2

pub data Records { disk: Disk }

pub Records is FileSystem {
  max_file_size = largest_file

  fn blank(capacity: Capacity) -> Records {
    var records = Records { disk: Disk {} }
    records.disk.byte(record_count_at) = u8(capacity.records)
    records.disk.byte(volume_end_at) = first_data_block + u8(capacity.blocks)
    records.field(root, :kind) = directory_kind
    records.field(root, :name_count) = 1
    records.pointer(root, 0) = root_block
    records
  }

  fn volume_end(self) -> u8 { @disk.byte(volume_end_at) }

  fn find(self, directory: Node, name: Name) -> Node? {
    @disk.byte(try @find_entry(directory, name.letter) + 1)
  }

  fn is_empty(self, directory: Node) -> Bool { @disk.blocks[@pointer(directory, 0)] == zero_block }

  fn kind(self, node: Node) -> Kind {
    if @field(node, :kind) == directory_kind { :directory } else { :file }
  }

  fn size(self, file: Node) -> ByteCount { @field(file, :size) }

  fn name_count(self, file: Node) -> u8 { @field(file, :name_count) }

  fn contents(self, file: Node) -> List<u8> {
    List.filled_by(@size(file), at => {
      block = @pointer(file, at / block_size)
      if block == no_block { 0 } else { @disk.blocks[block][at % block_size] }
    })
  }

  fn make(edit self, directory: Node, name: Name, kind: Kind) fails Refusal {
    node = @free_record() else fail Refusal.no_space
    block = if kind == :directory { @allocate() else fail Refusal.no_space } else { no_block }
    @pointer(node, 0) = block
    @field(node, :kind) = if kind == :directory { directory_kind } else { file_kind }
    @add_name(node, directory, name)
  }

  fn link(edit self, file: Node, directory: Node, name: Name) fails Refusal {
    @add_name(file, directory, name)
  }

  fn move(edit self, from: Node, from_name: Name, to: Node, to_name: Name) -> Node fails Refusal {
    node = @find(from, from_name) else panic("the caller found this name")
    @remove_name(from, from_name)
    @add_name(node, to, to_name)
    node
  }

  fn remove_name(edit self, directory: Node, name: Name) {
    entry = @find_entry(directory, name.letter) else panic("the caller found this name")
    node = @disk.byte(entry + 1)
    @field(node, :name_count) -= 1
    @disk.byte(entry) = 0
    @disk.byte(entry + 1) = 0
  }

  fn release(edit self, node: Node) {
    @free_blocks_from(node, 0)
    @field(node, :size) = 0
    @field(node, :kind) = free_kind
  }

  fn append(edit self, file: Node, count: ByteCount) -> ByteCount {
    claim if result == 0 { self == old self }

    start = @size(file)
    goal = min(Int(start) + count, largest_file)
    var end = Int(start)
    while end < goal {
      index = end / block_size
      var block = @pointer(file, index)
      if block == no_block { block = @allocate() else break }
      @pointer(file, index) = block
      length = min(goal - end, block_size - end % block_size)
      @disk.blocks[block][end % block_size..end % block_size + length].fill(written_byte)
      end += length
    }

    @field(file, :size) = u8(end)
    u8(end) - start
  }

  // A file that grows gets a hole, which takes no blocks.
  fn resize(edit self, file: Node, size: ByteCount) fails Refusal {
    claim if fails { self == old self }

    if size > largest_file { fail Refusal.too_large }
    @free_blocks_from(file, blocks_for(size))

    // The bytes after a file's end are kept zero, in case it grows over them.
    if size % block_size != 0 {
      last = @pointer(file, size / block_size)
      if last != no_block { @disk.blocks[last][size % block_size..].fill(0) }
    }

    @field(file, :size) = size
  }

  fn canonical(self, open: Node?) -> (Records, Node?) {
    var packer = Packer { packed: Records { disk: Disk {} } }
    packer.packed.disk.blocks[0] = @disk.blocks[0]
    _ = packer.add(self, root)

    // An open file that has lost its names isn't in the tree, so it comes last.
    packed_open: Node? = if open is some(file) { packer.add(self, file) } else { none }
    in_use = (1 << Int(packer.next_block)) - (1 << Int(first_data_block))
    packer.packed.disk.blocks[0].store_le16(bitmap_at, u16(in_use))
    (packer.packed, packed_open)
  }
}

// Copies a tree to an empty disk, depth first and in alphabetical order, and numbers the records
// and the blocks as it meets them.
data Packer {
  packed: Records,
  new_nodes: [Node?; 8] = [none; 8],
  next_node: Node = root,
  next_block: BlockNumber = root_block,
}

// Returns the node's new number. A file with several names is only copied once.
fn Packer.add(edit self, source: Records, node: Node) -> Node {
  if @new_nodes[node] is some(known) { return known }
  new_node = @next_node
  @next_node += 1
  @new_nodes[node] = new_node
  for field in [Field.kind, :name_count, :size] {
    @packed.field(new_node, field) = source.field(node, field)
  }

  if source.kind(node) == :directory {
    @add_entries(source, node, new_node)
  } else {
    @add_blocks(source, node, new_node)
  }

  new_node
}

fn Packer.add_entries(edit self, source: Records, directory: Node, new_node: Node) {
  var entry = start_of(@take_block(new_node, 0))
  for name in Name.all {
    child = @add(source, source.find(directory, name) else continue)
    @packed.disk.byte(entry) = name.letter
    @packed.disk.byte(entry + 1) = child
    entry += entry_size
  }
}

fn Packer.add_blocks(edit self, source: Records, file: Node, new_node: Node) {
  for index in 0..pointers_per_record {
    block = source.pointer(file, index)
    if block == no_block { continue }
    new_block = @take_block(new_node, index)
    @packed.disk.blocks[new_block] = source.disk.blocks[block]
  }
}

fn Packer.take_block(edit self, new_node: Node, index: Int) -> BlockNumber {
  block = @next_block
  @next_block += 1
  @packed.pointer(new_node, index) = block
  block
}

fn field_at(node: Node, field: Field) -> Address {
  first_record_at + node * record_size + u8(Int(field))
}

fn Records.field(self, node: Node, field: Field) -> edit u8 { @disk.byte(field_at(node, field)) }

fn Records.pointer(self, node: Node, index: Int) -> edit BlockNumber {
  require 0 <= index < pointers_per_record

  @disk.byte(field_at(node, :first_pointer) + u8(index))
}

fn Records.free_record(self) -> Node? {
  for node in 1..=@disk.byte(record_count_at) {
    if @field(node, :kind) == free_kind { return node }
  }

  none
}

fn Records.find_entry(self, directory: Node, letter: u8) -> Address? {
  start = start_of(@pointer(directory, 0))
  for offset in 0..block_size by entry_size {
    if @disk.byte(start + u8(offset)) == letter { return start + u8(offset) }
  }

  none
}

fn Records.add_name(edit self, node: Node, directory: Node, name: Name) {
  entry = @find_entry(directory, 0) else panic("a block has room for every name")
  @disk.byte(entry) = name.letter
  @disk.byte(entry + 1) = node
  @field(node, :name_count) += 1
}

fn Records.blocks_in_use(self) -> u16 { @disk.blocks[0].load_le16(bitmap_at) }

// Returns the first free block, filled with zeros.
fn Records.allocate(edit self) -> BlockNumber? {
  in_use = @blocks_in_use()
  block = first_data_block + u8((~in_use >> first_data_block).trailing_zeros())
  if block >= @volume_end() { return none }
  @disk.blocks[0].store_le16(bitmap_at, in_use | (1 << block))
  @disk.blocks[block] = zero_block
  block
}

fn Records.free_blocks_from(edit self, node: Node, first_index: Int) {
  for index in first_index..pointers_per_record {
    block = replace(edit @pointer(node, index), no_block)
    if block == no_block { continue }
    in_use = @blocks_in_use()
    @disk.blocks[0].store_le16(bitmap_at, in_use & ~(u16(1) << block))
  }
}
