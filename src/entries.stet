// The design that keeps each file's details in its directory entry, as FAT does. A Node is the
// address of that entry. The root has no entry, and no entry has its address, 0.
//
//   block 0       the allocation table, whose byte n is the block that follows block n in its
//                 chain. Byte 0 is the end of the volume.
//   block 1       the first block of the root directory
//   blocks 2-11   data
//
// Files and directories are chains of blocks. An entry is 8 bytes: kind, size, first block, and a
// name that's padded with zeros. A directory grows when it's full, and never shrinks.
import ./call { ByteCount, Name }
import ./disk { Address, BlockNumber, Disk, block_size, blocks_for, start_of, zero_block }
import ./file_system { Capacity, FileSystem, Kind, Node, Refusal, root, written_byte }

const volume_end_at: Address = 0
const root_block: BlockNumber = 1
const first_data_block: BlockNumber = 2

// A block's byte in the table is one of these, or the number of the next block.
const free_block: u8 = 0
const end_of_chain: u8 = 255

const entry_size = 8

// The bytes of an entry, in order.
type Field = kind | size | first_block | letter

const file_kind: u8 = 1
const directory_kind: u8 = 2

const free_letter: u8 = 0

// The details have nowhere else to go, so an open file that has lost its name keeps its entry,
// under a letter that no call can spell.
const hidden_letter: u8 = '~'

pub data Entries { disk: Disk }

pub Entries is FileSystem {
  // Only the width of an entry's size limits it, and the disk is smaller than that.
  max_file_size = 255

  fn blank(capacity: Capacity) -> Entries {
    var entries = Entries { disk: Disk {} }
    entries.disk.byte(volume_end_at) = first_data_block + u8(capacity.blocks)
    entries.disk.byte(root_block) = end_of_chain
    entries
  }

  fn volume_end(self) -> u8 { @disk.byte(volume_end_at) }

  fn find(self, directory: Node, name: Name) -> Node? {
    @find_entry(directory, letter => letter == name.letter)
  }

  fn is_empty(self, directory: Node) -> Bool {
    @find_entry(directory, letter => letter != free_letter) is none
  }

  fn kind(self, node: Node) -> Kind {
    if node == root or @field(node, :kind) == directory_kind { :directory } else { :file }
  }

  fn size(self, file: Node) -> ByteCount { @field(file, :size) }

  fn name_count(self, file: Node) -> u8 {
    if @field(file, :letter) == hidden_letter { 0 } else { 1 }
  }

  fn contents(self, file: Node) -> List<u8> {
    var bytes = List<u8>(), block = @first_block(file)
    while block != end_of_chain {
      bytes.extend(@disk.blocks[block])
      block = @next_block(block)
    }

    bytes.truncate(@size(file))
    bytes
  }

  fn make(edit self, directory: Node, name: Name, kind: Kind) fails Refusal {
    blocks_needed = Int(kind == :directory) + Int(@free_entry(directory) is none)
    if blocks_needed > @free_block_count() { fail Refusal.no_space }

    entry = @free_entry(directory) else @grow_directory(directory)
    @field(entry, :kind) = if kind == :directory { directory_kind } else { file_kind }
    @field(entry, :first_block) = end_of_chain
    @field(entry, :letter) = name.letter
    if kind == :directory { @add_block(entry) }
  }

  // A second entry would be a second copy of the details, and the two would drift apart.
  fn link(edit self, _file: Node, _directory: Node, _name: Name) fails Refusal {
    fail Refusal.unsupported
  }

  fn move(edit self, from: Node, from_name: Name, to: Node, to_name: Name) -> Node fails Refusal {
    var entry = @find(from, from_name) else panic("the caller found this name")
    if to != from {
      if @free_entry(to) is none and @free_block_count() == 0 { fail Refusal.no_space }
      moved = @free_entry(to) else @grow_directory(to)
      details = @load_entry(entry)
      @store_entry(moved, details)
      @store_entry(entry, 0)
      entry = moved
    }

    @field(entry, :letter) = to_name.letter
    entry
  }

  fn remove_name(edit self, directory: Node, name: Name) {
    entry = @find(directory, name) else panic("the caller found this name")
    @field(entry, :letter) = hidden_letter
  }

  fn release(edit self, node: Node) {
    @free_blocks_from(node, 0)
    @store_entry(node, 0)
  }

  fn append(edit self, file: Node, count: ByteCount) -> ByteCount {
    claim if result == 0 { self == old self }

    written = u8(min(Int(count), @room(file)))
    @extend(file, written, written_byte)
    written
  }

  // A chain can't have a hole, so a file that grows needs all of its blocks at once.
  fn resize(edit self, file: Node, size: ByteCount) fails Refusal {
    claim if fails { self == old self }

    if size > @size(file) {
      gap = size - @size(file)
      if gap > @room(file) { fail Refusal.no_space }
      return @extend(file, gap, 0)
    }

    @free_blocks_from(file, blocks_for(size))
    @field(file, :size) = size

    // The bytes after a file's end are kept zero, so that equal files have equal blocks.
    if size % block_size != 0 {
      last = @disk.byte(@link_to(file, size / block_size))
      @disk.blocks[last][size % block_size..].fill(0)
    }
  }

  fn canonical(self, open: Node?) -> (Entries, Node?) {
    var packer = Packer { packed: Entries { disk: Disk {} }, open }
    packer.packed.disk.byte(volume_end_at) = @volume_end()
    _ = packer.add(self, root)
    (packer.packed, packer.packed_open)
  }
}

// Copies a tree to an empty disk, depth first and in alphabetical order, and gives each chain the
// next run of blocks.
data Packer {
  packed: Entries,
  open: Node?,
  packed_open: Node? = none,
  next_block: BlockNumber = root_block,
}

const letters_in_order: List<u8> = Name.all.map(name => name.letter) + [hidden_letter]

// Returns the start of the node's new chain.
fn Packer.add(edit self, source: Entries, node: Node) -> BlockNumber {
  is_file = source.kind(node) == :file
  first = @next_block
  var block = source.first_block(node)
  if block == end_of_chain { return end_of_chain }
  while block != end_of_chain {
    if is_file { @packed.disk.blocks[@next_block] = source.disk.blocks[block] }
    block = source.next_block(block)
    @packed.disk.byte(@next_block) = if block == end_of_chain { block } else { @next_block + 1 }
    @next_block += 1
  }

  if not is_file { @add_entries(source, node, start_of(first)) }
  first
}

// The directory keeps all of its blocks, even empty ones, since they count against the free space.
fn Packer.add_entries(edit self, source: Entries, directory: Node, start: Address) {
  var new_entry = start
  for letter in letters_in_order {
    entry = source.find_entry(directory, each => each == letter) else continue
    first_block = @add(source, entry)
    @packed.store_entry(new_entry, source.load_entry(entry))
    @packed.field(new_entry, :first_block) = first_block
    if @open == entry { @packed_open = new_entry }
    new_entry += entry_size
  }
}

fn field_at(entry: Node, field: Field) -> Address { entry + u8(Int(field)) }

fn Entries.field(self, entry: Node, field: Field) -> edit u8 { @disk.byte(field_at(entry, field)) }

fn Entries.load_entry(self, entry: Node) -> u64 {
  @disk.blocks[entry / block_size].load_le64(entry % block_size)
}

fn Entries.store_entry(edit self, entry: Node, details: u64) {
  @disk.blocks[entry / block_size].store_le64(entry % block_size, details)
}

// An empty file's chain ends at once.
fn Entries.first_block(self, node: Node) -> BlockNumber {
  if node == root { root_block } else { @field(node, :first_block) }
}

// The table starts at address 0, so a block's number is also the address of its byte there.
fn Entries.next_block(self, block: BlockNumber) -> BlockNumber { @disk.byte(block) }

// Returns the address of the byte that holds the number of a chain's block, counting from 0. That
// byte is in the entry for the first block, and in the table for the others.
fn Entries.link_to(self, entry: Node, index: Int) -> Address {
  var link = field_at(entry, :first_block)
  for _ in 0..index { link = @disk.byte(link) }
  link
}

inline fn Entries.find_entry(self, directory: Node, is_wanted: fn(u8) -> Bool) -> Node? {
  var block = @first_block(directory)
  while block != end_of_chain {
    for offset in 0..block_size by entry_size {
      entry = start_of(block) + u8(offset)
      if is_wanted(@field(entry, :letter)) { return entry }
    }

    block = @next_block(block)
  }

  none
}

fn Entries.free_entry(self, directory: Node) -> Node? {
  @find_entry(directory, letter => letter == free_letter)
}

// Returns the first of the new entries.
fn Entries.grow_directory(edit self, directory: Node) -> Node { start_of(@add_block(directory)) }

fn Entries.data_table(self) -> [u8] { @disk.blocks[0][first_data_block..@volume_end()] }

fn Entries.free_block_count(self) -> Int { @data_table().count(next => next == free_block) }

// Returns how many more bytes a file could hold.
fn Entries.room(self, file: Node) -> Int {
  (blocks_for(@size(file)) + @free_block_count()) * block_size - @size(file)
}

// Puts the first free block at the end of a chain, filled with zeros.
fn Entries.add_block(edit self, node: Node) -> ignorable BlockNumber {
  index = @data_table().find(free_block) else panic("the caller counted the free blocks")
  block = first_data_block + u8(index)
  var link = if node == root { root_block } else { field_at(node, :first_block) }
  while @disk.byte(link) != end_of_chain { link = @disk.byte(link) }
  @disk.byte(link) = block
  @disk.byte(block) = end_of_chain
  @disk.blocks[block] = zero_block
  block
}

fn Entries.free_blocks_from(edit self, entry: Node, first_index: Int) {
  link = @link_to(entry, first_index)
  var block = replace(edit @disk.byte(link), end_of_chain)
  while block != end_of_chain { block = replace(edit @disk.byte(block), free_block) }
}

fn Entries.extend(edit self, file: Node, count: ByteCount, byte: u8) {
  var end = Int(@size(file))
  goal = end + count
  while end < goal {
    offset = end % block_size
    block = if offset == 0 {
      @add_block(file)
    } else {
      @disk.byte(@link_to(file, end / block_size))
    }

    length = min(goal - end, block_size - offset)
    @disk.blocks[block][offset..offset + length].fill(byte)
    end += length
  }

  @field(file, :size) = u8(end)
}
