// A tiny block device. Each design keeps its fixed structures in the first blocks, and hands out
// the ones after those to files and directories.

pub const block_size = 16
pub const disk_blocks = 16

pub type Block = [u8; block_size]
pub const zero_block: Block = [0; block_size]

pub type BlockNumber = u8

// The position of a byte on the disk. Every u8 is one.
pub type Address = u8

pub data Disk { blocks: [Block; disk_blocks] = [zero_block; disk_blocks] }

pub fn Disk.byte(self, at: Address) -> edit u8 { @blocks[at / block_size][at % block_size] }

pub fn start_of(block: BlockNumber) -> Address { block * block_size }

// Returns how many blocks it takes to hold this many bytes.
pub fn blocks_for(size: u8) -> Int { Int(size).ceil_div(block_size) }
