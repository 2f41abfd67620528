// Changes to a file that are made behind the store's back. They go by the documented format, and
// share no code with the store.

import crc
import apiece/device { Block, Device }

pub fn block_at(at: u32) -> Block {
  var block: Block = [0; 4096]
  expect Device.read(at, edit block) is :done
  block
}

// Inverts one byte, as SimulatedDisk's `damage` does. But this writes the block and syncs the disk,
// so no power cut undoes it.
pub fn damage_and_sync(at: u32, offset: Size = 99) {
  var block = block_at(at)
  block[offset] ^= 0xff
  expect Device.write(at, block) is :done and Device.sync() is :done
}

pub fn correct_checksum(edit header: Block) { header.store_le32(8, crc.crc32c(0, header[12..])) }

// Writes the primary header to these blocks, with other bytes at `offset` and a checksum to match.
pub fn forge_header(copies: [u32], offset: Size, bytes: [u8]) {
  var header = block_at(0)
  header[offset..offset + bytes.size].copy_from(bytes)
  correct_checksum(edit header)
  for at in copies { expect Device.write(at, header) is :done }
}

// A later release has begun to save a flag that this one doesn't know.
pub fn set_unknown_flag() { forge_header([0], 13, [1]) }
