// All use of the device, with its answers turned into failures.

import crc
import ../device { Block, Device, block_size }
import ./problem { Problem }

// Points to a block. The checksum is kept here and not in the block, so that it also catches a
// block that's intact but out of date.
pub data Link { at: u32, checksum: u32 }

pub const link_size = 8

// Block 0 is a header, which nothing links to, so it stands for none.
pub fn load_link(bytes: [u8], offset: Int) -> Link? {
  at = bytes.load_le32(offset)
  if at == 0 { none } else { Link { at, checksum: bytes.load_le32(offset + 4) } }
}

pub spec fn holds_link(bytes: [u8], offset: Int, link: Link?) -> Bool {
  require 0 <= offset, offset + link_size <= bytes.size

  bytes.load_le32(offset) == (link?.at else 0)
    and bytes.load_le32(offset + 4) == (link?.checksum else 0)
}

pub fn store_link(edit bytes: [u8], offset: Int, link: Link?) {
  bytes.store_le32(offset, link?.at else 0)
  bytes.store_le32(offset + 4, link?.checksum else 0)
}

pub fn count() -> u32 fails Problem {
  :blocks(size) = Device.size() else fail :disk_failed
  size
}

// A block that's lost or past the end of the file counts as damage, and not as a failed read.
pub spec fn no_read_failed() -> Bool {
  every Device.read(_, _) returned answer { answer is :done | :past_the_end | :lost }
}

// Reads a block without comparing it with any checksum. Returns none if the device has lost it.
pub fn read_raw(at: u32) -> Block? fails Problem {
  var block: Block = [0; block_size]
  match Device.read(at, edit block) {
    :done => block
    :lost => none
    :past_the_end => fail :damaged(at)
    :failed | :timed_out | :canceled | :malformed => fail :disk_failed
  }
}

pub fn follow(link: Link) -> Block fails Problem {
  claim if succeeds { crc.crc32c(0, result) == link.checksum }

  block = read_raw(link.at) else fail :damaged(link.at)
  if link_to(link.at, block) != link { fail :damaged(link.at) }
  block
}

pub fn link_to(at: u32, block: Block) -> Link { Link { at, checksum: crc.crc32c(0, block) } }

pub fn write(at: u32, block: Block) fails Problem {
  match Device.write(at, block) {
    :done => {}
    :full => fail :disk_full
    :failed | :timed_out | :canceled | :malformed => fail :disk_failed
  }
}

pub fn sync() fails Problem {
  if Device.sync() is not :done { fail :disk_failed }
}
