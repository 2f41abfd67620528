// The file that an earlier version of the package would have written, which has no stamps.

import crc
import apiece/device { Block, Device }
import ./tamper { correct_checksum }

// Keeps a copy of each block that's written, without its stamp, and with its links to match.
pub data Unstamped { blocks: List<Block> = [] }

pub Unstamped is Device {
  forward size, read, sync

  fn write(edit self, at: u32, block: Block) -> Device.write {
    @blocks.grow_to(Int(at) + 1, [0; 4096])
    @blocks[at] = @without_stamps(at, block)
    Device.write(at, block)
  }
}

// Replaces the device's file with the copy.
pub fn Unstamped.install(self) {
  for at, block in @blocks { expect Device.write(u32(at), block) is :done }
  expect Device.sync() is :done
}

fn Unstamped.without_stamps(self, at: u32, take block: Block) -> Block {
  if at < 2 {
    for offset in [24, 44] { @relink(edit block, offset) }
    correct_checksum(edit block)
  } else if block[0] == 'C' {
    @relink(edit block, 4)
  } else if block[0] != 0 {
    var end = 4
    for row in 0..Int(block.load_le16(2)) {
      is_new = block[0] == 'N'
      cell = if is_new { block.load_le16(10 + 8 * row) } else { end + 4 + block.load_le16(end) }
      end = if is_new { block.load_le16(12 + 8 * row) } else { cell + block.load_le16(end + 2) }
      if block[0] == 'B' {
        @relink(edit block, cell)
      } else if block[cell] == 1 {
        @relink(edit block, cell + 1)
      }
    }

    block[1] = 0
    block[end..].fill(0)
  }

  block
}

fn Unstamped.relink(self, edit block: Block, offset: Int) {
  at = block.load_le32(offset)
  block.store_le32(offset + 4, if at == 0 { 0 } else { crc.crc32c(0, @blocks[at]) })
}
