// The header has the feature flags and the counts, and leads to everything else. No block that it
// leads to is ever overwritten, so saving a header is what commits a change.
//
//    0  magic
//    8  u32 CRC-32C of the rest of the block
//   12  u32 feature flags
//   16  u32 first block that a reverse sweep has yet to check
//   20  u32 height of the tree
//   24  the root: link, u32 old-style pages, u32 new-style pages
//   40  u32 first block that has never been used
//   44  link to more free blocks
//   52  u32 count of the free blocks that are listed here, and a u32 for each

import crc
import ../device { Block, Device, block_size }
import ../format/page { Kind }
import ./blocks { Link, link_size }
import ./problem { Problem }

// The header is kept twice, so that one copy is whole while the other is written.
const primary: u32 = 0
const backup: u32 = 1

pub const first_page: u32 = 2
pub const max_listed_free = 1000
pub const child_size = link_size + 8

const magic = "apiece.1"

// A release may open a file only if it knows every flag that's set. The first is the mark.
const needs_new_reader_flag: u32 = 1
const reversing_flag: u32 = 2

// While reversing, it holds the first block that may still have a discarded new-style page.
pub type Stage = old_only | upgrading | reversing(u32)

// The layout that leaves are written in.
pub fn Stage.leaf_kind(self) -> Kind {
  if self is :upgrading { :new_leaf } else { :old_leaf }
}

// A subtree, and how many leaves of each layout it has.
pub data Child { link: Link, old_pages: u32, new_pages: u32 }

// The blocks that may be written: those from `end` on, those listed, and those in a chain of lists.
pub data FreeBlocks { end: u32 = first_page, listed: List<u32> = [], more: Link? = none }

// If the height is 0, the root is a leaf. A store with no records has no root.
pub data Header {
  stage: Stage = :old_only,
  root: Child? = none,
  height: u8 = 0,
  free: FreeBlocks = FreeBlocks {},
}

pub fn Header.is_marked(self) -> Bool { @stage is not :old_only }
pub fn Header.old_pages(self) -> u32 { @root?.old_pages else 0 }
pub fn Header.new_pages(self) -> u32 { @root?.new_pages else 0 }

pub fn Child.bytes(self) -> [u8; child_size] {
  var bytes = [u8(0); child_size]
  blocks.store_link(edit bytes, 0, @link)
  bytes.store_le32(link_size, @old_pages)
  bytes.store_le32(link_size + 4, @new_pages)
  bytes
}

pub fn child_from(bytes: [u8]) -> Child? {
  if bytes.size != child_size { return none }
  link = try blocks.load_link(bytes, 0)
  Child { link, old_pages: bytes.load_le32(link_size), new_pages: bytes.load_le32(link_size + 4) }
}

fn Header.encode(self) -> Block {
  require @free.listed.size <= max_listed_free

  (flags, unchecked) = match @stage {
    :old_only => (u32(0), u32(0))
    :upgrading => (needs_new_reader_flag, u32(0))
    :reversing(at) => (needs_new_reader_flag | reversing_flag, at)
  }

  var block: Block = [0; block_size]
  block[..8].copy_from(magic)
  block.store_le32(12, flags)
  block.store_le32(16, unchecked)
  block.store_le32(20, @height)
  if @root is some(root) { block[24..40].copy_from(root.bytes()) }
  block.store_le32(40, @free.end)
  blocks.store_link(edit block, 44, @free.more)
  block.store_le32(52, u32(@free.listed.size))
  for i, at in @free.listed { block.store_le32(56 + 4 * i, at) }
  block.store_le32(8, checksum_of(block))
  block
}

fn checksum_of(block: Block) -> u32 { crc.crc32c(0, block[12..]) }

fn is_intact(block: Block) -> Bool {
  block.starts_with(magic) and block.load_le32(8) == checksum_of(block)
}

fn decode(block: Block, at: u32) -> Header fails Problem {
  claim never panics
  claim if block.load_le32(12) > 3 { fails :needs_newer_release }
  claim if succeeds { result.is_marked() == (block.load_le32(12) % 2 == 1) }
  claim if succeeds and result.new_pages() > 0 { result.is_marked() }

  stage: Stage = match block.load_le32(12) {
    0 => :old_only
    flags if flags == needs_new_reader_flag => :upgrading
    flags if flags == (needs_new_reader_flag | reversing_flag) => :reversing(block.load_le32(16))
    else => fail :needs_newer_release
  }

  free_count = Int(block.load_le32(52))
  if free_count > max_listed_free { fail :damaged(at) }
  header = Header {
    stage,
    root: child_from(block[24..40]),
    height: u8.of(block.load_le32(20)) else fail :damaged(at),
    free: FreeBlocks {
      end: block.load_le32(40),
      listed: List.filled_by(free_count, i => block.load_le32(56 + 4 * i)),
      more: blocks.load_link(block, 44),
    },
  }

  if header.new_pages() > 0 and not header.is_marked() { fail :damaged(at) }
  header
}

// Reads the header, and writes nothing. A file that's yet to be made has an empty one.
pub fn load() -> Header fails Problem {
  size = blocks.count()
  if size == 0 { return Header {} }
  first = blocks.read_unchecked(primary)
  if is_intact(first) { return decode(first, primary) }
  if size == 1 {
    if is_torn_creation(first) { return Header {} } else { fail :not_a_store }
  }

  second = blocks.read_unchecked(backup)
  if is_intact(second) { return decode(second, backup) }
  if first.starts_with(magic) or second.starts_with(magic) { fail :damaged(primary) }
  fail :not_a_store
}

fn is_torn_creation(block: Block) -> Bool {
  empty = Header {}.encode()
  every i in 0..block_size { block[i] == 0 or block[i] == empty[i] }
}

// Whether the primary copy holds exactly this header.
pub fn Header.is_in_primary(self) -> Bool fails Problem {
  blocks.count() > primary and blocks.read_unchecked(primary) == @encode()
}

// Makes a header durable, after all that was written before it. The backup is left for the next
// sync, which always comes before the primary is written again.
pub fn Header.save(self) fails Problem {
  // Each copy is written only when no other write is waiting for a sync.
  claim before Device.write(_, _) {
    Device.sync returned :done
      and after Device.write(_, _) returned _ { Device.sync returned :done }
  }

  claim if succeeds {
    Device.write(at: 0) returned :done and Device.write(at: 1) returned :done
  }

  block = @encode()
  blocks.sync()
  blocks.write(primary, block)
  blocks.sync()
  blocks.write(backup, block)
}

// Makes both copies durably hold this header, and writes nothing if they do already. A header that
// was just loaded needs this too, since a killed app's writes can be read before they're durable.
pub fn Header.settle(self) fails Problem {
  block = @encode()
  is_saved =
    blocks.count() >= first_page and [primary, backup].all(at => blocks.read_unchecked(at) == block)
  if not is_saved { @save() }
  blocks.sync()
}
