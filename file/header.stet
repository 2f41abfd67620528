// The header has the feature flags and the counts, and leads to everything else. No block that it
// leads to is ever overwritten, so saving a header is what commits a change.
//
//    0  magic
//    8  u32 CRC-32C of the rest of the block
//   12  u32 feature flags
//   16  u32 first block that a reverse sweep has yet to scrub, or 1 if an upgrade is unused
//   20  u32 height of the tree
//   24  the root: link, u32 old-style pages, u32 new-style pages
//   40  u32 first block that has never been used
//   44  link to more free blocks
//   52  u32 count of the free blocks that are listed here, and a u32 for each
// 4056  u32 block that a reverse sweep stops before, or 0

import crc
import ../device { Block, Device, block_size }
import ../format/page { Kind }
import ./blocks { Link, link_size }
import ./problem { Problem }

// The header is kept twice, so that one copy is whole while the other is written.
const primary: u32 = 0
const backup: u32 = 1

pub const first_page: u32 = 2
pub const max_listed_free = 1000
pub const child_size = link_size + 8

const magic = "apiece.1"

// A release may open a file only if it knows every flag that's set. The first is the mark.
const needs_new_reader_flag: u32 = 1
const reversing_flag: u32 = 2

pub type Stage = old_only | upgrading | reversing(Unscrubbed)

// The blocks `first..end` may still have a discarded new-style page. The end is the file's size
// when the reversal began, which earlier versions of this package didn't save.
pub data Unscrubbed { first: u32, end: FileSize? }

// In blocks. A file that has a header isn't empty, so on the disk 0 stands for none.
pub type FileSize = u32 where it > 0

// The layout that leaves are written in.
pub fn Stage.leaf_kind(self) -> Kind {
  if self is :upgrading { :new_leaf } else { :old_leaf }
}

// What a change may write: never a header, and a new-style page only while upgrading.
pub spec fn Stage.allows(self, at: u32, block: Block) -> Bool {
  at >= 2 and (block[0] != 'N' or self is :upgrading)
}

// A subtree, and how many leaves of each layout it has.
pub data Child { link: Link, old_pages: u32, new_pages: u32 }

// The blocks that may be written: those from `end` on, those listed, and those in a chain of lists.
pub data FreeBlocks { end: u32 = first_page, listed: List<u32> = [], more: Link? = none }

// If the height is 0, the root is a leaf. A store with no records has no root.
pub data Header {
  stage: Stage = :old_only,
  root: Child? = none,
  height: u8 = 0,
  free: FreeBlocks = FreeBlocks {},
}

pub fn Header.is_marked(self) -> Bool { @stage is not :old_only }
pub fn Header.old_pages(self) -> u32 { @root?.old_pages else 0 }
pub fn Header.new_pages(self) -> u32 { @root?.new_pages else 0 }

// An upgrade is *unused* until its first change. The disk keeps that beside the Header, and a Store
// doesn't remember it, since a change that fails, even another Store's, can end it and leave all
// the rest as it was. It has no feature flag, so an earlier version of this package sees a plain
// upgrade, and saves it as one before it writes.
pub data Loaded { header: Header, is_unused: Bool = false }

// Whether the disk might call this header's upgrade unused.
pub fn Header.may_be_unused(self) -> Bool { @stage is :upgrading and @new_pages() == 0 }

// Whether it's known that no block has a new-style page, not even one that nothing counts. Each
// stage hands this on to the next. If it holds, an upgrade begins as unused, and a reversal begins
// with no blocks to scrub.
pub fn Header.rules_out_new_pages(self, is_unused: Bool = false) -> Bool {
  @new_pages() == 0 and match @stage {
    :old_only => true
    :upgrading => is_unused
    :reversing(unscrubbed) => unscrubbed.end == unscrubbed.first
  }
}

// Whether the file is reversing an unused upgrade, and has pages that a scrub would have covered.
pub fn Header.skips_scrub(self) -> Bool {
  @rules_out_new_pages() and @stage is :reversing(unscrubbed) and unscrubbed.first > first_page
}

pub fn Child.bytes(self) -> [u8; child_size] {
  claim if @link.at != 0 { child_from(result) == self }

  var bytes = [u8(0); child_size]
  blocks.store_link(edit bytes, 0, @link)
  bytes.store_le32(link_size, @old_pages)
  bytes.store_le32(link_size + 4, @new_pages)
  bytes
}

pub fn child_from(bytes: [u8]) -> Child? {
  if bytes.size != child_size { return none }
  link = try blocks.load_link(bytes, 0)
  Child { link, old_pages: bytes.load_le32(link_size), new_pages: bytes.load_le32(link_size + 4) }
}

// The mark as it's found on the disk, which is the lowest bit of the flags.
pub spec fn has_mark(block: Block) -> Bool { block[12] % 2 == 1 }

// What a header needs in order to read back. A link to block 0 would be taken for none.
spec fn Header.is_sound(self, is_unused: Bool) -> Bool {
  @free.listed.size <= max_listed_free
    and @root?.link.at != 0
    and @free.more?.at != 0
    and (@new_pages() == 0 or @is_marked())
    and (not is_unused or @may_be_unused())
}

// The layout at the top of this file, in its three parts.
spec fn Header.is_laid_out_in(self, block: Block, is_unused: Bool) -> Bool {
  holds_stage(block[12..20], block[4056..4060], @stage, is_unused)
    and holds_tree(block[20..40], @height, @root)
    and holds_free(block[40..4056], @free)
}

spec fn holds_stage(bytes: [u8], end_bytes: [u8], stage: Stage, is_unused: Bool) -> Bool {
  bytes.size == 8 and end_bytes.size == 4 and match stage {
    :old_only => bytes.load_le32(0) == 0 and end_bytes.load_le32(0) == 0
    :upgrading => bytes.load_le32(0) == 1
      and bytes.load_le32(4) == (if is_unused { 1 } else { 0 })
      and end_bytes.load_le32(0) == 0
    :reversing(unscrubbed) => bytes.load_le32(0) == 3
      and bytes.load_le32(4) == unscrubbed.first
      and end_bytes.load_le32(0) == (unscrubbed.end else 0)
  }
}

spec fn holds_tree(bytes: [u8], height: u8, root: Child?) -> Bool {
  opaque
  bytes.size == 20
    and bytes.load_le32(0) == height
    and blocks.holds_link(bytes, 4, root?.link)
    and bytes.load_le32(12) == (root?.old_pages else 0)
    and bytes.load_le32(16) == (root?.new_pages else 0)
}

spec fn holds_free(bytes: [u8], free: FreeBlocks) -> Bool {
  opaque
  16 + 4 * free.listed.size <= bytes.size
    and bytes.load_le32(0) == free.end
    and blocks.holds_link(bytes, 4, free.more)
    and bytes.load_le32(12) == free.listed.size
    and every i, at in free.listed { bytes.load_le32(16 + 4 * i) == at }
}

// A header reads back as it was written, with its stage, its counts and its free blocks.
pub proof fn reads_back(header: Header, is_unused: Bool, at: u32) {
  claim if header.is_sound(is_unused) {
    decode(header.encode(is_unused), at) == Loaded { header, is_unused }
  }
}

fn Header.encode(self, is_unused: Bool = false) -> Block {
  require @free.listed.size <= max_listed_free

  claim has_mark(result) == (@stage is not :old_only)
  claim @is_laid_out_in(result, is_unused)
  claim is_intact(result) and not page.is_new_style(result)

  var block: Block = [0; block_size]
  block[..8].copy_from(magic)
  store_stage(edit block[12..20], edit block[4056..4060], @stage, is_unused)
  store_tree(edit block[20..40], @height, @root)
  store_free(edit block[40..4056], @free)
  block.store_le32(8, checksum_of(block))
  block
}

fn store_stage(edit bytes: [u8], edit end_bytes: [u8], stage: Stage, is_unused: Bool) {
  require bytes.size == 8, end_bytes.size == 4
  claim holds_stage(bytes, end_bytes, stage, is_unused)

  (flags, first, end) = match stage {
    :old_only => (u32(0), u32(0), u32(0))
    :upgrading => (needs_new_reader_flag, if is_unused { u32(1) } else { u32(0) }, u32(0))
    :reversing(unscrubbed) =>
      (needs_new_reader_flag | reversing_flag, unscrubbed.first, unscrubbed.end else 0)
  }

  bytes.store_le32(0, flags)
  bytes.store_le32(4, first)
  end_bytes.store_le32(0, end)
}

fn store_tree(edit bytes: [u8], height: u8, root: Child?) {
  require bytes.size == 20
  claim holds_tree(bytes, height, root)

  bytes.store_le32(0, height)
  blocks.store_link(edit bytes, 4, root?.link)
  bytes.store_le32(12, root?.old_pages else 0)
  bytes.store_le32(16, root?.new_pages else 0)
}

fn store_free(edit bytes: [u8], free: FreeBlocks) {
  require 16 + 4 * free.listed.size <= bytes.size
  claim holds_free(bytes, free)

  for i, at in free.listed {
    invariant every done in 0..i { bytes.load_le32(16 + 4 * done) == free.listed[done] }

    bytes.store_le32(16 + 4 * i, at)
  }

  bytes.store_le32(0, free.end)
  blocks.store_link(edit bytes, 4, free.more)
  bytes.store_le32(12, u32(free.listed.size))
}

fn checksum_of(block: Block) -> u32 { crc.crc32c(0, block[12..]) }

fn is_intact(block: Block) -> Bool {
  block.starts_with(magic) and block.load_le32(8) == checksum_of(block)
}

fn decode(block: Block, at: u32) -> Loaded fails Problem {
  claim never panics
  claim if block.load_le32(12) > 3 { fails :needs_newer_release }
  claim if succeeds { result.header.is_marked() == (block.load_le32(12) % 2 == 1) }
  claim if succeeds and result.header.new_pages() > 0 { result.header.is_marked() }
  claim if succeeds and result.is_unused { result.header.may_be_unused() }
  claim every written: Loaded {
    if written.header.is_sound(written.is_unused)
        and written.header.is_laid_out_in(block, written.is_unused) {
      succeeds and result == written
    }
  }

  unscrubbed = Unscrubbed { first: block.load_le32(16), end: FileSize.of(block.load_le32(4056)) }
  stage: Stage = match block.load_le32(12) {
    0 => :old_only
    flags if flags == needs_new_reader_flag => :upgrading
    flags if flags == (needs_new_reader_flag | reversing_flag) => :reversing(unscrubbed)
    else => fail :needs_newer_release
  }

  free_count = Int(block.load_le32(52))
  if free_count > max_listed_free { fail :damaged(at) }
  header = Header {
    stage,
    root: child_from(block[24..40]),
    height: u8.of(block.load_le32(20)) else fail :damaged(at),
    free: FreeBlocks {
      end: block.load_le32(40),
      listed: List.filled_by(free_count, i => block.load_le32(56 + 4 * i)),
      more: blocks.load_link(block, 44),
    },
  }

  is_unused = stage is :upgrading and block.load_le32(16) == 1
  if header.new_pages() > 0 and (stage is :old_only or is_unused) { fail :damaged(at) }
  Loaded { header, is_unused }
}

// Reads the header of a file that's known to be a store, and writes nothing.
pub fn load() -> Loaded fails Problem {
  claim never uses Device.write
  claim before Device.read(at, _) { at == 0 or (at == 1 and was_primary_bad()) }
  claim if succeeds { blocks.no_read_failed() and was_chosen(result) }
  claim if succeeds and result.is_unused { result.header.may_be_unused() }

  choose_copy(blocks.count()).load()
}

// The same for a file that may be anything, such as an archive whose second block begins a store.
// That store's primary would pass for our backup.
pub fn load_at_launch() -> Loaded fails Problem {
  claim never uses Device.write
  claim before Device.read(at, _) { at == 0 or (at <= first_page and was_primary_bad()) }
  claim if succeeds { blocks.no_read_failed() and was_chosen(result) }
  claim if succeeds and result.is_unused { result.header.may_be_unused() }

  size = blocks.count()
  choice = choose_copy(size)
  if choice is not :primary(_) and has_inner_store(size) { fail :not_a_store }
  choice.load()
}

// No page starts like a header, so a third block that does is the backup of an inner store.
fn has_inner_store(file_size: u32) -> Bool fails Problem {
  file_size > first_page and blocks.read_raw(first_page) is some(third) and third.starts_with(magic)
}

// What the header's two places say. A `fallback` is the backup's header, or a new file's. A refusal
// is kept as a value, since a launch that finds an inner store has a better reason to give.
type Choice = primary(Loaded) | fallback(Loaded) | refused(Problem)

const new_file = Choice.fallback(Loaded { header: Header {} })

fn Choice.load(take self) -> Loaded fails Problem {
  match take self {
    :primary(loaded) | :fallback(loaded) => loaded
    :refused(problem) => fail problem
  }
}

spec fn was_chosen(loaded: Loaded) -> Bool {
  last Device.size returned :blocks(size)
    and last choose_copy(size) returned choice
    and choice is :primary(chosen) | :fallback(chosen)
    and chosen == loaded
}

fn choose_copy(file_size: u32) -> Choice fails Problem {
  // It chooses what an intact copy says, and goes to the backup only if the primary isn't intact.
  claim if succeeds and result is :primary(chosen) | :fallback(chosen) {
    every Device.read(at, block) returned answer {
      answer is :lost
        or (answer is :done
          and if is_intact(block) {
            decode(block, at) == chosen and has_mark(block) == chosen.header.is_marked()
          })
    }
  }

  claim before Device.read(at, _) { at == 0 or (at == 1 and was_primary_bad()) }

  // With no intact copy, it refuses any file that's long enough to hold a page.
  claim if succeeds and result is not :refused(_) {
    (any Device.read(at, block) returned :done { at <= 1 and is_intact(block) })
      or (result == new_file and file_size <= 1)
  }

  if file_size == 0 { return new_file }
  first = blocks.read_raw(primary)
  if first is some(block) and is_intact(block) { return :primary(decode(block, primary)) }
  if file_size == 1 { return explain_lone_block(first) }
  second = blocks.read_raw(backup)
  if second is some(block) and is_intact(block) {
    return Choice.fallback(decode(block, backup)) catch problem { :refused(problem) }
  }

  :refused(
    if may_be_header(first) or may_be_header(second) { :damaged(primary) } else { :not_a_store }
  )
}

spec fn was_primary_bad() -> Bool {
  Device.read(0) returned :lost
    or any Device.read(at, block) returned :done { at == 0 and not is_intact(block) }
}

// A block that's lost could have been anything.
fn may_be_header(found: Block?) -> Bool {
  if found is some(block) { block.starts_with(magic) } else { true }
}

// A file's only block isn't an intact header. It's a new file if a power cut tore its first write,
// which leaves some of an empty header's bytes among zeros.
fn explain_lone_block(found: Block?) -> Choice {
  block = found else return :refused(:damaged(primary))
  empty = Header {}.encode()
  is_torn = every i in 0..block_size { block[i] == 0 or block[i] == empty[i] }
  if is_torn { new_file } else { :refused(:not_a_store) }
}

// Whether both copies hold exactly this header.
pub fn Header.is_in_both(self, is_unused: Bool = false) -> Bool fails Problem {
  proved require if is_unused { @stage is :upgrading }
  claim if succeeds and result { @was_seen_in(0, is_unused) and @was_seen_in(1, is_unused) }
  claim if succeeds { blocks.no_read_failed() }

  block = @encode(is_unused)
  blocks.count() >= first_page and [primary, backup].all(at => blocks.read_raw(at) == block)
}

// Whether a write puts this header, with its mark if it has one, in one of the header's two places.
pub spec fn Header.is_written_by(self, at: u32, block: Block, is_unused: Bool) -> Bool {
  at <= 1
    and @is_encoded_as(block, is_unused)
    and has_mark(block) == @is_marked()
    and block[0] != 'N'
}

spec fn Header.is_encoded_as(self, block: Block, is_unused: Bool) -> Bool {
  opaque
  block == @encode(is_unused)
}

// Whether a block was found to hold this header, or was given it.
spec fn Header.was_seen_in(self, copy_at: u32, is_unused: Bool) -> Bool {
  (any Device.read(at, block) returned :done {
    at == copy_at and @is_written_by(at, block, is_unused)
  })
    or any Device.write(at, block) returned :done {
      at == copy_at and @is_written_by(at, block, is_unused)
    }
}

// Makes a header durable in both copies, after all that was written before it.
pub fn Header.save(self, is_unused: Bool = false) fails Problem {
  proved require if is_unused { @stage is :upgrading }

  // Each copy is written only when no other write is waiting for a sync.
  claim before Device.write(_, _) {
    Device.sync returned :done
      and after Device.write(_, _) returned _ { Device.sync returned :done }
  }

  claim before Device.write(at, block) { @is_written_by(at, block, is_unused) }

  // The backup is written last, so by then the primary is durable.
  claim before Device.write(at, _) { (at == 1) == (Device.write(at: 0) returned :done) }
  claim if succeeds {
    Device.write(at: 0) returned :done and Device.write(at: 1) returned :done
  }

  block = @encode(is_unused)
  blocks.sync()
  blocks.write(primary, block)
  blocks.sync()
  blocks.write(backup, block)
  blocks.sync()
}

// Makes both copies durably hold this header, and writes nothing if they do already. A header that
// was just loaded needs this too, since a killed app's writes can be read before they're durable.
pub fn Header.settle(self, is_unused: Bool = false) fails Problem {
  proved require if is_unused { @stage is :upgrading }
  claim before Device.write(at, block) { @is_written_by(at, block, is_unused) }
  claim if succeeds { @was_seen_in(0, is_unused) and @was_seen_in(1, is_unused) }
  claim never (fails :needs_newer_release)
  claim if succeeds { blocks.no_read_failed() }

  // What it found is synced, as well as what it wrote.
  claim if succeeds {
    after Device.read(_, _) returned _ { Device.sync returned :done }
  }

  claim if succeeds {
    after Device.write(_, _) returned _ { Device.sync returned :done }
  }

  if @is_in_both(is_unused) { blocks.sync() } else { @save(is_unused) }
}
