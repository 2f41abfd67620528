// Assertions about a file's raw bytes. They go by the documented format, and share no code with the
// store.

import apiece
import crc
import apiece/device { Block, Device }
import apiece/simulated { SimulatedDisk }

fn is_new_style(block: Block) -> Bool { block[0] == 'N' }
fn has_mark(header: Block) -> Bool { header[12] % 2 == 1 }
pub fn is_unused(header: Block) -> Bool { header[12] == 1 and header.load_le32(16) == 1 }

// Whether a launch from this header would clear the mark without looking at any block.
fn skips_scrub(header: Block) -> Bool {
  is_unused(header) or (header[12] == 3 and header.load_le32(16) == header.load_le32(4056))
}

pub fn is_intact(header: Block) -> Bool { header.load_le32(8) == crc.crc32c(0, header[12..]) }

// How many blocks hold a new-style page, whether or not anything leads to it.
pub fn new_style_pages(blocks: [Block]) -> Int { blocks.count(block => is_new_style(block)) }

// A disk that asserts at every write that it keeps the two rules about the mark, never has both a
// new-style page and a header that says there is none, and harms no block in use. Any write
// may become durable at once, so this covers every moment at which the power could fail.
pub data Watchdog {
  disk: SimulatedDisk,
  failed_calls: Int = 0,
  refused_writes: Int = 0,

  // Whether a failed write says :full. On a copy-on-write file system, even an overwrite can.
  blames_space: Bool = false,

  // This is worked out again after a sync, or a write of a header.
  needed: Set<u32>? = none,

  // Every header that a save has set out to write, whether or not it succeeded.
  headers: List<Block> = [],
}

pub Watchdog is Device {
  fn size(self) -> Device.size { :blocks(u32(@disk.blocks.size)) }

  fn read(edit self, at: u32, edit into: Block) -> Device.read {
    answer = with Device = edit @disk { Device.read(at, edit into) }
    if answer is not :done { @failed_calls += 1 }
    answer
  }

  fn sync(edit self) -> Device.sync {
    @needed = none
    answer = with Device = edit @disk { Device.sync() }
    if answer is not :done { @failed_calls += 1 }
    answer
  }

  fn write(edit self, at: u32, block: Block) -> Device.write {
    if is_new_style(block) {
      for header in [u32(0), 1] {
        expect has_mark(@disk.durable(header)) and has_mark(@disk.blocks[header])
        expect not skips_scrub(@disk.durable(header)) and not skips_scrub(@disk.blocks[header])
      }
    }

    if at < 2 and (not has_mark(block) or skips_scrub(block)) {
      for other, contents in @disk.blocks {
        expect not is_new_style(contents) and not is_new_style(@disk.durable(u32(other)))
      }
    }

    if at < 2 {
      @needed = none
      @headers.push_unique(block)
    } else {
      if @needed is none { @needed = needed_by_a_launch(@disk, @headers) }
      expect @needed is some(needed) and not needed.has(at)
    }

    answer = with Device = edit @disk { Device.write(at, block) }
    if answer is not :done { @failed_calls += 1 }
    if answer is :full or (answer is :failed and @blames_space) {
      @refused_writes += 1
      return :full
    }

    answer
  }
}

// The blocks that the next launch may use, whether the unsynced writes are kept, lost or torn.
fn needed_by_a_launch(disk: SimulatedDisk, headers: [Block]) -> Set<u32> {
  var needed = Set<u32>()
  for (primary, backup) in [(disk.blocks[0], disk.blocks[1]), (disk.durable(0), disk.durable(1))] {
    needed.extend(in_use(disk.blocks, if is_intact(primary) { primary } else { backup }))
  }

  for at in [u32(0), 1] {
    (before, after) = (disk.durable(at), disk.blocks[at])
    if before == after { continue }
    for header in headers {
      if every i, byte in header { byte == before[i] or byte == after[i] } {
        needed.extend(in_use(disk.blocks, header))
      }
    }
  }

  needed
}

pub fn in_use(blocks: [Block], header: Block) -> List<u32> {
  var owned = List<u32>()
  if header.load_le32(24) != 0 { walk_tree(blocks, header[24..], edit owned) }
  _ = walk_chain(blocks, header[44..], edit owned)
  owned
}

// Reading the status syncs, so this uses a copy, and leaves the unsynced writes for a power cut.
pub fn Watchdog.status(self) -> apiece.Status {
  var scratch = copy @disk
  with Device = edit scratch { apiece.status() }
}

// Expects that the counts are true, and that each block has exactly one owner, or else is in
// `lost`.
pub fn audit(blocks: [Block], status: apiece.Status, lost: [u32] = []) {
  all = List.filled_by(blocks[0].load_le32(40), at => u32(at))
  expect (audit_counts(blocks, status) + lost).sorted() == all
}

// Expects that the counts are true, and returns each block once for each of its owners.
pub fn audit_counts(blocks: [Block], status: apiece.Status) -> List<u32> {
  header = blocks[0]
  var owned: List<u32> = [0, 1]
  if header.load_le32(24) != 0 { walk_tree(blocks, header[24..], edit owned) }
  expect status.old_pages == owned.count(at => blocks[at][0] == 'O')
  expect status.new_pages == owned.count(at => is_new_style(blocks[at]))
  expect status.needs_new_reader == has_mark(header)

  chained = walk_chain(blocks, header[44..], edit owned)
  listed = header[56..56 + 4 * header.load_le32(52)]
  owned.extend(concat([chained, listed]).load_le32s(at => at))
  owned
}

// A damaged block has an owner, but nothing can be traced from it.
fn is_damaged(blocks: [Block], link: [u8]) -> Bool {
  crc.crc32c(0, blocks[link.load_le32(0)]) != link.load_le32(4)
}

fn walk_tree(blocks: [Block], link: [u8], edit owned: List<u32>) {
  at = link.load_le32(0)
  owned.push(at)
  if is_damaged(blocks, link) { return }
  for cell in cells_of(blocks[at]) {
    if blocks[at][0] == 'B' {
      walk_tree(blocks, cell, edit owned)
    } else if cell[0] == 1 {
      _ = walk_chain(blocks, cell[1..], edit owned)
    }
  }
}

fn walk_chain(blocks: [Block], first: [u8], edit owned: List<u32>) -> List<u8> {
  var payload = List<u8>(), link = first
  while link.load_le32(0) != 0 {
    at = link.load_le32(0)
    owned.push(at)
    if is_damaged(blocks, link) { break }
    payload.extend(blocks[at][12..12 + blocks[at].load_le16(2)])
    link = blocks[at][4..]
  }

  payload
}

fn cells_of(page: Block) -> List<[u8]> {
  var cells = List<[u8]>(), end = 4
  for row in 0..Int(page.load_le16(2)) {
    if is_new_style(page) {
      cells.push(page[page.load_le16(10 + 8 * row)..page.load_le16(12 + 8 * row)])
    } else {
      start = end + 4 + page.load_le16(end)
      end = start + page.load_le16(end + 2)
      cells.push(page[start..end])
    }
  }

  cells
}
