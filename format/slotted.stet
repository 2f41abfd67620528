// The new layout. A directory of slots allows a binary search, and the prefix that all the keys
// share is stored once. A row has more overhead than in the old layout, but may have a shorter key,
// so converting in either direction can overflow a page.
//
//   0  tag, and a spare byte
//   2  u16 count
//   4  u16 end of the prefix
//   6  for each row, a slot: u32 hint, u16 end of its suffix, u16 end of its cell
//      the prefix
//      for each row: the suffix of its key, its cell

import ../device { Block, block_size }
import ./rows { Malformed, Rows, max_cell_size, max_key_size }

const first_slot = 6
const slot_size = 8
const max_rows = (block_size - first_slot) / slot_size

// The bytes that a page needs for `count` rows whose keys and cells add up to `payload` bytes.
pub fn size_for(count: Int, payload: Int, prefix_size: Int) -> Int {
  slot_at(count) + payload - (count - 1) * prefix_size
}

// Lays out the rows `first..end`, which have to fit, and whose keys share `prefix_size` bytes.
pub fn encode(source: Rows, first: Int, end: Int, prefix_size: Int, edit page: Block) {
  var at = slot_at(end - first)
  append(edit page, edit at, source.key(first)[..prefix_size])
  page.store_le16(2, u16(end - first))
  page.store_le16(4, u16(at))
  for row in first..end {
    slot = slot_at(row - first)
    suffix = source.key(row)[prefix_size..]
    page.store_le32(slot, hint_of(suffix))
    append(edit page, edit at, suffix)
    page.store_le16(slot + 4, u16(at))
    append(edit page, edit at, source.cell(row))
    page.store_le16(slot + 6, u16(at))
  }
}

// Adds a page's rows to `into`.
pub fn decode(page: Block, edit into: Rows) fails Malformed {
  claim never panics

  (count, prefix) = count_and_prefix(page)
  for row in 0..count {
    (suffix, cell) = suffix_and_cell(page, row)
    if prefix.size + suffix.size > max_key_size or cell.size > max_cell_size { fail Malformed {} }
    into.push(suffix, cell, prefix)
  }
}

// Returns a key's cell.
pub fn find(page: Block, key: [u8]) -> [u8]? fails Malformed {
  from page
  claim never panics

  (count, prefix) = count_and_prefix(page)
  wanted = try key.strip_prefix(prefix)
  wanted_hint = hint_of(wanted)
  var low = 0, high = count
  while low < high {
    middle = (low + high) / 2
    found_hint = page.load_le32(slot_at(middle))
    var is_before = found_hint < wanted_hint
    if found_hint == wanted_hint {
      (suffix, cell) = suffix_and_cell(page, middle)
      if suffix == wanted { return cell }
      is_before = suffix < wanted
    }

    if is_before { low = middle + 1 } else { high = middle }
  }

  none
}

// A suffix's first four bytes, as a number that sorts as they do. It settles most steps of a search
// without leaving the directory.
fn hint_of(suffix: [u8]) -> u32 {
  suffix.be32(0) else u32.wrap(suffix.load_le64_padded()).swap_bytes()
}

fn slot_at(row: Int) -> Int { first_slot + row * slot_size }

fn count_and_prefix(page: Block) -> (Int, [u8]) fails Malformed {
  count = Int(page.load_le16(2))
  prefix = page.slice(slot_at(count), page.load_le16(4)) else fail Malformed {}
  (count, prefix)
}

fn suffix_and_cell(page: Block, row: Int) -> ([u8], [u8]) fails Malformed {
  require 0 <= row < max_rows

  // A row starts where the one before it ends, or the prefix does, and either end is stored just
  // before its slot.
  slot = slot_at(row)
  suffix_end = page.load_le16(slot + 4)
  suffix = page.slice(page.load_le16(slot - 2), suffix_end) else fail Malformed {}
  cell = page.slice(suffix_end, page.load_le16(slot + 6)) else fail Malformed {}
  (suffix, cell)
}

fn append(edit page: Block, edit at: Int, bytes: [u8]) {
  page[at..at + bytes.size].copy_from(bytes)
  at += bytes.size
}
