// The new layout. A directory of slots allows a binary search, and the prefix that all the keys
// share is stored once. A row has more overhead than in the old layout, but may have a shorter key,
// so converting in either direction can overflow a page.
//
//   0  tag, and a spare byte, which the stamp uses
//   2  u16 count
//   4  u16 end of the prefix
//   6  for each row, a slot: u32 hint, u16 end of its suffix, u16 end of its cell
//      the prefix
//      for each row: the suffix of its key, its cell

part proofs/slotted

import ../device { Block, block_size }
import ./rows { Malformed, Row, Rows, max_cell_size, max_key_size }

const first_slot = 6
const slot_size = 8
const max_rows = (block_size - first_slot) / slot_size

// The bytes that a page needs for `count` rows whose keys and cells add up to `payload` bytes.
pub fn size_for(count: Int, payload: Int, prefix_size: Int) -> Int {
  slot_at(count) + payload - (count - 1) * prefix_size
}

pub spec fn size_of(items: [Row], prefix_size: Int) -> Int {
  first_slot + items.size * slot_size + rows.payload_of(items) - (items.size - 1) * prefix_size
}

// Whether there are some rows, and their keys start with the same `prefix_size` bytes.
pub spec fn share_prefix(items: [Row], prefix_size: Int) -> Bool {
  items.size > 0 and prefix_size >= 0 and items[0].key.size >= prefix_size and every row in items {
    row.key.size >= prefix_size and row.key[..prefix_size] == items[0].key[..prefix_size]
  }
}

// Whether a page has exactly these rows.
pub spec fn holds(page: Block, items: [Row]) -> Bool {
  page.load_le16(2) == items.size
    and page.slice(first_slot + items.size * slot_size, page.load_le16(4)) is some(prefix)
    and every i, row in items { holds_row(page, i, prefix, row) }
}

spec fn prefix_of(page: Block) -> [u8] {
  page.slice(first_slot + page.load_le16(2) * slot_size, page.load_le16(4)) else []
}

spec fn holds_row(page: Block, i: Int, prefix: [u8], row: Row) -> Bool {
  opaque
  slot = first_slot + i * slot_size
  0 <= i < max_rows
    and row.is_within_limits()
    and prefix.size <= row.key.size
    and row.key[..prefix.size] == prefix
    and page.load_le32(slot) == hint_of(row.key[prefix.size..])
    and lies_between(page, slot - 2, slot + 4, row.key[prefix.size..])
    and lies_between(page, slot + 4, slot + 6, row.cell)
}

// Whether `bytes` run from the offset that's stored at `start_at` to the one at `end_at`.
spec fn lies_between(page: Block, start_at: Int, end_at: Int, bytes: [u8]) -> Bool {
  require 0 <= start_at <= end_at <= block_size - 2

  start = page.load_le16(start_at)
  page.load_le16(end_at) == start + bytes.size and appears_at(page, bytes, start)
}

spec fn row_start(page: Block, i: Int) -> Int {
  if 0 <= i <= max_rows { page.load_le16(first_slot + i * slot_size - 2) } else { 0 }
}

// Lays out the rows `first..end`, which have to fit, and whose keys share `prefix_size` bytes.
pub fn encode(source: Rows, first: Int, end: Int, prefix_size: Int, edit page: Block) {
  spec items = source.items()[first..end]

  proved require 0 <= first < end <= source.count(), share_prefix(items, prefix_size)
  proved require size_of(items, prefix_size) <= block_size
  claim never panics
  claim holds(page, items) and page[0] == (old page)[0]

  spec prefix = items[0].key[..prefix_size]
  spec slots_end = first_slot + items.size * slot_size
  proof payload_covers_prefixes(items, prefix_size, 0)
  var at = slot_at(end - first)
  append(edit page, edit at, source.key(first)[..prefix_size])
  page.store_le16(2, u16(end - first))
  page.store_le16(4, u16(at))
  for row in first..end {
    spec done = row - first

    invariant at == slots_end + rows.payload_of(items[..done]) - (done - 1) * prefix_size
    invariant at == row_start(page, done) and slots_end + prefix_size <= at
    invariant page.load_le16(2) == items.size and page[0] == (old page)[0]
    invariant page.load_le16(4) == slots_end + prefix_size and appears_at(page, prefix, slots_end)
    invariant every i in 0..done + 1 { slots_end <= row_start(page, i) <= at }
    invariant every i in 0..done { holds_row(page, i, prefix, items[i]) }

    proof rows.payload_grows(items, done)
    proof payload_covers_prefixes(items, prefix_size, done + 1)
    spec before = page
    put_row(
      edit page,
      edit at,
      slot_at(row - first),
      source.key(row)[prefix_size..],
      source.cell(row),
    )
    prove every i in 0..done + 1 { row_start(page, i) == row_start(before, i) }
    prove every i in 0..done { holds_row(page, i, prefix, items[i]) } by {
      row_is_kept(before, page, i, prefix, items[i])
    }
  }
}

fn put_row(edit page: Block, edit at: Int, slot: Int, suffix: [u8], cell: [u8]) {
  proved require first_slot <= slot,
    slot + slot_size <= at,
    at + suffix.size + cell.size <= block_size
  proved require page.load_le16(slot - 2) == at
  claim never panics
  claim at == old at + suffix.size + cell.size and page.load_le32(slot) == hint_of(suffix)
  claim lies_between(page, slot - 2, slot + 4, suffix), lies_between(page, slot + 4, slot + 6, cell)
  claim every i in 0..old at { slot <= i < slot + slot_size or page[i] == (old page)[i] }

  page.store_le32(slot, hint_of(suffix))
  append(edit page, edit at, suffix)
  page.store_le16(slot + 4, u16(at))
  append(edit page, edit at, cell)
  page.store_le16(slot + 6, u16(at))
}

// Adds a page's rows to `into`.
pub fn decode(page: Block, edit into: Rows) fails Malformed {
  claim never panics
  claim every items: List<Row> {
    if holds(page, items) { succeeds and into.items() == (old into).items() + items }
  }

  (count, prefix) = count_and_prefix(page)
  for row in 0..count {
    invariant every items: List<Row> {
      if holds(page, items) { into.items() == (old into).items() + items[..row] }
    }

    (suffix, cell) = suffix_and_cell(page, row)
    if prefix.size + suffix.size > max_key_size or cell.size > max_cell_size { fail Malformed {} }
    into.push(suffix, cell, prefix)
  }
}

// Returns a key's cell.
pub fn find(page: Block, key: [u8]) -> [u8]? fails Malformed {
  from page
  claim never panics
  claim every items: List<Row> {
    if holds(page, items) and rows.is_in_key_order(items) {
      succeeds and rows.is_cell_for(items, key, result)
    }
  }

  (count, prefix) = count_and_prefix(page)
  wanted = try key.strip_prefix(prefix)
  wanted_hint = hint_of(wanted)
  var low = 0, high = count
  while low < high {
    invariant 0 <= low <= high <= count
    invariant every items: List<Row> {
      if holds(page, items) and rows.is_in_key_order(items) {
        can_only_be_in(items, key, low, high)
      }
    }

    middle = (low + high) / 2
    found_hint = page.load_le32(slot_at(middle))
    var is_before = found_hint < wanted_hint
    if found_hint == wanted_hint {
      (suffix, cell) = suffix_and_cell(page, middle)
      if suffix == wanted { return cell }
      is_before = suffix < wanted
    }

    prove every row: Row {
      if holds_row(page, middle, prefix, row) { row.key != key and is_before == (row.key < key) }
    } by {
      hints_sort_as_suffixes(row.key[prefix.size..], wanted)
      less_past(row.key, key, prefix.size)
    }

    if is_before { low = middle + 1 } else { high = middle }
  }

  none
}

spec fn can_only_be_in(items: [Row], key: [u8], low: Int, high: Int) -> Bool {
  opaque
  every i, row in items { row.key != key or low <= i < high }
}

// A suffix's first four bytes, as a number that sorts as they do. It settles most steps of a search
// without leaving the directory.
fn hint_of(suffix: [u8]) -> u32 {
  claim result
    == (padded(suffix, 0) << 24)
      + (padded(suffix, 1) << 16)
      + (padded(suffix, 2) << 8)
      + padded(suffix, 3)

  suffix.be32(0) else u32.wrap(suffix.load_le64_padded()).swap_bytes()
}

spec fn padded(bytes: [u8], at: Int) -> Int { bytes.get(at) else 0 }

fn slot_at(row: Int) -> Int { first_slot + row * slot_size }

fn count_and_prefix(page: Block) -> (Int, [u8]) fails Malformed {
  count = Int(page.load_le16(2))
  prefix = page.slice(slot_at(count), page.load_le16(4)) else fail Malformed {}
  (count, prefix)
}

fn suffix_and_cell(page: Block, row: Int) -> ([u8], [u8]) fails Malformed {
  require 0 <= row < max_rows
  claim every held: Row {
    if holds_row(page, row, prefix_of(page), held) {
      succeeds and result.0 == held.key[prefix_of(page).size..] and result.1 == held.cell
    }
  }

  // A row starts where the one before it ends, or the prefix does, and either end is stored just
  // before its slot.
  slot = slot_at(row)
  suffix_end = page.load_le16(slot + 4)
  suffix = page.slice(page.load_le16(slot - 2), suffix_end) else fail Malformed {}
  cell = page.slice(suffix_end, page.load_le16(slot + 6)) else fail Malformed {}
  (suffix, cell)
}

fn append(edit page: Block, edit at: Int, bytes: [u8]) {
  page[at..at + bytes.size].copy_from(bytes)
  at += bytes.size
}
