// The old layout. Rows lie end to end, so a search has to step through them.
//
//   0  tag, and a spare byte, which a leaf's stamp uses
//   2  u16 count
//   4  for each row: u16 key size, u16 cell size, key, cell

import ../device { Block, block_size }
import ./rows { Malformed, Row, Rows, max_cell_size, max_key_size }

const first_row = 4
const row_overhead = 4

// The bytes that a page needs for `count` rows whose keys and cells add up to `payload` bytes.
pub fn size_for(count: Int, payload: Int) -> Int { first_row + count * row_overhead + payload }

// The bytes that a page needs for these rows, which is also where a next one would start.
pub spec fn size_of(items: [Row]) -> Int {
  first_row + items.size * row_overhead + rows.payload_of(items)
}

// Whether a page has exactly these rows.
pub spec fn holds(page: Block, items: [Row]) -> Bool {
  page.load_le16(2) == items.size
    and every i, row in items { holds_row(page, size_of(items[..i]), row) }
}

spec fn holds_row(page: Block, at: Int, row: Row) -> Bool {
  opaque
  key_start = at + row_overhead
  row.is_within_limits()
    and first_row <= at
    and end_of(at, row) <= block_size
    and page.load_le16(at) == row.key.size
    and page.load_le16(at + 2) == row.cell.size
    and appears_at(page, row.key, key_start)
    and appears_at(page, row.cell, key_start + row.key.size)
}

spec fn end_of(at: Int, row: Row) -> Int { at + row_overhead + row.key.size + row.cell.size }

// Lays out the rows `first..end`, which have to fit.
pub fn encode(source: Rows, first: Int, end: Int, edit page: Block) {
  spec items = source.items()[first..end]

  proved require 0 <= first <= end <= source.count(), size_of(items) <= block_size
  claim never panics
  claim holds(page, items) and page[0] == (old page)[0]

  page.store_le16(2, u16(end - first))
  var at = first_row
  for row in first..end {
    invariant at == size_of(items[..row - first])
    invariant every i in 0..row - first {
      holds_row(page, size_of(items[..i]), items[i]) and end_of(size_of(items[..i]), items[i]) <= at
    }

    proof rows.payload_grows(items, row - first)
    put_row(edit page, edit at, source.key(row), source.cell(row))
  }
}

fn put_row(edit page: Block, edit at: Int, key: [u8], cell: [u8]) {
  spec row = Row { key, cell }

  proved require row.is_within_limits(), first_row <= at, end_of(at, row) <= block_size
  claim never panics
  claim holds_row(page, old at, row) and at == end_of(old at, row)
  claim every i in 0..old at { page[i] == (old page)[i] }

  page.store_le16(at, u16(key.size))
  page.store_le16(at + 2, u16(cell.size))
  key_end = at + row_overhead + key.size
  page[at + row_overhead..key_end].copy_from(key)
  at = key_end + cell.size
  page[key_end..at].copy_from(cell)
}

// Adds a page's rows to `into`.
pub fn decode(page: Block, edit into: Rows) fails Malformed {
  claim never panics
  claim every items: List<Row> {
    if holds(page, items) { succeeds and into.items() == (old into).items() + items }
  }

  var at: u16 = first_row
  for row in 0..page.load_le16(2) {
    invariant every items: List<Row> {
      if holds(page, items) {
        at == size_of(items[..row]) and into.items() == (old into).items() + items[..row]
      }
    }

    (key, cell) = next_row(page, edit at)
    into.push(key, cell)
  }
}

// Returns a key's cell.
pub fn find(page: Block, wanted: [u8]) -> [u8]? fails Malformed {
  from page
  claim never panics
  claim every items: List<Row> {
    if holds(page, items) { succeeds and rows.is_cell_for(items, wanted, result) }
  }

  var at: u16 = first_row
  for row in 0..page.load_le16(2) {
    invariant every items: List<Row> {
      if holds(page, items) {
        at == size_of(items[..row]) and every i in 0..row { items[i].key != wanted }
      }
    }

    (key, cell) = next_row(page, edit at)
    if key == wanted { return cell }
  }

  none
}

fn next_row(page: Block, edit at: u16) -> ([u8], [u8]) fails Malformed {
  claim every row: Row {
    if holds_row(page, old at, row) {
      succeeds and result.0 == row.key and result.1 == row.cell and at == end_of(old at, row)
    }
  }

  start = Int(at) + row_overhead
  if start > block_size { fail Malformed {} }
  key_size = page.load_le16(at)
  cell_size = page.load_le16(at + 2)
  key_end = start + key_size
  end = key_end + cell_size
  if key_size > max_key_size or cell_size > max_cell_size or end > block_size { fail Malformed {} }
  at = u16(end)
  (page[start..key_end], page[key_end..end])
}
