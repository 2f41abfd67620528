// The old layout. Rows lie end to end, so a search has to step through them.
//
//   0  tag, and a spare byte
//   2  u16 count
//   4  for each row: u16 key size, u16 cell size, key, cell

import ../device { Block, block_size }
import ./rows { Malformed, Rows, max_cell_size, max_key_size }

const first_row = 4
const row_overhead = 4

// The bytes that a page needs for `count` rows whose keys and cells add up to `payload` bytes.
pub fn size_for(count: Int, payload: Int) -> Int { first_row + count * row_overhead + payload }

// Lays out the rows `first..end`, which have to fit.
pub fn encode(source: Rows, first: Int, end: Int, edit page: Block) {
  page.store_le16(2, u16(end - first))
  var at = first_row
  for row in first..end {
    key = source.key(row)
    cell = source.cell(row)
    page.store_le16(at, u16(key.size))
    page.store_le16(at + 2, u16(cell.size))
    key_end = at + row_overhead + key.size
    page[at + row_overhead..key_end].copy_from(key)
    at = key_end + cell.size
    page[key_end..at].copy_from(cell)
  }
}

// Adds a page's rows to `into`.
pub fn decode(page: Block, edit into: Rows) fails Malformed {
  claim never panics

  var at: u16 = first_row
  for _ in 0..page.load_le16(2) {
    (key, cell) = next_row(page, edit at)
    into.push(key, cell)
  }
}

// Returns a key's cell.
pub fn find(page: Block, wanted: [u8]) -> [u8]? fails Malformed {
  from page
  claim never panics

  var at: u16 = first_row
  for _ in 0..page.load_le16(2) {
    (key, cell) = next_row(page, edit at)
    if key == wanted { return cell }
  }

  none
}

fn next_row(page: Block, edit at: u16) -> ([u8], [u8]) fails Malformed {
  start = Int(at) + row_overhead
  if start > block_size { fail Malformed {} }
  key_size = page.load_le16(at)
  cell_size = page.load_le16(at + 2)
  key_end = start + key_size
  end = key_end + cell_size
  if key_size > max_key_size or cell_size > max_cell_size or end > block_size { fail Malformed {} }
  at = u16(end)
  (page[start..key_end], page[key_end..end])
}
