// Pages of rows in either layout, and how rows that don't fit one page are split among several.

import ../device { Block, block_size }
import ./packed
import ./rows { Malformed, Rows }
import ./slotted

// A page's first byte is its tag. Branches are packed in every release, and never need converting.
pub table Kind | tag: u8 {
  branch       | 'B'
  old_leaf     | 'O'
  new_leaf     | 'N'
}

// The rows `first..end`, which fit one page, and how many bytes all their keys start with.
pub data Portion { first: Int, end: Int, prefix_size: Int, page_bytes: Int }

pub fn is_new_style(block: Block) -> Bool { block[0] == Kind.new_leaf.tag }

pub fn encode(kind: Kind, source: Rows, portion: Portion) -> Block {
  var block: Block = [0; block_size]
  match kind {
    :branch | :old_leaf => packed.encode(source, portion.first, portion.end, edit block)
    :new_leaf => slotted.encode(source, portion.first, portion.end, portion.prefix_size, edit block)
  }

  block[0] = kind.tag
  block
}

// Adds a page's rows to `into`.
pub fn decode(kind: Kind, block: Block, edit into: Rows) fails Malformed {
  claim never panics

  if block[0] != kind.tag { fail Malformed {} }
  count_before = into.count()
  match kind {
    :branch | :old_leaf => packed.decode(block, edit into)
    :new_leaf => slotted.decode(block, edit into)
  }

  // A page that loses its last row is dropped, so a branch always has a child to go to.
  if into.count() == count_before { fail Malformed {} }
}

// Returns a key's cell, without decoding the rest of the page.
pub fn find(kind: Kind, block: Block, key: [u8]) -> [u8]? fails Malformed {
  from block
  claim never panics

  if block[0] != kind.tag { fail Malformed {} }
  match kind {
    :branch | :old_leaf => packed.find(block, key)
    :new_leaf => slotted.find(block, key)
  }
}

// Whether there are some rows, but too few to be worth a page of their own.
pub fn is_sparse(source: Rows) -> Bool {
  source.count() > 0 and packed.size_for(source.count(), source.byte_count()) < block_size / 4
}

// Shares rows among pages. All but the last two are full. Those are evened out, or a page that
// overflows by one row would leave a full page to overflow again at the next edit.
pub fn split(kind: Kind, source: Rows) -> List<Portion> {
  var portions = List<Portion>(), first = 0
  while first < source.count() {
    portion = longest_portion(kind, source, first, block_size)
    portions.push(portion)
    first = portion.end
  }

  if portions.last_items(2) is [full, rest] {
    left = longest_portion(kind, source, full.first, (full.page_bytes + rest.page_bytes) / 2)
    right = longest_portion(kind, source, left.end, block_size)
    if right.end == rest.end { portions.last_items(2).copy_from([left, right]) }
  }

  portions
}

// Takes one row, and then as many more as keep the page within `room` bytes.
fn longest_portion(kind: Kind, source: Rows, first: Int, room: Int) -> Portion {
  var portion = Portion { first, end: first, prefix_size: 0, page_bytes: 0 }
  var prefix = source.key(first), payload = 0
  for row in first..source.count() {
    count = row + 1 - first
    payload += source.key(row).size + source.cell(row).size
    prefix = if kind is :new_leaf { prefix.common_prefix(source.key(row)) } else { prefix[..0] }
    page_bytes = match kind {
      :branch | :old_leaf => packed.size_for(count, payload)
      :new_leaf => slotted.size_for(count, payload, prefix.size)
    }

    if page_bytes > room and count > 1 { break }
    portion = Portion { first, end: row + 1, prefix_size: prefix.size, page_bytes }
  }

  portion
}
