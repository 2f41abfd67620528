// Pages of rows in either layout, and how rows that don't fit one page are split among several.

import ../device { Block, block_size }
import ./packed
import ./rows { Malformed, Row, Rows, max_cell_size, max_key_size }
import ./slotted
import ./stamp

// A page's first byte is its tag. Branches are packed in every release, and never need converting.
pub table Kind | tag: u8 {
  branch       | 'B'
  old_leaf     | 'O'
  new_leaf     | 'N'
}

// The rows `first..end`, which fit one page, and how many bytes all their keys start with.
pub data Portion { first: Int, end: Int, prefix_size: Int, page_bytes: Int }

pub spec fn Portion.fits(self, kind: Kind, items: [Row]) -> Bool {
  opaque

  claim if result { 0 <= @first < @end <= items.size }

  if not (0 <= @first < @end <= items.size) { return false }
  own = items[@first..@end]
  match kind {
    :branch | :old_leaf => packed.size_of(own) <= block_size
    :new_leaf =>
      slotted.share_prefix(own, @prefix_size) and slotted.size_of(own, @prefix_size) <= block_size
  }
}

// Whether each of the rows `0..count` is in exactly one portion, in order.
spec fn cover(portions: [Portion], count: Int) -> Bool {
  (portions.last()?.end else 0) == count and every i, portion in portions {
    portion.first == if i == 0 { 0 } else { portions[i - 1].end }
  }
}

// Whether a block is a page of this kind that has exactly these rows.
pub spec fn holds(kind: Kind, block: Block, items: [Row]) -> Bool {
  opaque
  block[0] == kind.tag and items.size > 0 and match kind {
    :branch | :old_leaf => packed.holds(block, items)
    :new_leaf => slotted.holds(block, items)
  }
}

pub fn is_new_style(block: Block) -> Bool { block[0] == Kind.new_leaf.tag }

pub fn encode(kind: Kind, source: Rows, portion: Portion) -> Block {
  proved require portion.fits(kind, source.items())
  claim never panics
  claim result[0] == kind.tag and holds(kind, result, source.items()[portion.first..portion.end])

  var block: Block = [0; block_size]
  block[0] = kind.tag

  // A stamp goes in the spare byte and the last four, where the rows overwrite any that they need.
  if kind is not :branch {
    bits = stamp.of(source.bytes_of(portion.first, portion.end))
    block[1] = u8.wrap(bits >> 32)
    block.store_le32(block_size - stamp.size, u32.wrap(bits))
  }

  match kind {
    :branch | :old_leaf => packed.encode(source, portion.first, portion.end, edit block)
    :new_leaf => slotted.encode(source, portion.first, portion.end, portion.prefix_size, edit block)
  }

  block
}

// Adds a page's rows to `into`.
pub fn decode(kind: Kind, block: Block, edit into: Rows) fails Malformed {
  claim never panics
  claim every items: List<Row> {
    if holds(kind, block, items) { succeeds and into.items() == (old into).items() + items }
  }

  if block[0] != kind.tag { fail Malformed {} }
  count_before = into.count()
  match kind {
    :branch | :old_leaf => packed.decode(block, edit into)
    :new_leaf => slotted.decode(block, edit into)
  }

  // A page that loses its last row is dropped, so a branch always has a child to go to.
  if into.count() == count_before { fail Malformed {} }
}

// Returns a key's cell, without decoding the rest of the page.
pub fn find(kind: Kind, block: Block, key: [u8]) -> [u8]? fails Malformed {
  from block
  claim never panics
  claim every items: List<Row> {
    if holds(kind, block, items) and rows.is_in_key_order(items) {
      succeeds and rows.is_cell_for(items, key, result)
    }
  }

  if block[0] != kind.tag { fail Malformed {} }
  match kind {
    :branch | :old_leaf => packed.find(block, key)
    :new_leaf => slotted.find(block, key)
  }
}

// Whether there are some rows, but too few to be worth a page of their own.
pub fn is_sparse(source: Rows) -> Bool {
  source.count() > 0 and packed.size_for(source.count(), source.byte_count()) < block_size / 4
}

// Shares rows among pages. All but the last two are full. Those are evened out, or a page that
// overflows by one row would leave a full page to overflow again at the next edit. Pages don't know
// how a cell holds its value, so the caller says which cells are sealed.
pub fn split(kind: Kind, source: Rows, is_sealed_cell: pure fn([u8]) -> Bool) -> List<Portion> {
  claim cover(result, source.count())
  claim every portion in result { portion.fits(kind, source.items()) }
  claim never panics
  claim terminates

  var portions = List<Portion>(), first = 0
  while first < source.count() {
    invariant cover(portions, first) and portions.size <= first <= source.count()
    invariant every portion in portions {
      portion.fits(kind, source.items()) and 0 <= portion.page_bytes <= block_size
    }

    portion = longest_portion(kind, source, first, block_size, is_sealed_cell)
    portions.push(portion)
    first = portion.end
  }

  if portions.last_items(2) is [full, rest] {
    half = (full.page_bytes + rest.page_bytes) / 2
    left = longest_portion(kind, source, full.first, half, is_sealed_cell)
    if left.end == rest.end { return portions }
    right = longest_portion(kind, source, left.end, block_size, is_sealed_cell)
    if right.end == rest.end { portions.last_items(2).copy_from([left, right]) }
  }

  portions
}

// Takes one row, and then as many more as keep the page within `room` bytes. A leaf that has a
// sealed key or value also keeps room for all of its stamp.
fn longest_portion(
  kind: Kind,
  source: Rows,
  first: Int,
  room: Int,
  is_sealed_cell: pure fn([u8]) -> Bool,
) -> Portion {
  spec items = source.items()

  proved require 0 <= first < source.count(), room <= block_size
  claim never panics
  claim result.first == first and result.fits(kind, items) and 0 <= result.page_bytes <= block_size

  var portion = Portion { first, end: first, prefix_size: 0, page_bytes: 0 }
  var prefix = source.key(first), payload = 0
  for row in first..source.count() {
    invariant row == first or portion.fits(kind, items)
    invariant payload == rows.payload_of(items[first..row])
      and payload <= (row - first) * (max_key_size + max_cell_size)
    invariant prefix.is_prefix_of(items[first].key)
    invariant every done in first..row { prefix.is_prefix_of(items[done].key) }

    proof rows.payload_grows(items[first..], row - first)
    count = row + 1 - first
    payload += source.key(row).size + source.cell(row).size
    prefix = if kind is :new_leaf { prefix.common_prefix(source.key(row)) } else { prefix[..0] }
    page_bytes = match kind {
      :branch | :old_leaf => packed.size_for(count, payload)
      :new_leaf => slotted.size_for(count, payload, prefix.size)
    }

    if page_bytes > room and count > 1 { break }
    crowds_stamp = kind is not :branch and page_bytes > block_size - stamp.size
    if crowds_stamp and count > 1 and has_sealed_row(source, first, row + 1, is_sealed_cell) {
      break
    }

    portion = Portion { first, end: row + 1, prefix_size: prefix.size, page_bytes }
  }

  portion
}

fn has_sealed_row(leaf: Rows, first: Int, end: Int, is_sealed_cell: pure fn([u8]) -> Bool) -> Bool {
  proved require 0 <= first <= end <= leaf.count()

  any row in first..end {
    stamp.is_sealed(leaf.key(row)) or is_sealed_cell(leaf.cell(row))
  }
}
