// How a leaf holds a value. A cell is either a 0 and the value, or a 1 and a link to a
// chain that has it. Converting a page moves only the link, so a large value costs a sweep nothing.

import ../file/blocks { Link, link_size }
import ../file/chain
import ../file/draft { Draft }
import ../file/problem { Problem }
import ../format/rows { max_cell_size }
import ../format/stamp

const inline_tag: u8 = 0
const chained_tag: u8 = 1

// Replaces `cell` with one for this value.
pub fn store(edit draft: Draft, value: [u8], edit cell: List<u8>) fails Problem {
  cell.clear()
  if value.size < max_cell_size {
    cell.push(inline_tag)
    cell.extend(value)
    return
  }

  // A link has its block's checksum, so a chain is written from its end. The stamp that's there
  // changes every link before it.
  last_piece = value.size.ceil_div(chain.max_payload) - 1
  tail = value.chunk_up_to(last_piece, chain.max_payload)
  var next = draft.write(chain.encode_last(tail, u32.wrap(stamp.of(value))))
  for piece in reverse 0..last_piece {
    next = draft.write(chain.encode(value.chunk_up_to(piece, chain.max_payload), next))
  }

  cell.push(chained_tag)
  cell.grow_by(link_size, 0)
  blocks.store_link(edit cell, 1, next)
}

// Replaces `value` with that of a cell from the leaf in block `leaf`.
pub fn load(cell: [u8], leaf: u32, edit value: List<u8>) fails Problem {
  value.clear()
  first = chain_of(cell, leaf) else return value.extend(cell[1..])
  damage = chain.walk(first, (link, _) => chain.read_block(link, edit value))
  if damage is some(at) { fail :damaged(at) }
}

// Whether any block of a value is damaged.
pub fn is_damaged(cell: [u8], leaf: u32) -> Bool fails Problem {
  chain.walk(chain_of(cell, leaf), chain.read_block) is not none
}

// Frees the blocks of a value that's replaced or removed. A damaged block is freed too, but its
// link could lead into another record, so the blocks after it stay unused.
pub fn release(edit draft: Draft, cell: [u8], leaf: u32) fails Problem {
  // A read that fails isn't taken for damage.
  claim if succeeds { blocks.no_read_failed() }

  _ = chain.walk(chain_of(cell, leaf), (link, edit payload) => {
    draft.release(link)
    chain.read_block(link, edit payload)
  })
}

// The first block of a large value, or none for a value that's in the cell itself.
pub fn chain_of(cell: [u8], leaf: u32) -> Link? fails Problem {
  if cell.first() == inline_tag { return none }
  if cell.first() != chained_tag or cell.size != 1 + link_size { fail :damaged(leaf) }
  blocks.load_link(cell, 1) else fail :damaged(leaf)
}

// Whether what a cell holds after its tag is sealed (format/stamp.stet).
pub fn is_sealed(cell: [u8]) -> Bool { not cell.is_empty() and stamp.is_sealed(cell[1..]) }
