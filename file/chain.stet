// A linked list of blocks of plain bytes, which is the same in every release.
//
//    0  tag, and a spare byte
//    2  u16 size of the payload
//    4  link to the next block. The last has a u32 0 instead, and a u32 stamp (format/stamp.stet).
//   12  payload

import ../device { Block, block_size }
import ../format/page
import ./blocks { Link }
import ./problem { Problem }

const tag: u8 = 'C'
const payload_start = 12

pub const max_payload = block_size - payload_start

spec fn holds(block: Block, payload: [u8], next: Link?) -> Bool {
  opaque
  block[0] == tag
    and block.load_le16(2) == payload.size
    and (if next is none { block.load_le32(4) == 0 } else { blocks.holds_link(block, 4, next) })
    and appears_at(block, payload, payload_start)
}

pub fn encode(payload: [u8], next: Link?) -> Block {
  require payload.size <= max_payload

  // Whatever its payload, it can't be mistaken for a new-style page.
  claim not page.is_new_style(result)
  claim holds(result, payload, next)

  var block: Block = [0; block_size]
  block.store_le16(2, u16(payload.size))
  blocks.store_link(edit block, 4, next)
  block[payload_start..payload_start + payload.size].copy_from(payload)
  block[0] = tag
  block
}

// Encodes a chain's last block, with a stamp in place of the checksum of a next one.
pub fn encode_last(payload: [u8], stamp: u32) -> Block {
  require payload.size <= max_payload
  claim not page.is_new_style(result)
  claim holds(result, payload, none)

  var block = encode(payload, none)
  block.store_le32(8, stamp)
  block
}

// Adds one block's payload to `into`, and returns the link to the next.
pub fn read_block(link: Link, edit into: List<u8>) -> Link? fails Problem {
  claim every blocks.follow(_) returned found {
    every payload: List<u8> {
      every next: Link? {
        if holds(found, payload, next) and next?.at != 0 {
          succeeds and result == next and into == old into + payload
        }
      }
    }
  }

  block = blocks.follow(link)
  size = Int(block.load_le16(2))
  if block[0] != tag or size > max_payload { fail :damaged(link.at) }
  into.extend(block[payload_start..payload_start + size])
  blocks.load_link(block, 4)
}

// Goes along a chain, and returns its first damaged block, if it comes to one. `step` is given each
// link, and an empty list to read that block into. It returns the next link, or none to stop.
pub fn walk(first: Link?, step: fn(Link, edit List<u8>) -> Link? fails Problem) -> u32?
    fails Problem {
  var next = first, payload = List<u8>()
  while next is some(link) {
    next = step(link, edit payload) catch :damaged(at) { return at }
    payload.clear()
  }

  none
}
