// Reads records from leaves of either layout. Reading never converts a page.

import ../file/blocks
import ../file/problem { Problem }
import ../format/page
import ./cell
import ./node { Node }

pub fn get(root: Node, key: [u8]) -> List<u8>? fails Problem {
  var current = root
  while not current.is_leaf() {
    decreases current.height

    children = current.read_rows()
    current = current.below(children.cell(children.row_for(key)))
  }

  block = blocks.follow(current.child.link)
  found = page.find(current.kind(), block, key) catch _ { fail :damaged(current.at()) }
  var value = List<u8>()
  cell.load(try found, current.at(), edit value)
  value
}
