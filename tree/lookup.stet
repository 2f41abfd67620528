// Reads records from leaves of either layout. Reading never converts a page.

import ../file/blocks
import ../file/problem { Problem }
import ../format/page
import ./cell
import ./node { Node }

pub fn get(root: Node, key: [u8]) -> List<u8>? fails Problem {
  var current = root
  while not current.is_leaf() {
    decreases current.height

    children = current.read_rows()
    current = current.below(children.cell(children.row_for(key)))
  }

  block = blocks.follow(current.child.link)
  found = page.find(current.kind(), block, key) catch _ { fail :damaged(current.at()) }
  var value = List<u8>()
  cell.load(try found, current.at(), edit value)
  value
}

// Visits the records from `start` on, and returns false if `visit` stopped it by returning false.
pub fn scan<E>(current: Node, start: [u8], visit: fn([u8], [u8]) -> Bool fails E) -> Bool
    fails Problem | E {
  decreases current.height

  contents = current.read_rows()
  var value = List<u8>()
  for row in contents.row_for(start)..contents.count() {
    if not current.is_leaf() {
      if not scan(current.below(contents.cell(row)), start, visit) { return false }
    } else if contents.key(row) >= start {
      cell.load(contents.cell(row), current.at(), edit value)
      if not visit(contents.key(row), value) { return false }
    }
  }

  true
}
