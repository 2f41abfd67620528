// Reads records from leaves of either layout. Reading never converts a page.

import ../file/blocks
import ../file/problem { Problem }
import ../format/page
import ./cell
import ./node { Node }
import ../format/rows { Rows }

// About 8 MB, which has all the branches of a 500 MB file with short keys.
const max_cached_branches = 1024

// Decoded branches, so that most lookups read only a leaf. They're found by block, and a commit may
// reuse a block, so a cache is good for only one version of the tree.
pub type BranchCache { branches: Map<u32, Rows> }

pub fn BranchCache.new() -> BranchCache { BranchCache { branches: Map() } }

fn BranchCache.child_for(edit self, branch: Node, key: [u8]) -> Node fails Problem {
  if @branches.size > max_cached_branches { @branches = Map() }
  children = @branches.get_or_insert_by(branch.at(), () => branch.read_rows())
  branch.below(children.cell(children.row_for(key)))
}

pub fn get(edit cache: BranchCache, root: Node, key: [u8]) -> List<u8>? fails Problem {
  var current = root
  while not current.is_leaf() {
    decreases current.height

    current = cache.child_for(current, key)
  }

  block = blocks.follow(current.child.link)
  found = page.find(current.kind(), block, key) catch _ { fail :damaged(current.at()) }
  var value = List<u8>()
  cell.load(try found, current.at(), edit value)
  value
}

// Visits the records from `start` on, and returns false if `visit` stopped it by returning false.
pub fn scan<E>(current: Node, start: [u8], visit: fn([u8], [u8]) -> Bool fails E) -> Bool
    fails Problem | E {
  decreases current.height

  contents = current.read_rows()
  var value = List<u8>()
  for row in contents.row_for(start)..contents.count() {
    if not current.is_leaf() {
      if not scan(current.below(contents.cell(row)), start, visit) { return false }
    } else if contents.key(row) >= start {
      cell.load(contents.cell(row), current.at(), edit value)
      if not visit(contents.key(row), value) { return false }
    }
  }

  true
}
