// Converts pages that no edit has reached. The counts in the branches lead straight to them, so
// there is no cursor to keep, and no time goes on pages that are done.

import ../device { Device }
import ../file/draft { Draft }
import ../file/problem { Problem }
import ../format/page { Kind }
import ../format/rows { Rows }
import ./node { Node }

// Whether any leaf under this node isn't of the wanted kind.
pub fn is_needed(current: Node, wanted: Kind) -> Bool {
  if wanted is :new_leaf { current.child.old_pages > 0 } else { current.child.new_pages > 0 }
}

// How many leaves have been decoded so far, which a leaf has to be before it's converted.
pub spec fn leaves_read() -> Int {
  page.decode(:old_leaf).calls.size + page.decode(:new_leaf).calls.size
}

// Converts up to `allowance` leaves, and returns the new root.
pub fn some_leaves(edit draft: Draft, root: Node, allowance: Size) -> Node? fails Problem {
  require allowance > 0
  claim if succeeds { leaves_read() <= allowance }
  claim before Device.write(at, block) { (old draft.stage).allows(at, block) }

  var level = Rows(), remaining: Size = allowance
  rewrite(edit draft, root, edit remaining, edit level)
  node.write_root(edit draft, root.height, level)
}

// Releases a page, and adds its rows to `out` for the caller to write.
fn rewrite(edit draft: Draft, current: Node, edit remaining: Size, edit out: Rows) fails Problem {
  decreases current.height
  proved require remaining > 0
  claim if succeeds { leaves_read() == old remaining - remaining }
  claim before Device.write(at, block) { (old draft.stage).allows(at, block) }

  draft.release(current.child.link)
  if current.is_leaf() {
    remaining -= 1
    return current.read_into(edit out)
  }

  // Neighbors are packed together, so ten full pages that each overflow needn't become twenty.
  var run = Rows()
  children = current.read_rows()
  for row in 0..children.count() {
    child = current.below(children.cell(row))
    if remaining > 0 and is_needed(child, draft.stage.leaf_kind()) {
      rewrite(edit draft, child, edit remaining, edit run)
    } else {
      node.write_pages(edit draft, child.height, edit run, edit out)
      out.push(children.key(row), children.cell(row))
    }
  }

  node.write_pages(edit draft, current.height - 1, edit run, edit out)
}
