// Applies a batch of changes in one pass, which writes each page that they touch once.

import ../device { Device }
import ../file/draft { Draft }
import ../file/problem { Problem }
import ../format/page
import ../format/rows { Rows }
import ./cell
import ./node { Node }

// With no value, it removes the key.
pub data Change { key: [u8], value: [u8]? }

// Returns the new root. The changes have to be sorted by key, and the last for each key wins.
pub fn apply(edit draft: Draft, root: Node?, changes: [Change]) -> Node? fails Problem {
  claim before Device.write(at, block) { (old draft.stage).allows(at, block) }

  var level = Rows()
  if root is some(top) {
    rewrite(edit draft, top, changes, edit level)
  } else {
    merge(edit draft, Rows(), 0, changes, edit level)
  }

  node.write_root(edit draft, root?.height else 0, level)
}

// Releases a page, and adds its changed rows to `out` for the caller to write.
fn rewrite(edit draft: Draft, current: Node, changes: [Change], edit out: Rows) fails Problem {
  decreases current.height

  contents = current.read_rows()
  draft.release(current.child.link)
  if current.is_leaf() {
    return merge(edit draft, contents, current.at(), changes, edit out)
  }

  // Neighbors that change are packed together, and a run that's left sparse takes in the next one.
  var run = Rows(), rest = changes
  for row in 0..contents.count() {
    var own = rest.size
    if row + 1 < contents.count() {
      own = rest.partition_point(change => change.key < contents.key(row + 1))
    }

    if own > 0 or page.is_sparse(run) {
      rewrite(edit draft, current.below(contents.cell(row)), rest[..own], edit run)
      rest = rest[own..]
    } else {
      node.write_pages(edit draft, current.height - 1, edit run, edit out)
      out.push(contents.key(row), contents.cell(row))
    }
  }

  node.write_pages(edit draft, current.height - 1, edit run, edit out)
}

// Adds the rows of the leaf in block `at` to `out`, with the changes made.
fn merge(edit draft: Draft, leaf: Rows, at: u32, changes: [Change], edit out: Rows) fails Problem {
  var row = 0, new_cell = List<u8>()
  for i, change in changes {
    if changes.get(i + 1) is some(next) and next.key == change.key { continue }
    while row < leaf.count() and leaf.key(row) < change.key {
      out.push(leaf.key(row), leaf.cell(row))
      row += 1
    }

    if row < leaf.count() and leaf.key(row) == change.key {
      cell.release(edit draft, leaf.cell(row), at)
      row += 1
    }

    if change.value is some(value) {
      cell.store(edit draft, value, edit new_cell)
      out.push(change.key, new_cell)
    }
  }

  for kept in row..leaf.count() { out.push(leaf.key(kept), leaf.cell(kept)) }
}
