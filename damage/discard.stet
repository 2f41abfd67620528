// Gives up what a finding names. A finding may be old, so the damage has to be found again first.

import ../file/draft { Draft }
import ../file/problem { Problem }
import ../format/rows { Rows }
import ../tree/cell
import ../tree/node { Node }
import ./finding { Finding, KeyRange }

// Returns whether it gave anything up. If it didn't, there's nothing to commit.
pub fn apply(edit draft: Draft, edit root: Node?, target: Finding) -> Bool fails Problem {
  key: List<u8> = match target.loss {
    :range(keys) => keys.start else []
    :value(own) => own
    :free_list => return draft.discard_damaged_free_list()
  }

  top = root else return false
  var level = Rows()
  if not rewrite(edit draft, top, KeyRange {}, key, target, edit level) { return false }
  root = node.write_root(edit draft, top.height, level)
  true
}

// Looks for the target on the way to `key`. If it's there, this releases the page, and adds its
// other rows to `out` for the caller to write. Unlike an edit, it never takes in a neighboring
// page, which may be damaged too.
fn rewrite(
  edit draft: Draft,
  current: Node,
  keys: KeyRange,
  key: [u8],
  target: Finding,
  edit out: Rows,
) -> Bool fails Problem {
  decreases current.height

  contents = current.read_rows() catch :damaged(_) {
    if not finding.names_page(target, keys, current.child.link) { return false }
    draft.release(current.child.link)
    return true
  }

  row = contents.row_for(key)
  for kept in 0..row { out.push(contents.key(kept), contents.cell(kept)) }
  if current.is_leaf() {
    if target.loss != :value(contents.key(row)) { return false }
    if not cell.is_damaged(contents.cell(row), current.at()) { return false }
    cell.release(edit draft, contents.cell(row), current.at())
  } else {
    var run = Rows()
    child = current.below(contents.cell(row))
    child_keys = finding.range_of_child(keys, contents, row)
    if not rewrite(edit draft, child, child_keys, key, target, edit run) { return false }
    node.write_pages(edit draft, child.height, edit run, edit out)
  }

  for kept in row + 1..contents.count() { out.push(contents.key(kept), contents.cell(kept)) }
  draft.release(current.child.link)
  true
}
