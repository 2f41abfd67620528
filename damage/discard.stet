// Gives up what a finding names. A finding may be old, so the damage has to be found again first.

import ../device { Device }
import ../file/blocks
import ../file/chain
import ../file/draft { Draft }
import ../file/header { Header }
import ../file/problem { Problem }
import ../format/rows { Rows }
import ../tree/cell
import ../tree/node { Node }
import ./finding { Finding, KeyRange }

// Whether this call has met damage of the finding's kind. A page has to be one that the finding
// names.
pub spec fn was_found_again(target: Finding) -> Bool {
  match target.loss {
    :range(_) => any Node.read_rows(page) failed :damaged(_) {
      any finding.names_page(found, _, link) returned true {
        found == target and link == page.child.link
      }
    }
    :value(_) => chain.read_block failed :damaged(_)
    :free_list => draft.read_free_list failed :damaged(_)
  }
}

// Returns whether it gave anything up. If it didn't, there's nothing to commit.
pub fn apply(edit draft: Draft, edit root: Node?, target: Finding) -> Bool fails Problem {
  claim before Device.write(at, block) { (old draft.stage).allows(at, block) }
  claim if succeeds { blocks.no_read_failed() }
  claim if succeeds and result { was_found_again(target) }
  claim if target.loss is :free_list { root == old root }

  key: List<u8> = match target.loss {
    :range(keys) => keys.start else []
    :value(own) => own
    :free_list => return draft.discard_damaged_free_list()
  }

  top = root else return false
  var level = Rows()
  if not rewrite(edit draft, top, KeyRange {}, key, target, edit level) { return false }
  root = node.write_root(edit draft, top.height, level)
  true
}

// Whether `apply` would give anything up, found without writing a new-style page. It tries the
// whole discard, so one that has no room for its pages fails here, while an upgrade is still
// unused.
pub fn would_give_up(saved: Header, target: Finding) -> Bool fails Problem {
  claim before Device.write(at, block) { at >= 2 and block[0] != 'N' }

  var trial = Draft.trial(saved), root = node.root_of(saved)
  apply(edit trial, edit root, target)
}

// Looks for the target on the way to `key`. If it's there, this releases the page, and adds its
// other rows to `out` for the caller to write. Unlike an edit, it never takes in a neighboring
// page, which may be damaged too.
fn rewrite(
  edit draft: Draft,
  current: Node,
  keys: KeyRange,
  key: [u8],
  target: Finding,
  edit out: Rows,
) -> Bool fails Problem {
  decreases current.height
  claim before Device.write(at, block) { (old draft.stage).allows(at, block) }
  claim if succeeds { blocks.no_read_failed() }
  claim if succeeds and result { was_found_again(target) }

  // A page that can be read loses at most one row. In a leaf, that has the finding's key.
  claim if succeeds and result {
    (any Node.read_rows(page) failed :damaged(_) { page == current })
      or any Node.read_rows(page) returned contents {
        items = contents.items()
        row = contents.row_for(key)
        page == current
          and row < items.size
          and (not current.is_leaf() or (target.loss is :value(told) and told == items[row].key))
          and ((old out).items() + items[..row]).is_prefix_of(out.items())
          and out.items().last_items(items.size - row - 1) == items[row + 1..]
      }
  }

  contents = current.read_rows() catch :damaged(_) {
    if not finding.names_page(target, keys, current.child.link) { return false }
    draft.release(current.child.link)
    return true
  }

  row = contents.row_for(key)
  keep(contents, 0, row, edit out)
  if current.is_leaf() {
    if target.loss != :value(contents.key(row)) { return false }
    if not cell.is_damaged(contents.cell(row), current.at()) { return false }
    cell.release(edit draft, contents.cell(row), current.at())
  } else {
    var run = Rows()
    child = current.below(contents.cell(row))
    child_keys = finding.range_of_child(keys, contents, row)
    if not rewrite(edit draft, child, child_keys, key, target, edit run) { return false }
    node.write_pages(edit draft, child.height, edit run, edit out)
  }

  keep(contents, row + 1, contents.count(), edit out)
  draft.release(current.child.link)
  true
}

fn keep(contents: Rows, first: Int, end: Int, edit out: Rows) {
  require 0 <= first <= end <= contents.count()
  claim out.items() == (old out).items() + contents.items()[first..end]

  for row in first..end { out.push(contents.key(row), contents.cell(row)) }
}
