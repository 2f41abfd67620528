// Looks for damage, a few blocks at a time. An edit may use any block again, so a pass remembers
// its place as a key, and each call finds its way there from the saved header, with no cache.

import ../file/header { Header }
import ../file/problem { Problem }
import ../tree/node { Node }
import ./finding { Finding, KeyRange }

// The least key that a pass has yet to check.
pub type Place = at_key(List<u8>) | finished

pub const beginning = Place.at_key([])

// One call's share of a pass.
pub type Walk { pub place: Place, pub findings: List<Finding> = [], remaining: Size }

// Reads the pages that lead to `place`, and then up to `allowance` more blocks.
pub fn advance(saved: Header, place: Place, allowance: Size) -> Walk fails Problem {
  var walk = Walk { place, remaining: allowance }
  if place is :at_key(start) {
    if node.root_of(saved) is some(root) {
      _ = walk.check_page(root, KeyRange {}, start, leads_to_start: true)
    } else {
      walk.pass_range(KeyRange {})
    }
  }

  walk
}

// Checks a page and what's under it from `start` on. Returns false if the allowance ran out first.
fn Walk.check_page(
  edit self,
  current: Node,
  keys: KeyRange,
  start: [u8],
  leads_to_start: Bool,
) -> Bool fails Problem {
  decreases current.height

  // If the way back to its place counted, a call with a small allowance would never get further.
  is_on_the_way = leads_to_start and not current.is_leaf()
  if not is_on_the_way and not @spend() { return false }
  contents = current.read_rows() catch :damaged(_) {
    @findings.push(finding.of_page(keys, current.child.link))
    @pass_range(keys)
    return true
  }

  first = contents.row_for(start)
  for row in first..contents.count() {
    if not current.is_leaf() {
      child = current.below(contents.cell(row))
      child_keys = finding.range_of_child(keys, contents, row)
      if not @check_page(child, child_keys, start, leads_to_start and row == first) { return false }
    }
  }

  @pass_range(keys)
  true
}

fn Walk.pass_range(edit self, keys: KeyRange) {
  @place = if keys.end is some(end) { :at_key(end) } else { :finished }
}

// Takes one block from the allowance, if it has any left.
fn Walk.spend(edit self) -> Bool {
  @remaining = Size.of(@remaining - 1) else return false
  true
}
