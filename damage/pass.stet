// Looks for damage, a few blocks at a time. An edit may use any block again, so a pass remembers
// its place as a key, and each call finds its way there from the saved header, with no cache.

import ../device { Device }
import ../file/blocks { Link }
import ../file/chain
import ../file/draft
import ../file/header { Header }
import ../file/problem { Problem }
import ../tree/cell
import ../tree/node { Node }
import ./finding { Finding, KeyRange }

// What a pass has yet to check starts here.
pub type Place =
  | at_key(List<u8>)
  | in_value(List<u8>, Trail)
  | at_free_list
  | in_free_list(Trail)
  | finished

// A place in a chain. A link's checksum covers the links after it, so `next` is still in the chain
// for as long as that starts at `first`. Once it doesn't, `next` may be anything, and the pass
// skips the chain. If it started again, an app that keeps replacing a value would stall it.
pub type Trail { first: Link, next: Link }

pub const beginning = Place.at_key([])

// One call's share of a pass.
pub type Walk { pub place: Place, pub findings: List<Finding> = [], remaining: Size }

// Reads the pages that lead to `place`, and then up to `allowance` more blocks.
pub fn advance(saved: Header, place: Place, allowance: Size) -> Walk fails Problem {
  claim if succeeds { Device.read.calls.size <= saved.height + 1 + allowance }
  claim if succeeds { blocks.no_read_failed() }

  var walk = Walk { place, remaining: allowance }
  if place is :at_key(start) | :in_value(start, _) {
    if node.root_of(saved) is some(root) {
      _ = walk.check_page(root, KeyRange {}, start, leads_to_start: true)
    } else {
      walk.place = :at_free_list
    }
  }

  if walk.place is :at_free_list | :in_free_list(_) { walk.check_free_list(saved.free.more) }
  walk
}

// Checks a page and what's under it from `start` on. Returns false if the allowance ran out first.
fn Walk.check_page(
  edit self,
  current: Node,
  keys: KeyRange,
  start: [u8],
  leads_to_start: Bool,
) -> Bool fails Problem {
  decreases current.height
  claim if succeeds { blocks.no_read_failed() }
  claim if succeeds {
    uncounted = if leads_to_start { current.height + 1 } else { 0 }
    Device.read.calls.size <= old @remaining - @remaining + uncounted
  }

  // If the way back to its place counted, a call with a small allowance would never get further.
  is_on_the_way = leads_to_start and (not current.is_leaf() or @place is :in_value(_, _))
  if not is_on_the_way and not @spend() { return false }
  contents = current.read_rows() catch :damaged(_) {
    @findings.push(finding.of_page(keys, current.child.link))
    @pass_range(keys)
    return true
  }

  first = contents.row_for(start)
  for row in first..contents.count() {
    invariant Device.read.calls.size
      <= old @remaining
        - @remaining
        + if not leads_to_start { 0 } else if row == first { 1 } else { current.height + 1 }

    if not current.is_leaf() {
      child = current.below(contents.cell(row))
      child_keys = finding.range_of_child(keys, contents, row)
      if not @check_page(child, child_keys, start, leads_to_start and row == first) { return false }
    } else if contents.key(row) >= start {
      link = cell.chain_of(contents.cell(row), current.at()) else continue
      if not @check_value(contents.key(row), link) { return false }
    }
  }

  @pass_range(keys)
  true
}

fn Walk.pass_range(edit self, keys: KeyRange) {
  @place = if keys.end is some(end) { :at_key(end) } else { :at_free_list }
}

// Returns false if the allowance ran out first.
fn Walk.check_value(edit self, key: [u8], first: Link) -> Bool fails Problem {
  resumed: Trail? = if @place is :in_value(paused_key, trail) and paused_key == key {
    trail
  } else {
    none
  }

  outcome = @check_chain(first, resumed, chain.read_block)
  match outcome {
    :intact | :skipped => {}
    :damaged => @findings.push(finding.of_value(key))
    :paused(trail) => @place = :in_value(key, trail)
  }

  outcome is not :paused(_)
}

fn Walk.check_free_list(edit self, head: Link?) fails Problem {
  claim if succeeds { Device.read.calls.size <= old @remaining }

  resumed: Trail? = if @place is :in_free_list(trail) { trail } else { none }
  @place = :finished
  first = head else return
  match @check_chain(first, resumed, draft.read_free_list) {
    :intact | :skipped => {}
    :damaged => @findings.push(finding.of_free_list())

    // Discarding these findings may change the chain, so the next call takes it from the top.
    :paused(_) if not @findings.is_empty() => @place = :at_free_list
    :paused(trail) => @place = :in_free_list(trail)
  }
}

type Outcome = intact | skipped | damaged | paused(Trail)

// Checks the chain that starts at `first`, or the rest of it if an earlier call paused there.
fn Walk.check_chain(
  edit self,
  first: Link,
  resumed: Trail?,
  read_block: fn(Link, edit List<u8>) -> Link? fails Problem,
) -> Outcome fails Problem {
  if resumed is some(trail) and trail.first != first { return :skipped }
  var outcome = Outcome.intact
  damage = chain.walk(resumed?.next else first, (link, edit payload) => {
    if @spend() { return read_block(link, edit payload) }
    outcome = :paused(Trail { first, next: link })
    none
  })

  if damage is none { outcome } else { :damaged }
}

// Takes one block from the allowance, if it has any left.
fn Walk.spend(edit self) -> Bool {
  @remaining = Size.of(@remaining - 1) else return false
  true
}
