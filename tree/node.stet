// The pages form a B+ tree. A branch has a row for each child, whose key is the least key under
// that child, and whose cell has the link and the counts.

import ../device { Block, Device }
import ../file/blocks { Link }
import ../file/draft { Draft }
import ../file/header { Child, Header }
import ../file/problem { Problem }
import ../format/page { Kind, Portion }
import ../format/rows { Row, Rows }
import ./cell

pub data Node { child: Child, height: u8 }

pub fn root_of(saved: Header) -> Node? { Node { child: try saved.root, height: saved.height } }

pub fn Node.at(self) -> u32 { @child.link.at }

pub fn Node.is_leaf(self) -> Bool { @height == 0 }

pub fn Node.kind(self) -> Kind {
  if not @is_leaf() { :branch } else if @child.new_pages > 0 { :new_leaf } else { :old_leaf }
}

// Adds this page's rows to `into`.
pub fn Node.read_into(self, edit into: Rows) fails Problem {
  claim if succeeds {
    any Device.read(at, block) returned :done {
      blocks.link_to(at, block) == @child.link and every items: List<Row> {
        if page.holds(@kind(), block, items) { into.items() == (old into).items() + items }
      }
    }
  }

  block = blocks.follow(@child.link)
  page.decode(@kind(), block, edit into) catch _ { fail :damaged(@at()) }
}

pub fn Node.read_rows(self) -> Rows fails Problem {
  var contents = Rows()
  @read_into(edit contents)
  contents
}

// The node that one of this branch's cells leads to.
pub fn Node.below(self, child_cell: [u8]) -> Node fails Problem {
  Node { child: header.child_from(child_cell) else fail :damaged(@at()), height: @height - 1 }
}

// Whether a branch's row links to this block, which has exactly these rows. If it's a leaf, the
// row's counts say which layout it has.
spec fn describes(row: Row, kind: Kind, link: Link, block: Block, items: [Row]) -> Bool {
  opaque
  items.size > 0
    and row.key == items[0].key
    and row.cell.size == header.child_size
    and header.child_from(row.cell) is some(child)
    and child.link == link
    and page.holds(kind, block, items)
    and match kind {
      :old_leaf => child.old_pages == 1 and child.new_pages == 0
      :new_leaf => child.old_pages == 0 and child.new_pages == 1
      :branch => true
    }
}

spec fn leads_to(row: Row, kind: Kind, items: [Row]) -> Bool {
  any Draft.write(_, block) returned link { describes(row, kind, link, block, items) }
}

pub fn split(kind: Kind, run: Rows) -> List<Portion> { page.split(kind, run, cell.is_sealed) }

// Empties `run` into as many pages as it needs, and adds a row for each of them to `parent`.
pub fn write_pages(edit draft: Draft, height: u8, edit run: Rows, edit parent: Rows) fails Problem {
  spec items = (old run).items()
  spec wanted = if height == 0 { (old draft.stage).leaf_kind() } else { Kind.branch }
  spec portions = split(wanted, old run)
  spec start = (old parent).count()

  claim if succeeds {
    run.count() == 0
      and parent.count() == start + portions.size
      and parent.items()[..start] == (old parent).items()
      and every i, portion in portions {
        leads_to(parent.items()[start + i], wanted, items[portion.first..portion.end])
      }
  }

  kind = if height == 0 { draft.stage.leaf_kind() } else { Kind.branch }
  for done, portion in split(kind, run) {
    // Each page so far has its row in the parent.
    invariant parent.count() == start + done and parent.items()[..start] == (old parent).items()

    // And that row leads to it.
    invariant every i in 0..done {
      leads_to(parent.items()[start + i], wanted, items[portions[i].first..portions[i].end])
    }

    write_page(edit draft, kind, run, portion, edit parent)
  }

  run.clear()
}

fn write_page(edit draft: Draft, kind: Kind, run: Rows, portion: Portion, edit parent: Rows)
    fails Problem {
  spec start = (old parent).count()

  proved require portion.fits(kind, run.items())
  proved require kind is not :new_leaf or draft.stage is :upgrading
  claim draft.stage == old draft.stage
  claim if succeeds {
    parent.count() == start + 1
      and parent.items()[..start] == (old parent).items()
      and leads_to(parent.items()[start], kind, run.items()[portion.first..portion.end])
  }

  block = page.encode(kind, run, portion)
  link = draft.write(block)
  (old_pages, new_pages) = count_leaves(kind, run, portion) else fail :damaged(link.at)
  parent.push(run.key(portion.first), Child { link, old_pages, new_pages }.bytes())
}

// The counts are always worked out from what's written, so they can't drift.
fn count_leaves(kind: Kind, run: Rows, portion: Portion) -> (u32, u32)? {
  claim if kind is :old_leaf { result == (1, 0) }
  claim if kind is :new_leaf { result == (0, 1) }

  var old_pages: u32 = 0, new_pages: u32 = 0
  match kind {
    :old_leaf => old_pages = 1
    :new_leaf => new_pages = 1
    :branch => for row in portion.first..portion.end {
      child = try header.child_from(run.cell(row))
      old_pages = try old_pages.checked_add(child.old_pages)
      new_pages = try new_pages.checked_add(child.new_pages)
    }
  }

  (old_pages, new_pages)
}

// Writes all the rows of the top level, which makes the tree taller or shorter if it has to.
pub fn write_root(edit draft: Draft, height: u8, take level: Rows) -> Node? fails Problem {
  if level.count() == 0 { return none }
  var level_height = height
  while level_height == 0 or level.count() > 1 {
    var parent = Rows()
    write_pages(edit draft, level_height, edit level, edit parent)
    level = parent
    level_height += 1
  }

  Node { child: header.child_from(level.cell(0)) else fail :damaged(0), height: level_height - 1 }
}
