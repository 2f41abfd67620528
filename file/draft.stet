// The blocks of a change that isn't committed yet. It writes only to blocks that the saved header
// calls free, so a draft that's abandoned or killed leaves the store as it was.

import ../device { Block, Device }
import ../format/page
import ./blocks { Link }
import ./chain
import ./header { FreeBlocks, Header, Stage, first_page, max_listed_free }
import ./problem { Problem }

// How many free blocks move to the chain at once. It's half of what the header lists, so that small
// changes go a long time without touching the chain.
const spill_size = max_listed_free / 2

pub type Draft {
  // The stage in the saved header.
  pub readonly stage: Stage,
  free: FreeBlocks,

  // These become free at the commit. Until then, the saved header still leads to them.
  released: List<u32> = [],

  // If so, a damaged list of free blocks is left as it is, and the file grows instead.
  avoids_damage: Bool,
}
  claim every method { @stage == old @stage }

pub fn Draft.new(saved: Header, avoids_damage: Bool = false) -> Draft {
  claim result.stage == saved.stage

  Draft { stage: saved.stage, free: saved.free, avoids_damage }
}

// A draft that's only for trying a change out. It writes old-style pages at any stage, so it leaves
// nothing to scrub.
pub fn Draft.trial(saved: Header) -> Draft {
  claim result.stage is :old_only

  Draft { stage: :old_only, free: saved.free, avoids_damage: true }
}

// Writes a block to a free place.
pub fn Draft.write(edit self, block: Block) -> Link fails Problem {
  // The mark alone isn't enough, since a reverse sweep doesn't look at any block twice.
  proved require if page.is_new_style(block) { @stage is :upgrading }
  claim before Device.write(at, written) { (old @stage).allows(at, written) }
  claim if succeeds {
    result.at >= 2
      and result == blocks.link_to(result.at, block)
      and any Device.write(at, written) returned :done { at == result.at and written == block }
  }

  at = @allocate()
  @write_at(at, block)
}

fn Draft.write_at(self, at: u32, block: Block) -> Link fails Problem {
  proved require if page.is_new_style(block) { @stage is :upgrading }

  if at < first_page { fail :damaged(at) }
  blocks.write(at, block)
  blocks.link_to(at, block)
}

pub fn Draft.release(edit self, link: Link) { @released.push(link.at) }

// If the chain of free blocks is damaged, gives up the lists from the damage on, and returns true.
// The earlier ones link to the damage, so they're taken out for `finish` to write again.
pub fn Draft.discard_damaged_free_list(edit self) -> Bool fails Problem {
  var traced = List<u32>(), visited = List<u32>()
  damage = chain.walk(@free.more, (link, edit payload) => {
    visited.push(link.at)
    next = read_free_list(link, edit payload)
    traced.extend(payload.load_le32s(at => at))
    next
  })

  if damage is none { return false }
  @free.more = none
  @free.listed.extend(traced)
  @released.extend(visited)
  true
}

// Returns what will be free after the commit. What the header has no room for goes to the chain.
pub fn Draft.finish(take self) -> FreeBlocks fails Problem {
  claim before Device.write(at, block) { (old @stage).allows(at, block) }
  claim if succeeds { result.listed.size <= max_listed_free }
  claim if succeeds { blocks.no_read_failed() }

  // Every list gets its place before any joins the chain. Once one has joined, an allocation could
  // take a released block from it, which the saved header still leads to.
  var spills = List<(List<u32>, u32)>()
  while @next_spill() is some(free_blocks) { spills.push((free_blocks, @allocate())) }
  for (free_blocks, at) in spills {
    var payload = List<u8>()
    payload.put_le32s(free_blocks, block => block)
    @free.more = @write_at(at, chain.encode(payload, @free.more))
  }

  @free.listed.extend(@released)
  @free
}

// Takes out the next list of blocks for the chain, if there are too many for the header.
fn Draft.next_spill(edit self) -> List<u32>? {
  if @released.size >= spill_size { return @released.split_off(@released.size - spill_size) }
  if @free.listed.size + @released.size <= max_listed_free { return none }
  @free.listed.split_off(@free.listed.size - spill_size)
}

fn Draft.allocate(edit self) -> u32 fails Problem {
  @refill()
  if @free.listed.pop() is some(at) { return at }
  if @free.end == u32.max_value() { fail :disk_full }
  @free.end += 1
  @free.end - 1
}

// If no free block is listed, takes some from the chain.
fn Draft.refill(edit self) fails Problem {
  if not @free.listed.is_empty() { return }
  link = @free.more else return
  var payload = List<u8>()
  @free.more = read_free_list(link, edit payload) catch :damaged(at) {
    if @avoids_damage { return }
    fail :damaged(at)
  }

  @free.listed = payload.load_le32s(at => at)
  @release(link)
}

// Replaces `payload` with that of a block in the chain of free blocks, and returns the next link.
pub fn read_free_list(link: Link, edit payload: List<u8>) -> Link? fails Problem {
  payload.clear()
  next = chain.read_block(link, edit payload)
  if payload.size != 4 * spill_size { fail :damaged(link.at) }
  next
}
