import ../device { Device }
import ../simulated { SimulatedDisk }

type Count = Int where 0 <= it <= 1600
data Round { writes: Count, releases: Count }
type Rounds = List<Round> where it.size <= 6

fn all_free(free: FreeBlocks) -> (List<u32>, List<u32>) {
  var payload = List<u8>(), chain_blocks = List<u32>(), next = free.more
  while next is some(link) {
    chain_blocks.push(link.at)
    next = chain.read_block(link, edit payload)
  }

  (free.listed + payload.load_le32s(at => at), chain_blocks)
}

// Commits each round, checks where its blocks went, and returns the file's final size.
fn play(rounds: [Round]) -> u32 {
  var saved = Header {}, live = List<Link>()
  for round in rounds {
    var draft = Draft(saved)
    were_free = Set.of(all_free(saved.free).0)
    for link in live.split_off(max(0, live.size - round.releases)) { draft.release(link) }
    for _ in 0..round.writes {
      link = draft.write(chain.encode("live", none))
      expect were_free.has(link.at) or link.at >= saved.free.end
      live.push(link)
    }

    saved.free = draft.finish()
    (free, chain_blocks) = all_free(saved.free)
    owned = (live.map(link => link.at) + free + chain_blocks).sorted()
    expect owned == List.filled_by(saved.free.end - first_page, i => u32(i) + first_page)
    expect saved.free.listed.size <= max_listed_free
  }

  saved.free.end
}

with Device = SimulatedDisk()

test "no block is lost, owned twice, or overwritten while it's in use" (rounds: Rounds) {
  _ = play(rounds)
}

test "a spill works whether or not the listed blocks have just run out" {
  _ = play([
    Round { writes: 1600, releases: 0 },
    Round { writes: 0, releases: 1100 },
    Round { writes: each(99..=101), releases: 500 },
    Round { writes: 1, releases: 499 },
  ])
}

test "small releases spill once the header is full" {
  _ = play(
    [Round { writes: 1600, releases: 0 }] + List.filled(4, Round { writes: 0, releases: 400 })
  )
}

test "a free list that names a copy of the header is damage" {
  at = each(u32(0), 1)
  var draft = Draft(Header { free: FreeBlocks { listed: [at] } })
  expect draft.write(chain.encode("live", none)) fails :damaged(at)
  expect Device.writes == 0
}

test "a block of the free chain that has the wrong size is damage" {
  block = chain.encode([9, 0, 0, 0], none)
  blocks.write(2, block)
  var draft = Draft(Header { free: FreeBlocks { end: 10, more: blocks.link_to(2, block) } })
  expect draft.write(block) fails :damaged(2)
}

test "a file with no block numbers left is full" {
  var draft = Draft(Header { free: FreeBlocks { end: u32.max_value() } })
  expect draft.write(chain.encode("live", none)) fails :disk_full
}

test "freed blocks are used again" {
  expect play(List.filled(8, Round { writes: 1500, releases: 1500 })) < 3020
}
