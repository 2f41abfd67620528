import ../simulated { SimulatedDisk }

const sample = Header {
  stage: :reversing(Unscrubbed { first: 7, end: none }),
  root: Child { link: Link { at: 5, checksum: 99 }, old_pages: 3, new_pages: 4 },
  height: 1,
  free: FreeBlocks { end: 20, listed: [9, 8], more: Link { at: 6, checksum: 98 } },
}

fn disk_of(contents: [Block]) -> SimulatedDisk {
  var disk = SimulatedDisk()
  with Device = edit disk {
    for at, block in contents { blocks.write(u32(at), block) }
    blocks.sync()
  }

  disk
}

fn loaded(take disk: SimulatedDisk) -> Header {
  with Device = edit disk { load().header }
}

test "a header reads back as it was saved" (stage: Stage) {
  is_unused = stage is :upgrading and each(false, true)
  root = if stage is :old_only or is_unused { none } else { sample.root }
  header = Header { ..sample, stage, root }
  with Device = disk_of([header.encode(is_unused)]) {
    expect load() == Loaded { header, is_unused }
  }
}

test "a header's bytes are as documented" {
  words = sample.encode()[12..68].load_le32s(word => word)
  expect words == [3, 7, 1, 5, 99, 3, 4, 20, 6, 98, 2, 9, 8, 0]
  expect sample.encode().starts_with("apiece.1") and sample.encode().load_le32(8) == 0xc5194129
}

test "a reversal's end comes after the longest list of free blocks" {
  header = Header {
    stage: :reversing(Unscrubbed { first: 7, end: 71 }),
    free: FreeBlocks { listed: List.filled(max_listed_free, u32(9)) },
  }

  expect header.encode()[4052..4064].load_le32s(word => word) == [9, 71, 0]
  expect loaded(disk_of([header.encode()])) == header
}

test "an unused upgrade sets no flag but the mark, and can't count a new-style page" {
  expect Header { stage: :upgrading }.encode(is_unused: true)[12..20].load_le32s(word => word)
    == [1, 1]
  expect Header { stage: :upgrading }.encode()[12..20].load_le32s(word => word) == [1, 0]
  counts_pages = Header { ..sample, stage: :upgrading }
  expect loaded(disk_of([counts_pages.encode(is_unused: true)])) fails :damaged(0)
}

test "a save that loses power leaves the header from before or after it" {
  var disk = disk_of([Header {}.encode(), Header {}.encode()])
  disk.kill_after(each(0..=4))
  var is_saved = true
  with Device = edit disk {
    sample.save() catch :disk_failed { is_saved = false }
  }

  disk.cut_power(each(0..20))
  expect loaded(disk) == sample or (not is_saved and loaded(disk) == Header {})
}

test "a file that loses power as it's created is empty" {
  var disk = SimulatedDisk()
  disk.kill_after(each(0..=4))
  with Device = edit disk { expect Header {}.settle() fails :disk_failed }
  disk.cut_power(each(0..20))
  expect loaded(disk) == Header {}
}

test "one damaged copy is mended from the other" {
  var disk = disk_of([sample.encode(), sample.encode()])
  disk.damage(each(primary, backup), each(0, 8, 12, 4095))
  with Device = edit disk { load().header.settle() }
  expect disk.durable(primary) == sample.encode() and disk.durable(backup) == sample.encode()
}

test "a file with no good header isn't mistaken for an empty one" {
  var damaged = sample.encode()
  damaged[30] ^= 1
  expect loaded(disk_of([damaged, damaged])) fails :damaged(0)
  expect loaded(disk_of([damaged, [7; block_size]])) fails :damaged(0)
  expect loaded(disk_of([[7; block_size], damaged])) fails :damaged(0)
  expect loaded(disk_of([damaged])) fails :not_a_store
  expect loaded(disk_of([[7; block_size]])) fails :not_a_store
  expect loaded(disk_of([[0; block_size], [0; block_size], [7; block_size]])) fails :not_a_store
}

test "a flag from a later release is refused, even if the backup lacks it" {
  var later = sample.encode()
  later[13] = 1
  later.store_le32(8, checksum_of(later))
  expect loaded(disk_of([later, sample.encode()])) fails :needs_newer_release
}

test "damage to any byte of a header is noticed" {
  var block = sample.encode()
  for offset in 0..block_size {
    block[offset] ^= 1
    expect not is_intact(block)
    block[offset] ^= 1
  }
}

test "an intact header is refused if it lacks a mark that it needs, or has a number that's too large" {
  var block = sample.encode()
  (offset, number) = each((12, 0), (20, 256), (52, 1001))
  block.store_le32(offset, u32(number))
  block.store_le32(8, checksum_of(block))
  expect loaded(disk_of([block, sample.encode()])) fails :damaged(0)
}
