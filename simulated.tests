fn filled(byte: u8) -> Block { [byte; block_size] }

// Block 0 holds 1s durably, and 2s that aren't synced.
fn half_saved() -> SimulatedDisk {
  var disk = SimulatedDisk()
  with Device = edit disk {
    expect Device.write(0, filled(1)) is :done and Device.sync() is :done
    expect Device.write(0, filled(2)) is :done
  }

  disk
}

test "a power cut keeps, loses or tears an unsynced write" {
  var ends = Set<(u8, u8)>()
  for seed in 0..40 {
    var disk = half_saved()
    disk.cut_power(seed)
    ends.add((disk.blocks[0][0], disk.blocks[0][block_size - 1]))
  }

  expect ends.keys().sorted() == [(1, 1), (1, 2), (2, 1), (2, 2)]
}

test "a power cut leaves a synced write alone" (seed: Int) {
  var disk = half_saved()
  with Device = edit disk { expect Device.sync() is :done }
  disk.cut_power(seed)
  expect disk.blocks == [filled(2)]
}

test "a killed app reaches nothing, and a restart doesn't make its writes durable" {
  var disk = half_saved(), block = filled(0)
  disk.kill_after(1)
  with Device = edit disk {
    expect Device.write(0, filled(3)) is :done
    expect Device.sync() is :failed and Device.write(0, filled(4)) is :failed
    expect Device.read(0, edit block) is :failed and Device.size() is :failed
  }

  disk.restart()
  with Device = edit disk { expect Device.read(0, edit block) is :done }
  expect block == filled(3) and disk.durable(0) == filled(1)
}

test "the file grows up to the disk's capacity" {
  var disk = SimulatedDisk(), block = filled(9)
  disk.capacity = 2
  with Device = edit disk {
    expect Device.write(1, filled(1)) is :done and Device.write(2, filled(1)) is :full
    expect Device.size() is :blocks(2) and Device.read(2, edit block) is :past_the_end
  }

  expect disk.blocks == [filled(0), filled(1)]
}

test "a power cut may take back any of the file's growth, unless it was synced" {
  var sizes = Set<Int>()
  for seed in 0..40 {
    var disk = half_saved()
    with Device = edit disk { expect Device.write(3, filled(3)) is :done }
    disk.cut_power(seed)
    size = disk.blocks.size
    sizes.add(size)

    // What survives one cut is durable.
    disk.cut_power(seed + 1)
    expect disk.blocks.size == size
  }

  expect sizes.keys().sorted() == [1, 2, 3, 4]
}

test "a write that fails leaves the part of its block that was asked for, and it isn't durable" {
  (landing, first, last, count) = each(
    (Landing.nothing, 2, 2, 0),
    (Landing.whole, 3, 3, block_size),
    (Landing.up_to(10), 3, 2, 10),
    (Landing.onward_from(10), 2, 3, block_size - 10),
  )
  var disk = half_saved()
  if each(true, false) { disk.kill_after(0, landing) } else { disk.fail_once_after(0, landing) }
  with Device = edit disk { expect Device.write(0, filled(3)) is :failed }
  block = disk.blocks[0]
  expect block[0] == first and block[block_size - 1] == last
  expect block.count(byte => byte == 3) == count and disk.durable(0) == filled(1)
}

test "a kill can scatter a write over its block, and no later write leaves anything" {
  var disk = half_saved()
  disk.kill_after(0, :scattered(1))
  with Device = edit disk {
    expect Device.write(0, filled(3)) is :failed and Device.write(0, filled(4)) is :failed
  }

  expect disk.blocks[0].chunks(64).all(part => part.has(2) and part.has(3) and not part.has(4))
}

test "a disk that fails once works again at the next call" {
  victim = each(0..4)
  var disk = half_saved(), block = filled(0)
  disk.fail_once_after(victim)
  with Device = edit disk {
    expect (Device.read(0, edit block) is :failed) == (victim == 0)
    expect (Device.write(0, block) is :failed) == (victim == 1)
    expect (Device.sync() is :failed) == (victim == 2)
  }

  disk.restart()
  with Device = edit disk { expect Device.sync() is :done }
}

test "planning a failed call doesn't change how a planned kill tears its write" {
  var disk = half_saved()
  disk.kill_after(0, :up_to(10))
  disk.fail_once_after(9)
  with Device = edit disk { expect Device.write(0, filled(3)) is :failed }
  expect disk.blocks[0].count(byte => byte == 3) == 10
}

// Plans a failure of the first write, or a kill at the second.
fn plan(edit disk: SimulatedDisk, write: Int, landing: Landing) {
  if write == 0 { disk.fail_once_after(0, landing) } else { disk.kill_after(1, landing) }
}

fn after_two_writes(take disk: SimulatedDisk) -> List<Block> {
  with Device = edit disk {
    for at in [u32(0), 1] { _ = Device.write(at, filled(3)) }
  }

  disk.blocks
}

test "two planned faults each leave what they would alone" (landings: [Landing; 2]) {
  var both = half_saved()
  for write in each([0, 1], [1, 0]) { plan(edit both, write, landings[write]) }
  together = after_two_writes(both)
  for write in 0..2 {
    var alone = half_saved()
    plan(edit alone, write, landings[write])
    expect together.get(write) == after_two_writes(alone).get(write)
  }
}

fn is_lost(take disk: SimulatedDisk) -> Bool {
  var block = filled(0)
  with Device = edit disk { Device.read(0, edit block) is :lost }
}

test "a lost block can't be read until all of it is written" {
  var disk = half_saved()
  disk.lose(0)
  disk.cut_power(each(0..4))
  disk.fail_once_after(0, :up_to(10))
  with Device = edit disk { expect Device.write(0, filled(3)) is :failed }
  expect is_lost(disk)
  with Device = edit disk { expect Device.write(0, filled(3)) is :done }
  expect not is_lost(disk) and disk.blocks[0] == filled(3)
}

test "a power cut may lose a block again, unless its write was synced" {
  is_synced = each(false, true)
  var ends = Set<Bool>()
  for seed in 0..40 {
    var disk = half_saved()
    disk.lose(0)
    with Device = edit disk {
      expect Device.write(0, filled(3)) is :done
      if is_synced { expect Device.sync() is :done }
    }

    disk.cut_power(seed)
    expect is_lost(disk) or disk.blocks[0] == filled(3)
    ends.add(is_lost(disk))
  }

  expect ends.has(false) and ends.has(true) == not is_synced
}
