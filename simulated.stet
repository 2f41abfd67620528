// A disk in memory that can fill up, kill its app at a chosen moment, and lose power.

pub module

import random
import ./device { Block, Device, block_size }

const blank: Block = [0; block_size]

pub type SimulatedDisk {
  // What a read sees, whether or not it has been synced.
  pub readonly blocks: List<Block> = [],

  // For each block that was written since the last sync, what it held before each of those writes.
  // The first is its durable contents.
  earlier: Map<u32, List<Block>> = Map(),

  // The file's size at the last sync. A power cut may take back any growth since.
  durable_size: Size = 0,

  // The most blocks that the file may grow to.
  pub capacity: u32 = u32.max_value(),

  // How many more writes and syncs succeed, if the app is to be killed.
  lifetime: Size? = none,
  pub readonly is_killed: Bool = false,
  pub readonly reads: Int = 0,
  pub readonly writes: Int = 0,
  pub readonly syncs: Int = 0,
}

pub fn SimulatedDisk.new() -> SimulatedDisk { SimulatedDisk {} }

pub SimulatedDisk is Device {
  fn size(self) -> Device.size {
    if @is_killed { :failed } else { :blocks(u32(@blocks.size)) }
  }

  fn read(edit self, at: u32, edit into: Block) -> Device.read {
    if @is_killed { return :failed }
    if at >= @blocks.size { return :past_the_end }
    into = @blocks[at]
    @reads += 1
    :done
  }

  fn write(edit self, at: u32, block: Block) -> Device.write {
    if not @survives_step() { return :failed }
    if at >= @blocks.size and at >= @capacity { return :full }
    @blocks.grow_to(Int(at) + 1, blank)
    @earlier.get_or_insert(at, []).push(@blocks[at])
    @blocks[at] = block
    @writes += 1
    :done
  }

  fn sync(edit self) -> Device.sync {
    if not @survives_step() { return :failed }
    @make_durable()
    @syncs += 1
    :done
  }
}

fn SimulatedDisk.make_durable(edit self) {
  @earlier = Map()
  @durable_size = @blocks.size
}

fn SimulatedDisk.survives_step(edit self) -> Bool {
  if @lifetime is some(steps) {
    if steps == 0 { @is_killed = true } else { @lifetime = steps - 1 }
  }

  not @is_killed
}

// Lets this many more writes and syncs through. From the next one, every call fails until a
// restart.
pub fn SimulatedDisk.kill_after(edit self, steps: Size) { @lifetime = steps }

// Starts the app again. As on a phone, its unsynced writes can be read, but still aren't durable.
pub fn SimulatedDisk.restart(edit self) {
  @lifetime = none
  @is_killed = false
}

// Restarts after a power cut. The seed chooses whether each unsynced write is kept, lost or torn,
// and how much of the file's unsynced growth is left.
pub fn SimulatedDisk.cut_power(edit self, seed: Int) {
  var rng = random.new(seed)
  for at, versions in @earlier {
    var survivor = versions[0]
    for written in versions[1..] { land_partly(edit survivor, written, edit rng) }
    land_partly(edit survivor, @blocks[at], edit rng)
    @blocks[at] = survivor
  }

  if rng.chance(0.5) {
    @blocks.truncate(@durable_size + rng.below(@blocks.size - @durable_size + 1))
  }

  @make_durable()
  @restart()
}

fn land_partly(edit block: Block, written: Block, edit rng: random.Rng) {
  // Half of the tears are near the start, since the rest of a block is often just padding.
  limit = if rng.chance(0.5) { 64 } else { block_size }
  tear = rng.below(limit)
  match rng.below(4) {
    0 => {}
    1 => block = written
    2 => block[..tear].copy_from(written[..tear])
    else => block[tear..].copy_from(written[tear..])
  }
}

// What a block would hold if every unsynced write were lost.
pub fn SimulatedDisk.durable(self, at: u32) -> Block {
  require at < @blocks.size

  if @earlier.get(at) is some(versions) { versions[0] } else { @blocks[at] }
}

// Inverts one byte, as failing hardware might.
pub fn SimulatedDisk.damage(edit self, at: u32, offset: Size) {
  require at < @blocks.size, offset < block_size

  @blocks[at][offset] ^= 0xff
}
