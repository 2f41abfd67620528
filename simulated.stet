// A disk in memory that can fill up, fail a call, lose a block, kill its app at a chosen moment,
// and lose power.

pub module

import random
import ./device { Block, Device, block_size }

const blank: Block = [0; block_size]

pub type Offset = Int where 0 <= it <= block_size

// Which bytes of an interrupted write reach its block. `scattered` picks them by a seed.
pub type Landing = nothing | whole | up_to(Offset) | onward_from(Offset) | scattered(Int)

pub type SimulatedDisk {
  // What a read sees, whether or not it has been synced.
  pub readonly blocks: List<Block> = [],

  // For each block that was written since the last sync, what it held before each of those writes.
  // The first is its durable contents.
  earlier: Map<u32, List<Block>> = Map(),

  // The blocks that can't be read. `blocks` still shows what they held.
  pub readonly lost: Set<u32> = Set(),

  // Those that were lost, and have been written since the last sync.
  rewritten: Set<u32> = Set(),

  // The file's size at the last sync. A power cut may take back any growth since.
  durable_size: Size = 0,

  // The most blocks that the file may grow to.
  pub capacity: u32 = u32.max_value(),

  // How many more writes and syncs succeed, if the app is to be killed.
  lifetime: Size? = none,

  // How many more reads, writes and syncs succeed, if one of them is to fail.
  calls_to_failure: Size? = none,

  // What a write leaves behind if it's killed, and if it's the one call that fails.
  kill_landing: Landing = :nothing,
  failure_landing: Landing = :nothing,
  pub readonly is_killed: Bool = false,
  pub readonly reads: Int = 0,
  pub readonly writes: Int = 0,
  pub readonly syncs: Int = 0,
}

pub fn SimulatedDisk.new() -> SimulatedDisk { SimulatedDisk {} }

pub SimulatedDisk is Device {
  fn size(self) -> Device.size {
    if @is_killed { :failed } else { :blocks(u32(@blocks.size)) }
  }

  fn read(edit self, at: u32, edit into: Block) -> Device.read {
    if @is_killed or @fails_this_call() { return :failed }
    if at >= @blocks.size { return :past_the_end }
    @reads += 1
    if @lost.has(at) { return :lost }
    into = @blocks[at]
    :done
  }

  fn write(edit self, at: u32, block: Block) -> Device.write {
    if @is_killed { return :failed }
    has_room = at < @blocks.size or at < @capacity
    if not @survives_step() or @fails_this_call() {
      landing = if @is_killed { @kill_landing } else { @failure_landing }
      if has_room and landing is not :nothing { @store(at, block, landing) }
      return :failed
    }

    if not has_room { return :full }
    @store(at, block, :whole)
    @writes += 1
    :done
  }

  fn sync(edit self) -> Device.sync {
    if not @survives_step() or @fails_this_call() { return :failed }
    @make_durable()
    @syncs += 1
    :done
  }
}

fn SimulatedDisk.store(edit self, at: u32, block: Block, landing: Landing) {
  @blocks.grow_to(Int(at) + 1, blank)
  @earlier.get_or_insert(at, []).push(@blocks[at])
  land(edit @blocks[at], block, landing)
  if landing is :whole and @lost.swap_remove(at) { @rewritten.add(at) }
}

fn SimulatedDisk.make_durable(edit self) {
  @earlier = Map()
  @rewritten = Set()
  @durable_size = @blocks.size
}

fn SimulatedDisk.survives_step(edit self) -> Bool {
  if @lifetime is some(steps) {
    if steps == 0 { @is_killed = true } else { @lifetime = steps - 1 }
  }

  not @is_killed
}

fn SimulatedDisk.fails_this_call(edit self) -> Bool {
  calls = @calls_to_failure else return false
  @calls_to_failure = Size.of(calls - 1)
  calls == 0
}

// Lets this many more writes and syncs through. From the next one, every call fails until a
// restart. If the kill comes during a write, `landing` says what that leaves behind.
pub fn SimulatedDisk.kill_after(edit self, steps: Size, landing: Landing = :nothing) {
  @lifetime = steps
  @kill_landing = landing
}

// Lets this many more reads, writes and syncs through, fails the next, and then works again. Unlike
// a kill, it lets code that ignores the failure carry on and do harm.
pub fn SimulatedDisk.fail_once_after(edit self, calls: Size, landing: Landing = :nothing) {
  @calls_to_failure = calls
  @failure_landing = landing
}

// Starts the app again. As on a phone, its unsynced writes can be read, but still aren't durable.
pub fn SimulatedDisk.restart(edit self) {
  @lifetime = none
  @calls_to_failure = none
  @is_killed = false
}

// Restarts after a power cut. The seed chooses whether each unsynced write is kept, lost or torn,
// and how much of the file's unsynced growth is left. A lost block whose write isn't kept is lost
// again.
pub fn SimulatedDisk.cut_power(edit self, seed: Int) {
  var rng = random.new(seed)
  for at, versions in @earlier {
    var survivor = versions[0]
    for written in versions[1..] { land(edit survivor, written, random_landing(edit rng)) }
    land(edit survivor, @blocks[at], random_landing(edit rng))
    if @rewritten.has(at) and survivor != @blocks[at] { @lost.add(at) }
    @blocks[at] = survivor
  }

  if rng.chance(0.5) {
    @blocks.truncate(@durable_size + rng.below(@blocks.size - @durable_size + 1))
    size = @blocks.size
    @lost.retain(at => at < size)
  }

  @make_durable()
  @restart()
}

fn random_landing(edit rng: random.Rng) -> Landing {
  // Half of the tears are near the start, since the rest of a block is often just padding.
  limit = if rng.chance(0.5) { 64 } else { block_size }
  tear = rng.below(limit)
  match rng.below(5) {
    0 => :nothing
    1 => :whole
    2 => :up_to(tear)
    3 => :onward_from(tear)
    else => :scattered(tear)
  }
}

fn land(edit block: Block, written: Block, landing: Landing) {
  match landing {
    :nothing => {}
    :whole => block = written
    :up_to(tear) => block[..tear].copy_from(written[..tear])
    :onward_from(tear) => block[tear..].copy_from(written[tear..])
    :scattered(seed) => {
      var rng = random.new(seed)
      for i in 0..block_size {
        if block[i] != written[i] and rng.chance(0.5) { block[i] = written[i] }
      }
    }
  }
}

// What a block would hold if every unsynced write were lost.
pub fn SimulatedDisk.durable(self, at: u32) -> Block {
  require at < @blocks.size

  if @earlier.get(at) is some(versions) { versions[0] } else { @blocks[at] }
}

// Inverts one byte, as failing hardware might.
pub fn SimulatedDisk.damage(edit self, at: u32, offset: Size) {
  require at < @blocks.size, offset < block_size

  @blocks[at][offset] ^= 0xff
}

// Has every read of a block say `:lost`, until the whole block is written again.
pub fn SimulatedDisk.lose(edit self, at: u32) {
  require at < @blocks.size

  @lost.add(at)
}
