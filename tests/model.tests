// Runs the store beside a plain Map, through edits, upgrades, reversals and faults.

import apiece { Batch, Release, Store }
import random
import apiece/device { Block, Device }
import apiece/simulated { Landing, SimulatedDisk }
import ./faults { Fault }
import ./helpers { records_of }
import ./watchdog { Watchdog, audit }

type Model = Map<List<u8>, List<u8>>
type Action = edit_some(u8, u8) | remove_range(u8, u8) | upgrade | reverse | sweep(u8)

type World { dog: Watchdog, store: Store, model: Model, rng: random.Rng }

fn World.new(seed: Int) -> World {
  var dog = Watchdog { disk: SimulatedDisk() }
  store = with Device = edit dog { apiece.open(:newer) }
  World { dog, store, model: Map(), rng: random.new(seed) }
}

// Long keys make a tall tree from few records, and their shared stems make reversed pages split.
fn key_of(n: Int) -> List<u8> {
  List.filled([0, 300, 511, 511][n / 64], u8(n / 64)) + [u8(n)]
}

// Returns an action's edits, and makes them in the model.
fn batch_for(action: Action, edit model: Model) -> Batch {
  var batch = Batch()
  match action {
    :edit_some(count, seed) => {
      var rng = random.new(seed)
      for _ in 0..count {
        key = key_of(rng.below(256))
        value = rng.bytes([0, 3, 3, 40, 40, 1023, 1024, 5000][rng.below(8)])
        batch.put(key, value)
        model[key] = value
      }
    }
    :remove_range(a, b) => for n in min(a, b)..=max(a, b) {
      batch.remove(key_of(n))
      _ = model.swap_remove(key_of(n))
    }
    :upgrade | :reverse | :sweep(_) => {}
  }

  batch
}

// The tears fall among the header's fields, where they can do the most harm.
fn some_landing(edit rng: random.Rng) -> Landing {
  tear = rng.below(64)
  [Landing.nothing, :whole, :up_to(tear), :onward_from(tear), :scattered(tear)][rng.below(5)]
}

// Returns whether the action finished.
fn World.step(edit self, action: Action, fault: Fault) -> Bool {
  var after = copy @model, finished = true, is_refused = false
  status_before = @dog.status()
  batch = batch_for(action, edit after)
  fault.arm(edit @dog.disk, some_landing(edit @rng))
  @dog.blames_space = @rng.chance(0.5)
  (failed_calls, refused_writes) = (@dog.failed_calls, @dog.refused_writes)
  (reads, primary_before) = (@dog.disk.reads, @dog.disk.blocks[0])
  with Device = edit @dog {
    perform(edit @store, action, batch) catch problem {
      expect fault is not :no_fault
      is_refused = problem is :disk_full
      expect is_refused or problem is :disk_failed
      finished = false
    }
  }

  // No failure of the disk is swallowed.
  expect finished == (@dog.failed_calls == failed_calls)
  if is_refused { expect @dog.refused_writes > refused_writes }
  if fault is :full_disk { expect finished or is_refused }

  // An empty batch doesn't touch the disk, so it can't settle what an earlier failure left.
  if finished and @dog.disk.reads > reads { @expect_either_header_is_enough() }
  @recover(fault, primary_before)
  records = with Device = edit @dog { records_of(@store) }
  found = Map.of_pairs(records)
  expect found == after or (not finished and found == @model)
  if is_refused { expect found == @model and @dog.status() == status_before }
  expect records.size == found.size and records.is_sorted()
  @model = found
  audit(@dog.disk.blocks, @dog.status())
  finished
}

fn perform(edit store: Store, action: Action, batch: Batch) {
  match action {
    :edit_some(_, _) | :remove_range(_, _) => store.apply(batch)
    :upgrade => store.begin_upgrade()
    :reverse => store.begin_reverse()
    :sweep(allowance) => _ = store.sweep(allowance)
  }
}

// A power cut, and then damage to one copy of the header, changes no record, flag or count.
fn World.expect_either_header_is_enough(edit self) {
  var harmed = copy @dog.disk
  harmed.cut_power(@rng.below(1 << 30))
  harmed.damage(u32(@rng.below(2)), @rng.below(64))
  expect launch(harmed) == launch(@dog.disk)
}

fn launch(take disk: SimulatedDisk) -> (apiece.Status, helpers.Records) {
  disk.restart()
  with Device = edit disk { (apiece.status(), records_of(apiece.open(:newer))) }
}

fn World.recover(edit self, fault: Fault, primary_before: Block) {
  @dog.blames_space = false
  fault.end(edit @dog.disk, @rng.below(1 << 30))
  if fault is :double(_) {
    @dog.disk.kill_after(@rng.below(5), some_landing(edit @rng))
    with Device = edit @dog {
      _ = apiece.open(:newer) catch :disk_failed {}
    }

    @dog.disk.cut_power(@rng.below(1 << 30))
  }

  if fault is :outage(_) | :hiccup(_) {
    @expect_reads_match_a_launch()

    // Here the Store must still be current. A sweep would sync what the next fault should meet.
    if @dog.disk.blocks[0] == primary_before { return }
  }

  with Device = edit @dog {
    match fault {
      :kill(_) | :power_cut(_) | :double(_) => @store = apiece.open(:newer)
      :outage(_) | :hiccup(_) => _ = @store.sweep(0) catch :must_reopen {
        @store = apiece.open(:newer)
      }
      :no_fault | :full_disk => {}
    }
  }
}

// A Store either refuses to read, or shows what the next launch would.
fn World.expect_reads_match_a_launch(edit self) {
  var scratch = copy @dog.disk
  records = with Device = edit scratch { records_of(apiece.open(:newer)) }
  on_disk = Map.of_pairs(records)
  with Device = edit @dog {
    for n in 0..256 {
      found = @store.get(key_of(n)) catch :must_reopen { continue }
      expect found == on_disk.get(key_of(n))
    }

    scanned = records_of(@store) catch :must_reopen { return }
    expect scanned == records
  }
}

// Looks up every key, and then withdraws the rollout and does so again as the older release.
fn World.finish(edit self) {
  @expect_lookups(:newer)
  with Device = edit @dog {
    @store.begin_reverse()
    helpers.finish_sweep(edit @store, 64)
  }

  @dog.disk.cut_power(@rng.below(1 << 30))
  @expect_lookups(:older)
}

fn World.expect_lookups(edit self, release: Release) {
  with Device = edit @dog {
    if release is :older { @store = apiece.open(release) }
    for n in 0..256 { expect @store.get(key_of(n)) == @model.get(key_of(n)) }
  }
}

type Steps = List<(Action, Fault)> where it.size <= 12

test "records match a Map through any mixture of actions and faults" (steps: Steps, seed: Int) {
  set_time_limit(120s)
  var world = World(seed)
  for (action, fault) in steps { _ = world.step(action, fault) }
  world.finish()
}

test "records match a Map through a long life with frequent faults" {
  set_time_limit(120s)
  seed = each(0..6)
  var world = World(seed), rng = random.new(seed)
  for _ in 0..200 {
    (a, b, steps) = (u8(rng.below(256)), u8(rng.below(256)), u8(rng.below(14)))
    actions: List<Action> = [
      :edit_some(a % 4, b),
      :edit_some(a % 64, b),
      :remove_range(a, b),
      :upgrade,
      :reverse,
      :reverse,
      :sweep(a % 4),
      :sweep(a),
      :sweep(255),
    ]
    faults: List<Fault> = [
      :no_fault,
      :kill(steps),
      :power_cut(steps),
      :double(steps),
      :outage(steps),
      :hiccup(steps),
      :full_disk,
    ]
    _ = world.step(actions[rng.below(actions.size)], faults[rng.below(faults.size)])
  }

  world.finish()
}

const rollout: List<Action> = [
  :edit_some(12, 1),
  :upgrade,
  :reverse,
  :sweep(1),
  :upgrade,
  :edit_some(2, 2),
  :sweep(255),
  :reverse,
  :remove_range(0, 90),
  :sweep(255),
  :sweep(9),
  :upgrade,
  :sweep(1),
  :reverse,
  :sweep(255),
  :sweep(255),
]

test "a rollout survives a fault at each of its reads, writes and syncs" {
  set_time_limit(120s)
  (victim, kind) = (each(0..rollout.size), each(0..5))
  for steps in 0..u8(255) {
    fault =
      [Fault.kill(steps), :power_cut(steps), :double(steps), :outage(steps), :hiccup(steps)][kind]
    var world = World(steps)
    for action in rollout[..victim] { _ = world.step(action, :no_fault) }
    finished = world.step(rollout[victim], fault)
    world.finish()
    if finished { return }
  }

  panic("the action never finished")
}

type FewSteps = List<(Action, Fault)> where it.size <= 3
type Allowance = u8 where 1 <= it <= 32

test "a reversal ends in time, whatever is edited" (
  past: FewSteps,
  allowance: Allowance,
  seed: Int,
) {
  set_time_limit(120s)
  var world = World(seed), rng = random.new(seed)
  _ = world.step(:upgrade, :no_fault)
  for (action, fault) in past { _ = world.step(action, fault) }

  // If the past began a reversal, this upgrade starts the count again.
  _ = world.step(:upgrade, :no_fault)
  var sweeps_left = (world.dog.status().new_pages + world.dog.disk.blocks.size) / allowance + 2
  _ = world.step(:reverse, :no_fault)
  while world.dog.status().needs_new_reader {
    expect sweeps_left > 0
    (count, steps) = (u8(rng.below(32)), u8(rng.below(30)))
    fault = [Fault.no_fault, :kill(steps), :power_cut(steps), :hiccup(steps)][rng.below(4)]
    _ = world.step(if count < 8 { :reverse } else { :edit_some(count, u8(rng.below(256))) }, fault)
    if world.step(:sweep(allowance), fault) { sweeps_left -= 1 }
  }

  world.expect_lookups(:older)
}
