// Damages a file while it's edited, swept, checked and discarded from. What a fresh launch can
// `get` says what should be found, and a copy with the damage undone shows what has been dropped.

import apiece { Batch, Finding, Store }
import random
import apiece/device { Block, Device }
import apiece/simulated { SimulatedDisk }
import ./faults { Fault }
import ./helpers { finish_sweep, records_of }
import ./messages { covers, full_pass }
import ./watchdog { Watchdog }

type Model = Map<List<u8>, List<u8>>
type DiscardFault = Fault where it is :no_fault | :kill(_) | :power_cut(_) | :hiccup(_)

type Step =
  | put_some(u8)
  | remove_run(u8, u8)
  | upgrade
  | reverse
  | sweep(u8)
  | relaunch
  | damage
  | check(u8)
  | discard(u8, DiscardFault)

type Damage { at: u32, before: Block, after: Block }

// Long keys make a tall tree from few records.
const keys = List.filled_by(128, n => List.filled([0, 300, 511, 511][n / 32], u8(n / 32)) + [u8(n)])

type World {
  dog: Watchdog,
  store: Store,
  rng: random.Rng,
  damages: List<Damage> = [],
  findings: List<Finding> = [],

  // It includes the records that can't be read, until they're discarded.
  model: Model = Map(),

  // The records that have been unreadable since this pass began, and that it has yet to tell of.
  untold: List<List<u8>>? = none,
}

fn World.new(seed: Int) -> World {
  var dog = Watchdog { disk: SimulatedDisk() }
  store = with Device = edit dog { apiece.open(:newer) }
  var world = World { dog, store, rng: random.new(seed) }
  world.put_some(100)
  world
}

fn World.step(edit self, step: Step) {
  match step {
    :put_some(count) => @put_some(count % 8)
    :remove_run(first, count) => {
      var batch = Batch(), after = copy @model
      for key in keys[first % keys.size..].first_items(count % 8) {
        batch.remove(key)
        _ = after.swap_remove(key)
      }

      @apply(batch, after)
    }
    :upgrade => with Device = edit @dog { @store.begin_upgrade() }
    :reverse => with Device = edit @dog { @store.begin_reverse() }
    :sweep(allowance) => with Device = edit @dog {
      _ = @store.sweep(allowance) catch :damaged(_) {}
    }
    :relaunch => @relaunch()
    :damage => @damage()
    :check(allowance) => _ = @check(allowance)
    :discard(age, fault) => if not @findings.is_empty() {
      _ = @discard(@findings[@findings.size - 1 - age % @findings.size], fault)
    }
  }

  expect @undamaged_records() == @model
  failing = @failing_keys()
  if edit @untold is some(untold) { untold.retain(key => failing.has(key) and @model.has(key)) }
}

fn World.put_some(edit self, count: Int) {
  var batch = Batch(), after = copy @model
  for _ in 0..count {
    (key, value) = (keys[@rng.below(keys.size)], @rng.bytes([3, 40, 1023, 9000][@rng.below(4)]))
    batch.put(key, value)
    after[key] = value
  }

  @apply(batch, after)
}

fn World.apply(edit self, batch: Batch, take after: Model) {
  with Device = edit @dog {
    @store.apply(batch) catch :damaged(_) { return }
  }

  @model = after
}

fn World.relaunch(edit self) {
  @store = with Device = edit @dog { apiece.open(:newer) }
  @untold = none
}

fn World.damage(edit self) {
  at = @rng.choice(watchdog.in_use(@dog.disk.blocks, @dog.disk.blocks[0])) else return
  before = copy @dog.disk.blocks[at]
  if @damages.any(known => known.at == at and known.after == before) { return }
  @dog.disk.damage(at, [0, 4, 99, 4095][@rng.below(4)])
  @dog.needed = none
  @damages.push(Damage { at, before, after: @dog.disk.blocks[at] })
}

fn World.undamaged_records(self) -> Model {
  var scratch = copy @dog.disk
  with Device = edit scratch {
    for known in @damages {
      if @dog.disk.blocks[known.at] == known.after {
        expect Device.write(known.at, known.before) is :done
      }
    }

    Map.of_pairs(records_of(apiece.open(:newer)))
  }
}

// The keys, stored or not, whose `get` fails after a launch, each with the block that it blames.
fn World.failing_keys(self) -> Map<List<u8>, u32> {
  var scratch = copy @dog.disk, failing = Map<List<u8>, u32>()
  with Device = edit scratch {
    var store = apiece.open(:newer)
    for key in keys {
      value = store.get(key) catch :damaged(at) {
        failing[key] = at
        continue
      }

      expect value == @model.get(key)
    }
  }

  failing
}

// Each finding has to have exactly the keys that one block fails.
fn World.check(edit self, allowance: Size) -> apiece.Report {
  failing = @failing_keys()
  var untold = @untold.take() else failing.keys().filter(key => @model.has(key))
  report = with Device = edit @dog { @store.check(allowance) }
  for found in report.findings {
    told = keys.filter(key => covers(found.loss, key))
    expect not told.is_empty() and failing.has(told[0])
    expect told == keys.filter(key => failing.get(key) == failing.get(told[0]))
    untold.retain(key => not told.has(key))
  }

  @findings.extend(report.findings)
  if report.progress is :done { expect untold.is_empty() } else { @untold = untold }
  report
}

// A discard takes few steps, so most drawn faults would come after it had ended.
fn within_a_discard(fault: Fault) -> Fault {
  match fault {
    :kill(steps) => :kill(steps % 12)
    :power_cut(steps) => :power_cut(steps % 12)
    :hiccup(calls) => :hiccup(calls % 24)
    else => fault
  }
}

// Returns what the discard said, unless the fault stopped it.
fn World.discard(edit self, found: Finding, fault: Fault) -> Bool? {
  failing = @failing_keys()
  within_a_discard(fault).arm(edit @dog.disk, :up_to(@rng.below(64)))
  var gave_up: Bool? = none
  with Device = edit @dog {
    { gave_up = @store.discard(found) } catch :disk_failed { expect fault is not :no_fault }
  }

  fault.end(edit @dog.disk, @rng.below(1 << 30))
  if fault is not :no_fault { @relaunch() }

  left = @undamaged_records()
  dropped = @model.keys().filter(key => not left.has(key))
  expect dropped.all(key => failing.has(key) and covers(found.loss, key))
  expect gave_up is none or gave_up == not dropped.is_empty()
  @model.retain((key, _) => left.has(key))
  expect @failing_keys().all((key, _) => failing.has(key) or not @model.has(key))
  gave_up
}

// Finishes the pass, discards what a new one finds in any order, and withdraws the rollout.
fn World.finish(edit self) {
  expect @check(10_000).progress is :done
  var findings = @check(10_000).findings
  told = findings.flat_map(found => keys.sorted().filter(key => covers(found.loss, key)))
  expect told == @failing_keys().keys().sorted()
  @rng.shuffle(edit findings)
  for found in findings { expect @discard(found, :no_fault) == true }

  expect @failing_keys().is_empty()
  owners = watchdog.audit_counts(@dog.disk.blocks, @dog.status())
  expect Set.of(owners).size == owners.size
  with Device = edit @dog {
    expect full_pass(edit @store).is_empty()
    @store.begin_upgrade()
    finish_sweep(edit @store, 64)
    @store.begin_reverse()
    finish_sweep(edit @store, 64)
    expect Map.of_pairs(records_of(apiece.open(:older))) == @model
  }
}

type Steps = List<Step> where it.size <= 16

test "checks and discards find and drop just the damage, whatever else happens" (
  steps: Steps,
  seed: Int,
) {
  set_time_limit(120s)
  var world = World(seed)
  for step in [Step.damage, :damage, :check(40)] + steps { world.step(step) }
  world.finish()
}

test "checks and discards find and drop just the damage through a long life" {
  set_time_limit(120s)
  seed = each(0..6)
  var world = World(seed), rng = random.new(seed)
  for _ in 0..250 {
    (a, b) = (u8(rng.below(256)), u8(rng.below(256)))
    fault = [Fault.no_fault, :kill(b), :power_cut(b), :hiccup(b)][rng.below(4)]
    steps: List<Step> = [
      :put_some(a),
      :put_some(b),
      :remove_run(a, b),
      [Step.upgrade, :reverse, :relaunch][a % 3],
      :sweep(a % 8),
      :damage,
      :check(a % 4),
      :check(a % 32),
      :check(a % 64),
      :discard(a % 3, :no_fault),
      :discard(a % 8, fault),
    ]
    world.step(steps[rng.below(steps.size)])
  }

  world.finish()
}
