// A save that failed can leave its header on the disk, where damage hides it. Its pages count as
// free, so that header must be gone for good before they're used again.

import apiece { Store }
import random
import apiece/device { Device }
import apiece/simulated { Landing, SimulatedDisk }
import ./helpers { records_of }
import ./messages { body, message, save_messages }
import ./watchdog { Watchdog }

with Device = SimulatedDisk()

// The puts give message 5 the values -1, -2 and so on.
fn expect_every_message(store: Store, puts: Int = 3) {
  records = records_of(store)
  expect records.size == 100
  for n, (key, value) in records {
    expect key == message(n)
    expect value == body(n) or (n == 5 and any put in 1..puts + 1 { value == body(-put) })
  }
}

test "three failed puts, a damaged header and a power cut lose no record" {
  var store = save_messages(:newer, 100)
  Device.fail_once_after(9)
  expect store.put(message(5), body(-1)) fails :disk_failed
  Device.damage(0, 3000)
  Device.fail_once_after(6)
  expect store.put(message(5), body(-2)) fails :disk_failed
  Device.kill_after(2)
  expect store.put(message(5), body(-3)) fails :disk_failed
  Device.cut_power(each(0..400))
  expect_every_message(apiece.open(:newer))
}

// The watchdog refuses a write to a block that any power cut could leave in use.
type App { dog: Watchdog, store: Store, puts: Int = 0 }

fn App.new(phase: Int = 0) -> App {
  var dog = Watchdog { disk: SimulatedDisk() }
  var store = with Device = edit dog { save_messages(:newer, 100) }
  with Device = edit dog {
    if phase >= 1 { store.begin_upgrade() }
    if phase >= 2 { _ = store.sweep(1) }
    if phase >= 3 { store.begin_reverse() }
  }

  App { dog, store }
}

type Call = put | sweep | relaunch

// If a relaunch fails, the app goes on with the Store that it had.
fn App.make(edit self, call: Call) {
  if call is :put { @puts += 1 }
  with Device = edit @dog {
    {
      match call {
        :put => @store.put(message(5), body(-@puts))
        :sweep => _ = @store.sweep(1)
        :relaunch => @store = apiece.open(:newer)
      }
    } catch problem {
      expect problem is :disk_failed | :must_reopen | :damaged(0)
    }
  }

  @dog.disk.restart()
}

// Having no good header is the only harm that's allowed.
fn App.expect_records_after_power_cut(self, seed: Int) {
  var disk = copy @dog.disk
  disk.cut_power(seed)
  with Device = edit disk {
    store = apiece.open(:newer) catch :damaged(0) { return }
    expect_every_message(store, @puts)
  }
}

test "a file that opens has its records, wherever the three puts fail" {
  set_time_limit(120s)
  (first, second) = (each(0..12), each(0..22))
  for third in 0..13 {
    var app = App()
    app.dog.disk.fail_once_after(first)
    app.make(:put)
    app.dog.disk.damage(0, 3000)
    app.dog.disk.fail_once_after(second)
    app.make(:put)
    app.dog.disk.kill_after(third)
    app.make(:put)
    for seed in 40..43 { app.expect_records_after_power_cut(seed) }
  }
}

test "a file that opens has its records, after any failed calls and damaged headers" (seed: Int) {
  set_time_limit(120s)
  var rng = random.new(seed), app = App(each(0..4))
  for _ in 0..40 {
    tear = rng.below(64)
    landing = [Landing.nothing, :whole, :up_to(tear), :onward_from(tear)][rng.below(4)]
    if rng.chance(0.5) {
      app.dog.disk.fail_once_after(rng.below(16), landing)
    } else {
      app.dog.disk.kill_after(rng.below(8), landing)
    }

    app.make([Call.put, :put, :sweep, :relaunch][rng.below(4)])

    // With no good header, there would be nothing left to try.
    victim = u32(rng.below(2))
    edit disk = app.dog.disk
    if watchdog.is_intact(disk.blocks[1 - victim]) and not disk.lost.has(1 - victim) {
      if rng.chance(0.5) { disk.damage(victim, [8, 28, 3000][rng.below(3)]) }
      if rng.chance(0.1) { disk.lose(victim) }
    }

    app.expect_records_after_power_cut(rng.below(1 << 30))
  }
}

test "a put makes an extra sync only if the one before it failed to save" {
  var store = save_messages(:newer, 100)
  Device.fail_once_after(6)
  expect store.put(message(5), body(-1)) fails :disk_failed
  for expected_syncs in [4, 3, 3] {
    (writes, syncs) = (Device.writes, Device.syncs)
    store.put(message(5), body(-2))
    expect Device.writes - writes == 4 and Device.syncs - syncs == expected_syncs
  }
}
