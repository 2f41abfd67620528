// The first change of an upgrade, which has to save that the upgrade is no longer unused.

import apiece { Batch, Finding, Store }
import apiece/device { Device }
import apiece/simulated { Landing, SimulatedDisk }
import ./helpers { finish_sweep, key_of, records_of, store_with }
import ./messages { full_pass, path_to }
import ./tamper { damage_and_sync }
import ./watchdog { Watchdog, is_unused, new_style_pages }

with Device = SimulatedDisk()

// An unused upgrade of a file that has free blocks, and the finding of its damaged photo.
fn marked_store() -> (Store, Finding) {
  var store = store_with(40)
  for key in ["photo", "video"] { store.put(key, "x".repeat(30_000)) }
  store.remove("video")
  damage_and_sync(path_to("photo")[3])
  store.begin_upgrade()
  findings = full_pass(edit store)
  (store, findings[0])
}

type Call = put | remove | sweep | discard

fn make(call: Call, edit store: Store, found: Finding) {
  match call {
    :put => store.put("tea", "green")
    :remove => store.remove(key_of(0))
    :sweep => _ = store.sweep(1)
    :discard => _ = store.discard(found)
  }
}

test "the first edit, sweep or discard uses the upgrade, and converts its page" {
  var (store, found) = marked_store()
  expect Device.blocks[..2].all(header => is_unused(header))
  make(each(Call.all), edit store, found)
  expect not Device.blocks[..2].any(header => is_unused(header))
  expect apiece.status().old_pages == 2 and apiece.status().new_pages == 1
}

test "a call with nothing to change doesn't use the upgrade" {
  var (store, found) = marked_store()
  store.begin_reverse()
  expect store.discard(found)
  finish_sweep(edit store)
  store.begin_upgrade()

  (writes, syncs) = (Device.writes, Device.syncs)
  store.apply(Batch())
  expect store.put("k".repeat(513), "") fails :key_too_long
  expect store.sweep(0) is :more and not store.discard(found)
  expect Device.writes == writes and Device.syncs == syncs + 2 and is_unused(Device.blocks[0])
}

test "a discard that finds no room for its pages leaves the upgrade unused" {
  var store = store_with(40)
  damage_and_sync(path_to(key_of(0))[1])
  store.begin_upgrade()
  Device.capacity = 0
  expect store.discard(full_pass(edit store)[0]) fails :disk_full
  expect Device.blocks[..2].all(header => is_unused(header))
}

// The watchdog has the rules. The second try meets whatever the first left unsynced.
test "a first change that fails at any step can be tried again, or reversed with no page left" {
  (call, tries_again) = (each(Call.all), each(false, true))
  landing = each(Landing.nothing, :whole, :up_to(16))
  for steps in 0..30 {
    var dog = Watchdog { disk: SimulatedDisk() }, finished = true
    var (store, found) = with Device = edit dog.disk { marked_store() }
    dog.disk.kill_after(steps, landing)
    with Device = edit dog {
      make(call, edit store, found) catch :disk_failed { finished = false }
    }

    dog.disk.restart()
    if tries_again {
      with Device = edit dog {
        make(call, edit store, found) catch :must_reopen { expect apiece.status().new_pages == 1 }
      }
    }

    dog.disk.cut_power(steps)
    with Device = edit dog {
      store = apiece.open(:newer)
      store.begin_reverse()
      finish_sweep(edit store)
    }

    expect new_style_pages(dog.disk.blocks) == 0
    if finished { return }
  }

  panic("the change never finished")
}

test "a first edit that isn't saved puts no store out of date, and each knows to erase its page" {
  var first = store_with(40)
  first.begin_upgrade()
  var second = apiece.open(:newer)
  records = records_of(first)
  Device.kill_after(each(0..=8))
  expect second.put("tea", "green") fails :disk_failed
  Device.restart()

  edit store = if each(true, false) { first } else { second }
  expect records_of(store) == records and full_pass(edit store).is_empty()
  store.begin_upgrade()
  store.begin_reverse()
  finish_sweep(edit store)
  expect new_style_pages(Device.blocks) == 0 and records_of(apiece.open(:older)) == records
}

test "a first edit whose header finds no room fails with :disk_full, and can be tried again" {
  var dog = Watchdog { disk: SimulatedDisk(), blames_space: true }
  var store = with Device = edit dog { store_with(3) }
  with Device = edit dog { store.begin_upgrade() }
  dog.disk.kill_after(each(1, 3))
  with Device = edit dog { expect store.put("tea", "green") fails :disk_full }
  dog.disk.restart()
  with Device = edit dog {
    expect store.get("tea") is none
    store.put("tea", "green")
  }
}

test "a first edit that's torn loses nothing, even if a copy of the header was damaged" {
  var store = store_with(3)
  records = records_of(store)
  store.begin_upgrade()
  Device.damage(each(0, 1), 100)
  Device.kill_after(each(0..16), :up_to(16))
  expect store.remove("never there") fails :disk_failed
  Device.restart()
  expect records_of(apiece.open(:newer)) == records
}
