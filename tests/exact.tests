// The exact bytes that some calls leave, and the exact work that they ask of the disk.

import apiece { Store }
import apiece/device { Device }
import apiece/simulated { SimulatedDisk }
import ./helpers { file_checksum }
import ./messages { save_identical_messages }

with Device = SimulatedDisk()

fn sweeps_to_finish(edit store: Store) -> Int {
  var sweeps = 1
  while store.sweep(8) is :more { sweeps += 1 }
  sweeps
}

// Returns how many writes and syncs it makes.
fn put_tea(edit store: Store) -> (Int, Int) {
  (writes, syncs) = (Device.writes, Device.syncs)
  store.put("tea", "green")
  (Device.writes - writes, Device.syncs - syncs)
}

test "a rollout and its withdrawal leave these bytes, for this much work" {
  var store = save_identical_messages()
  store.begin_upgrade()
  store.put("photo", "p".repeat(9000))
  expect sweeps_to_finish(edit store) == 8 and file_checksum(Device.blocks) == 0x5670c8e7
  store.begin_reverse()
  expect sweeps_to_finish(edit store) == 17
  expect Device.blocks.size == 74 and file_checksum(Device.blocks) == 0xa9a7236f
  expect (Device.reads, Device.writes, Device.syncs) == (267, 267, 93)
}

test "a failed mend costs the next put one more sync" {
  var store = save_identical_messages()
  Device.damage(1, 3000)

  // This is the mend's last sync.
  Device.fail_once_after(9)
  expect put_tea(edit store) fails :disk_failed
  expect put_tea(edit store) == (4, 4)
  expect put_tea(edit store) == (4, 3)
}

test "a failed begin_upgrade costs the next put nothing" {
  var store = save_identical_messages()
  Device.fail_once_after(3)
  expect store.begin_upgrade() fails :disk_failed
  expect put_tea(edit store) == (4, 3)
}
