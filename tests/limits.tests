// Limits that the owner has accepted, which README.md lists.

import apiece { Batch }
import apiece/device { Device }
import apiece/simulated { SimulatedDisk }
import ./helpers { finish_sweep, records_of }
import ./messages { message, path_to, save_identical_messages }

with Device = SimulatedDisk()

test "a reversal can need far more room than the file has" {
  var store = apiece.open(:newer), batch = Batch()
  store.begin_upgrade()
  for n in 0..20_000 { batch.put("{"p".repeat(506)}{n.zero_pad(6)}", "") }
  store.apply(batch)
  expect Device.blocks.size == 84
  store.begin_reverse()
  finish_sweep(edit store)
  expect Device.blocks.size == 3364
}

test "a put that fills the disk keeps the room that it took, for later puts to use" {
  var store = save_identical_messages()
  records = records_of(store)
  expect records.size == 2000 and Device.blocks.size == 62
  Device.capacity = 1000
  expect store.put("video", messages.video()) fails :disk_full
  expect records_of(store) == records and Device.blocks.size == 1000
  photo = "p".repeat(3_000_000)
  store.put("photo", photo)
  expect store.get("photo") == photo.bytes and Device.blocks.size == 1000
}

test "a scan reads a value before it can stop at its key" {
  var store = save_identical_messages(), visited = 0
  store.put("photo", "p".repeat(9000))
  at = path_to("photo")[2]
  Device.damage(at, 99)
  expect store.scan("msg/", (key, _) => {
    visited += 1
    key.starts_with("msg/")
  }) fails :damaged(at)

  expect visited == 2000
  expect store.scan("msg/", (key, _) => key != message(1999)) succeeds
}

test "a file that's cut short is damaged, unless it's cut to nothing" {
  _ = save_identical_messages()
  kept = copy Device.blocks[..each(0, 1, 2)]
  with Device = SimulatedDisk() {
    for at, block in kept { expect Device.write(u32(at), block) is :done }
    var store = apiece.open(:older)
    if kept.is_empty() {
      expect store.get(message(0)) is none
    } else {
      expect store.get(message(0)) fails :damaged(61)
    }
  }
}
