// Changes that free more blocks than the header can list, so that they reach the chain of lists.

import apiece
import apiece/device { Device }
import apiece/simulated { SimulatedDisk }
import ./helpers { records_of, store_with }

with Device = SimulatedDisk()

test "a large value is still there if its removal is killed" {
  var store = apiece.open(:newer)
  video = "x".repeat(5_000_000)
  store.put("video", video)

  // Two lists of free blocks are written, and the header isn't.
  Device.kill_after(2)
  expect store.remove("video") fails :disk_failed
  Device.restart()
  store = apiece.open(:newer)
  expect store.get("video") == video.bytes
}

test "a large sweep that's killed loses no record" {
  var store = store_with(18 * 1000)
  records = records_of(store)
  store.begin_upgrade()
  Device.sync.answer_next(:failed)
  expect store.sweep(1000) fails :disk_failed
  expect records_of(apiece.open(:newer)) == records
}
