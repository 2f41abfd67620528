// What a Store does after a call of its disk has failed, or once another Store has written.

import apiece
import apiece/device { Device }
import apiece/simulated { SimulatedDisk }

with Device = SimulatedDisk()

// Both edits use the same free blocks, so their headers differ only in the checksums near the
// start. The start of the first and the end of the second would make the first whole, with its page
// gone.
test "two torn saves in a row don't add up to the header of the one that was abandoned" {
  var store = apiece.open(:newer)
  store.put("balance", "1")

  // The page and a sync get through, and the next write is of the header.
  Device.kill_after(2, :up_to(32))
  expect store.put("balance", "2") fails :disk_failed
  Device.restart()

  Device.kill_after(each(0..10), :onward_from(32))
  var is_saved = true
  store.put("balance", "3") catch :disk_failed { is_saved = false }
  Device.restart()
  store = apiece.open(:newer)
  expect store.get("balance") == "3".bytes or (not is_saved and store.get("balance") == "1".bytes)
}
