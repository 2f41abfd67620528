// A save that failed can leave its header on the disk, where damage hides it. Its pages count as
// free, so that header must be gone for good before they're used again.

import apiece { Store }
import apiece/device { Device }
import apiece/simulated { SimulatedDisk }
import ./helpers { records_of }
import ./messages { body, message, save_messages }

with Device = SimulatedDisk()

fn expect_every_message(store: Store) {
  records = records_of(store)
  expect records.size == 100
  for n, (key, value) in records {
    expect key == message(n)
    expect value == body(n) or (n == 5 and [1, 2, 3].any(attempt => value == body(-attempt)))
  }
}

test "three failed puts, a damaged header and a power cut lose no record" {
  var store = save_messages(:newer, 100)
  Device.fail_once_after(9)
  expect store.put(message(5), body(-1)) fails :disk_failed
  Device.damage(0, 3000)
  Device.fail_once_after(6)
  expect store.put(message(5), body(-2)) fails :disk_failed
  Device.kill_after(2)
  expect store.put(message(5), body(-3)) fails :disk_failed
  Device.cut_power(each(0..400))
  expect_every_message(apiece.open(:newer))
}
