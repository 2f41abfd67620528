// What a call that succeeded leaves after a power cut, and then damage to one copy of the header.

import apiece
import apiece/device { Device }
import apiece/simulated { SimulatedDisk }
import ./helpers { finish_sweep }

with Device = SimulatedDisk()

test "a saved edit survives a power cut and a damaged header" {
  var store = apiece.open(:newer)
  store.put("tea", "green")
  store.put("tea", "black")
  Device.cut_power(each(0..200))
  Device.damage(each(0, 1), 20)
  store = apiece.open(:newer)
  expect store.get("tea") == "black".bytes
}

test "a finished reversal survives a power cut and a damaged header" {
  var store = apiece.open(:newer)
  store.put("tea", "black")
  store.begin_upgrade()
  finish_sweep(edit store)
  store.begin_reverse()
  finish_sweep(edit store)
  Device.cut_power(each(0..200))
  Device.damage(each(0, 1), 20)
  store = apiece.open(:older)
  expect store.get("tea") == "black".bytes
}
