import apiece/device { Device }
import apiece/simulated { SimulatedDisk }
import ../tests/helpers { records_of }
import ../tests/messages { save_messages }

with Device = SimulatedDisk()

test "an app that hears of the withdrawal at each launch finishes reversing, and stays so" {
  _ = save_messages(:older)
  var store = launch()
  store.put("tea", "green")
  records = records_of(store)
  for _ in 0..2 {
    store = launch()
    on_withdrawal(edit store)
    when_idle(edit store)
  }

  expect records_of(apiece.open(:older)) == records and records.size == 2001
  store = launch()
  when_idle(edit store)
  expect not apiece.status().needs_new_reader
}
