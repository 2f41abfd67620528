// A block that can't be read until it's written again, as with a bad sector.

import apiece
import apiece/device { Device }
import apiece/simulated { SimulatedDisk }
import ./helpers { records_of }
import ./messages {
  full_pass, losses, lost_messages, message, messages_outside, page_of, path_to, save_messages,
}

with Device = SimulatedDisk()

test "either release opens a file that has lost a copy of its header, and mends it" {
  _ = save_messages()
  Device.lose(each(0, 1))
  expect apiece.status().old_pages == 59
  var store = apiece.open(each(:older, :newer))
  expect records_of(store) == messages_outside([]) and Device.lost.is_empty()
  store.put("tea", "green")
  expect store.get("tea") == "green".bytes
}

test "a file that has no good copy of its header, and a lost one, is damaged" {
  _ = save_messages()
  lost = each(u32(0), 1)
  Device.lose(lost)
  if each(true, false) { Device.lose(1 - lost) } else { Device.damage(1 - lost, each(0, 99)) }
  writes = Device.writes
  expect apiece.open(:newer) fails :damaged(0)
  expect Device.writes == writes
}

test "a file of one lost block isn't taken for an empty one" {
  expect Device.write(0, [0; 4096]) is :done
  Device.lose(0)
  expect apiece.open(:newer) fails :damaged(0)
  expect Device.writes == 1
}

test "a lost page is found and discarded" {
  var store = save_messages()
  at = page_of(1000)
  Device.lose(at)
  expect store.get(message(1000)) fails :damaged(at)
  findings = full_pass(edit store)
  expect losses(findings) == [lost_messages(986, 1020)] and store.discard(findings[0])
  expect records_of(store) == messages_outside(losses(findings)) and records_of(store).size == 1966
}

test "a page whose read fails once isn't lost" {
  var store = save_messages()

  // The top page is read first.
  Device.fail_once_after(1)
  expect store.get(message(1000)) fails :disk_failed

  // A check reads the header, the top page, and the 29 pages before this one.
  Device.fail_once_after(31)
  expect store.check(100) fails :disk_failed
  expect full_pass(edit store).is_empty() and records_of(store) == messages_outside([])
}

test "a reversal ends though a free block is lost" {
  var store = save_messages()
  store.begin_upgrade()
  store.put("photo", "x".repeat(40_000))
  expect path_to("photo")[2..].has(65)
  store.remove("photo")
  store.begin_reverse()
  Device.lose(65)
  var sweeps = 1
  while store.sweep(8) is :more { sweeps += 1 }
  expect sweeps <= 11 and records_of(apiece.open(:older)) == messages_outside([])
}
