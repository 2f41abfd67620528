// How a read tells damage from blocks that another Store has used again.

import apiece { Problem }
import apiece/device { Device }
import apiece/simulated { SimulatedDisk }
import ./helpers { key_of, records_of, store_at, store_with }
import ./messages
import ./tamper { set_unknown_flag }

with Device = SimulatedDisk()

type Save = put(u8, u16) | remove(u8) | upgrade | reverse | sweep(u8)
type Saves = List<Save> where it.size <= 12

test "whatever another store saves, a read gives the older records or :must_reopen" (saves: Saves) {
  var first = store_at(each(0..4))
  first.put(key_of(0), "x".repeat(9000))
  records = records_of(first)
  var second = apiece.open(:newer)
  for save in saves {
    match save {
      :put(n, size) => second.put(key_of(n % 40), "y".repeat(size))
      :remove(n) => second.remove(key_of(n % 40))
      :upgrade => second.begin_upgrade()
      :reverse => second.begin_reverse()
      :sweep(allowance) => _ = second.sweep(allowance)
    }

    for (key, value) in records {
      found = first.get(key) catch :must_reopen { continue }
      expect found == value
    }

    scanned = records_of(first) catch :must_reopen { continue }
    expect scanned == records
  }
}

test "a scan fails with :must_reopen if another store saves in the middle of it" {
  first = store_with(40)
  var second = apiece.open(:newer)
  expect first.scan("", (key, _) => {
    second.put(key_of(39), key)
    true
  }) fails :must_reopen
}

test "a read that can still give the older records doesn't look at the header" {
  var first = store_with(1), second = apiece.open(:newer)
  second.remove(key_of(0))
  reads = Device.reads
  expect first.get(key_of(0)) is not none and records_of(first).size == 1
  expect Device.reads == reads + 2
}

test "a store that's out of date doesn't report damage, whatever it finds in the primary" {
  var first = store_with(1), second = apiece.open(:newer)
  for value in ["black", "white"] { second.put("tea", value) }

  // The leaf is read, and the header isn't.
  Device.fail_once_after(1)
  expect first.get("tea") fails :disk_failed

  set_unknown_flag()
  expect first.get("tea") fails :must_reopen

  Device.damage(0, 20)
  expect first.get("tea") fails :must_reopen
}

test "a store that's current reports a damaged page, even if the header is damaged too" {
  var store = store_with(1)
  Device.damage(2, 99)
  for at in [u32(0), 1] {
    if each(true, false) { Device.damage(at, each(0, 20)) }
  }

  expect store.get("tea") fails :damaged(2)
  expect records_of(store) fails :damaged(2)
}

test "a scan that's out of date passes on damage that its visitor met elsewhere" {
  first = store_with(1)
  var second = apiece.open(:newer)
  second.put("tea", "black")
  expect first.scan("", (_, _) => fail Problem.damaged(7)) fails :damaged(7)
}

test "once a later release has set a flag of its own, a store still reads but doesn't write" {
  var store = messages.save_identical_messages()
  set_unknown_flag()
  writes = Device.writes
  expect store.put("tea", "green") fails :needs_newer_release
  expect store.sweep(8) fails :needs_newer_release
  expect store.begin_reverse() fails :needs_newer_release
  expect store.check(8) fails :must_reopen
  expect Device.writes == writes and store.get(messages.message(0)) == "m".repeat(100).bytes
}
