// A Store that's out of date, because another has saved. Its reads have to tell damage from blocks
// that have been used again, and it mustn't write. sealed.tests tries to fool one with its values.

import apiece { Problem }
import apiece/device { Device }
import apiece/simulated { SimulatedDisk }
import ./helpers { Call, finish_sweep, key_of, make, records_of, store_at, store_with }
import ./messages { full_pass, save_messages }
import ./tamper { set_unknown_flag }
import ./watchdog { new_style_pages }

with Device = SimulatedDisk()

type Save = put(u8, u16) | remove(u8) | upgrade | reverse | sweep(u8)
type Saves = List<Save> where it.size <= 12

test "a store that's out of date doesn't call a good file damaged" {
  var first = apiece.open(:newer)
  first.put("tea", "green")
  var second = apiece.open(:newer)
  second.put("tea", "black")
  second.put("tea", "white")
  expect first.get("tea") fails :must_reopen
  expect records_of(first) fails :must_reopen
  first = apiece.open(:newer)
  expect first.get("tea") == "white".bytes
}

test "whatever another store saves, a read gives the older records or :must_reopen" (saves: Saves) {
  var first = store_at(each(0..4))
  first.put(key_of(0), "x".repeat(9000))
  records = records_of(first)
  var second = apiece.open(:newer)
  for save in saves {
    match save {
      :put(n, size) => second.put(key_of(n % 40), "y".repeat(size))
      :remove(n) => second.remove(key_of(n % 40))
      :upgrade => second.begin_upgrade()
      :reverse => second.begin_reverse()
      :sweep(allowance) => _ = second.sweep(allowance)
    }

    for (key, value) in records {
      found = first.get(key) catch :must_reopen { continue }
      expect found == value
    }

    scanned = records_of(first) catch :must_reopen { continue }
    expect scanned == records
  }
}

test "a scan fails with :must_reopen if another store saves in the middle of it" {
  first = store_with(40)
  var second = apiece.open(:newer)
  expect first.scan("", (key, _) => {
    second.put(key_of(39), key)
    true
  }) fails :must_reopen
}

test "a read that can still give the older records doesn't look at the header" {
  var first = store_with(1), second = apiece.open(:newer)
  second.remove(key_of(0))
  reads = Device.reads
  expect first.get(key_of(0)) is not none and records_of(first).size == 1
  expect Device.reads == reads + 2
}

test "a store that's out of date doesn't report damage, whatever it finds in the primary" {
  var first = store_with(1), second = apiece.open(:newer)
  for value in ["black", "white"] { second.put("tea", value) }

  // The leaf is read, and the header isn't.
  Device.fail_once_after(1)
  expect first.get("tea") fails :disk_failed

  set_unknown_flag()
  expect first.get("tea") fails :must_reopen

  Device.damage(0, 20)
  expect first.get("tea") fails :must_reopen
}

test "a store that's current reports a damaged page, even if the header is damaged too" {
  var store = store_with(1)
  Device.damage(2, 99)
  for at in [u32(0), 1] {
    if each(true, false) { Device.damage(at, each(0, 20)) }
  }

  expect store.get("tea") fails :damaged(2)
  expect records_of(store) fails :damaged(2)
}

test "a scan that's out of date passes on damage that its visitor met elsewhere" {
  first = store_with(1)
  var second = apiece.open(:newer)
  second.put("tea", "black")
  expect first.scan("", (_, _) => fail Problem.damaged(7)) fails :damaged(7)
}

test "once a later release has set a flag of its own, a store still reads but doesn't write" {
  var store = messages.save_identical_messages()
  set_unknown_flag()
  writes = Device.writes
  expect store.put("tea", "green") fails :needs_newer_release
  expect store.sweep(8) fails :needs_newer_release
  expect store.begin_reverse() fails :needs_newer_release
  expect store.check(8) fails :must_reopen
  expect Device.writes == writes and store.get(messages.message(0)) == "m".repeat(100).bytes
}

test "a store can't write over what a second one has saved" {
  var first = apiece.open(:newer), second = apiece.open(:newer)
  second.put("a", "second")
  expect first.put("b", "first") fails :must_reopen
  first = apiece.open(:newer)
  expect first.get("a") == "second".bytes
}

test "a store that's left over from the upgrade can't write to a reversed file" {
  var stale = store_with(10)
  stale.begin_upgrade()
  finish_sweep(edit stale)
  var store = apiece.open(:newer)
  store.begin_reverse()
  finish_sweep(edit store)
  expect stale.put("late", "") fails :must_reopen
}

test "a store that's out of date writes nothing, whatever it's asked to do" {
  var stale = store_at(each(0..4)), current = apiece.open(:newer)
  current.put("later", "edit")
  blocks = copy Device.blocks
  expect make(each(Call.all), edit stale) fails :must_reopen
  expect Device.blocks == blocks
}

test "a discard by a store that's out of date writes nothing" {
  var stale = save_messages()
  _ = messages.damage_every_kind(edit stale)
  findings = full_pass(edit stale)
  var current = apiece.open(:newer)
  current.put("tea", "green")
  writes = Device.writes
  for found in findings { expect stale.discard(found) fails :must_reopen }
  expect Device.writes == writes
}

// The second Store comes back to the first one's header, but its save of that is never synced.
test "a store doesn't trust a mark that's back in the primary but isn't durable" {
  var first = store_with(3)
  first.begin_upgrade()
  var second = apiece.open(:newer)
  second.begin_reverse()
  finish_sweep(edit second)
  Device.kill_after(2)
  expect second.begin_upgrade() fails :disk_failed
  Device.restart()

  Device.kill_after(each(0..10))
  first.put("late", "") catch :disk_failed {}
  Device.cut_power(each(0..20))
  expect apiece.status().needs_new_reader or new_style_pages(Device.blocks) == 0
}

test "a store doesn't trust a free list that's back in the primary but isn't durable" {
  var first = apiece.open(:newer)
  first.put("balance", "0")
  first.put("balance", "1")
  var second = apiece.open(:newer)
  second.put("balance", "2")
  Device.kill_after(3)
  expect second.put("balance", "1") fails :disk_failed
  Device.restart()

  Device.kill_after(1)
  expect first.put("balance", "3") fails :disk_failed
  Device.cut_power(each(0..20))
  first = apiece.open(:newer)
  expect first.get("balance") == "1".bytes or first.get("balance") == "2".bytes
}

test "a check by a store that's out of date fails with :must_reopen" {
  var first = apiece.open(:newer)
  first.put("tea", "green")
  var second = apiece.open(:newer)
  for value in ["black", "white"] {
    second.put("tea", value)
    expect first.check(8) fails :must_reopen
  }
}

test "a check fails with :must_reopen once a later release has set a flag of its own" {
  var store = apiece.open(:newer)
  set_unknown_flag()
  expect store.check(8) fails :must_reopen
}
