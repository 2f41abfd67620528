import apiece { Batch, Store }
import apiece/device { Device }
import apiece/simulated { SimulatedDisk }
import ./helpers { finish_sweep, key_of, records_of, store_with }
import ./watchdog { new_style_pages }

with Device = SimulatedDisk()

fn upgrade(edit store: Store) {
  store.begin_upgrade()
  finish_sweep(edit store)
}

test "a reversal gives the file back to the older release, however far the upgrade got" {
  var store = store_with(1000)
  records = records_of(store)
  store.begin_upgrade()
  _ = store.sweep(each(0, 20, 1000))
  store.begin_reverse()
  while store.sweep(8) is :more { expect apiece.open(:older) fails :needs_newer_release }
  Device.cut_power(each(0..4))
  expect records_of(apiece.open(:older)) == records
  expect new_style_pages(Device.blocks) == 0
}

test "a reversal keeps its place across launches, and each sweep stays small" {
  var store = store_with(1000), launches = 0
  upgrade(edit store)
  pages = apiece.status().new_pages
  while apiece.status().needs_new_reader {
    store = apiece.open(:newer)
    store.begin_reverse()
    expect apiece.status().is_reversing
    (reads, writes) = (Device.reads, Device.writes)
    _ = store.sweep(4)
    expect Device.reads - reads <= 7 and Device.writes - writes <= 8
    launches += 1
    expect launches <= pages.ceil_div(4) + Device.blocks.size.ceil_div(4)
  }
}

test "an edit converts its page back during a reversal" {
  var store = store_with(100)
  upgrade(edit store)
  store.begin_reverse()
  store.put(key_of(0), "edited")
  expect apiece.status().old_pages == 1 and apiece.status().new_pages == 5
}

test "the pages of a killed sweep are erased, though nothing counts them" {
  var store = store_with(1000)
  store.begin_upgrade()

  // The first five steps save that the upgrade is used.
  Device.kill_after(5 + 10)
  expect store.sweep(20) fails :disk_failed
  Device.restart()
  store = apiece.open(:newer)
  expect apiece.status().new_pages == 0 and new_style_pages(Device.blocks) == 10
  store.begin_reverse()
  finish_sweep(edit store)
  expect new_style_pages(Device.blocks) == 0
}

test "a value that looks like a new-style page isn't erased" {
  var store = apiece.open(:newer)
  store.put("lookalike", "N".repeat(20_000))
  upgrade(edit store)
  store.begin_reverse()
  finish_sweep(edit store)
  expect store.get("lookalike") == "N".repeat(20_000).bytes
}

test "a reversal that fills the disk keeps the mark, and goes on once there's room" {
  var store = apiece.open(:newer), batch = Batch()
  store.begin_upgrade()
  for n in 0..200 { batch.put("{"folder/".repeat(50)}{n}", "") }
  store.apply(batch)
  records = records_of(store)
  store.begin_reverse()
  Device.capacity = 10
  expect store.sweep(1) fails :disk_full
  expect apiece.status().new_pages == 1 and apiece.status().needs_new_reader
  Device.capacity = 100
  finish_sweep(edit store)
  expect apiece.status().old_pages == 19 and records_of(apiece.open(:older)) == records
}

test "a withdrawn rollout leaves an unmarked file alone at each later launch" {
  var store = store_with(10)
  writes = Device.writes
  store = apiece.open(each(:older, :newer))
  store.begin_reverse()
  store.apply(Batch())
  expect store.sweep(8) is :done
  expect Device.writes == writes and not apiece.status().needs_new_reader
}

test "once the status says that the older release may open the file, a power cut doesn't undo it" {
  var store = store_with(3)
  store.begin_upgrade()
  store.begin_reverse()

  // The header without the mark is written, and isn't synced.
  Device.kill_after(2)
  expect store.sweep(100) fails :disk_failed
  Device.restart()
  expect apiece.Release.older.may_open(apiece.status())
  Device.cut_power(each(0..10))
  expect records_of(apiece.open(:older)).size == 3
}
