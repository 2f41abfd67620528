import apiece { Release, Status }
import apiece/device { Device }
import apiece/simulated { SimulatedDisk }
import ./helpers { key_of, records_of, store_with }

with Device = SimulatedDisk()

test "the newer release leaves a file to the older one until the upgrade begins" {
  records = records_of(store_with(100))
  expect apiece.status()
    == Status { needs_new_reader: false, is_reversing: false, old_pages: 6, new_pages: 0 }
  var store = apiece.open(:older)
  expect records_of(store) == records
  expect store.begin_upgrade() fails :needs_newer_release
  expect Release.older.may_open(apiece.status())
}

test "the older release refuses a marked file, and doesn't even mend it" (seed: Int) {
  var store = store_with(100)
  store.begin_upgrade()
  Device.cut_power(seed)
  Device.damage(each(0, 1), 12)
  writes = Device.writes
  expect not Release.older.may_open(apiece.status()) and Release.newer.may_open(apiece.status())
  expect apiece.open(:older) fails :needs_newer_release
  expect Device.writes == writes
}

test "an edit converts just its own page, and reading converts none" {
  var store = store_with(100)
  records = records_of(store)
  store.begin_upgrade()
  store = apiece.open(:newer)
  store.put(key_of(40), records[40].1)
  expect records_of(store) == records and records.all(((key, value)) => store.get(key) == value)
  expect apiece.status()
    == Status { needs_new_reader: true, is_reversing: false, old_pages: 5, new_pages: 1 }
}

test "a launch takes the same work for any size of file" {
  var store = store_with(each(1, 10_000))
  store.begin_upgrade()
  (reads, writes) = (Device.reads, Device.writes)
  store = apiece.open(:newer)
  store.begin_upgrade()
  expect Device.reads - reads == 4 and Device.writes == writes
}
