import apiece { Batch, Release, Status }
import apiece/device { Device }
import apiece/simulated { SimulatedDisk }
import ./helpers { finish_sweep, key_of, records_of, store_with }

with Device = SimulatedDisk()

test "the newer release leaves a file to the older one until the upgrade begins" {
  records = records_of(store_with(100))
  expect apiece.status()
    == Status { needs_new_reader: false, is_reversing: false, old_pages: 6, new_pages: 0 }
  var store = apiece.open(:older)
  expect records_of(store) == records
  expect store.begin_upgrade() fails :needs_newer_release
  expect Release.older.may_open(apiece.status())
}

test "the older release refuses a marked file, and doesn't even mend it" (seed: Int) {
  var store = store_with(100)
  store.begin_upgrade()
  Device.cut_power(seed)
  Device.damage(each(0, 1), 12)
  writes = Device.writes
  expect not Release.older.may_open(apiece.status()) and Release.newer.may_open(apiece.status())
  expect apiece.open(:older) fails :needs_newer_release
  expect Device.writes == writes
}

test "an edit converts just its own page, and reading converts none" {
  var store = store_with(100)
  records = records_of(store)
  store.begin_upgrade()
  store = apiece.open(:newer)
  store.put(key_of(40), records[40].1)
  expect records_of(store) == records and records.all(((key, value)) => store.get(key) == value)
  expect apiece.status()
    == Status { needs_new_reader: true, is_reversing: false, old_pages: 5, new_pages: 1 }
}

test "a launch takes the same work for any size of file" {
  var store = store_with(each(1, 10_000))
  store.begin_upgrade()
  (reads, writes) = (Device.reads, Device.writes)
  store = apiece.open(:newer)
  store.begin_upgrade()
  expect Device.reads - reads == 5 and Device.writes == writes
}

test "each sweep converts its allowance of pages, and touches little else" {
  allowance = each(1, 7, 64)
  var store = store_with(4000)
  records = records_of(store)
  expect store.sweep(allowance) is :done
  store.begin_upgrade()
  expect store.sweep(0) is :more and apiece.status().new_pages == 0

  // The first sweep saves the header once more, to say that the upgrade is used.
  var left = apiece.status().old_pages, saves = 2
  while left > 0 {
    (reads, writes, syncs) = (Device.reads, Device.writes, Device.syncs)
    progress = store.sweep(allowance)

    // Beside the leaves, there are the header's two copies, the root, and at most two branches.
    expect Device.reads - reads <= allowance + 5
      and Device.writes - writes <= allowance + 3 + 2 * saves
    expect Device.syncs - syncs == 3 * saves
    saves = 1
    left = max(left - allowance, 0)
    expect apiece.status().old_pages == left and (progress is :done) == (left == 0)
  }

  expect records_of(store) == records
}

test "a full page splits when it's converted" {
  var store = apiece.open(:newer), batch = Batch()
  for n in 0..255 { batch.put([u8(n)], "ten bytes!") }
  store.apply(batch)
  records = records_of(store)
  expect apiece.status().old_pages == 1
  store.begin_upgrade()
  if each(true, false) { finish_sweep(edit store) } else { store.put([0], "ten bytes!") }
  expect apiece.status().new_pages == 2 and records_of(store) == records
}

test "an edit that leaves a page under a quarter full converts the next page too" {
  // A page has 18 of these records, and 4 of them take up just under a quarter of it.
  (kept, old_pages) = each((5, 5), (4, 4))
  var store = store_with(100), batch = Batch()
  store.begin_upgrade()
  for n in kept..18 { batch.remove(key_of(n)) }
  store.apply(batch)
  expect apiece.status().old_pages == old_pages
}

test "a nearly empty new-style page isn't merged if its keys are long" {
  var store = apiece.open(:newer), batch = Batch(), removals = Batch()
  store.begin_upgrade()
  stem = "p".repeat(506)
  for n in 0..3000 { batch.put("{stem}{n.zero_pad(6)}", "") }
  store.apply(batch)
  for n in 2..298 { removals.remove("{stem}{n.zero_pad(6)}") }
  store.apply(removals)
  expect apiece.status().new_pages == 11
}
