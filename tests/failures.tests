// What a Store does after a call of its disk has failed.

import apiece
import apiece/device { Device }
import apiece/simulated { SimulatedDisk }
import ./helpers { Call, make, records_of, store_at, store_with }
import ./tamper { damage_and_sync }
import ./watchdog { Watchdog, new_style_pages }

with Device = SimulatedDisk()

// Both edits use the same free blocks, so their headers differ only in the checksums near the
// start. The start of the first and the end of the second would make the first whole, with its page
// gone.
test "two torn saves in a row don't add up to the header of the one that was abandoned" {
  var store = apiece.open(:newer)
  store.put("balance", "1")

  // The page and a sync get through, and the next write is of the header.
  Device.kill_after(2, :up_to(32))
  expect store.put("balance", "2") fails :disk_failed
  Device.restart()

  Device.kill_after(each(0..10), :onward_from(32))
  var is_saved = true
  store.put("balance", "3") catch :disk_failed { is_saved = false }
  Device.restart()
  store = apiece.open(:newer)
  expect store.get("balance") == "3".bytes or (not is_saved and store.get("balance") == "1".bytes)
}

test "a torn save loses nothing, even if the backup was damaged while the file was open" {
  var store = store_with(3)
  records = records_of(store)
  Device.damage(1, 100)
  Device.kill_after(each(0..10), :up_to(20))
  store.remove("never there") catch :disk_failed {}
  Device.restart()
  expect records_of(apiece.open(:newer)) == records
}

test "after an edit fails, a lookup or a scan doesn't deny that it was saved" {
  var store = apiece.open(:newer)
  store.put("balance", "1")

  // The third step writes the primary.
  steps = each(0..5)
  Device.kill_after(steps)
  expect store.put("balance", "2") fails :disk_failed
  Device.restart()
  if steps >= 3 {
    expect store.get("balance") fails :must_reopen
    expect records_of(store) fails :must_reopen
    store = apiece.open(:newer)
  }

  expect store.get("balance") == if steps >= 3 { "2".bytes } else { "1".bytes }
}

test "an edit that was saved doesn't fail with :disk_full" {
  var dog = Watchdog { disk: SimulatedDisk(), blames_space: true }
  var store = with Device = edit dog { apiece.open(:newer) }

  // Only the backup's write is refused.
  dog.disk.kill_after(4)
  with Device = edit dog { expect store.put("balance", "1") fails :disk_failed }
  dog.disk.restart()
  with Device = edit dog { expect records_of(apiece.open(:newer)).size == 1 }
}

test "a sweep that can't read or erase a block keeps the mark, and comes back to that block" {
  var store = apiece.open(:newer)
  store.begin_upgrade()
  store.put("a", "1")
  store.begin_reverse()
  store.put("a", "2")
  expect apiece.status().new_pages == 0 and Device.blocks[2][0] == 'N'

  // The sweep reads the header's two copies, reads block 2, and then erases it.
  Device.fail_once_after(each(2, 3))
  expect store.sweep(100) fails :disk_failed
  expect apiece.status().needs_new_reader and Device.blocks[2][0] == 'N'
  expect store.sweep(100) is :done and new_style_pages(Device.blocks) == 0
}

test "a launch, a lookup and a scan report any call that fails, and work when they're tried again" {
  var store = store_with(100)
  store.begin_upgrade()
  store.put("photo", "x".repeat(5000))
  records = records_of(store)
  Device.fail_once_after(each(0..4))
  expect apiece.open(:newer) fails :disk_failed

  // A lookup reads the root, a leaf and the photo's two blocks. A scan reads five more leaves.
  Device.fail_once_after(each(0..4))
  expect store.get("photo") fails :disk_failed
  Device.fail_once_after(each(0..9))
  expect records_of(store) fails :disk_failed
  expect store.get("photo") == "x".repeat(5000).bytes and records_of(apiece.open(:newer)) == records
}

test "an edit that can't read the chain of free blocks fails, and loses none of them" {
  var store = apiece.open(:newer)
  store.put("video", "x".repeat(600 * 4084))
  store.remove("video")

  // This uses up the free blocks that the header lists.
  for n in 0..200 {
    if Device.blocks[0].load_le32(52) <= 1 { break }
    store.put("{n}", "x".repeat(2000))
  }

  size = Device.blocks.size
  expect Device.blocks[0].load_le32(44) != 0

  // It reads both headers and a page or two, and has to read the chain by its second write.
  Device.fail_once_after(each(0..8))
  expect store.put("photo", "x".repeat(5000)) fails :disk_failed
  store.put("photo", "x".repeat(5000))
  expect Device.blocks[0].load_le32(44) == 0 and Device.blocks.size == size
  watchdog.audit(Device.blocks, apiece.status())
}

test "a store that can't learn the file's size writes nothing" {
  var store = store_at(each(0..4))
  blocks = copy Device.blocks
  Device.size.answer_next(:failed)
  expect make(each(Call.all), edit store) fails :disk_failed
  expect Device.blocks == blocks
}

test "a call that succeeds leaves both headers durable, even with nothing to save after a failed mend" {
  var store = store_at(each(0..4))
  damage_and_sync(1, 20)
  Device.kill_after(each(0..5), :whole)
  expect store.sweep(0) fails :disk_failed
  Device.restart()

  if each(true, false) { _ = store.sweep(0) } else { make(each(Call.all), edit store) }
  (header, records) = (Device.blocks[0], records_of(store))
  Device.cut_power(each(0..4))
  Device.damage(0, 20)
  expect records_of(apiece.open(:newer)) == records and Device.blocks[0] == header
}
