// Changes that free more blocks than the header can list, so that they reach the chain of lists.

import apiece
import apiece/device { Device }
import apiece/simulated { SimulatedDisk }
import ./helpers { records_of, store_with }
import ./watchdog { Watchdog, audit }

with Device = SimulatedDisk()

test "a large value is still there if its removal is killed" {
  var store = apiece.open(:newer)
  video = "x".repeat(5_000_000)
  store.put("video", video)

  // Two lists of free blocks are written, and the header isn't.
  Device.kill_after(2)
  expect store.remove("video") fails :disk_failed
  Device.restart()
  store = apiece.open(:newer)
  expect store.get("video") == video.bytes
}

test "a large sweep that's killed loses no record" {
  var store = store_with(18 * 1000)
  records = records_of(store)
  store.begin_upgrade()
  Device.sync.answer_next(:failed)
  expect store.sweep(1000) fails :disk_failed
  expect records_of(apiece.open(:newer)) == records
}

// A list in the chain has 500 blocks, so these sizes fall on and around each multiple of that.
data Put { key: Bool, half_lists: u8, extra_blocks: u8 }
type Puts = List<Put> where it.size <= 6

test "no edit of large values overwrites a block in use, or leaks one" (puts: Puts) {
  set_time_limit(120s)
  var dog = Watchdog { disk: SimulatedDisk() }
  var store = with Device = edit dog { apiece.open(:newer) }
  for put in puts {
    block_count = max(Int(put.half_lists % 8) * 250 + Int(put.extra_blocks % 7) - 3, 0)
    with Device = edit dog {
      store.put("{put.key}", List.filled(block_count * 4084, u8(1)))
    }

    audit(dog.disk.blocks, dog.status())
  }
}
