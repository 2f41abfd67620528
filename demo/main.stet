// A rollout that begins, loses power, and is withdrawn.

import apiece { Batch, Store }
import crc
import apiece/device { Device }
import apiece/simulated { SimulatedDisk }

fn main() {
  var disk = SimulatedDisk()
  with Device = edit disk {
    run_older_release()
    roll_out()
  }

  disk.kill_after(20)
  with Device = edit disk {
    withdraw() catch :disk_failed { Console.print("The power fails during the reversal.") }
  }

  disk.cut_power(seed: 1)
  with Device = edit disk {
    withdraw()
    report("Older release again", apiece.open(:older))
  }
}

fn run_older_release() {
  var store = apiece.open(:older), batch = Batch()
  for n in 0..10_000 { batch.put("{n}", "Note number {n}") }
  store.apply(batch)
  report("Older release", store)
}

fn roll_out() {
  var store = apiece.open(:newer)
  store.begin_upgrade()
  report("Upgrade begun", store)
  store.put("5000", "Note number 5000")
  report("One note saved", store)
  for _ in 0..5 { _ = store.sweep(8) }
  report("Five idle moments", store)
}

fn withdraw() {
  var store = apiece.open(:newer)
  store.begin_reverse()
  report("Reversing", store)
  while store.sweep(8) is :more {}
}

fn report(moment: Str, store: Store) {
  var checksum: u32 = 0
  store.scan("", (key, value) => {
    checksum = crc.crc32(crc.crc32(checksum, key), value)
    true
  })

  status = apiece.status()
  pages = "{status.old_pages} old and {status.new_pages} new pages"
  access = if apiece.Release.older.may_open(status) { "any release" } else { "newer only" }
  Console.print(
    "{moment.pad_end(21)}{pages.pad_end(25)}{access.pad_end(13)}records {checksum.hex(8)}"
  )
}
