// Reversals of a file that grows faster than it's swept.

import apiece { Store }
import apiece/device { Device }
import apiece/simulated { SimulatedDisk }
import ./earlier { Unstamped }
import ./helpers { file_checksum, finish_sweep, records_of }
import ./messages { save_identical_messages }
import ./tamper { forge_header }
import ./watchdog { new_style_pages }

with Device = SimulatedDisk()

fn upgrading_messages() -> Store {
  var store = save_identical_messages()
  store.begin_upgrade()
  store
}

// On a copy of the disk, adds a photo before each sweep, and expects the older release to get the
// file back in time.
fn reverse_with_photos(edit store: Store, max_sweeps: Int, relaunches: Bool = false) {
  var disk = SimulatedDisk(), records = records_of(store)
  for at, block in Device.blocks {
    with Device = edit disk { expect Device.write(u32(at), block) is :done }
  }

  for n in 0..max_sweeps {
    (key, photo) = ("photo/{n.zero_pad(4)}", List.filled(40_000, u8(n)))
    records.push((copy key.bytes, photo))
    progress = with Device = edit disk {
      store.put(key, photo)
      store.sweep(8)
    }

    if progress is :done { break }
    expect n + 1 < max_sweeps
    if relaunches {
      disk.cut_power(n)
      with Device = edit disk {
        store = apiece.open(:newer)
        store.begin_reverse()
      }
    }
  }

  expect new_style_pages(disk.blocks) == 0
  with Device = edit disk { expect records_of(apiece.open(:older)) == records }
}

test "a reversal ends in an app that keeps saving photos" {
  var store = upgrading_messages()
  finish_sweep(edit store)
  expect apiece.status().new_pages == 59 and Device.blocks.size == 71
  store.begin_reverse()
  reverse_with_photos(edit store, 18, relaunches: each(false, true))
}

test "a growing file's reversal erases the pages that a killed sweep left at its end" {
  var store = upgrading_messages()

  // The first five steps save that the upgrade is used.
  Device.kill_after(5 + 30)
  expect store.sweep(1000) fails :disk_failed
  Device.restart()
  store = apiece.open(:newer)
  expect apiece.status().new_pages == 0 and new_style_pages(Device.blocks) == 30
  store.begin_reverse()
  reverse_with_photos(edit store, Device.blocks.size / 8 + 2)
}

// Earlier versions of the package left the header's last bytes blank.
fn erase_saved_end() { forge_header([0, 1], 4056, [0; 40]) }

test "a reversal that an earlier version of the package began ends too" {
  var unstamped = Unstamped {}
  var store = with Device = edit unstamped { upgrading_messages() }
  with Device = edit unstamped {
    finish_sweep(edit store)
    store.begin_reverse()
    for _ in 0..12 { expect store.sweep(8) is :more }
  }

  unstamped.install()
  erase_saved_end()

  // This is the checksum of the file that the earlier version really wrote.
  expect file_checksum(Device.blocks) == 0x0ff02f68

  store = apiece.open(:newer)
  reverse_with_photos(edit store, 18, relaunches: each(false, true))
}

test "an earlier version's reversal ends even if it still has pages to convert" {
  var store = upgrading_messages()
  finish_sweep(edit store)
  store.begin_reverse()
  erase_saved_end()
  store = apiece.open(:newer)

  // Eight sweeps convert the pages. By the ninth, each photo has added at most 10 blocks to the 71.
  reverse_with_photos(edit store, (59 + 71 + 9 * 10) / 8 + 2, relaunches: each(false, true))
}
