// Withdrawing an upgrade that was never used.

import apiece { Status }
import apiece/device { Device }
import apiece/simulated { SimulatedDisk }
import ./helpers { finish_sweep, records_of }
import ./messages { body, full_pass, message, messages_outside, save_messages }
import ./tamper { forge_header }
import ./watchdog { new_style_pages }

with Device = SimulatedDisk()

fn older_records() -> helpers.Records { records_of(apiece.open(:older)) }

// Returns the reads, writes and syncs that it takes to mark a file and withdraw the mark.
fn work_to_withdraw(count: Int, old_pages: Size) -> (Int, Int, Int) {
  var disk = SimulatedDisk()
  var store = with Device = edit disk {
    _ = save_messages(:older, count)
    apiece.open(:newer)
  }

  (reads, writes, syncs) = (disk.reads, disk.writes, disk.syncs)
  with Device = edit disk {
    store.begin_upgrade()
    store.begin_reverse()
    expect store.sweep(1) is :done
  }

  work = (disk.reads - reads, disk.writes - writes, disk.syncs - syncs)
  with Device = edit disk {
    expect apiece.status()
      == Status { needs_new_reader: false, is_reversing: false, old_pages, new_pages: 0 }
    expect older_records() == messages_outside([], count)
  }

  work
}

test "marking a file and withdrawing the mark take the same work for any size" {
  (count, old_pages) = each((100_000, 2942), (0, 0))
  expect work_to_withdraw(count, old_pages) == work_to_withdraw(2000, 59)
}

test "one sweep is enough after reads, power cuts and relaunches" {
  _ = save_messages(:older)
  var store = apiece.open(:newer)
  store.begin_upgrade()
  expect store.get(message(1000)) == body(1000) and records_of(store).size == 2000
  expect full_pass(edit store).is_empty() and apiece.status().needs_new_reader
  Device.cut_power(1)
  store = apiece.open(:newer)
  store.begin_upgrade()
  store.begin_reverse()
  Device.cut_power(each(0..4))
  expect apiece.open(:older) fails :needs_newer_release
  store = apiece.open(:newer)
  store.begin_reverse()
  expect store.sweep(8) is :done and older_records() == messages_outside([])
}

test "edits after begin_reverse don't slow the reversal" {
  _ = save_messages(:older)
  var store = apiece.open(:newer)
  store.begin_upgrade()
  store.begin_reverse()
  photo = List.filled(40_000, u8('N'))
  store.put("photo", photo)
  store.remove(message(0))
  expect store.sweep(1) is :done
  expect older_records() == messages_outside([])[1..] + [(copy "photo".bytes, photo)]
}

test "one sweep is enough for a later rollout" {
  _ = save_messages(:older)
  var store = apiece.open(:newer)
  store.begin_upgrade()
  finish_sweep(edit store)
  store.begin_reverse()
  finish_sweep(edit store)
  store = apiece.open(:older)
  store.put("tea", "green")
  store = apiece.open(:newer)
  store.begin_upgrade()
  store.begin_reverse()
  expect store.sweep(1) is :done
  expect older_records() == messages_outside([]) + [(copy "tea".bytes, copy "green".bytes)]
}

test "an upgrade that was used is still reversed a page at a time" {
  _ = save_messages(:older)
  var store = apiece.open(:newer)
  store.begin_upgrade()
  _ = store.sweep(8)
  expect apiece.status().old_pages == 51 and apiece.status().new_pages == 8
  store.begin_reverse()
  expect store.sweep(1) is :more and apiece.status().new_pages == 7
  expect apiece.open(:older) fails :needs_newer_release
  var sweeps = 1
  while store.sweep(8) is :more { sweeps += 1 }
  expect sweeps <= 10 and older_records() == messages_outside([])
}

test "a withdrawal survives a power cut and a damaged header" {
  _ = save_messages(:older)
  var store = apiece.open(:newer)
  store.begin_upgrade()
  store.begin_reverse()
  expect store.sweep(1) is :done
  Device.cut_power(each(0..4))
  Device.damage(each(0, 1), 20)
  expect older_records() == messages_outside([])
}

test "a sweep with no allowance keeps the mark, unless the file is only a header" {
  count = each(0, 1)
  var store = save_messages(:newer, count)
  store.begin_upgrade()
  store.begin_reverse()
  expect (store.sweep(0) is :done) == (count == 0)
  expect apiece.status().needs_new_reader == (count > 0) and store.sweep(1) is :done
}

test "an upgrade that begins again before the last one's pages are erased isn't unused" {
  var store = helpers.store_at(3)
  expect apiece.status().new_pages == 0 and new_style_pages(Device.blocks) > 0
  store.begin_upgrade()
  store.begin_reverse()
  expect store.sweep(1) is :more
  finish_sweep(edit store)
  expect new_style_pages(Device.blocks) == 0
}

// An earlier version leaves this header when it marks a file, or opens one that's marked.
test "an earlier version's upgrade isn't unused, since it may have left a page that nothing counts" {
  var store = save_messages()
  forge_header([0, 1], 12, [1])
  expect Device.write(u32(Device.blocks.size), ['N'; 4096]) is :done

  store = apiece.open(:newer)
  store.begin_upgrade()
  store.begin_reverse()
  finish_sweep(edit store)
  expect new_style_pages(Device.blocks) == 0 and older_records() == messages_outside([])
}

type Quiet = look | upgrade | reverse | relaunch(Int) | damage_header(Bool)
type QuietSteps = List<Quiet> where it.size <= 16

test "one sweep is enough after any history that only reads" (steps: QuietSteps, extra: u8) {
  var store = helpers.store_with(40)
  records = records_of(store)
  store.begin_upgrade()
  for step in steps {
    match step {
      :look => {
        expect store.get(records[7].0) == records[7].1 and records_of(store) == records
        expect full_pass(edit store).is_empty() and apiece.status().needs_new_reader
      }
      :upgrade => store.begin_upgrade()
      :reverse => store.begin_reverse()
      :relaunch(seed) => {
        Device.cut_power(seed)
        store = apiece.open(:newer)
      }
      :damage_header(is_primary) => if Device.blocks[0] == Device.blocks[1] {
        Device.damage(if is_primary { 0 } else { 1 }, 16)
      }
    }
  }

  store.begin_reverse()
  expect apiece.open(:older) fails :needs_newer_release
  expect store.sweep(1 + Int(extra)) is :done and older_records() == records
}

test "one sweep is enough even if a call that turns the rollout is killed" {
  var store = helpers.store_with(40)
  records = records_of(store)
  Device.kill_after(each(0..15), :up_to(16))
  {
    store.begin_upgrade()
    store.begin_reverse()
    store.begin_upgrade()
  } catch :disk_failed {}

  expect Device.is_killed
  Device.cut_power(each(0..8))
  store = apiece.open(:newer)
  store.begin_reverse()
  expect store.sweep(1) is :done and older_records() == records
}
