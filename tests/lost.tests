// A block that can't be read until it's written again, as with a bad sector.

import apiece { Release, Store }
import apiece/device { Device }
import apiece/simulated { SimulatedDisk }
import ./helpers { records_of }
import ./messages {
  full_pass, losses, lost_messages, message, messages_outside, page_of, path_to, save_messages,
}
import ./watchdog { new_style_pages }

with Device = SimulatedDisk()

test "either release opens a file that has lost a copy of its header, and mends it" {
  _ = save_messages()
  Device.lose(each(0, 1))
  expect apiece.status().old_pages == 59
  var store = apiece.open(each(:older, :newer))
  expect records_of(store) == messages_outside([]) and Device.lost.is_empty()
  store.put("tea", "green")
  expect store.get("tea") == "green".bytes
}

test "a file that has no good copy of its header, and a lost one, is damaged" {
  _ = save_messages()
  lost = each(u32(0), 1)
  Device.lose(lost)
  if each(true, false) { Device.lose(1 - lost) } else { Device.damage(1 - lost, each(0, 99)) }
  writes = Device.writes
  expect apiece.open(:newer) fails :damaged(0)
  expect Device.writes == writes
}

test "a file of one lost block isn't taken for an empty one" {
  expect Device.write(0, [0; 4096]) is :done
  Device.lose(0)
  expect apiece.open(:newer) fails :damaged(0)
  expect Device.writes == 1
}

test "a lost page is found and discarded" {
  var store = save_messages()
  at = page_of(1000)
  Device.lose(at)
  expect store.get(message(1000)) fails :damaged(at)
  findings = full_pass(edit store)
  expect losses(findings) == [lost_messages(986, 1020)] and store.discard(findings[0])
  expect records_of(store) == messages_outside(losses(findings)) and records_of(store).size == 1966
}

test "a page whose read fails once isn't lost" {
  var store = save_messages()

  // The top page is read first.
  Device.fail_once_after(1)
  expect store.get(message(1000)) fails :disk_failed

  // A check reads the header, the top page, and the 29 pages before this one.
  Device.fail_once_after(31)
  expect store.check(100) fails :disk_failed
  expect full_pass(edit store).is_empty() and records_of(store) == messages_outside([])
}

test "a reversal ends though a free block is lost" {
  var store = save_messages()
  store.begin_upgrade()
  store.put("photo", "x".repeat(40_000))
  expect path_to("photo")[2..].has(65)
  store.remove("photo")
  store.begin_reverse()
  Device.lose(65)
  var sweeps = 1
  while store.sweep(8) is :more { sweeps += 1 }
  expect sweeps <= 11 and records_of(apiece.open(:older)) == messages_outside([])
}

type Call =
  | launch(Release)
  | get(u8)
  | scan
  | put(u8, u16)
  | remove_photo
  | upgrade
  | reverse
  | sweep(u8)
  | recover

type Calls = List<Call> where it.size <= 10

// All that the app learns from a call.
type Answer =
  | value(List<u8>?)
  | records(helpers.Records)
  | progress(apiece.Progress)
  | discards(List<(apiece.Loss, Bool)>)
  | status(apiece.Status)
  | problem(apiece.Problem)

fn answer_to(call: Call, edit store: Store) -> Answer {
  match call {
    :launch(release) => store = apiece.open(release)
    :get(n) => return :value(store.get(message(n)))
    :scan => return :records(records_of(store))
    :put(n, size) => store.put(message(n), "y".repeat(size))
    :remove_photo => store.remove("photo")
    :upgrade => store.begin_upgrade()
    :reverse => store.begin_reverse()
    :sweep(allowance) => return :progress(store.sweep(4 * Int(allowance)))
    :recover => {
      findings = full_pass(edit store)
      return :discards(findings.map(found => (found.loss, store.discard(found))))
    }
  }

  :status(apiece.status())
}

// Both layouts, a large value, a chain of free blocks, and a new-style page that's been replaced.
fn varied_file() -> SimulatedDisk {
  var disk = SimulatedDisk()
  with Device = edit disk {
    var store = save_messages(:newer, 100)
    store.begin_upgrade()
    for (key, size) in [("photo", 9000), ("video", 500 * 4084)] { store.put(key, "x".repeat(size)) }
    store.remove("video")
  }

  disk
}

// Harms a block of an open file, makes the calls, and then recovers and withdraws the rollout.
fn answers(take disk: SimulatedDisk, at: u32, is_lost: Bool, calls: [Call]) -> List<Answer> {
  var store = with Device = edit disk { apiece.open(:newer) }
  if is_lost { disk.lose(at) } else { disk.damage(at, 99) }
  ending: List<Call> = [:recover, :reverse, :sweep(255), :sweep(255), :launch(:older), :scan]
  given = with Device = edit disk {
    (calls + ending).map(call => answer_to(call, edit store) catch problem { :problem(problem) })
  }

  expect new_style_pages(disk.blocks) == 0
  given
}

test "any block that's lost costs just what damage to it would" (calls: Calls, choice: u8) {
  set_time_limit(120s)
  disk = varied_file()
  in_use = watchdog.in_use(disk.blocks, disk.blocks[0])
  free = disk.blocks[0][56..56 + 4 * disk.blocks[0].load_le32(52)].load_le32s(at => at)
  expect free.any(at => disk.blocks[at][0] == 'N') and disk.blocks[0].load_le32(44) != 0
  victims = [u32(0), 1, 100] + in_use + free
  at = victims[choice % victims.size]
  expect answers(disk, at, is_lost: true, calls) == answers(disk, at, is_lost: false, calls)
}
