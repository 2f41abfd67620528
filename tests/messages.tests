// A file of numbered messages, and ways to damage it and to check it.

import apiece { Finding, KeyRange, Loss, Release, Store }
import apiece/device { Device }
import ./helpers { Records, finish_sweep, save_numbered }
import ./tamper { block_at, damage_and_sync }

pub fn message(n: Int) -> List<u8> { "msg/{n.zero_pad(8)}".into_bytes() }

pub fn body(n: Int) -> List<u8> { "{n}".pad_end(100).into_bytes() }

pub fn save_messages(release: Release = :newer, count: Int = 2000) -> Store {
  save_numbered(release, count, n => (message(n), body(n)))
}

// The same keys, each with a value of 100 m's.
pub fn save_identical_messages() -> Store {
  save_numbered(:newer, 2000, n => (message(n), "m".repeat(100).bytes))
}

pub fn upgraded_messages(count: Int = 2000) -> Store {
  var store = save_messages(:newer, count)
  store.begin_upgrade()
  finish_sweep(edit store)
  store
}

pub fn lost_messages(start: Int?, end: Int?) -> Loss {
  :range(KeyRange { start: start.map(n => message(n)), end: end.map(n => message(n)) })
}

pub fn covers(loss: Loss, key: [u8]) -> Bool {
  match loss {
    :range(keys) =>
      not (keys.start is some(start) and key < start) and not (keys.end is some(end) and key >= end)
    :value(own) => key == own
    :free_list => false
  }
}

pub fn messages_outside(lost: [Loss], count: Int = 2000) -> Records {
  all = List.filled_by(count, n => (message(n), body(n)))
  all.filter(((key, _)) => not lost.any(loss => covers(loss, key)))
}

type ReadLog { places: List<u32> = [] }

ReadLog is Device {
  forward size, write, sync

  fn read(edit self, at: u32, edit into: device.Block) -> Device.read {
    @places.push(at)
    Device.read(at, edit into)
  }
}

// The blocks that a lookup reads after a launch: its pages from the top down, and then its value's.
pub fn path_to(key: [u8]) -> List<u32> {
  var store = apiece.open(:newer), log = ReadLog {}
  with Device = edit log { _ = store.get(key) }
  log.places
}

pub fn page_of(n: Int) -> u32 {
  path_to(message(n)).last() else panic("the store has a page")
}

// Damages the first two pages and the last, and returns what that loses.
pub fn damage_three_pages() -> List<Loss> {
  for n in [0, 34, 1999] { damage_and_sync(page_of(n)) }
  [lost_messages(none, 34), lost_messages(34, 68), lost_messages(1969, none)]
}

pub fn video(fill: u8 = 1) -> List<u8> { List.filled(5_000_000, fill) }

// The blocks that hold the list of free blocks, starting with the one that the header links to.
pub fn free_list_blocks() -> List<u32> {
  var found = List<u32>(), at = block_at(0).load_le32(44)
  while at != 0 {
    found.push(at)
    at = block_at(at).load_le32(4)
  }

  found
}

// Adds to the messages, and damages a large value, a page, another value and the free list.
pub fn damage_every_kind(edit store: Store) -> List<Loss> {
  for key in ["album", "photo", "poster"] { store.put(key, "x".repeat(9000)) }
  store.put("video", video())
  store.remove("video")
  for at in [path_to("album")[4], page_of(1000), path_to("poster")[2], free_list_blocks()[1]] {
    damage_and_sync(at)
  }

  [:value("album".bytes), lost_messages(986, 1020), :value("poster".bytes), :free_list]
}

pub fn full_pass(edit store: Store, allowance: Size = 8) -> List<Finding> {
  var findings = List<Finding>()
  for _ in 0..10_000 {
    report = store.check(allowance)
    findings.extend(report.findings)
    if report.progress is :done { return findings }
  }

  panic("the pass doesn't end")
}

pub fn losses(findings: [Finding]) -> List<Loss> { findings.map(found => found.loss) }
