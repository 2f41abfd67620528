// Values that end with their own CRC-32C. All those of one size have the same effect on the
// CRC-32C of a block that holds them.

import apiece { Batch, Store }
import crc
import random
import apiece/device { Device }
import apiece/simulated { SimulatedDisk }
import ./earlier { Unstamped }
import ./helpers { Records, records_of }

with Device = SimulatedDisk()

fn sealed(text: [u8]) -> List<u8> { concat([text, crc.crc32c(0, text).le_bytes()]) }

fn balance(amount: Int, size: Int) -> List<u8> { sealed("{amount}".pad_end(size - 4)) }

fn first_store() -> Store {
  var store = apiece.open(:newer)
  if each(false, true) { store.begin_upgrade() }
  store
}

test "a store that's out of date never reads the value of a put that failed" {
  size = each(7, 2000, 4084)
  var first = first_store()
  first.put("balance", balance(100, size))
  var second = apiece.open(:newer)
  second.put("balance", balance(120, size))
  calls = each(0..14)
  Device.fail_once_after(calls)
  second.put("balance", balance(999, size)) catch :disk_failed {}
  Device.restart()

  older = balance(100, size)
  expect (first.get("balance") catch :must_reopen { older }) == older
  older_records: Records = [(copy "balance".bytes, older)]
  expect (records_of(first) catch :must_reopen { older_records }) == older_records
  first = apiece.open(:newer)
  if calls <= 4 { expect first.get("balance") == balance(120, size) }
}

test "a store that's out of date doesn't overwrite a newer value, or pass a check" {
  size = each(7, 2000, 4084)
  var first = first_store()
  for amount in [100, 110] { first.put("balance", balance(amount, size)) }
  var second = apiece.open(:newer)
  for amount in [120, 130] { second.put("balance", balance(amount, size)) }
  expect first.check(8) fails :must_reopen
  expect first.put("balance", balance(111, size)) fails :must_reopen
  first = apiece.open(:newer)
  expect first.get("balance") == balance(130, size)
}

// A file in either layout. If it's crowded, its page has room for one more value of 999 bytes, or
// of 981 in the new layout.
fn some_file(is_crowded: Bool) -> SimulatedDisk {
  var disk = SimulatedDisk()
  with Device = edit disk {
    var store = first_store()
    if is_crowded {
      for key in ["a", "b", "c"] { store.put(key, "x".repeat(1023)) }
    }
  }

  disk
}

// One Store saves a few batches. Others then save more, and half of those fail at some step.
fn outdate(take disk: SimulatedDisk, seed: Int, batch_for: fn(u8) -> Batch) {
  var rng = random.new(seed), first = with Device = edit disk { apiece.open(:newer) }
  older = with Device = edit disk {
    for n in 0..u8(1 + rng.below(3)) { first.apply(batch_for(n)) }
    records_of(first)
  }

  for n in 3..u8(9) {
    var other = with Device = edit disk { apiece.open(:newer) }
    if rng.chance(0.5) { disk.fail_once_after(rng.below(14)) }
    with Device = edit disk {
      other.apply(batch_for(n)) catch :disk_failed {}
    }

    disk.restart()
    with Device = edit disk { expect_not_fooled(edit first, older) }
  }
}

fn expect_not_fooled(edit store: Store, older: Records) {
  for (key, value) in older {
    expect (store.get(key) catch :must_reopen { value }) == value
  }

  expect (records_of(store) catch :must_reopen { older }) == older
  if records_of(apiece.open(:newer)) != older {
    expect store.check(8) fails :must_reopen
    expect store.put("late", "") fails :must_reopen
  }
}

fn batch_of(key: [u8], value: [u8]) -> Batch {
  var batch = Batch()
  batch.put(key, value)
  batch
}

// Around each size at which a value fills a crowded page, leaves it, or fills a block of its own.
const sizes = [(5, 8), (976, 983), (994, 1001), (1022, 1026), (4082, 4090), (8167, 8174)].flat_map(
  ((first, end)) => List.filled_by(end - first, i => first + i)
)

test "a sealed value of any size fools no store that's out of date" {
  disk = some_file(is_crowded: each(false, true))
  size = sizes[each(0..sizes.size)]
  outdate(disk, each(0..8), n => batch_of("d", sealed(List.filled(size - 5, u8(0)) + [n])))
}

type Padding = Int where 0 <= it <= 5000

test "a partly sealed value fools no store" (before: Padding, after: Padding, seed: Int) {
  disk = some_file(is_crowded: false)
  (head, tail) = ("h".repeat(before), "t".repeat(after))
  outdate(disk, seed, n => batch_of("d", concat([head, sealed([n]), tail])))
}

test "sealed keys fool no store" (seed: Int) {
  disk = some_file(is_crowded: true)
  value = "x".repeat(each(0, 994, 995))
  outdate(disk, seed, n => {
    var batch = Batch()
    for earlier in 0..n { batch.remove(sealed([earlier + 'd'])) }
    batch.put(sealed([n + 'd']), value)
    batch
  })
}

test "an earlier version's sealed value isn't mistaken for one that this version wrote" {
  size = each(7, 2000, 4084)
  var unstamped = Unstamped {}
  with Device = edit unstamped {
    var store = first_store()
    for amount in [100, 110] { store.put("balance", balance(amount, size)) }
  }

  unstamped.install()
  var first = apiece.open(:newer), second = apiece.open(:newer)
  older = records_of(first)
  expect first.get("balance") == balance(110, size)
  for amount in [120, 130] {
    second.put("balance", balance(amount, size))
    expect_not_fooled(edit first, older)
  }
}

test "a page of sealed values that's intact but out of date is damage" {
  var store = first_store()
  store.put("balance", sealed("1"))
  outdated = Device.blocks[2]
  for amount in ["2", "3"] { store.put("balance", sealed(amount)) }
  expect Device.write(2, outdated) is :done
  expect store.get("balance") fails :damaged(2)
}

test "only a page that has a sealed value gives up its last bytes to the stamp" {
  var disk = some_file(is_crowded: true)
  with Device = edit disk {
    var store = apiece.open(:newer)
    room = if apiece.status().needs_new_reader { 981 } else { 999 }
    (value, pages) =
      each((copy "x".repeat(room).bytes, 1), (balance(1, room - 4), 1), (balance(1, room - 3), 2))
    store.put("d", value)
    expect apiece.status().old_pages + apiece.status().new_pages == pages
  }
}

test "a page that has a sealed key gives up its last bytes too" {
  (key, room) = each((copy "ddddd".bytes, 995), (sealed("d"), 991))
  extra = each(0, 1)
  var store = apiece.open(:newer)
  for other in ["a", "b", "c"] { store.put(other, "x".repeat(1023)) }
  store.put(key, "x".repeat(room + extra))
  expect apiece.status().old_pages == 1 + extra
}
