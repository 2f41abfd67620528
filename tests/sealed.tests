// Values that end with their own CRC-32C. All those of one size have the same effect on the
// CRC-32C of a block that holds them.

import apiece { Store }
import crc
import apiece/device { Device }
import apiece/simulated { SimulatedDisk }
import ./helpers { Records, records_of }

with Device = SimulatedDisk()

fn sealed(text: [u8]) -> List<u8> { concat([text, crc.crc32c(0, text).le_bytes()]) }

fn balance(amount: Int, size: Int) -> List<u8> { sealed("{amount}".pad_end(size - 4)) }

fn first_store() -> Store {
  var store = apiece.open(:newer)
  if each(false, true) { store.begin_upgrade() }
  store
}

test "a store that's out of date never reads the value of a put that failed" {
  size = each(7, 2000, 4084)
  var first = first_store()
  first.put("balance", balance(100, size))
  var second = apiece.open(:newer)
  second.put("balance", balance(120, size))
  calls = each(0..14)
  Device.fail_once_after(calls)
  second.put("balance", balance(999, size)) catch :disk_failed {}
  Device.restart()

  older = balance(100, size)
  expect (first.get("balance") catch :must_reopen { older }) == older
  older_records: Records = [(copy "balance".bytes, older)]
  expect (records_of(first) catch :must_reopen { older_records }) == older_records
  first = apiece.open(:newer)
  if calls <= 4 { expect first.get("balance") == balance(120, size) }
}

test "a store that's out of date doesn't overwrite a newer value, or pass a check" {
  size = each(7, 2000, 4084)
  var first = first_store()
  for amount in [100, 110] { first.put("balance", balance(amount, size)) }
  var second = apiece.open(:newer)
  for amount in [120, 130] { second.put("balance", balance(amount, size)) }
  expect first.check(8) fails :must_reopen
  expect first.put("balance", balance(111, size)) fails :must_reopen
  first = apiece.open(:newer)
  expect first.get("balance") == balance(130, size)
}
