import apiece { Batch }
import apiece/device { Device }
import apiece/simulated { SimulatedDisk }
import ./helpers { key_of, records_of, store_with }

with Device = SimulatedDisk()

test "records are put, replaced and removed, and survive a power cut" (seed: Int) {
  var store = apiece.open(:newer)
  store.put("tea", "green")
  store.put("", "")
  store.put("jam", "plum")
  store.put("tea", "black")
  store.remove("jam")
  store.remove("never there")
  Device.cut_power(seed)
  store = apiece.open(:newer)
  expect store.get("tea") == "black".bytes and store.get("") == "".bytes
  expect store.get("jam") is none
}

test "a batch's last edit of a key wins" {
  var store = apiece.open(:newer), batch = Batch()
  for n in 0..300 {
    if n % 2 == 0 { batch.put("{n % 3}", "{n}") } else { batch.remove("{n % 3}") }
  }

  store.apply(batch)
  expect store.get("0") is none and store.get("1") == "298".bytes and store.get("2") is none
}

test "a key that's too long refuses its whole batch" {
  var store = apiece.open(:newer), batch = Batch()
  store.put("k".repeat(512), "fits")
  batch.put("short", "")
  batch.put("k".repeat(513), "")
  expect store.apply(batch) fails :key_too_long
  expect store.get("short") is none and store.get("k".repeat(512)) == "fits".bytes
}

test "an edit that fills the disk changes nothing, and the store carries on" {
  var store = apiece.open(:newer)
  store.put("photo", "small")
  Device.capacity = 6
  expect store.put("photo", "x".repeat(50_000)) fails :disk_full
  store.put("note", "hello")
  expect store.get("photo") == "small".bytes and store.get("note") == "hello".bytes
}

test "a scan starts at or after its key, and stops when it's told to" {
  store = store_with(5000)
  var keys = List<Text>()
  store.scan(each(key_of(2500), "{key_of(2499)}+"), (key, _) => {
    keys.push(key.utf8_lossy())
    keys.size < 1000
  })

  expect keys == List.filled_by(1000, i => key_of(2500 + i))
}

test "a scan doesn't read the pages before its key" {
  store = store_with(5000)
  reads = Device.reads
  store.scan(key_of(4000), (_, _) => false)
  expect Device.reads == reads + 3
}

data Enough {}

test "a scan passes on its visitor's failure" {
  expect store_with(3).scan("", (_, _) => fail Enough {}) fails Enough {}
}

test "a store that's emptied and filled again reuses its blocks" {
  var store = store_with(5000), batch = Batch()
  size = Device.blocks.size
  for n in 0..5000 { batch.remove(key_of(n)) }
  store.apply(batch)
  expect records_of(store).is_empty()
  expect records_of(store_with(5000)).size == 5000 and Device.blocks.size == size
}

test "a repeated lookup reads only its leaf, and still sees each edit" {
  var store = store_with(5000)
  for round in 0..6 {
    store.put(key_of(7), "{round}")
    expect store.get(key_of(7)) == "{round}".bytes
    reads = Device.reads
    expect store.get(key_of(8)) is not none and Device.reads == reads + 1
  }
}

test "lookups work in a file with more branches than the cache holds" {
  var store = apiece.open(:newer), batch = Batch()
  for n in 0..16_000 { batch.put(key_of(n).pad_end(512), "{n}".pad_end(1000)) }
  store.apply(batch)
  for n in 0..16_000 by 7 {
    expect store.get(key_of(n).pad_end(512)) == "{n}".pad_end(1000).bytes
  }

  // The first key's branch has been dropped by now, so this reads more than its leaf.
  reads = Device.reads
  expect store.get(key_of(0).pad_end(512)) is not none and Device.reads > reads + 1
}
