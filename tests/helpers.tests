import apiece { Batch, Release, Store }
import crc
import apiece/device { Block }

pub type Records = List<(List<u8>, List<u8>)>

pub fn records_of(store: Store) -> Records {
  var records: Records = []
  store.scan("", (key, value) => {
    records.push((copy key, copy value))
    true
  })

  records
}

pub fn key_of(n: Int) -> Text { "note/{n.zero_pad(6)}" }

// Opens the file, and saves a key and a value for each number, in one batch.
pub fn save_numbered(
  release: Release,
  count: Int,
  record: fn(Int) -> (List<u8>, List<u8>),
) -> Store {
  var store = apiece.open(release), batch = Batch()
  for n in 0..count {
    (key, value) = record(n)
    batch.put(key, value)
  }

  store.apply(batch)
  store
}

// A new store whose pages are full of numbered notes.
pub fn store_with(count: Int) -> Store {
  save_numbered(:newer, count, n => (key_of(n).bytes, "{n}".pad_end(200).bytes))
}

pub fn finish_sweep(edit store: Store, allowance: Size = 8) {
  for _ in 0..10_000 {
    if store.sweep(allowance) is :done { return }
  }

  panic("the sweep doesn't end")
}

// A store that's in the old format, upgrading, reversing, or scrubbing.
pub fn store_at(phase: Int) -> Store {
  var store = store_with(40)
  if phase >= 1 {
    store.begin_upgrade()
    _ = store.sweep(1)
  }

  if phase >= 2 { store.begin_reverse() }
  if phase >= 3 { _ = store.sweep(100) }
  store
}

pub fn file_checksum(blocks: [Block]) -> u32 {
  var checksum: u32 = 0
  for block in blocks { checksum = crc.crc32(checksum, block) }
  checksum
}

// The calls that may write, apart from a discard, which needs a finding.
pub type Call = put | remove | apply | begin_upgrade | begin_reverse | sweep

pub fn make(call: Call, edit store: Store) {
  var batch = Batch()
  batch.put("late", "")
  match call {
    :put => store.put("late", "")
    :remove => store.remove(key_of(0))
    :apply => store.apply(batch)
    :begin_upgrade => store.begin_upgrade()
    :begin_reverse => store.begin_reverse()
    :sweep => _ = store.sweep(100)
  }
}
