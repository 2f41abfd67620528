import apiece { Batch, Problem, Store }
import apiece/device { Device }
import apiece/simulated { SimulatedDisk }
import ./helpers { Records, finish_sweep, records_of, store_at, store_with }
import ./watchdog

with Device = SimulatedDisk()

test "a damaged byte is reported or harmless, and never changes a record" {
  var store = store_with(60)
  store.begin_upgrade()
  store.put("photo", "x".repeat(5000))
  records = records_of(store)
  offset = each(0, 2, 30, 4095)
  var reports = 0
  for at in 0..u32(Device.blocks.size) {
    before = Device.blocks[at]
    Device.damage(at, offset)
    found = records_of(apiece.open(:newer)) catch problem {
      expect problem == :damaged(at)
      reports += 1
      records
    }

    expect found == records
    expect Device.write(at, before) is :done
  }

  // The root, the leaves, and the photo's two blocks.
  expect reports == 1 + apiece.status().old_pages + apiece.status().new_pages + 2
}

test "an edit or a sweep reports a damaged page, and doesn't save a tree without its records" {
  var store = store_with(60), batch = Batch()
  store.put("photo", "x".repeat(5000))
  store.begin_upgrade()
  records = records_of(store)
  for (key, value) in records { batch.put(key, value) }

  // Blocks 5 and 6 are free, since the photo's put replaced the last leaf and the root.
  expect Device.blocks[2..].map(block => block[0]) == "OOOOBCCOB".bytes
  at = each(u32(2), 3, 4, 7, 8, 9, 10)
  Device.damage(at, 100)
  if Device.blocks[at][0] == 'C' {
    store.apply(batch)
  } else {
    expect store.apply(batch) fails :damaged(at)
    expect store.sweep(100) fails :damaged(at)
  }

  // Inverting the byte again undoes the damage.
  Device.damage(at, 100)
  expect records_of(apiece.open(:newer)) == records
}

// Returns the blocks that hold the photo.
fn save_tea_and_photo(edit store: Store) -> List<u32> {
  store.put("tea", "green")
  store.put("photo", "x".repeat(9000))
  List.filled_by(Device.blocks.size, at => u32(at)).filter(at => Device.blocks[at][0] == 'C')
}

test "a damaged photo can be replaced or removed" {
  var store = apiece.open(each(:older, :newer))
  at = save_tea_and_photo(edit store)[each(0..3)]
  Device.damage(at, 99)
  expect store.get("photo") fails :damaged(at)
  var expected: Records = [(copy "tea".bytes, copy "green".bytes)]
  if each(true, false) {
    store.put("photo", "new")
    expected.insert(0, (copy "photo".bytes, copy "new".bytes))
  } else {
    store.remove("photo")
  }

  expect records_of(store) == expected
}

// The photo has five blocks. A stray link or a stray copy leads into another part of the file.
type Piece = Int where 0 <= it < 5
type Harm = flipped(u16) | stray_link(u8) | stray_copy(u8) | zeroed | looks_new_style
type Harms = List<(Piece, Harm)> where 1 <= it.size <= 3
type Drop = put | remove | put_in_batch | remove_in_batch

fn inflict(harm: Harm, at: u32) {
  var block = copy Device.blocks[at]
  match harm {
    :flipped(offset) => block[offset % 4096] ^= 0xff
    :stray_link(to) => block.store_le32(4, u32(to % Device.blocks.size))
    :stray_copy(source) => block = copy Device.blocks[source % Device.blocks.size]
    :zeroed => block.fill(0)
    :looks_new_style => block[0] = 'N'
  }

  expect Device.write(at, block) is :done
}

fn drop_photo(how: Drop, edit store: Store, edit model: Map<List<u8>, List<u8>>) {
  fresh = List.filled(9000, u8('f'))
  var batch = Batch()
  batch.put("quilt", fresh)
  match how {
    :put => store.put("photo", fresh)
    :remove => store.remove("photo")
    :put_in_batch => batch.put("photo", fresh)
    :remove_in_batch => batch.remove("photo")
  }

  if how is :put | :put_in_batch { model["photo".bytes] = fresh }
  if how is :put_in_batch | :remove_in_batch {
    store.apply(batch)
    model["quilt".bytes] = fresh
  }
}

test "dropping a damaged value harms no other, then or later" (harms: Harms, how: Drop) {
  phase = each(0..4)
  var store = store_at(phase)
  if phase == 0 { store = apiece.open(each(:older, :newer)) }
  store.put("painting", "x".repeat(9000))
  var model = Map.of_pairs(records_of(store))

  // Each of the photo's blocks is filled with its place in the chain.
  store.put("photo", List.filled_by(5 * 4084, i => u8(i / 4084)))
  pieces = List.filled_by(5, piece => {
    found = Device.blocks.find_where(block => block[0] == 'C' and block[12] == piece)
    u32(found else panic("the photo was saved"))
  })

  before = copy Device.blocks
  for (piece, harm) in harms { inflict(harm, pieces[piece]) }
  last_traced = pieces.find_where(at => Device.blocks[at] != before[at]) else 4
  drop_photo(how, edit store, edit model)

  // These use every block that was freed. Only those past the first damage stay unused.
  for n in 0..4 {
    expect Map.of_pairs(records_of(store)) == model
    watchdog.audit(Device.blocks, apiece.status(), lost: pieces[last_traced + 1..])
    value = List.filled(20_000, u8(n))
    store.put("later/{n}", value)
    model["later/{n}".bytes] = value
  }

  store.begin_reverse()
  finish_sweep(edit store)
  expect Map.of_pairs(records_of(apiece.open(:older))) == model
}

test "a photo's block that fails to be read isn't taken for damage" {
  var store = apiece.open(:newer)
  _ = save_tea_and_photo(edit store)

  // The header's two copies and the leaf are read first.
  Device.fail_once_after(each(3..6))
  expect store.remove("photo") fails :disk_failed
  expect store.get("photo") == "x".repeat(9000).bytes
  store.remove("photo")
  watchdog.audit(Device.blocks, apiece.status())
}

test "a page that's intact but out of date is damage" {
  var store = apiece.open(:newer)
  store.put("balance", "1")
  outdated = Device.blocks[2]
  store.put("balance", "2")
  store.put("balance", "3")
  expect Device.write(2, outdated) is :done
  expect store.get("balance") fails :damaged(2)
}

test "a new-style page that can't be read keeps the mark" {
  var store = apiece.open(:newer)
  store.begin_upgrade()
  store.put("a", "1")
  store.begin_reverse()
  Device.damage(2, 100)
  expect finish_sweep(edit store) fails :damaged(2)
  expect apiece.status().needs_new_reader
}

test "a disk that doesn't answer isn't taken for an empty file or a missing record" {
  var store = store_with(3)
  Device.size.answer_next(each(:failed, :canceled))
  expect apiece.open(:newer) fails :disk_failed
  Device.read.answer_next(:failed)
  expect store.get("a") fails :disk_failed
  Device.read.answer_next(:past_the_end)
  expect store.get("a") fails :damaged(2)
}

expect "{Problem.damaged(7)}" == "block 7 of the file is damaged"
