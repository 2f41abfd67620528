import apiece { Finding, Loss, Store }
import apiece/device { Device }
import apiece/simulated { SimulatedDisk }
import ./helpers { Records, finish_sweep, records_of }
import ./messages {
  full_pass, losses, lost_messages, message, messages_outside, page_of, path_to, save_messages,
}
import ./tamper { damage_and_sync }
import ./watchdog { audit, new_style_pages }

with Device = SimulatedDisk()

fn only_finding(edit store: Store, loss: Loss) -> Finding {
  findings = full_pass(edit store)
  expect losses(findings) == [loss]
  findings[0]
}

// Returns what the older release then reads.
fn finish_reversal(edit store: Store) -> Records {
  store.begin_reverse()
  finish_sweep(edit store)
  expect new_style_pages(Device.blocks) == 0
  records_of(apiece.open(:older))
}

test "a discarded range is missing, and its old finding doesn't harm what's put there" {
  var store = save_messages(:older)
  damage_and_sync(page_of(1000))
  found = only_finding(edit store, lost_messages(986, 1020))
  if each(false, true) { store = apiece.open(:older) }
  expect store.discard(found)
  expect records_of(store) == messages_outside([found.loss]) and records_of(store).size == 1966
  expect store.get(message(1000)) is none and not apiece.status().needs_new_reader
  audit(Device.blocks, apiece.status())

  store.put(message(1000), "fresh")
  writes = Device.writes
  expect not store.discard(found) and Device.writes == writes
  expect store.get(message(1000)) == "fresh".bytes
}

test "a reversal that a damaged page stopped ends once that's discarded" {
  var store = messages.upgraded_messages()
  at = page_of(1000)
  damage_and_sync(at)
  store.begin_reverse()
  expect finish_sweep(edit store) fails :damaged(at)
  expect store.discard(only_finding(edit store, lost_messages(996, 1032)))
  records = finish_reversal(edit store)
  expect records == messages_outside([lost_messages(996, 1032)]) and records.size == 1964
}

test "ranges can be discarded in any order, even if they're neighbors" {
  var store = save_messages()
  lost = messages.damage_three_pages()
  var findings = full_pass(edit store)
  for turn in [each(0..3), each(0..2), 0] { expect store.discard(findings.remove(turn)) }
  expect records_of(store) == messages_outside(lost) and records_of(store).size == 1901
  expect full_pass(edit store).is_empty()
  audit(Device.blocks, apiece.status())
}

test "a reversal erases the new-style pages that were under a discarded branch" {
  var store = messages.upgraded_messages(10_000)
  expect store.get(message(5000)) is not none
  damage_and_sync(path_to(message(5000))[1])
  found = only_finding(edit store, lost_messages(3572, 6800))
  expect store.discard(found) and store.get(message(5000)) is none
  records = finish_reversal(edit store)
  expect records == messages_outside([found.loss], 10_000) and records.size == 6772
}

test "discarding the top page leaves an empty store that takes a put" {
  var store = messages.upgraded_messages(10_000)
  damage_and_sync(path_to(message(5000))[0])
  found = only_finding(edit store, lost_messages(none, none))
  expect store.discard(found) and records_of(store).is_empty() and apiece.status().new_pages == 0
  expect not store.discard(found)
  store.put("tea", "green")
  expect not store.discard(found)
  expect finish_reversal(edit store) == [(copy "tea".bytes, copy "green".bytes)]
}

test "a damaged photo is discarded, unless a fresh one has been put" {
  var store = apiece.open(:newer)
  store.put("tea", "green")
  store.put("photo", "x".repeat(9000))
  for at in path_to("photo")[2..] { damage_and_sync(at) }
  found = only_finding(edit store, :value("photo".bytes))
  if each(true, false) {
    expect store.discard(found) and not store.discard(found)
    expect records_of(store) == [(copy "tea".bytes, copy "green".bytes)]
  } else {
    store.put("photo", "f".repeat(9000))
    expect not store.discard(found) and store.get("photo") == "f".repeat(9000).bytes
  }
}

test "puts work again once the free list is discarded, and the lists before the damage are kept" {
  var store = apiece.open(:newer)
  store.put("tea", "green")
  store.put("video", messages.video())
  store.remove("video")
  lists = messages.free_list_blocks()
  expect lists[0] == 1230 and lists.size == 2
  damaged = each(0, 1)
  untraced = lists[damaged..].flat_map(at => Device.blocks[at][12..2012].load_le32s(free => free))
  block = lists[damaged]
  damage_and_sync(block)
  expect store.put("video", messages.video()) fails :damaged(block)

  found = only_finding(edit store, :free_list)
  expect store.discard(found) and not store.discard(found)
  audit(Device.blocks, apiece.status(), lost: untraced + lists[damaged + 1..])
  store.put("video", messages.video())
  expect store.get("video") == messages.video() and store.get("tea") == "green".bytes
}

test "a finding gives up nothing once its damage has gone" {
  var store = save_messages()
  at = page_of(1000)
  damage_and_sync(at)
  found = only_finding(edit store, lost_messages(986, 1020))

  // Inverting the byte again undoes the damage.
  damage_and_sync(at)
  expect not store.discard(found) and records_of(store) == messages_outside([])
}

test "a finding still discards its page after a removal has made the page's range longer" {
  var store = save_messages()
  damage_and_sync(page_of(1000))
  found = only_finding(edit store, lost_messages(986, 1020))
  store.remove(message(1020))
  _ = only_finding(edit store, lost_messages(986, 1021))
  expect store.discard(found) and records_of(store) == messages_outside([lost_messages(986, 1021)])
}

test "an old finding discards new damage only if it told of all the keys" {
  var store = save_messages()
  damage_and_sync(page_of(1000))
  found = only_finding(edit store, lost_messages(986, 1020))
  expect store.discard(found)
  damage_and_sync(page_of(1000))
  expect not store.discard(found)
  wider = only_finding(edit store, lost_messages(952, 1020))
  expect store.discard(wider)

  // Once these are back, the pages divide as they did at first.
  var batch = apiece.Batch()
  for n in 952..1020 { batch.put(message(n), "f".repeat(100)) }
  store.apply(batch)
  damage_and_sync(page_of(1000))
  expect store.discard(found) and records_of(store).size == 1966
}

test "a finding doesn't discard a page above it that has since been damaged" {
  var store = save_messages()
  top = path_to(message(0))[0]
  damage_and_sync(page_of(1000))
  found = only_finding(edit store, lost_messages(986, 1020))
  damage_and_sync(top)
  expect not store.discard(found)
  _ = only_finding(edit store, lost_messages(none, none))
}

test "a damaged next page doesn't stop the discard of a value that leaves its own page sparse" {
  var store = save_messages(), batch = apiece.Batch()
  for n in 0..28 { batch.remove(message(n)) }
  photo = "album/".pad_end(512)
  batch.put(photo, "x".repeat(9000))
  store.apply(batch)
  next_page = page_of(34)
  for at in [path_to(photo)[2], next_page] { damage_and_sync(at) }
  expect store.remove(photo) fails :damaged(next_page)

  expect store.discard(full_pass(edit store)[0]) and store.get(photo) is none
  _ = only_finding(edit store, lost_messages(34, 68))
}

test "a damaged free list doesn't stop another discard, and isn't given up with it" {
  var store = save_messages()
  for key in ["film", "video"] { store.put(key, messages.video()) }
  store.remove("video")

  // After this the header lists only two free blocks, and the film's discard needs four.
  store.put("photo", "x".repeat((Device.blocks[0].load_le32(52) - 2) * 4084))
  expect Device.blocks[0].load_le32(52) == 2
  list = messages.free_list_blocks()[0]
  for at in [path_to("film")[1200], list] { damage_and_sync(at) }
  expect store.remove("film") fails :damaged(list)

  findings = full_pass(edit store)
  expect losses(findings) == [:value("film".bytes), :free_list]
  expect store.discard(findings[0]) and store.get("film") is none
  _ = only_finding(edit store, :free_list)
  expect store.discard(findings[1]) and full_pass(edit store).is_empty()
}

test "an app that discards as it goes finds the damaged free list in the same pass" {
  var store = apiece.open(:newer), lost = List<Loss>()
  for key in ["film", "video"] { store.put(key, messages.video()) }
  store.remove("video")
  for at in [path_to("film")[1200], messages.free_list_blocks()[1]] { damage_and_sync(at) }
  allowance = each(1, 2, 8)
  for _ in 0..Device.blocks.size / allowance + 2 {
    report = store.check(allowance)
    for found in report.findings { expect store.discard(found) }
    lost.extend(losses(report.findings))
    if report.progress is :done { break }
  }

  expect lost == [:value("film".bytes), :free_list]
}
