import apiece { Finding, Loss, Store }
import apiece/device { Device }
import apiece/simulated { SimulatedDisk }
import ./messages { full_pass, losses, lost_messages, message, page_of, path_to, save_messages }
import ./tamper { damage_and_sync }

with Device = SimulatedDisk()

// Makes a pass that has to keep to its limits, in a tree that has this many levels.
fn measured_pass(edit store: Store, allowance: Size, levels: Int) -> List<Loss> {
  var findings = List<Finding>()
  (writes, syncs) = (Device.writes, Device.syncs)
  for _ in 0..Device.blocks.size / allowance + 2 {
    reads = Device.reads
    report = store.check(allowance)
    expect Device.reads - reads <= 1 + levels + allowance
    expect Device.writes == writes and Device.syncs == syncs
    findings.extend(report.findings)
    if report.progress is :done { return losses(findings) }
  }

  panic("the pass took too many calls")
}

test "an empty store's pass is done at once" {
  var store = apiece.open(each(:older, :newer))
  report = store.check(each(0, 1))
  expect report.findings.is_empty() and report.progress is :done
}

test "a damaged page is found as a range, and a scan goes on from its end" {
  var store = save_messages(:older), count = 0
  damage_and_sync(page_of(1000))
  expect losses(full_pass(edit store)) == [lost_messages(986, 1020)]
  store.scan(message(1020), (_, _) => {
    count += 1
    true
  })

  expect count == 980
}

test "each pass gives each range once and in order, whatever its allowance" {
  var store = save_messages()
  expected = messages.damage_three_pages()
  report = store.check(0)
  expect report.findings.is_empty() and report.progress is :more
  for allowance in [1, 2, 8, 1000, 1 << 56] {
    expect measured_pass(edit store, allowance, 2) == expected
  }
}

test "a damaged branch is found, even if this store has read it before" {
  var store = messages.upgraded_messages(10_000)
  expect store.get(message(5000)) == messages.body(5000)
  [top, middle, _] = path_to(message(5000)) else panic("three pages lead to it")
  (at, loss) = each((middle, lost_messages(3572, 6800)), (top, lost_messages(none, none)))
  damage_and_sync(at)
  for allowance in [8, 1] { expect measured_pass(edit store, allowance, 3) == [loss] }
}

test "a check with no allowance finds a damaged page that leads to its place" {
  var store = save_messages()
  damage_and_sync(path_to(message(0))[0])
  report = store.check(0)
  expect losses(report.findings) == [lost_messages(none, none)] and report.progress is :done
}

test "damage to an unused block or to one copy of the header isn't a finding" {
  var store = save_messages()
  replaced = page_of(1000)
  store.put(message(1000), "edited")
  damage_and_sync(each(0, 1, replaced))
  expect measured_pass(edit store, 8, 2).is_empty()
}

test "a check doesn't pass a file that has lost both copies of its header" {
  var store = save_messages()
  for at in [u32(0), 1] { damage_and_sync(at) }
  expect store.check(8) fails :damaged(0)
}

test "a read that fails isn't a finding, and the pass goes on with nothing missed" {
  var store = save_messages()
  expected = if each(true, false) {
    messages.damage_three_pages()
  } else {
    messages.damage_every_kind(edit store)
  }

  reads_before = Device.reads
  _ = full_pass(edit store)
  for good_reads in 0..Device.reads - reads_before {
    var findings = List<Finding>(), failures = 0
    Device.fail_once_after(good_reads)
    loop {
      report = store.check(8) catch :disk_failed {
        failures += 1
        continue
      }

      findings.extend(report.findings)
      if report.progress is :done { break }
    }

    expect failures == 1 and losses(findings) == expected
  }
}

test "a pass over a good file finds nothing, and keeps to its allowance inside a huge value" {
  var store = save_messages()
  store.put("video", messages.video())
  for allowance in [8, 1] { expect measured_pass(edit store, allowance, 2).is_empty() }
}

test "a value that's replaced while the pass is inside it isn't a finding" {
  var store = save_messages()
  store.put("video", messages.video())
  for _ in 0..20 {
    report = store.check(8)
    expect report.findings.is_empty() and report.progress is :more
  }

  for fill in [u8(2), 3] { store.put("video", messages.video(fill)) }
  expect full_pass(edit store).is_empty()
}

test "a pass ends even if a value and the free list change before each call" {
  var store = apiece.open(:newer)
  store.put("video", messages.video(9))
  for call in 0..u8(3) {
    store.put("video", messages.video(call))
    report = store.check(1)
    expect report.findings.is_empty() and (report.progress is :done) == (call == 2)
  }
}

test "a pass keeps its place in a value whose page is edited and converted" {
  var store = apiece.open(:newer), findings = List<Finding>()
  store.put("photo", "x".repeat(10 * 4084))
  damage_and_sync(path_to("photo")[10])
  for call in 0..11 {
    report = store.check(1)
    expect (report.progress is :done) == (call == 10)
    findings.extend(report.findings)
    store.put("album/{call}", "x".repeat(1000))
    if call % 2 == 0 { store.begin_upgrade() } else { store.begin_reverse() }
    _ = store.sweep(8)
  }

  expect losses(findings) == [:value("photo".bytes)]
}

test "a value that has two damaged blocks is found once" {
  var store = apiece.open(:newer)
  store.put("tea", "green")
  store.put("photo", "x".repeat(9000))
  var pieces = copy path_to("photo")[1..]
  pieces.remove(each(0..3))
  for at in pieces { damage_and_sync(at) }
  expect losses(full_pass(edit store)) == [:value("photo".bytes)]
}

test "values and ranges are found in key order, and the free list last" {
  var store = save_messages()
  expected = messages.damage_every_kind(edit store)
  for allowance in [1, 2, 8, 1000] { expect measured_pass(edit store, allowance, 2) == expected }
}

test "a free list that's used up while the pass is inside it isn't a finding" {
  var store = apiece.open(:newer)
  store.put("video", messages.video())
  store.remove("video")
  next = messages.free_list_blocks()[1]
  list = Device.blocks[next]
  expect store.check(1).progress is :more
  for fill in [u8(2), 3] { store.put("video", messages.video(fill)) }
  expect Device.blocks[next] != list and not messages.free_list_blocks().is_empty()
  expect full_pass(edit store).is_empty()
}
