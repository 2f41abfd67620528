// Telling a store whose first block is overwritten from another file that has a store inside it.

import apiece
import random
import apiece/device { Block, Device }
import apiece/simulated { SimulatedDisk }
import ./helpers { records_of, store_at }
import ./messages { full_pass, losses, lost_messages, messages_outside, save_messages }
import ./tamper { damage_and_sync }

with Device = SimulatedDisk()

fn file_of_messages(count: Int) -> List<u8> {
  var disk = SimulatedDisk()
  with Device = edit disk { _ = save_messages(:newer, count) }
  disk.blocks.flat_map(block => copy block[..])
}

// Pads the file to whole blocks.
fn write_file(bytes: [u8]) {
  for at, chunk in bytes.chunks(4096).list() {
    var block: Block = [0; 4096]
    block[..chunk.size].copy_from(chunk)
    expect Device.write(u32(at), block) is :done
  }
}

// One member of a ustar archive.
fn tar_member(name: Str, contents: [u8]) -> List<u8> {
  var head = List.filled(512, u8(0))
  fields: List<(Int, Text)> = [
    (0, name),
    (100, "0000644"),
    (124, contents.size.to_radix(8, 11)),
    (148, " ".repeat(8)),
    (156, "0"),
    (257, "ustar\u{0}00"),
  ]
  for (offset, field) in fields { head[offset..offset + field.size].copy_from(field) }
  head[148..155].copy_from("{head.sum(byte => Int(byte)).to_radix(8, 6)}\u{0}")
  concat([head, contents, List.filled(contents.size.round_up(512) - contents.size, u8(0))])
}

fn expect_refusal() {
  (blocks, writes) = (copy Device.blocks, Device.writes)
  expect apiece.status() fails :not_a_store
  for release in apiece.Release.all { expect apiece.open(release) fails :not_a_store }
  expect Device.blocks == blocks and Device.writes == writes
}

test "an archive that has a store at its second block is refused, and left as it is" {
  notes = tar_member(each("notes.txt", "apiece.1.txt"), "n".repeat(3000))
  store = tar_member("messages", file_of_messages(2000))
  write_file(concat([notes, store, List.filled(1024, u8(0))]))
  expect Device.blocks[1].starts_with("apiece.1")
  expect_refusal()
}

test "a block of text and then a store is refused, even if the store is new and empty" {
  write_file(concat(["n".repeat(4096), file_of_messages(each(2000, 0))]))
  expect_refusal()
}

test "a store whose first block is overwritten opens, even if its top page is damaged too" {
  _ = save_messages()
  has_top_page = each(true, false)
  if not has_top_page { damage_and_sync(messages.path_to("")[0]) }
  expect Device.write(0, [each(u8('n'), 0); 4096]) is :done
  var store = apiece.open(each(:older, :newer))
  if has_top_page {
    expect records_of(store) == messages_outside([])
  } else {
    expect losses(full_pass(edit store)) == [lost_messages(none, none)]
  }
}

// What another program might have written in a block.
type Other = filled(u8) | noise(Int) | starts_like_a_header(Int) | block_of_a_store(u8)

fn block_of(other: Other) -> List<u8> {
  match other {
    :filled(byte) => List.filled(4096, byte)
    :noise(seed) => noise(seed, 4096)
    :starts_like_a_header(seed) => concat(["apiece.1", noise(seed, 4088)])
    :block_of_a_store(n) => copy file_of_messages(100)[(2 + Int(n % 4)) * 4096..][..4096]
  }
}

fn noise(seed: Int, size: Size) -> List<u8> {
  var rng = random.new(seed)
  rng.bytes(size)
}

type Others = List<Other> where it.size <= 2

test "no store that comes after another block is taken for the file itself" (
  before: Other,
  after: Others,
  damaged: u8?,
) {
  var disk = SimulatedDisk()
  phase = each(0..5)
  with Device = edit disk {
    _ = if phase == 4 { apiece.open(:newer) } else { store_at(phase) }
  }

  if damaged is some(at) { disk.damage(u32(at % disk.blocks.size), 99) }
  store = disk.blocks.flat_map(block => copy block[..])
  write_file(concat([block_of(before), store, after.flat_map(other => block_of(other))]))
  expect_refusal()
}

// The file's third block may be any kind of block, even part of a store that's kept as a value.
test "any store opens, whatever has overwritten its first block" (other: Other, sizes: [u16; 3]) {
  var store = apiece.open(:newer)
  if each(false, true) { store.begin_upgrade() }
  inner = file_of_messages(100)
  for size in sizes[..each(0..=3)] { store.put("inner", inner.first_items(size)) }
  (status, records) = (apiece.status(), records_of(store))
  write_file(block_of(other))
  expect apiece.status() == status and records_of(apiece.open(:newer)) == records
}

test "a store opens if its first block is overwritten and its third is lost" {
  _ = save_messages()
  write_file("n".repeat(4096))
  Device.lose(2)
  var store = apiece.open(:newer)
  expect losses(full_pass(edit store)) == [lost_messages(none, 34)]
}

test "a store is refused if its first block is overwritten and its third has a stray header" {
  _ = messages.save_identical_messages()
  write_file("n".repeat(4096))
  backup = Device.blocks[1]
  expect Device.write(2, backup) is :done
  expect_refusal()
}

test "a read that fails doesn't let another file pass for a store" {
  write_file(concat(["n".repeat(4096), file_of_messages(100)]))
  writes = Device.writes
  Device.fail_once_after(each(0..3))
  expect apiece.open(:newer) fails :disk_failed
  expect Device.writes == writes
}
