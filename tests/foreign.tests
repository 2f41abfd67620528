// Telling a store whose first block is overwritten from another file that has a store inside it.

import apiece
import apiece/device { Block, Device }
import apiece/simulated { SimulatedDisk }
import ./helpers { records_of }
import ./messages { full_pass, losses, lost_messages, messages_outside, save_messages }

with Device = SimulatedDisk()

fn file_of_messages(count: Int) -> List<u8> {
  var disk = SimulatedDisk()
  with Device = edit disk { _ = save_messages(:newer, count) }
  disk.blocks.flat_map(block => copy block[..])
}

// Pads the file to whole blocks.
fn write_file(bytes: [u8]) {
  for at, chunk in bytes.chunks(4096).list() {
    var block: Block = [0; 4096]
    block[..chunk.size].copy_from(chunk)
    expect Device.write(u32(at), block) is :done
  }
}

// One member of a ustar archive.
fn tar_member(name: Str, contents: [u8]) -> List<u8> {
  var head = List.filled(512, u8(0))
  fields: List<(Int, Text)> = [
    (0, name),
    (100, "0000644"),
    (124, contents.size.to_radix(8, 11)),
    (148, " ".repeat(8)),
    (156, "0"),
    (257, "ustar\u{0}00"),
  ]
  for (offset, field) in fields { head[offset..offset + field.size].copy_from(field) }
  head[148..155].copy_from("{head.sum(byte => Int(byte)).to_radix(8, 6)}\u{0}")
  concat([head, contents, List.filled(contents.size.round_up(512) - contents.size, u8(0))])
}

fn expect_refusal() {
  (blocks, writes) = (copy Device.blocks, Device.writes)
  expect apiece.status() fails :not_a_store
  for release in apiece.Release.all { expect apiece.open(release) fails :not_a_store }
  expect Device.blocks == blocks and Device.writes == writes
}

test "an archive that has a store at its second block is refused, and left as it is" {
  notes = tar_member(each("notes.txt", "apiece.1.txt"), "n".repeat(3000))
  store = tar_member("messages", file_of_messages(2000))
  write_file(concat([notes, store, List.filled(1024, u8(0))]))
  expect Device.blocks[1].starts_with("apiece.1")
  expect_refusal()
}

test "a block of text and then a store is refused, even if the store is new and empty" {
  write_file(concat(["n".repeat(4096), file_of_messages(each(2000, 0))]))
  expect_refusal()
}

test "a store whose first block is overwritten opens, even if its top page is damaged too" {
  _ = save_messages()
  has_top_page = each(true, false)
  if not has_top_page { messages.damage(messages.path_to("")[0]) }
  expect Device.write(0, [each(u8('n'), 0); 4096]) is :done
  var store = apiece.open(each(:older, :newer))
  if has_top_page {
    expect records_of(store) == messages_outside([])
  } else {
    expect losses(full_pass(edit store)) == [lost_messages(none, none)]
  }
}
