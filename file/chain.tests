import ../device { Device }
import ../simulated { SimulatedDisk }

with Device = SimulatedDisk()

test "a chain's bytes, and the checksum in a link to it, are as documented" {
  block = encode("hi", Link { at: 5, checksum: 258 })
  expect block.starts_with(['C', 0, 2, 0, 5, 0, 0, 0, 2, 1, 0, 0, 'h', 'i', 0])
  expect blocks.link_to(2, block).checksum == 0xd84678c0
  expect encode_last("hi", stamp: 258).starts_with(['C', 0, 2, 0, 0, 0, 0, 0, 2, 1, 0, 0, 'h'])
}

test "a block with the wrong tag or too large a payload is damage" {
  var block = encode("hi", none), payload = List<u8>()
  block.store_le16(each(0, 2), max_payload + 1)
  blocks.write(2, block)
  expect read_block(blocks.link_to(2, block), edit payload) fails :damaged(2)
}
