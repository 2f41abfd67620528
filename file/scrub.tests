import ../simulated { SimulatedDisk }

with Device = SimulatedDisk()

fn reversing(first: u32, end: header.FileSize?) -> Header {
  Header { stage: :reversing(Unscrubbed { first, end }) }
}

test "a scrub that would start in a copy of the header is damage" {
  start = each(u32(0), 1)
  expect advance(reversing(start, 9), 8) fails :damaged(start)
}

test "a scrub stops at its saved end or at the file's, whichever comes first" {
  for at in 0..u32(6) { blocks.write(at, [0; block_size]) }
  (end, reads) = each((u32(4), 2), (6, 4), (9, 4))
  expect advance(reversing(2, end), 8) is :old_only and Device.reads == reads
}

test "a scrub with no saved end takes the file's" {
  blocks.write(5, [0; block_size])
  expect advance(reversing(2, none), 1) == reversing(3, 6).stage
}
