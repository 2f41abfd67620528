import ../simulated { SimulatedDisk }

with Device = SimulatedDisk()

test "a check that would start in a copy of the header is damage" {
  start = each(u32(0), 1)
  expect advance(Header { stage: :reversing(start) }, 8) fails :damaged(start)
}
