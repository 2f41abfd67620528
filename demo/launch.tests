import random
import apiece/device { Device }
import apiece/simulated { SimulatedDisk }
import ../tests/helpers { records_of }
import ../tests/messages { save_messages }

type FakeSettings { has_withdrawal: Bool = false }

FakeSettings is Settings {
  fn is_withdrawn(self) -> Bool { @has_withdrawal }
  fn save_withdrawal(edit self) { @has_withdrawal = true }
}

with Device = SimulatedDisk(), Settings = FakeSettings {}

const readme: [u8] = embed "../README.md"
const source: [u8] = embed "launch.stet"

test "README.md shows this routine" {
  routine = source.cut_bytes("import apiece\n\n").1 else panic("it imports the package")
  expect readme.contains(routine)
}

test "an app that hears of the withdrawal at each launch finishes reversing, and stays so" {
  _ = save_messages(:older)
  var store = launch()
  store.put("tea", "green")
  records = records_of(store)
  for _ in 0..2 {
    store = launch()
    on_withdrawal(edit store)
    when_idle(edit store)
  }

  expect records_of(apiece.open(:older)) == records and records.size == 2001
  store = launch()
  when_idle(edit store)
  expect not apiece.status().needs_new_reader
}

// After the first withdrawal, a launch may be offline and not hear of it, or be killed at any step.
data Visit { hears: Bool, edits: Bool, killed_after: u8? }
type Visits = List<Visit> where it.size <= 12

test "once an app has heard of the withdrawal, no launch sets its reversal back" (
  visits: Visits,
  seed: Int,
) {
  _ = save_messages(:older)
  var store = launch(), rng = random.new(seed)
  for _ in 0..rng.below(3) { when_idle(edit store) }
  store.put("tea", "green")
  records = records_of(store)

  // This is the bound in NOTES.md.
  var sweeps_left = (apiece.status().new_pages + Device.blocks.size) / 8 + 2
  Device.kill_after(rng.below(8))
  on_withdrawal(edit store) catch :disk_failed {}
  calm = Visit { hears: false, edits: false, killed_after: none }
  for visit in visits + List.filled(5, calm) {
    Device.cut_power(rng.below(1 << 30))
    was_marked = apiece.status().needs_new_reader
    if visit.killed_after is some(steps) { Device.kill_after(steps) }
    {
      store = launch()
      if visit.hears { on_withdrawal(edit store) }
      if visit.edits { store.put("tea", "green") }
      when_idle(edit store)
      sweeps_left -= 5
    } catch :disk_failed {}

    Device.restart()
    if apiece.status().needs_new_reader { expect was_marked and sweeps_left > 0 }
  }

  expect records_of(apiece.open(:older)) == records
}
