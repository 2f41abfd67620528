// The faults that a call of the store can meet.

import apiece/simulated { Landing, SimulatedDisk }

// The number is how many writes and syncs get through. After an outage the same Store carries on.
// A double fault is a kill, and then a power cut during the next launch. A hiccup fails just one
// call, which may be a read, so its number counts reads too.
pub type Fault =
  | no_fault
  | kill(u8)
  | power_cut(u8)
  | double(u8)
  | outage(u8)
  | hiccup(u8)
  | full_disk

// Sets the disk up for a call to meet this fault. If that stops a write, it leaves `landing`.
pub fn Fault.arm(self, edit disk: SimulatedDisk, landing: Landing) {
  match self {
    :no_fault => {}
    :kill(steps) | :power_cut(steps) | :double(steps) | :outage(steps) =>
      disk.kill_after(steps, landing)
    :hiccup(calls) => disk.fail_once_after(calls, landing)
    :full_disk => disk.capacity = 0
  }
}

// Has the disk work again after the call. The seed chooses what a power cut leaves.
pub fn Fault.end(self, edit disk: SimulatedDisk, seed: Int) {
  disk.capacity = u32.max_value()
  if self is :power_cut(_) { disk.cut_power(seed) } else { disk.restart() }
}
