// README.md's first example.

import apiece
import apiece/device { Device }
import apiece/simulated { SimulatedDisk }

fn main() {
  with Device = SimulatedDisk() {
    var store = apiece.open(:older)
    store.put("tea", "green")

    // The new release arrives, and converts pages in 2 ms of idle time.
    store = apiece.open(:newer)
    store.begin_upgrade()
    deadline = Clock.monotonic() + 2ms
    while Clock.monotonic() < deadline and store.sweep(8) is :more {}

    // The rollout is withdrawn.
    store.begin_reverse()
    while store.sweep(8) is :more {}

    store = apiece.open(:older)
    if store.get("tea") is some(value) { Console.print(value.utf8_lossy()) }
  }
}
