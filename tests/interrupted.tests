// A discard that meets a fault at each of its steps.

import apiece { Finding, Loss }
import apiece/device { Device }
import apiece/simulated { SimulatedDisk }
import ./faults { Fault }
import ./messages { full_pass, losses, lost_messages }
import ./tamper { damage_and_sync }
import ./watchdog { Watchdog }
import ./helpers

// Each try is on a copy of the disk, which has just this one finding.
fn try_each_step(disk: SimulatedDisk, loss: Loss) {
  kept = messages.messages_outside([loss])
  kind = each(0..3)
  for steps in 0..u8(30) {
    var dog = Watchdog { disk }
    var store = with Device = edit dog { apiece.open(:newer) }
    findings = with Device = edit dog { full_pass(edit store) }
    expect losses(findings) == [loss]
    fault = [Fault.kill(steps), :power_cut(steps), :hiccup(steps)][kind]
    fault.arm(edit dog.disk, if fault is :hiccup(_) { :nothing } else { :up_to(32) })
    var finished = true
    with Device = edit dog {
      gave_up = store.discard(findings[0]) catch :disk_failed {
        finished = false
        false
      }

      expect gave_up == finished
    }

    expect finished == (dog.failed_calls == 0)
    fault.end(edit dog.disk, steps)
    if finished { dog.disk.damage(0, 20) }
    with Device = edit dog {
      store = apiece.open(:newer)
      for (key, value) in kept { expect store.get(key) == value }
      left = losses(full_pass(edit store))
      expect left.is_empty() or (not finished and left == [loss])
    }

    if finished { return }
  }

  panic("the discard never finished")
}

test "a range's discard during a reversal happens wholly or not at all" {
  var disk = SimulatedDisk()
  with Device = edit disk {
    var store = messages.upgraded_messages()
    damage_and_sync(messages.page_of(1000))
    store.begin_reverse()
    expect helpers.finish_sweep(edit store) fails :damaged(_)
  }

  try_each_step(disk, lost_messages(996, 1032))
}

test "the discard of a value or of the free list happens wholly or not at all" {
  var disk = SimulatedDisk()
  loss = each(Loss.value("photo".bytes), :free_list)
  with Device = edit disk {
    var store = messages.save_messages()
    store.put("photo", "x".repeat(9000))
    store.put("video", "x".repeat(1600 * 4084))
    store.remove("video")
    at = if loss is :free_list {
      messages.free_list_blocks()[2]
    } else {
      messages.path_to("photo")[3]
    }

    damage_and_sync(at)
  }

  try_each_step(disk, loss)
}
