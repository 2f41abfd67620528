// Times the store on a simulated disk, so it measures the store's own work and not a real sync.

import apiece { Batch, Store }
import random
import apiece/device { Device }
import apiece/simulated { SimulatedDisk }

const record_count = 4_000_000
const batch_size = 10_000
const value = [u8(7); 100]

fn main() {
  with Device = SimulatedDisk() {
    var store = apiece.open(:newer)
    measure("load {batch_size} records", record_count / batch_size, round => {
      var batch = Batch()
      for n in 0..batch_size { batch.put(key_of(round * batch_size + n), value) }
      store.apply(batch)
    })

    measure("open", 1000, _ => store = apiece.open(:newer))
    exercise(edit store)
    store.begin_upgrade()
    sweep("upgrade", edit store)
    exercise(edit store)
    store.begin_reverse()
    sweep("reversal", edit store)
  }
}

fn key_of(n: Int) -> [u8; 8] { u64(n).be_bytes() }

fn exercise(edit store: Store) {
  var rng = random.new(1)
  Console.print("{apiece.status()}")
  measure("get", 200_000, _ => {
    if store.get(key_of(rng.below(record_count))) is none { panic("a record was lost") }
  })

  measure("put", 20_000, _ => store.put(key_of(rng.below(record_count)), value))
  measure("scan everything", 1, _ => store.scan("", (_, _) => true))
  measure("check 8 blocks", 20_000, _ => {
    if not store.check(8).findings.is_empty() { panic("a good file has a finding") }
  })
}

fn sweep(name: Str, edit store: Store) {
  start = Clock.monotonic()
  var calls = 1
  while store.sweep(8) is :more { calls += 1 }
  Console.print("{name}: {Clock.monotonic() - start} in {calls} sweeps of 8 pages")
}

fn measure(name: Str, rounds: Int, work: fn(Int) fails apiece.Problem) {
  start = Clock.monotonic()
  for round in 0..rounds { work(round) }
  micros = F64((Clock.monotonic() - start).micros()) / F64(rounds)
  Console.print("{name}: {micros.to_fixed(1)} us")
}
