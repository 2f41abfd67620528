// What the newer release of an app does at launch, on hearing of a withdrawal, and when it's idle.

import apiece

pub fn launch() -> apiece.Store {
  var store = apiece.open(:newer)
  store.begin_upgrade()
  store
}

pub fn on_withdrawal(edit store: apiece.Store) { store.begin_reverse() }

pub fn when_idle(edit store: apiece.Store) {
  for _ in 0..5 {
    if store.sweep(8) is :done { return }
  }
}
