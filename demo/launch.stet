// What the newer release of an app does at launch, on hearing of a withdrawal, and when it's idle.

import apiece

// The app's own settings, which have to survive a relaunch and a power cut.
pub port Settings {
  is_withdrawn() readonly -> Bool
  save_withdrawal()
}

pub fn launch() -> apiece.Store {
  var store = apiece.open(:newer)
  if Settings.is_withdrawn() { store.begin_reverse() } else { store.begin_upgrade() }
  store
}

pub fn on_withdrawal(edit store: apiece.Store) {
  // This comes first, so that the next launch carries on if this one is killed.
  Settings.save_withdrawal()
  store.begin_reverse()
}

pub fn when_idle(edit store: apiece.Store) {
  for _ in 0..5 {
    if store.sweep(8) is :done { return }
  }
}
