// A record store that moves to a new page format a page at a time, and can reverse course.

pub module

import ./device { Device }
import ./file/draft { Draft }
import ./file/header { Header }
import ./file/problem
import ./format/rows { Rows }
import ./tree/lookup
import ./tree/node { Node }
import ./tree/update { Change }

pub type Problem = problem.Problem

pub const max_key_size = rows.max_key_size

// An open file. Every call needs the same Device that it was opened on.
pub unique type Store { saved: Header }

// Opens the device's file, or makes one if it's empty.
pub fn open() -> Store fails Problem uses Device {
  saved = header.load()
  saved.settle()
  Store { saved }
}

pub fn Store.get(self, key: [u8]) -> List<u8>? fails Problem uses Device {
  lookup.get(try node.root_of(@saved), key)
}

// Calls `visit` with each key from `start` on, in order, and its value, for as long as it returns
// true.
pub fn Store.scan<E>(self, start: [u8], visit: fn([u8], [u8]) -> Bool fails E) fails Problem | E
    uses Device {
  if node.root_of(@saved) is some(root) { _ = lookup.scan(root, start, visit) }
}

pub fn Store.put(edit self, key: [u8], value: [u8]) fails Problem uses Device {
  @change([Change { key, value }])
}

pub fn Store.remove(edit self, key: [u8]) fails Problem uses Device {
  @change([Change { key, value: none }])
}

// Makes all of a batch's edits, or none of them.
pub fn Store.apply(edit self, batch: Batch) fails Problem uses Device { @change(batch.sorted()) }

fn Store.change(edit self, changes: [Change]) fails Problem {
  if changes.any(change => change.key.size > max_key_size) { fail :key_too_long }
  if changes.is_empty() { return }
  @check_is_current()
  var draft = Draft(@saved)
  root = update.apply(edit draft, node.root_of(@saved), changes)
  @commit(draft, root)
}

// The disk has another header if a save failed partway but took effect, or if a second Store has
// written. A write that went by ours could then overwrite live pages, or miss a change of the mark.
fn Store.check_is_current(self) fails Problem {
  if header.load() != @saved { fail :must_reopen }
}

fn Store.commit(edit self, take draft: Draft, root: Node?) fails Problem {
  @save(Header { ..@saved, root: root?.child, height: root?.height else 0, free: draft.finish() })
}

fn Store.save(edit self, take next: Header) fails Problem {
  next.save()
  @saved = next
}

// Edits to make together. If it has several for one key, the last wins.
pub type Batch { edits: Rows, is_removal: List<Bool> }

pub fn Batch.new() -> Batch { Batch { edits: Rows(), is_removal: [] } }

pub fn Batch.put(edit self, key: [u8], value: [u8]) {
  @edits.push(key, value)
  @is_removal.push(false)
}

pub fn Batch.remove(edit self, key: [u8]) {
  @edits.push(key, [])
  @is_removal.push(true)
}

fn Batch.sorted(self) -> List<Change> {
  var changes = List.filled_by(@edits.count(), i => Change {
    key: @edits.key(i),
    value: if @is_removal[i] { none } else { @edits.cell(i) },
  })

  changes.sort_by(change => change.key)
  changes
}
