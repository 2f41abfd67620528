// What a check tells an app that it has lost.

import ../file/blocks { Link }
import ../format/rows { Rows }

// It includes its start and excludes its end. An end that's none is open.
pub data KeyRange { start: List<u8>? = none, end: List<u8>? = none }

// The part of a branch's range that a lookup sends to one of its children. The first child also
// gets the keys before its own least one.
pub fn range_of_child(keys: KeyRange, children: Rows, row: Int) -> KeyRange {
  KeyRange {
    start: if row == 0 { keys.start } else { children.key(row) },
    end: if row + 1 == children.count() { keys.end } else { children.key(row + 1) },
  }
}

// The keys under a damaged page, the key of a damaged large value, or no record at all.
pub type Loss = range(KeyRange) | value(List<u8>) | free_list

pub type Finding {
  pub readonly loss: Loss,

  // A damaged page's range grows as its neighbors go, so a discard knows the page by its link.
  page: Link? = none,
}
  claim (@page is not none) == (@loss is :range(_))

pub fn of_page(take keys: KeyRange, page: Link) -> Finding { Finding { loss: :range(keys), page } }
pub fn of_value(key: [u8]) -> Finding { Finding { loss: :value(key) } }
pub fn of_free_list() -> Finding { Finding { loss: :free_list } }

// Whether a finding has told of every record under a page. A page with the same link has the
// records that it had when it was found, whatever its range is now.
pub fn names_page(found: Finding, keys: KeyRange, page: Link) -> Bool {
  found.page == page or found.loss == :range(keys)
}
