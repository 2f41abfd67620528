part of slotted

// Writing a later row leaves this one alone.
proof fn row_is_kept(before: Block, after: Block, i: Int, prefix: [u8], row: Row) {
  require holds_row(before, i, prefix, row)
  require every k in 0..first_slot + (i + 1) * slot_size { after[k] == before[k] }
  require every k in row_start(before, i)..row_start(before, i + 1) { after[k] == before[k] }
  claim holds_row(after, i, prefix, row)
}

// Every key has the prefix, so the rows that are left can't make a page smaller.
proof fn payload_covers_prefixes(items: [Row], prefix_size: Int, done: Int) {
  require share_prefix(items, prefix_size), 0 <= done <= items.size
  decreases items.size - done
  claim rows.payload_of(items) - rows.payload_of(items[..done]) >= (items.size - done) * prefix_size

  if done < items.size { payload_covers_prefixes(items, prefix_size, done + 1) }
}

proof fn hints_sort_as_suffixes(a: [u8], b: [u8]) {
  claim if hint_of(a) != hint_of(b) { (hint_of(a) < hint_of(b)) == (a < b) }
}
