// The contents of some neighboring pages, apart from any layout. Every conversion goes through
// this.

// These let a page of either layout hold at least two rows, so that splitting always works.
pub const max_key_size = 512
pub const max_cell_size = 1024

// Keys in order, each with a cell: the stored form of a value in a leaf, or of a child in a branch.
// They share one buffer, so that a row needs no allocation of its own.
pub type Rows { bytes: List<u8> = [], spans: List<Span> = [] }
  claim every span in @spans { span.end <= @bytes.size }
  claim every j, span in @spans {
    every i in 0..j { @spans[i].start <= span.start }
  }

type Span { start: Size, key_end: Size, end: Size }
  claim 0 <= @key_end - @start <= max_key_size, 0 <= @end - @key_end <= max_cell_size

// Claims see rows as a plain list of these.
pub spec data Row { key: List<u8>, cell: List<u8> }

pub spec fn Row.is_within_limits(self) -> Bool {
  @key.size <= max_key_size and @cell.size <= max_cell_size
}

pub spec fn Rows.items(self) -> [Row] {
  opaque

  claim result.size == @spans.size
  claim every row in result { row.is_within_limits() }

  @spans.map(span => Row {
    key: @bytes[span.start..span.key_end],
    cell: @bytes[span.key_end..span.end],
  })
}

pub spec fn is_in_key_order(items: [Row]) -> Bool {
  opaque
  every j in 0..items.size {
    every i in 0..j { items[i].key < items[j].key }
  }
}

// Whether a search of these rows for a key gave the right answer.
pub spec fn is_cell_for(items: [Row], key: [u8], found: [u8]?) -> Bool {
  if found is some(cell) {
    any row in items { row.key == key and row.cell == cell }
  } else {
    every row in items { row.key != key }
  }
}

pub spec fn payload_of(items: [Row]) -> Int {
  opaque

  claim result >= 0, if items.is_empty() { result == 0 }

  items.sum(row => row.key.size + row.cell.size)
}

pub proof fn payload_grows(items: [Row], row: Int) {
  require 0 <= row < items.size
  claim payload_of(items[..row + 1])
    == payload_of(items[..row]) + items[row].key.size + items[row].cell.size
  claim payload_of(items[..row + 1]) <= payload_of(items)
}

// A page's bytes don't follow its layout.
pub data Malformed {}

pub fn Rows.new() -> Rows { Rows {} }

pub fn Rows.count(self) -> Size { @spans.size }

pub fn Rows.byte_count(self) -> Size { @bytes.size }

pub fn Rows.key(self, row: Int) -> [u8] {
  claim 0 <= row < @count() and result == @items()[row].key

  @bytes[@spans[row].start..@spans[row].key_end]
}

pub fn Rows.cell(self, row: Int) -> [u8] {
  claim 0 <= row < @count() and result == @items()[row].cell

  @bytes[@spans[row].key_end..@spans[row].end]
}

// The keys and cells of the rows `first..end`, end to end.
pub fn Rows.bytes_of(self, first: Int, end: Int) -> [u8] {
  proved require 0 <= first < end <= @count()
  claim never panics

  @bytes[@spans[first].start..@spans[end - 1].end]
}

// Adds a row whose key is `prefix` and then `key`.
pub fn Rows.push(edit self, key: [u8], cell: [u8], prefix: [u8] = []) {
  require prefix.size + key.size <= max_key_size, cell.size <= max_cell_size
  claim @items() == (old self).items() + [Row { key: prefix + key, cell }]

  start = @bytes.size
  @bytes.extend(prefix)
  @bytes.extend(key)
  key_end = @bytes.size
  @bytes.extend(cell)
  @spans.push(Span { start, key_end, end: @bytes.size })
}

pub fn Rows.clear(edit self) {
  claim @items().is_empty()

  @bytes.clear()
  @spans.clear()
}

// The last row whose key isn't after this one, or else the first row.
pub fn Rows.row_for(self, key: [u8]) -> Int {
  max(@spans.partition_point(span => @bytes[span.start..span.key_end] <= key) - 1, 0)
}
