// The contents of some neighboring pages, apart from any layout. Every conversion goes through
// this.

// These let a page of either layout hold at least two rows, so that splitting always works.
pub const max_key_size = 512
pub const max_cell_size = 1024

// Keys in order, each with a cell: the stored form of a value in a leaf, or of a child in a branch.
// They share one buffer, so that a row needs no allocation of its own.
pub type Rows { bytes: List<u8> = [], spans: List<Span> = [] }

type Span { start: Size, key_end: Size, end: Size }

// A page's bytes don't follow its layout.
pub data Malformed {}

pub fn Rows.new() -> Rows { Rows {} }

pub fn Rows.count(self) -> Size { @spans.size }

pub fn Rows.byte_count(self) -> Size { @bytes.size }

pub fn Rows.key(self, row: Int) -> [u8] { @bytes[@spans[row].start..@spans[row].key_end] }

pub fn Rows.cell(self, row: Int) -> [u8] { @bytes[@spans[row].key_end..@spans[row].end] }

// Adds a row whose key is `prefix` and then `key`.
pub fn Rows.push(edit self, key: [u8], cell: [u8], prefix: [u8] = []) {
  start = @bytes.size
  @bytes.extend(prefix)
  @bytes.extend(key)
  key_end = @bytes.size
  @bytes.extend(cell)
  @spans.push(Span { start, key_end, end: @bytes.size })
}

pub fn Rows.clear(edit self) {
  @bytes.clear()
  @spans.clear()
}

// The last row whose key isn't after this one, or else the first row.
pub fn Rows.row_for(self, key: [u8]) -> Int {
  max(@spans.partition_point(span => @bytes[span.start..span.key_end] <= key) - 1, 0)
}
