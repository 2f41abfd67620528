part of apiece

// Edits to make together. If it has several for one key, the last wins.
pub type Batch { bytes: List<u8>, edits: List<Edit> }

// Where an edit's key and value are in its batch's bytes. A removal has no value.
type Edit { start: Size, key_end: Size, value_end: Size? }

pub fn Batch.new() -> Batch { Batch { bytes: [], edits: [] } }

pub fn Batch.put(edit self, key: [u8], value: [u8]) {
  start = @bytes.size
  @bytes.extend(key)
  @bytes.extend(value)
  @edits.push(Edit { start, key_end: start + key.size, value_end: @bytes.size })
}

pub fn Batch.remove(edit self, key: [u8]) {
  start = @bytes.size
  @bytes.extend(key)
  @edits.push(Edit { start, key_end: @bytes.size, value_end: none })
}

fn Batch.sorted(self) -> List<Change> {
  var changes = @edits.map(span => Change {
    key: @bytes[span.start..span.key_end],
    value: if span.value_end is some(end) { @bytes[span.key_end..end] } else { none },
  })

  changes.sort_by(change => change.key)
  changes
}
