import crc
import ../tree/cell { is_sealed }
import ./rows { max_cell_size, max_key_size }

// Few stems, so that keys often share a prefix, and sizes that reach the limits.
data Sample { stem: Bool, stem_size: u8, tail: [u8; 2], tail_size: u8, cell_size: u16 }

fn rows_of(samples: [Sample]) -> Rows {
  var cells = Map<List<u8>, List<u8>>(), source = Rows()
  for sample in samples {
    var key = List.filled(2 * Int(sample.stem_size), u8(Int(sample.stem)))
    key.extend(sample.tail[..sample.tail_size % 3])
    cells[key] = List.filled(sample.cell_size % (max_cell_size + 1), sample.tail[0])
  }

  for key in cells.keys().sorted() { source.push(key, cells.get(key) else panic("it's a key")) }
  source
}

fn pages_of(kind: Kind, source: Rows) -> List<Block> {
  split(kind, source, is_sealed).map(portion => encode(kind, source, portion))
}

fn numbered(count: Int, stem: Str, cell_size: Int) -> Rows {
  var source = Rows()
  for n in 0..count { source.push([u8(n)], List.filled(cell_size, u8(n)), stem) }
  source
}

test "rows read back the same from each kind of page" (kind: Kind, samples: List<Sample>) {
  source = rows_of(samples)
  pages = pages_of(kind, source)
  var decoded = Rows()
  for block in pages { decode(kind, block, edit decoded) }
  expect decoded == source
  for row in 0..source.count() {
    key = source.key(row)
    expect pages.count(block => find(kind, block, key) is not none) == 1
    expect pages.any(block => find(kind, block, key) == source.cell(row))
    expect pages.all(block => find(kind, block, concat([key, "absent"])) is none)
  }
}

test "the layouts' bytes are as documented" {
  var source = Rows()
  source.push("ka", "1")
  source.push("kb", "22")
  bits = crc.crc64(0, "ka1kb22").le_bytes()
  for kind in [Kind.old_leaf, :new_leaf] { expect pages_of(kind, source)[0].ends_with(bits[..4]) }
  expect pages_of(:old_leaf, source)[0]
    .starts_with(['O', bits[4], 2, 0, 2, 0, 1, 0, 'k', 'a', '1', 2, 0, 2, 0, 'k', 'b', '2', '2', 0])
  slots: List<u8> = [2, 0, 23, 0, 0, 0, 0, 'a', 24, 0, 25, 0, 0, 0, 0, 'b', 26, 0, 28, 0]
  expect pages_of(:new_leaf, source)[0].starts_with(concat([['N', bits[4]], slots, "ka1b22"]))
}

test "an old page that's exactly full splits evenly when it's upgraded" {
  source = numbered(186, "", 17)
  expect split(:old_leaf, source, is_sealed).map(portion => portion.page_bytes) == [block_size]
  expect split(:new_leaf, source, is_sealed).map(portion => portion.end) == [93, 186]
}

test "a new page whose keys share a long prefix splits when it's reversed" {
  source = numbered(200, "a".repeat(200), 4)
  expect split(:new_leaf, source, is_sealed).size == 1
    and split(:old_leaf, source, is_sealed).size == 11
}

test "two of the largest rows fit any page" {
  var source = Rows()
  for byte in [u8(1), 2] {
    source.push(List.filled(max_key_size, byte), List.filled(max_cell_size, byte))
  }

  expect pages_of(each(Kind.all), source).size == 1
}

test "a page with the wrong tag, no rows or too many rows is malformed" {
  kind = each(Kind.all)
  var block = pages_of(kind, numbered(3, "k", 5))[0], decoded = Rows()
  (at, number) = each((0, 0), (2, 0), (2, 9999))
  block.store_le16(at, u16(number))
  expect decode(kind, block, edit decoded) fails Malformed {}
}
