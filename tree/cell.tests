import random
import ../device { Device }
import ../file/header { Header, first_page }
import ../simulated { SimulatedDisk }

with Device = SimulatedDisk()

test "a value of any size reads back, and gives back its blocks" {
  (size, block_count) = each((0, 0), (1023, 0), (1024, 1), (4084, 1), (4085, 2), (100_000, 25))
  var rng = random.new(size), draft = Draft(Header {}), cell = List<u8>(), loaded = List<u8>()
  value = rng.bytes(size)
  store(edit draft, value, edit cell)
  load(cell, 9, edit loaded)
  expect loaded == value and cell.size <= max_cell_size

  release(edit draft, cell, 9)
  free = draft.finish()
  expect free.listed.size == block_count and free.end - first_page == block_count
}

test "a cell of no known form is damage" {
  var value = List<u8>()
  expect load(each("", "\u{1}short", "\u{2}12345678"), 9, edit value) fails :damaged(9)
}
