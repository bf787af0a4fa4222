// Which cells have changed since they were last drawn. Each is listed once, so the list stays
// bounded even if nothing is drawing.
import ./grid { Index }

pub type Changes { listed: List<Index> = [], is_listed: List<Bool> }
  where is_listed.size == grid.cell_count

pub fn Changes.new() -> Changes { Changes { is_listed: List.filled(grid.cell_count, false) } }

pub fn Changes.add(edit self, index: Index) {
  if not replace(edit @is_listed[index], true) { @listed.push(index) }
}

pub fn Changes.drain(edit self) -> List<Index> {
  for index in @listed { @is_listed[index] = false }
  replace(edit @listed, [])
}

test "a cell is listed once, and again if it changes after that" {
  var changes = Changes()
  for index in [5, 9, 5] { changes.add(index) }
  expect changes.drain() == [5, 9]
  changes.add(5)
  expect changes.drain() == [5]
}
