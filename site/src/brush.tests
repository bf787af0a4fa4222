import ./hillside
import ./scenes { drawn }

fn row_has(hill: Hill, y: Int, seam: Seam) -> Bool {
  hill.cells[y * grid.width..(y + 1) * grid.width].any(cell => cell.seam == seam)
}

test "a crack is unbroken, and cuts through clay" {
  var hill = hillside.make(:bare)
  Brush.clay.stroke(edit hill, vec2(100, 150), vec2(300, 150))
  Brush.crack.stroke(edit hill, vec2(200, 100), vec2(230, 200))
  for y in 102..198 { expect row_has(hill, y, :crack) }
  expect row_has(hill, 150, :clay) and not row_has(hill, 210, :crack)
}

test "the eraser leaves the rock as it was" {
  var hill = hillside.make(:bare)
  each(Brush.clay, Brush.crack).stroke(edit hill, vec2(100, 150), vec2(300, 170))
  Brush.eraser.stroke(edit hill, vec2(100, 150), vec2(300, 170))
  expect hill.cells == hillside.make(:bare).cells
}

test "no brush marks the sky or the shale, however far off the grid it goes" {
  var hill = hillside.make(:bare)
  brush = each(Brush.all)
  brush.stroke(edit hill, vec2(-900, 20), vec2(9000, 20))
  brush.stroke(edit hill, vec2(-900, 390), vec2(9000, 390))
  expect hill.cells == hillside.make(:bare).cells
}

test "there's nothing to crack in the open cave, but clay or the mouth of a shaft can be cracked" {
  var hollow = drawn([])
  (cave, mouth) = (vec2(300, 150), vec2(300, land.surface(300) + 3))
  expect not Brush.crack.would_mark(hollow, cave, cave + vec2(50, 50))
  expect Brush.crack.would_mark(hollow, mouth, mouth) and Brush.clay.would_mark(hollow, cave, cave)
  Brush.clay.stroke(edit hollow, cave, cave)
  expect Brush.crack.would_mark(hollow, cave, cave)
}
