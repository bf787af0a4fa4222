const roof = Spot { x: 10, y: 99 }

// Rock down to row 100, then air, and water from row 200.
fn roofed_lake() -> Hill {
  Hill(
    List.filled_by(grid.cell_count, k => Cell {
      limestone: if k / grid.width < 100 { full } else { 0 },
    }),
    200,
  )
}

test "a drop takes up stone until it can hold no more" {
  var hill = roofed_lake()
  for k in 0..4 { hill.dissolve(0, roof.beside(k), 9000) }
  expect [0, 1, 2, 3].map(k => hill.cell(roof.beside(k)).limestone) == [1000, 1000, 3000, 10_000]
  expect hill.room(0) == 0
}

test "with the woods down a drop is full at 5,000 grains, and once they're planted at 25,000" {
  var hill = roofed_lake()
  hill.set_woods(:felled)
  for k in 0..2 { hill.dissolve(0, roof.beside(k), 3000) }
  expect hill.loads[0] == 5000 and hill.room(0) == 0
  hill.set_woods(:standing)
  for k in 2..5 { hill.dissolve(0, roof.beside(k), 9000) }
  expect hill.loads[0] == 25_000
}

test "a drop that's more than full when the woods fall keeps its stone, and takes none until it has room" {
  var hill = roofed_lake()
  hill.dissolve(0, roof, 6000)
  hill.set_woods(:felled)
  hill.dissolve(0, roof.beside(1), 1000)
  expect hill.loads[0] == 6000 and hill.cell(roof.beside(1)).limestone == full
  hill.deposit(0, roof.below(), 1200, 0)
  hill.dissolve(0, roof.beside(1), 1000)
  expect hill.loads[0] == 5000 and hill.cell(roof.beside(1)).limestone == full - 200
}

test "clay shields the stone that it covers" {
  var hill = roofed_lake()
  hill.set_seam(roof, :clay)
  hill.dissolve(0, roof, 500)
  expect hill.cell(roof).limestone == full
}

test "dripstone forms under the roof, but not inside the rock or under water" {
  var hill = roofed_lake()
  (buried, sunken) = (Spot { x: 10, y: 50 }, Spot { x: 10, y: 200 })
  hill.dissolve(0, buried, 3000)
  for spot in [buried, sunken, roof.below()] { hill.deposit(0, spot, 1000, 0) }
  expect [buried, sunken, roof.below()].map(spot => hill.cell(spot).dripstone) == [0, 0, 1000]
  expect hill.loads[0] == 2000
}

test "dripstone dissolves before the rock under it" {
  var hill = roofed_lake()
  hill.dissolve(0, roof, 4000)
  hill.deposit(0, roof, 500, 0)
  hill.dissolve(1, roof, 300)
  expect hill.cell(roof) == Cell { limestone: 6000, dripstone: 200 }
  hill.dissolve(1, roof, 300)
  expect hill.cell(roof) == Cell { limestone: 5900 }
}

test "dripstone is dated by when most of it was laid" {
  var hill = roofed_lake()
  hill.dissolve(0, roof, 4000)
  hill.deposit(0, roof.below(), 900, 1000)
  hill.deposit(0, roof.below(), 300, 5000)
  expect hill.cell(roof.below()).laid_in == 2000
}

test "the spring counts what a drop carries out" {
  var hill = roofed_lake()
  hill.dissolve(7, roof, 1234)
  hill.carry_out(7, Spot { x: 700, y: 200 })
  expect (hill.carried_out, hill.loads[7]) == (1234, 0)
}

test "no stone leaves in the cave, behind the cliff, above the river or over a drowned hilltop" {
  (x, y, level) = each((300, 250, 200), (620, 250, 200), (700, 199, 200), (300, 20, 0))
  var hill = roofed_lake()
  hill.set_water_level(level)
  hill.dissolve(7, roof, 1234)
  hill.carry_out(7, Spot { x, y })
  expect (hill.carried_out, hill.loads[7]) == (0, 1234)
}
