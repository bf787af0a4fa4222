import ./grid { Spot }

test "a hillside has sky above, shale below and a river beside it" {
  hill = make(each(Start.all))
  expect hill.is_air(Spot { x: 300, y: 30 })
  expect hill.cell(Spot { x: 300, y: 300 }).limestone == full
  expect hill.cell(Spot { x: 300, y: 395 }).seam == :clay
  expect hill.cell(Spot { x: 710, y: 300 }).is_open() and hill.is_flooded(Spot { x: 710, y: 300 })
}

test "only the old hillside has a gallery" {
  expect make(:old_gallery).is_air(Spot { x: 300, y: 158 })
  expect not make(:bare).is_air(Spot { x: 300, y: 158 })
}

test "the river is the water beside the hill, and has none of its rock or its gallery" {
  var hill = make(:old_gallery)
  hill.set_water_level(120)
  for index, uncut in make(:bare).cells {
    spot = grid.spot_of(index)
    if uncut.limestone == full { expect not hill.is_in_river(spot) }
    if uncut == Cell {} {
      expect hill.is_in_river(spot) == (spot.y >= 120 and spot.x >= 588)
    }
  }
}
