import ./grid { Spot }

test "a hillside has sky above, shale below and a river beside it" {
  hill = make(each(Start.all))
  expect hill.is_air(Spot { x: 300, y: 30 })
  expect hill.cell(Spot { x: 300, y: 300 }).limestone == full
  expect hill.cell(Spot { x: 300, y: 395 }).seam == :clay
  expect hill.cell(Spot { x: 710, y: 300 }).is_open() and hill.is_flooded(Spot { x: 710, y: 300 })
}

test "only the old hillside has a gallery" {
  expect make(:old_gallery).is_air(Spot { x: 300, y: 158 })
  expect not make(:bare).is_air(Spot { x: 300, y: 158 })
}
