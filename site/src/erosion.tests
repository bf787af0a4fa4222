import ./scenes { Scene, cells_in }

test "rock that's walled in by clay loses no stone to the rain outside" {
  var scene = Scene(:bare)
  scene.lay_clay([(290, 110), (290, 160), (340, 160), (340, 110), (290, 110)])
  scene.rain_near(300, 3000)
  expect cells_in(scene.hill, 290, 110, 340, 160).sum(here => full - here.limestone) == 0
  expect cells_in(scene.hill, 340, 110, 360, 160).any(here => here.limestone < full)
}
