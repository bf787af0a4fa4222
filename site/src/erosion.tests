import shading { vec2 }
import ./brush { Brush }
import ./scenes { Scene, cells_in }

test "rock that's walled in by clay loses no stone to the rain outside" {
  var scene = Scene(:bare)
  corners = [vec2(290, 110), vec2(290, 160), vec2(340, 160), vec2(340, 110), vec2(290, 110)]
  for k in 1..corners.size {
    Brush.clay.stroke(edit scene.hill, corners[k - 1], corners[k])
  }

  scene.rain_near(300, 3000)
  expect cells_in(scene.hill, 290, 110, 340, 160).sum(here => full - here.limestone) == 0
  expect cells_in(scene.hill, 340, 110, 360, 160).any(here => here.limestone < full)
}
