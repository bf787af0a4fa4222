import ../grid { Spot }
import ../scenes { Scene }

// The colors of one drop, as a screen has them, as it takes up a hundred grains at a time.
fn colors_while_filling() -> List<Rgb> {
  var scene = Scene(:bare)
  scene.water.add(scene.hill, Spot { x: 300, y: 150 }, :falling)
  drop = copy scene.water.drops[0]
  List.filled_by(saturation / 100 + 1, k => {
    expect scene.hill.loads[drop.id] == k * 100
    droplet = Droplet.of(drop, scene.hill)
    scene.hill.dissolve(drop.id, Spot { x: k, y: 300 }, 100)
    droplet.color_at(droplet.at, 1).rgb().to_srgb()
  })
}

fn is_gold(color: Rgb) -> Bool {
  color.r > 0.9 and 0.55 < color.g < color.r and color.b < 0.45
}

test "a drop is blue with up to 2,000 grains, and gold with 4,000 or more" {
  colors = colors_while_filling()
  expect colors[..=20].all(color => color.b > 0.9 and color.b > color.r + 0.3)
  expect colors[40..].all(is_gold)
}

test "a drop turns further from blue with each hundred grains, until it's full" {
  colors = colors_while_filling()
  for k in 1..colors.size {
    expect colors[k].r - colors[k].b > colors[k - 1].r - colors[k - 1].b
  }

  (plain, deepest) = (colors[40], colors[250])
  expect deepest.b < plain.b - 0.2 and deepest.g < plain.g - 0.1
}
