import ./scenes { Scene }

test "there can be fourteen thousand drops, and each id is used again once its drop has left" {
  var scene = Scene(:bare)
  for round in 1..=2 {
    for _ in 0..14_001 {
      scene.water.add(scene.hill, Spot { x: 660, y: 210 }, :swimming)
    }

    expect scene.water.drops.size == 14_000

    for drop in scene.water.drops {
      scene.hill.dissolve(drop.id, Spot { x: round, y: 300 + drop.id % 2 }, 1)
    }

    scene.wait(100)
    expect scene.water.drops.is_empty() and scene.hill.carried_out == round * 14_000
  }
}
