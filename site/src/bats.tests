import ./hillside

test "bats fill a dry gallery, and leave a flooded one" {
  var hill = hillside.make(:old_gallery), colony = List<Bat>(), dice = Dice(1)
  for _ in 0..2000 { step(edit colony, hill, edit dice) }
  expect colony.size == colony_size and colony.all(bat => hill.is_air(grid.spot_at(bat.at)))
  hill.set_water_level(90)
  step(edit colony, hill, edit dice)
  expect colony.is_empty()
}
