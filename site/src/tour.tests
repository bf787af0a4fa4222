import ./hillside

test "the party keeps to a dry floor, and leaves when it floods" {
  var hill = hillside.make(:old_gallery), tour = Tour(), dice = Dice(1), largest = 0
  for _ in 0..6000 {
    tour.step(hill, edit dice)
    largest = max(largest, tour.walkers().size)
    for walker in tour.walkers() {
      foot = grid.spot_at(walker.foot)
      expect hill.is_air(foot.offset(0, -5)) and hill.cell(foot.offset(0, 4)).is_bedrock()
    }
  }

  expect largest == party_size
  hill.set_water_level(120)
  tour.step(hill, edit dice)
  expect tour.walkers().is_empty()
}
