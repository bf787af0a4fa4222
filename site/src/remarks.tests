test "a drowned hill's remarks say what dripstone needs, and not that there's some to see" {
  set_time_limit(4m)
  var world = World(:bare)
  world.apply(:set_level(120))
  for year in [35_000, 56_000, 80_000, 95_000] {
    while world.year < year { world.step() }
    words = remark_on(world).words
    expect world.hill.dripstone < 25_000
    expect words.contains("Dripstone needs a chamber with air in it.")
    expect not ["dripping", "band", "column", "drop"].any(word => words.contains(word))
    expect words.contains("An ice age") == (year == 56_000)
  }
}

test "solid rock that's left alone has dripstone to speak of by year 35,000" {
  set_time_limit(4m)
  var world = World(:bare)
  while world.year < 35_000 { world.step() }
  expect world.hill.dripstone == 1_088_669 and remark_on(world) == :dripping
}
