import ./worlds { run_to }

test "a drowned hill's remarks say what dripstone needs, and not that there's some to see" {
  set_time_limit(4m)
  var world = World(:bare)
  world.apply(:set_level(120))
  for year in [35_000, 56_000, 80_000, 95_000] {
    run_to(edit world, year)
    words = remark_on(world).words
    expect world.hill.dripstone < 25_000
    expect words.contains("Dripstone needs a chamber with air in it.")
    expect not ["dripping", "band", "column", "drop"].any(word => words.contains(word))
    expect words.contains("An ice age") == (year == 56_000)
  }
}

test "solid rock that's left alone has dripstone to speak of by year 35,000" {
  set_time_limit(4m)
  var world = World(:bare)
  run_to(edit world, 35_000)
  expect world.hill.dripstone == 1_094_774 and remark_on(world) == :dripping
}

test "with the woods down, the remark is about them unless the hill is draining, in the ice age too" {
  set_time_limit(4m)
  var world = World(:bare)
  world.apply(:set_woods(:felled))
  expect remark_on(world).words
    == "With the woods gone, rain is a weaker acid, and the cave grows slowly."
  run_to(edit world, 28_000)
  expect remark_on(world) == :draining
  run_to(edit world, 56_000)
  expect remark_on(world) == :woods_gone and world.hill.dripstone > 1_000_000

  world.apply(:set_woods(:standing))
  expect remark_on(world) == :ice_age
}
