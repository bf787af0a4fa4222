import ./worlds { counted_stone, random_act }

// Only the drops that are still on their way are counted, so one that vanished with stone in it
// would show. One that was trapped for good would leave less rain for the rest of the hill.
fn meddle_and_drain(seed: Int, acts: Int, is_felling: Bool = false) {
  var world = World(if seed % 2 == 0 { :bare } else { :old_gallery }), dice = Dice(u32(seed))
  for _ in 0..acts {
    world.apply(random_act(edit dice))
    world.apply(:hold_cloud(dice.between(-50, 800)))
    if is_felling { world.apply(:set_woods(Woods.all[dice.below(2)])) }
    for _ in 0..5 { world.step() }
  }

  expect counted_stone(world) == world.hill.total
  for _ in 0..20_000 { world.move_water() }
  expect world.water.drops.size == 0
  expect counted_stone(world) == world.hill.total
}

test "whatever the guide does, no stone goes missing and every drop gets out" {
  set_time_limit(4m)
  seed = each(1..=12)
  meddle_and_drain(seed, seed * 24)
}

test "however often she also fells and plants, no stone goes missing and every drop gets out" {
  set_time_limit(4m)
  meddle_and_drain(each(1..=4), 120, is_felling: true)
}

// Under older rules for the water, each of these seeds met a bug: a drop circled in a hollow, was
// led off the grid, or kept running back down a slope of clay. They may not meet those places now.
// The puddle and the tangles in descent.tests look for such drops, and a claim on `Drop` keeps each
// one on the grid.
test "after three more long runs of meddling, no stone is missing and every drop gets out" {
  set_time_limit(4m)
  (seed, acts) = each((20, 252), (52, 344), (160, 340))
  meddle_and_drain(seed, acts)
}

test "the painter is told of every cell that the water or the guide changes" {
  var world = World(:old_gallery), dice = Dice(3), painted = copy world.hill.cells
  for _ in 0..40 {
    world.apply(random_act(edit dice))
    world.step()
    for index in world.drain_changes() { painted[index] = world.hill.cells[index] }
  }

  expect painted == world.hill.cells
}

test "the water stays where the guide puts it, within its limits" {
  (asked, kept) = each((-5, 120), (250, 250), (999, 345))
  var world = World(:bare)
  world.apply(:set_level(asked))
  for _ in 0..20 { world.step() }
  expect world.hill.water_level == kept
}
