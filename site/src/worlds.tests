// Ways to run a whole world, for the other tests.
import ./world { World }

// Runs on to the first step that isn't before this year.
pub fn run_to(edit world: World, year: Int) {
  run_and_check(edit world, year, _ => {})
}

// `check` sees the world after each step.
pub fn run_and_check(edit world: World, year: Int, check: fn(World)) {
  while world.year < year {
    world.step()
    check(world)
  }
}
