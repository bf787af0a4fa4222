// Ways to run, change and weigh a whole world, for the other tests.
import shading { vec2 }
import ./dice { Dice }
import ./world { Act, World }

// Runs on to the first step that isn't before this year.
pub fn run_to(edit world: World, year: Int) {
  run_and_check(edit world, year, _ => {})
}

// `check` sees the world after each step.
pub fn run_and_check(edit world: World, year: Int, check: fn(World)) {
  while world.year < year {
    world.step()
    check(world)
  }
}

// It adds up every cell and every drop that's on its way, and doesn't trust the Hill's own total.
pub fn counted_stone(world: World) -> Int {
  world.hill.cells.sum(here => here.limestone + here.dripstone)
    + world.water.drops.sum(drop => world.hill.loads[drop.id])
    + world.hill.carried_out
}

pub fn random_act(edit dice: Dice) -> Act {
  from = vec2(dice.between(-30, 750), dice.between(30, 420))
  to = from + dice.direction() * dice.between(0, 160)
  match dice.below(10) {
    0 => :set_level(dice.below(600) - 100)
    1 => :toggle_lamp(from)
    2 => :stroke(:eraser, from, to)
    3..=5 => :stroke(:crack, from, to)
    else => :stroke(:clay, from, to)
  }
}
