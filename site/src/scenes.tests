// Small experiments on a hillside, for the other tests.
import ./cell { Cell }
import ./dice { Dice }
import ./drop { Era }
import ./grid { Spot }
import ./hill { Hill }
import ./hillside { Start }
import ./water { Water }

pub data Scene { hill: Hill, water: Water, dice: Dice }

pub fn Scene.new(start: Start) -> Scene {
  Scene { hill: hillside.make(start), water: Water(), dice: Dice(1) }
}

pub fn Scene.wait(edit self, steps: Int) {
  for _ in 0..steps {
    @water.step(edit @hill, edit @dice, Era { year: 0, base_level: @hill.water_level })
  }
}

// A drop falls at each step, within twenty cells of `x`.
pub fn Scene.rain_near(edit self, x: Int, steps: Int) {
  for _ in 0..steps {
    @water.add(Spot { x: x - 20 + @dice.below(41), y: 0 }, :raining)
    @wait(1)
  }
}

pub fn cells_in(hill: Hill, left: Int, top: Int, right: Int, bottom: Int) -> List<Cell> {
  var cells = List<Cell>()
  for y in top..bottom {
    cells.extend(hill.cells[y * grid.width + left..y * grid.width + right])
  }

  cells
}
