// Small experiments on a hillside, for the other tests.
import shading { vec2 }
import ./brush { Brush }
import ./cell { Cell }
import ./dice { Dice }
import ./drop { Era }
import ./grid { Spot }
import ./hill { Hill, Level }
import ./hillside { Start }
import ./water { Water }

pub data Scene { hill: Hill, water: Water, dice: Dice }

pub fn Scene.new(start: Start) -> Scene {
  Scene { hill: hillside.make(start), water: Water(), dice: Dice(1) }
}

pub fn Scene.wait(edit self, steps: Int) {
  for _ in 0..steps {
    @water.step(edit @hill, edit @dice, Era { year: 0, base_level: @hill.water_level })
  }
}

// A drop falls at each step, within twenty cells of `x`.
pub fn Scene.rain_near(edit self, x: Int, steps: Int) {
  for _ in 0..steps {
    @water.add(@hill, Spot { x: x - 20 + @dice.below(41), y: 0 }, :raining)
    @wait(1)
  }
}

// Lays a line of clay through these corners.
pub fn Scene.lay_clay(edit self, corners: [(Int, Int)]) {
  points = corners.map(((x, y)) => vec2(F32(x), F32(y)))
  for k in 1..points.size { Brush.clay.stroke(edit @hill, points[k - 1], points[k]) }
}

// The picture's top left corner is the grid's. A # is clay, and all the rest is empty.
pub fn drawn(rows: [Str], water_level: Level = 200) -> Hill {
  var cells = List.filled(grid.cell_count, Cell {})
  for y, row in rows {
    for x, mark in row.bytes {
      if mark == '#' { cells[y * grid.width + x].seam = :clay }
    }
  }

  Hill(cells, water_level)
}

pub fn cells_in(hill: Hill, left: Int, top: Int, right: Int, bottom: Int) -> List<Cell> {
  var cells = List<Cell>()
  for y in top..bottom {
    cells.extend(hill.cells[y * grid.width + left..y * grid.width + right])
  }

  cells
}

// Whether a flood that only clay stops would reach a goal. It's the plain model of what's sealed
// in.
pub fn flood_reaches(hill: Hill, from: Spot, is_goal: fn(Spot) -> Bool) -> Bool {
  reaches(from, is_goal, spot => hill.cell(spot).seam != :clay)
}

// Whether a diver could swim to a goal.
pub fn open_water_reaches(hill: Hill, from: Spot, is_goal: fn(Spot) -> Bool) -> Bool {
  reaches(from, is_goal, spot => hill.is_flooded(spot) and hill.cell(spot).is_open())
}

fn reaches(from: Spot, is_goal: fn(Spot) -> Bool, can_enter: fn(Spot) -> Bool) -> Bool {
  var wet = Set.of([from]), edge: List<Spot> = [from]
  while edge.pop() is some(spot) {
    if is_goal(spot) { return true }
    for next in [spot.beside(-1), spot.below(), spot.above(), spot.beside(1)] {
      if can_enter(next) and not wet.has(next) {
        wet.add(next)
        edge.push(next)
      }
    }
  }

  false
}

// For each cell, the top row that a puddle there has to rise to before it runs to the river. That's
// the water level if it needn't rise out of the water, and none if clay seals it in. This is the
// plain model of where water may climb: a flood from the river that's let up by one row at a time.
pub fn spill_rows(hill: Hill) -> List<Int?> {
  var rows: List<Int?> = List.filled(grid.cell_count, none)
  var held_back: List<Spot> = [Spot { x: grid.width - 1, y: hill.water_level }]
  for top in reverse 0..=hill.water_level {
    var edge = replace(edit held_back, [])
    while edge.pop() is some(spot) {
      index = spot.index() else continue
      if hill.cells[index].seam == :clay or rows[index] is not none { continue }
      if spot.y < top {
        held_back.push(spot)
      } else {
        rows[index] = top
        edge.extend([spot.beside(-1), spot.below(), spot.above(), spot.beside(1)])
      }
    }
  }

  rows
}
