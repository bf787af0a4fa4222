import ./cell { Seam }
import ./dice { Dice }
import ./scenes { drawn, flood_reaches, spill_rows }

fn drainage_of(hill: Hill) -> Drainage {
  var drainage = Drainage()
  drainage.update(hill)
  drainage
}

// The first few cells of the way from one.
fn walk(hill: Hill, from: (Int, Int), cells: Int) -> List<(Int, Int)> {
  drainage = drainage_of(hill)
  var spot = Spot { x: from.0, y: from.1 }
  List.filled_by(cells, _ => {
    spot = drainage.way_on(spot)
    (spot.x, spot.y)
  })
}

test "the way round an overhang goes back, up and over" {
  hill = drawn(["....", ".##.", "..#.", "###."])
  expect walk(hill, (1, 2), 7) == [(0, 2), (0, 1), (0, 0), (1, 0), (2, 0), (3, 0), (3, 1)]
}

test "a lip doesn't count if it only leads to a hollow that has no lower way out" {
  hill = drawn(["......", "#.....", "#...#.", "#.#.#.", "#####."])
  expect walk(hill, (3, 3), 5) == [(3, 2), (3, 1), (4, 1), (5, 1), (5, 2)]
  expect walk(hill, (1, 3), 4) == [(1, 2), (2, 2), (3, 2), (3, 1)]
}

test "under water, the way goes round whichever end of a dam is nearer" {
  hill = drawn(["..", ".#", ".#", ".#", ".#", ".."], water_level: 0)
  expect walk(hill, (0, 2), 3) == [(0, 1), (0, 0), (1, 0)]
  expect walk(hill, (0, 3), 3) == [(0, 4), (0, 5), (1, 5)]
}

test "the way goes under a dam whose top is dry, though the top is nearer" {
  hill = drawn(["..", ".#", ".#", ".#", ".#", ".."], water_level: 1)
  expect walk(hill, (0, 1), 5) == [(0, 2), (0, 3), (0, 4), (0, 5), (1, 5)]
}

test "a sealed pocket drains to the point that's nearest to the spring" {
  hill = drawn(["#####", "..###", "....#", ".#.##", "#####"])
  expect walk(hill, (0, 3), 5) == [(0, 2), (1, 2), (2, 2), (3, 2), (4, 2)]
}

test "the drainage is out of date once clay or the level changes, but not for a crack" {
  var hill = drawn(["#."])
  drainage = drainage_of(hill)
  hill.set_seam(Spot { x: 1, y: 0 }, :crack)
  expect drainage.is_up_to_date(hill)
  each(
    hill.set_seam(Spot { x: 1, y: 0 }, :clay),
    hill.set_seam(Spot { x: 0, y: 0 }, :crack),
    hill.set_water_level(201),
  )
  expect not drainage.is_up_to_date(hill)
}

test "a drainage that's kept up to date is the same as one that's found afresh" (seed: u32) {
  set_time_limit(4m)
  var dice = Dice(seed), hill = drawn([]), kept = Drainage()
  for _ in 0..4 {
    if dice.chance(0.5) { hill.set_water_level(dice.below(12)) }
    for _ in 0..dice.below(100) {
      hill.set_seam(Spot { x: dice.below(8), y: dice.below(8) }, Seam.all[dice.below(3)])
    }

    kept.update(hill)
    expect kept == drainage_of(hill)
  }
}

const maze_size = 40

test "in a maze, the way from each cell agrees with a flood, and leads out" (seed: u32) {
  set_time_limit(4m)
  var dice = Dice(seed), hill = drawn([], water_level: dice.below(60))
  maze = List.filled_by(maze_size * maze_size, k => Spot { x: k % maze_size, y: k / maze_size })
  for spot in maze {
    if dice.chance(0.36) { hill.set_seam(spot, :clay) }
  }

  (drainage, rows) = (drainage_of(hill), spill_rows(hill))
  for start in maze.filter(spot => not hill.is_clay(spot)) {
    spill_row = rows[start.y * grid.width + start.x]
    expect drainage.is_sealed_in(start) == (spill_row is none)

    var spot = start, cells = 0
    while max(spot.x, spot.y) < maze_size and not hill.is_clay(spot) {
      next = drainage.way_on(spot)
      cells += 1
      expect (next.x - spot.x).abs() + (next.y - spot.y).abs() == 1 and cells < maze.size * 4
      if spill_row is some(top) {
        expect not hill.is_clay(next) and next.y >= min(start.y, top)
      }

      spot = next
    }

    if spill_row is none {
      expect not flood_reaches(hill, start, other => other.x >= spot.x)
    }
  }
}
