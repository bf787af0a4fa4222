import ./cell { Cell }
import ./dice { Dice }
import ./scenes { flood_reaches }

// The picture's top left corner is the grid's. A # is clay, and all the rest is empty.
fn drawn(rows: [Str]) -> Hill {
  var cells = List.filled(grid.cell_count, Cell {})
  for y, row in rows {
    for x, mark in row.bytes {
      if mark == '#' { cells[y * grid.width + x].seam = :clay }
    }
  }

  Hill(cells, grid.height)
}

fn walk(hill: Hill, take detour: Detour, from: Spot) -> List<Spot> {
  var path: List<Spot> = [from]
  while detour.next(hill, path[path.size - 1]) is some(next) { path.push(next) }
  path
}

test "water goes round a corner of clay, but not over a thin wall or between two corners" {
  hill = drawn(["..#.", ".#..", "...."])
  ((x, y), (to_x, to_y), is_clear) = each(
    ((0, 1), (1, 0), true),
    ((0, 0), (3, 2), true),
    ((0, 1), (2, 1), false),
    ((1, 0), (1, 2), false),
    ((1, 0), (2, 1), false),
    ((1, 0), (1, 1), false),
  )
  expect is_way_clear(hill, Spot { x, y }, Spot { x: to_x, y: to_y }) == is_clear
  expect is_way_clear(hill, Spot { x: to_x, y: to_y }, Spot { x, y }) == is_clear
}

const overhang = ["...", ".##", "..#", "###"]
const under_overhang = Spot { x: 1, y: 2 }

test "the way round an overhang goes back, up and over" {
  hill = drawn(overhang)
  detour = way_round(hill, under_overhang) else panic("it isn't sealed in")
  expect walk(hill, detour, under_overhang).map(spot => (spot.x, spot.y))
    == [(1, 2), (0, 2), (0, 1), (0, 0), (1, 0)]
}

test "the way round goes under a dam if that's nearer than its top" {
  hill = drawn(["..", ".#", ".#", ".#", ".."])
  (from, to) = each((1, 0), (3, 4))
  detour = way_round(hill, Spot { x: 0, y: from }) else panic("it isn't sealed in")
  expect walk(hill, detour, Spot { x: 0, y: from }).map(spot => spot.y) == [from, to]
}

test "a detour is given up if its clay is rubbed out, or packed all round" {
  detour = way_round(drawn(overhang), under_overhang) else panic("it isn't sealed in")
  changed = drawn(each(["...", "...", "...", "..."], ["...", ".##", "#.#", ".#."]))
  expect walk(changed, detour, under_overhang) == [under_overhang]
}

test "a detour stops at a gap that's opened in its dam, and doesn't wander on beyond it" {
  detour = way_round(drawn(overhang), under_overhang) else panic("it isn't sealed in")
  expect walk(drawn(["...", ".##", "...", "###"]), detour, under_overhang) == [under_overhang]
}

test "the way out of clay is the shorter one" {
  hill = drawn(["....", "###.", "###.", "###."])
  expect way_out(hill, Spot { x: 0, y: 2 }) == Spot { x: 0, y: 1 }
  expect way_out(hill, Spot { x: 1, y: 3 }) == Spot { x: 2, y: 3 }
}

test "in a maze, there's a way round a dam just when a flood would get past it" (seed: u32) {
  var hill = drawn([]), dice = Dice(seed)
  maze = List.filled_by(40 * 40, k => Spot { x: k % 40, y: k / 40 })
  for spot in maze {
    if spot.x == 39 or spot.y == 39 or dice.chance(0.4) { hill.set_seam(spot, :clay) }
  }

  for dammed in maze.filter(spot => not hill.is_clay(spot) and hill.is_clay(spot.beside(1))) {
    gets_past = flood_reaches(hill, dammed, spot => spot.x > dammed.x)
    expect (way_round(hill, dammed) is not none) == gets_past
    expect is_sealed_in(hill, dammed) != gets_past
    detour = way_round(hill, dammed) else continue
    end = walk(hill, detour, dammed).last() else dammed
    expect end.x == dammed.x and not hill.is_clay(end.beside(1))
  }
}
