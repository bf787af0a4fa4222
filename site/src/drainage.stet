// The way to the spring from every place where clay could dam a drop. One search serves all the
// drops, and holds until the clay or the water level changes.
//
// The search spreads out from the river, and always takes the lowest way that it has seen. So it
// has been everywhere under water before it rises above the level, and it enters each hollow once,
// over the lowest lip. Water goes back the way that the search came, and so can't circle for ever.
import ./grid { Spot }
import ./hill { Hill, Level }

// A part of one row that has clay or the edge of the world at both ends. Water leaves it for
// `gate`, which is in the row above or below, or is just past its right end if the search began
// here.
data Stretch { left: Int, right: Int, gate: Spot? = none, is_sealed_in: Bool = false }

// It's for this water level, and for the clay as it was after this many changes to each row.
pub type Drainage { rows: List<List<Stretch>>, water_level: Level, clay_changes: List<Int> }
  where rows.size == grid.height and clay_changes.size == grid.height

// It has to be brought up to date before it's used.
pub fn Drainage.new() -> Drainage {
  Drainage {
    rows: List.filled(grid.height, []),
    water_level: 0,
    clay_changes: List.filled(grid.height, -1),
  }
}

pub fn Drainage.is_up_to_date(self, hill: Hill) -> Bool {
  @water_level == hill.water_level and @clay_changes == hill.clay_changes
}

pub fn Drainage.update(edit self, hill: Hill) {
  claim @is_up_to_date(hill)

  if @is_up_to_date(hill) { return }

  // This runs at every frame while the guide lays clay, and to read every cell would take too long.
  for y, edit row in @rows {
    if @clay_changes[y] != hill.clay_changes[y] { row = stretches_in(hill, y) }
    for edit stretch in row { stretch.gate = none }
  }

  (@water_level, @clay_changes) = (hill.water_level, hill.clay_changes)
  search(edit @rows, unreached_ends(@rows, end => hill.is_in_river(end)), hill.water_level, false)

  // Clay seals in all that's left. Each pocket drains to the point that's nearest to the spring.
  for end in unreached_ends(@rows, _ => true).sorted_by(end => (-end.gate.x, -end.row)) {
    if @rows[end.row][end.at].gate is none { search(edit @rows, [end], hill.water_level, true) }
  }
}

fn stretches_in(hill: Hill, y: Int) -> List<Stretch> {
  var stretches = List<Stretch>(), left = 0
  for x in 0..=grid.width {
    if not hill.is_clay(Spot { x, y }) { continue }
    if left < x { stretches.push(Stretch { left, right: x - 1 }) }
    left = x + 1
  }

  stretches
}

// A gate that the search has seen for stretch number `at` of a row. `distance` is how many cells it
// is from where the search began, and the lead with the least `rank` is followed first.
data Lead { row: Int, at: Int, gate: Spot, distance: Int = 0, rank: Int = 0 }

fn is_better(a: Lead, b: Lead) -> Bool { a.rank < b.rank }

// The lowest way is best, and of those the shortest. But water that runs down from a lip may have a
// choice of sides. Those come last at their height, so that all are known, and the spring's first.
// It's one number and not three, since comparing leads is most of the search's work.
fn rank_of(row: Int, gate: Spot, distance: Int, level: Level) -> Int {
  height = max(level - min(row, gate.y), 0)
  runs_down = height > 0 and gate.y > row
  height * 2 * grid.cell_count
    + (if runs_down { grid.cell_count + grid.width - gate.x } else { distance })
}

fn unreached_ends(rows: [List<Stretch>], is_wanted: fn(Spot) -> Bool) -> List<Lead> {
  var ends = List<Lead>()
  for row, stretches in rows {
    for at, stretch in stretches {
      end = Spot { x: stretch.right, y: row }
      if stretch.gate is none and is_wanted(end) {
        ends.push(Lead { row, at, gate: end.beside(1) })
      }
    }
  }

  ends
}

fn search(edit rows: [List<Stretch>], take starts: List<Lead>, level: Level, is_sealed_in: Bool) {
  var leads = Heap.of(starts, is_better)
  while leads.pop(is_better) is some(lead) {
    edit here = rows[lead.row][lead.at]
    if here.gate is not none { continue }
    here.gate = lead.gate
    here.is_sealed_in = is_sealed_in

    (left, right) = (here.left, here.right)
    for row in [lead.row - 1, lead.row + 1] {
      stretches = rows.get(row) else continue
      for at in first_reaching(stretches, left)..stretches.size {
        next = stretches[at]
        if next.left > right { break }
        if next.gate is not none { continue }

        x = lead.gate.x.clamp(max(left, next.left), min(right, next.right))
        (gate, distance) = (Spot { x, y: lead.row }, lead.distance + (x - lead.gate.x).abs() + 1)
        rank = rank_of(row, gate, distance, level)
        leads.push(Lead { row, at, gate, distance, rank }, is_better)
      }
    }
  }
}

// The number of the first stretch that reaches as far right as this column.
fn first_reaching(stretches: [Stretch], x: Int) -> Int {
  stretches.partition_point(stretch => stretch.right < x)
}

// It's none for a cell of clay.
fn Drainage.stretch_at(self, spot: Spot) -> Stretch? {
  stretches = try @rows.get(spot.y)
  stretch = try stretches.get(first_reaching(stretches, spot.x))
  if stretch.left <= spot.x { stretch } else { none }
}

// That this agrees with a flood is only tested.
pub fn Drainage.is_sealed_in(self, spot: Spot) -> Bool { @stretch_at(spot)?.is_sealed_in == true }

// The next cell for dammed water. It's clay only at the far end of a sealed pocket or of the river.
pub fn Drainage.way_on(self, from: Spot) -> Spot {
  gate = @stretch_at(from)?.gate else panic("the search reaches every cell that isn't clay")

  // Above the level, water runs down wherever it can, unless it has just risen from there.
  if from.y < @water_level and @stretch_at(from.below()) is some(under) and under.gate != from {
    return from.below()
  }

  if from.x == gate.x { gate } else { from.beside((gate.x - from.x).clamp(-1, 1)) }
}
