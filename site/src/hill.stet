// Every grain of stone in the world, and the only ways in which one can move. Other modules decide
// where the water goes, but they can't write a Hill's fields, so these rules hold whatever they do.
import ./cell { Cell, Grains, Seam, full, spread }
import ./changes { Changes }
import ./grid { Index, Spot }
import ./land
import ./packing { PackedCells }

// Water lingers behind clay, and a felled hill with one wall of it can hold about 12,000 drops.
pub const most_drops = 14_000

// No drop of water can hold more grains than this.
pub const saturation = 25_000

// Rain gets most of its acid from the soil under the woods. A drop is full at `full_load` grains.
pub table Woods | full_load: Load {
  standing      | saturation
  felled        | 5000
}

pub fn Woods.other(self) -> Woods {
  if self == :standing { :felled } else { :standing }
}

pub type DropId = Int where 0 <= it < most_drops
pub type Load = Int where 0 <= it <= saturation

// The first row that's under water.
pub type Level = Int where 0 <= it <= grid.height

// `loads` has the stone that's dissolved in each drop, and `dripstone` is how much the cells have
// in all. `clay_changes` counts the times that a cell in each row has been packed with clay or
// cleared of it.
pub type Hill {
  pub readonly cells: List<Cell>,
  pub readonly loads: List<Load>,
  pub readonly carried_out: Int,
  pub readonly total: Int,
  pub readonly dripstone: Int,
  pub readonly water_level: Level,
  pub readonly woods: Woods,
  pub readonly clay_changes: List<Int>,
  changes: Changes,
}
  where cells.size == grid.cell_count
    and loads.size == most_drops
    and clay_changes.size == grid.height
  // Solid stone, dissolved stone and stone carried out at the spring keep a constant total.
  claim @cells.sum(cell => cell.limestone + cell.dripstone) + @loads.sum() + @carried_out == @total
  claim @dripstone == @cells.sum(cell => cell.dripstone)
  // The rest cover any way of moving stone that's added later, too.
  claim every method { @total == old @total }
  claim every method except [carry_out] { @carried_out == old @carried_out }
  claim every method except [dissolve, deposit, carry_out] { @loads == old @loads }
  claim every method except [dissolve, deposit, set_seam] { @cells == old @cells }
  claim every method except [set_seam] { @clay_changes == old @clay_changes }
  claim every method except [set_water_level] { @water_level == old @water_level }
  claim every method except [set_woods] { @woods == old @woods }
  // While the woods are down, nothing raises a drop's load past 5,000.
  claim every method {
    old @woods == :standing or every k in 0..most_drops { @loads[k] <= max((old @loads)[k], 5000) }
  }
  // Whatever was worked out from a row's clay holds for as long as its count stays the same.
  claim every method {
    every y in 0..grid.height { @clay_changes[y] >= (old @clay_changes)[y] }
  }
  claim every method {
    every spot: Spot {
      @is_clay(spot) == (old self).is_clay(spot)
        or @clay_changes[spot.y] > (old @clay_changes)[spot.y]
    }
  }
  claim every method {
    every k in 0..grid.cell_count { @cells[k].limestone <= (old @cells)[k].limestone }
  }
  claim every method {
    every spot: Spot {
      @cell(spot).dripstone <= (old self).cell(spot).dripstone
        or (old self).touches_air(spot.x, spot.y)
    }
  }

pub fn Hill.new(take cells: List<Cell>, water_level: Level) -> Hill {
  require cells.size == grid.cell_count
  claim result.cells == old cells and result.water_level == water_level
  claim result.woods == :standing
  claim result.carried_out == 0 and every load in result.loads { load == 0 }

  total = cells.sum(cell => cell.stone())
  dripstone = cells.sum(cell => cell.dripstone)
  Hill {
    cells,
    loads: List.filled(most_drops, 0),
    carried_out: 0,
    total,
    dripstone,
    water_level,
    woods: :standing,
    clay_changes: List.filled(grid.height, 0),
    changes: Changes(),
  }
}

const beyond_the_edge = Cell { seam: :clay }

// Most of a step goes on reading cells, and in a browser a call would copy each one.
pub inline fn Hill.cell(self, spot: Spot) -> Cell {
  index = spot.index() else return beyond_the_edge
  @cells[index]
}

pub fn Hill.is_clay(self, spot: Spot) -> Bool {
  index = spot.index() else return true
  @cells[index].seam == :clay
}

// The claims read cells by the same functions as the code does, so this says what those give.
pub proof fn cells_are_read_truly(hill: Hill, spot: Spot) {
  claim if 0 <= spot.x < grid.width and 0 <= spot.y < grid.height {
    hill.cell(spot) == hill.cells[spot.y * grid.width + spot.x]
  } else {
    hill.cell(spot).seam == :clay and hill.cell(spot).stone() == 0
  }

  claim hill.is_clay(spot) == (hill.cell(spot).seam == :clay)
}

pub fn Hill.is_flooded(self, spot: Spot) -> Bool { spot.y >= @water_level }

// The spring is wherever water comes out of the cliff into the river.
pub fn Hill.is_in_river(self, spot: Spot) -> Bool {
  claim if result { spot.x >= land.cliff_top and spot.y >= @water_level }

  @is_flooded(spot) and is_beyond_cliff(spot)
}

pub fn is_beyond_cliff(spot: Spot) -> Bool {
  spot.x >= land.cliff_top and land.is_outdoors(spot.center())
}

pub fn Hill.is_air(self, spot: Spot) -> Bool { not @is_flooded(spot) and @cell(spot).is_open() }

pub fn Hill.is_beside_air(self, spot: Spot) -> Bool {
  @is_air(spot.below())
    or @is_air(spot.above())
    or @is_air(spot.beside(-1))
    or @is_air(spot.beside(1))
}

// The claims' own idea of air, which shares no code with `is_air`.
spec fn Hill.has_air_at(self, x: Int, y: Int) -> Bool {
  0 <= x < grid.width
    and 0 <= y < @water_level
    and @cells[y * grid.width + x].seam != :clay
    and (@cells[y * grid.width + x].limestone + @cells[y * grid.width + x].dripstone * spread) * 2
      < full
}

spec fn Hill.touches_air(self, x: Int, y: Int) -> Bool {
  @has_air_at(x - 1, y) or @has_air_at(x + 1, y) or @has_air_at(x, y - 1) or @has_air_at(x, y + 1)
}

// How much more stone the drop can hold. One that filled before the woods came down may be more
// than full, and keeps what it has.
pub fn Hill.room(self, drop: DropId) -> Load { max(@woods.full_load - @loads[drop], 0) }

// The claims' own idea of when a drop is full, which shares no code with `room`.
pub spec fn Hill.limit(self) -> Int {
  if @woods == :felled { 5000 } else { 25_000 }
}

pub spec fn are_others_alike(before: [Load], after: [Load], drop: DropId) -> Bool {
  before.size == after.size and every k in 0..before.size { k == drop or before[k] == after[k] }
}

// All that has happened since is that stone has moved between the cells and this drop.
pub spec fn Hill.has_only_traded_with(self, drop: DropId, since: Hill) -> Bool {
  are_others_alike(since.loads, @loads, drop)
    and @carried_out == since.carried_out
    and @water_level == since.water_level
    and @clay_changes == since.clay_changes
    and (every k in 0..grid.cell_count { @cells[k].seam == since.cells[k].seam })
}

// Nothing differs between the two hills but the stone in this cell and in this drop.
spec fn differ_only_at(before: Hill, after: Hill, spot: Spot, drop: DropId) -> Bool {
  before.total == after.total
    and before.carried_out == after.carried_out
    and before.water_level == after.water_level
    and (every k in 0..grid.cell_count { spot.index() == k or before.cells[k] == after.cells[k] })
    and (every k in 0..grid.cell_count { before.cells[k].seam == after.cells[k].seam })
    and (every k in 0..most_drops { k == drop or before.loads[k] == after.loads[k] })
}

// Moves up to `wanted` grains from a cell into a drop. Dripstone coats the rock, so it goes first.
pub fn Hill.dissolve(edit self, drop: DropId, spot: Spot, wanted: Grains) {
  spec exposed = if old @cell(spot).seam == :clay { 0 } else { old @cell(spot).stone() }
  spec room = max(old @limit() - old @loads[drop], 0)

  // Water dissolves rock only while it has room for more.
  claim old @cell(spot).stone() - @cell(spot).stone() <= room
  claim @loads[drop] == old @loads[drop] + min(wanted, min(exposed, room))
  claim @cell(spot).dripstone <= old @cell(spot).dripstone
  claim @cell(spot).limestone <= old @cell(spot).limestone
  claim @cell(spot).limestone == old @cell(spot).limestone or @cell(spot).dripstone == 0
  claim @cell(spot).laid_in == old @cell(spot).laid_in
  claim differ_only_at(old self, self, spot, drop)

  index = spot.index() else return
  here = @cells[index]
  if here.seam == :clay { return }

  grains = min(wanted, min(here.stone(), @room(drop)))
  if grains == 0 { return }

  from_dripstone = min(grains, here.dripstone)
  @cells[index] = Cell {
    ..here,
    limestone: here.limestone - (grains - from_dripstone),
    dripstone: here.dripstone - from_dripstone,
  }

  @dripstone -= from_dripstone
  @loads[drop] += grains
  @changes.add(index)
}

// Moves up to `offered` grains from a drop into a cell, as dripstone.
pub fn Hill.deposit(edit self, drop: DropId, spot: Spot, offered: Grains, year: Int) {
  spec fits = min(offered, min(old @loads[drop], old @cell(spot).space()))
  spec can_form =
    old @touches_air(spot.x, spot.y) and spot.y < old @water_level and old @cell(spot).seam != :clay

  // Dripstone forms only beside air, and never under water or in clay.
  claim @cell(spot).dripstone == old @cell(spot).dripstone + (if can_form { fits } else { 0 })
  claim @cell(spot).limestone == old @cell(spot).limestone
  claim differ_only_at(old self, self, spot, drop)

  index = spot.index() else return
  here = @cells[index]
  if here.seam == :clay or @is_flooded(spot) or not @is_beside_air(spot) { return }

  grains = min(offered, min(@loads[drop], here.space()))
  if grains == 0 { return }

  dripstone = here.dripstone + grains
  laid_in = (here.laid_in * here.dripstone + year * grains) / dripstone
  @cells[index] = Cell { ..here, dripstone, laid_in }
  @dripstone += grains
  @loads[drop] -= grains
  @changes.add(index)
}

// A drop that has come out at the spring leaves with all that it holds. Anywhere else, it keeps it.
pub fn Hill.carry_out(edit self, drop: DropId, spot: Spot) {
  spec leaving = if old @is_in_river(spot) { old @loads[drop] } else { 0 }
  claim @loads[drop] == old @loads[drop] - leaving and @carried_out == old @carried_out + leaving
  claim every k in 0..most_drops { k == drop or @loads[k] == (old @loads)[k] }
  claim @cells == old @cells and @water_level == old @water_level

  if not @is_in_river(spot) { return }
  @carried_out += @loads[drop]
  @loads[drop] = 0
}

// Cracks a cell or packs it with clay. Its stone stays where it is.
pub fn Hill.set_seam(edit self, spot: Spot, seam: Seam) {
  claim every k in 0..grid.cell_count {
    @cells[k]
      == (if spot.index() == k { Cell { ..(old @cells)[k], seam } } else { (old @cells)[k] })
  }

  claim @loads == old @loads and @carried_out == old @carried_out
  claim @water_level == old @water_level

  index = spot.index() else return
  if (@cells[index].seam == :clay) != (seam == :clay) { @clay_changes[spot.y] += 1 }
  @cells[index].seam = seam
  @changes.add(index)
}

pub fn Hill.set_water_level(edit self, level: Level) {
  claim identical(self, Hill { ..old self, water_level: level })

  @water_level = level
}

pub spec fn Hill.is_but_for_woods(self, other: Hill) -> Bool {
  identical(self, Hill { ..other, woods: @woods })
}

pub fn Hill.set_woods(edit self, woods: Woods) {
  claim @woods == woods and @is_but_for_woods(old self)

  @woods = woods
}

// The cells that have changed since this was last asked.
pub fn Hill.drain_changes(edit self) -> List<Index> { @changes.drain() }

// A hill that's put away, to come back to.
pub type PackedHill {
  cells: PackedCells,
  pub readonly loads: List<Load>,
  carried_out: Int,
  pub readonly total: Int,
  dripstone: Int,
  water_level: Level,
  woods: Woods,
  clay_changes: List<Int>,
}
  claim every held: List<Cell> {
    if @cells.holds(held) {
      held.sum(cell => cell.limestone + cell.dripstone) + @loads.sum() + @carried_out == @total
        and @dripstone == held.sum(cell => cell.dripstone)
    }
  }

// They differ in nothing but what the painter has yet to be told.
pub spec fn Hill.is_like(self, other: Hill) -> Bool {
  identical(Hill { ..self, changes: other.changes }, other)
}

pub fn Hill.pack(self) -> PackedHill {
  claim if result.unpack() returns back { back.is_like(self) }

  PackedHill {
    cells: packing.pack(@cells),
    loads: @loads,
    carried_out: @carried_out,
    total: @total,
    dripstone: @dripstone,
    water_level: @water_level,
    woods: @woods,
    clay_changes: @clay_changes,
  }
}

// It lists no changes, so it has to be drawn afresh.
pub fn PackedHill.unpack(self) -> Hill {
  Hill {
    cells: @cells.unpack(),
    loads: @loads,
    carried_out: @carried_out,
    total: @total,
    dripstone: @dripstone,
    water_level: @water_level,
    woods: @woods,
    clay_changes: @clay_changes,
    changes: Changes(),
  }
}
