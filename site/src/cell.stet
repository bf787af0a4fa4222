// What one cell of the hillside is made of. Stone is counted in whole grains.

// A cell of solid stone has this many grains.
pub const full = 10_000

pub type Grains = Int where 0 <= it <= full

// A crack lets water through and clay stops it. Neither changes how much stone a cell has.
pub type Seam = plain | crack | clay

// `laid_in` is the average year in which the dripstone was laid down, which gives it its bands.
pub data Cell {
  limestone: Grains = 0,
  dripstone: Grains = 0,
  seam: Seam = :plain,
  laid_in: Int = 0,
} where limestone + dripstone <= full

pub fn Cell.stone(self) -> Grains { @limestone + @dripstone }

// A cell is a hole, filled with air or water, once less than half of it is stone.
pub fn Cell.is_open(self) -> Bool { @seam != :clay and @stone() < full / 2 }
