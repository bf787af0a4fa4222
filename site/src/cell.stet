// What one cell of the hillside is made of. Stone is counted in whole grains.

// A cell of solid stone has this many grains.
pub const full = 10_000

pub type Grains = Int where 0 <= it <= full

// Limestone fills the whole thickness of the slice, but a stalactite is slender. So a grain of
// dripstone covers this many times as much of the picture.
pub const spread = 6

// A crack lets water through, and clay stops any that it hasn't buried or sealed in. Neither
// changes how much stone a cell has.
pub type Seam = plain | crack | clay

// `laid_in` is the average year in which the dripstone was laid down, which gives it its bands.
pub data Cell {
  limestone: Grains = 0,
  dripstone: Grains = 0,
  seam: Seam = :plain,
  laid_in: Int = 0,
} where limestone + dripstone * spread <= full

pub fn Cell.stone(self) -> Grains { @limestone + @dripstone }

fn Cell.bulk(self) -> Grains { @limestone + @dripstone * spread }

// How many more grains of dripstone would fit.
pub fn Cell.space(self) -> Grains { (full - @bulk()) / spread }

// A cell is a hole, filled with air or water, once less than half of it is stone.
pub fn Cell.is_open(self) -> Bool { @seam != :clay and @bulk() < full / 2 }

// Whether it's part of the hill itself, and not a hole or something that grew in one.
pub fn Cell.is_bedrock(self) -> Bool { @seam == :clay or @limestone >= full / 2 }
