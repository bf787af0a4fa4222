// What the guide tells her visitors.
import ./world { World }

pub table Remark | words: Str {
  rain           | "Rain is a weak acid. Each drop turns from blue to gold as it fills with stone."
  gallery        | "Under the water level, the current is hollowing out a gallery on its way to the spring."
  draining       | "The river is cutting its valley deeper, and the hill is draining."
  woods_gone     | "With the woods gone, rain is a weaker acid, and the cave grows slowly."
  dripping       | "Where a drop meets the air it gives a little stone back: some above, and some below."
  ice_age        | "An ice age. The woods die back and less rain falls, but the dripping goes on."
  bands          | "Look closely at the dripstone. It's laid down in bands, like the rings of a tree."
  columns        | "A stalactite that meets its mound is a column. A sloping roof hangs a curtain."
  needs_air      | "Dripstone needs a chamber with air in it."
  bare_ice_age   | "An ice age. The woods die back and less rain falls. Dripstone needs a chamber with air in it."
  ending         | "A hundred thousand years, and not a grain has been lost. It has only moved."
}

// With fewer grains of dripstone than this, there's none to be seen.
const least_to_see = 100_000

pub fn remark_on(now: World) -> Remark {
  claim if now.hill.cells.sum(cell => cell.dripstone) < 100_000 {
    result is not (:dripping | :ice_age | :bands | :columns)
  } else {
    result is not (:needs_air | :bare_ice_age)
  }

  // Only the draining of the hill comes before the woods.
  claim (result == :draining) == (now.hill.water_level < now.base_level)
  claim (result == :woods_gone) == (now.hill.woods == :felled and result != :draining)

  if now.hill.water_level < now.base_level { return :draining }
  if now.hill.woods == :felled { return :woods_gone }
  remark = if now.climate().cold > 0.5 { Remark.ice_age } else { remark_in(now.year) }
  if now.hill.dripstone < least_to_see { without_dripstone(remark) } else { remark }
}

fn without_dripstone(remark: Remark) -> Remark {
  match remark {
    :dripping | :bands | :columns => :needs_air
    :ice_age => :bare_ice_age
    else => remark
  }
}

table remark_in(year: Int) -> Remark {
  0..=9_999         => :rain
  10_000..=27_999   => :gallery
  28_000..=59_999   => :dripping
  60_000..=85_999   => :bands
  100_000..=119_999 => :ending
  else              => :columns
}
