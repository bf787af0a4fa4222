// What the guide tells her visitors.
import ./world { World }

pub table Remark | words: Str {
  rain           | "Rain is a weak acid. Each drop turns from blue to gold as it fills with stone."
  gallery        | "Under the water level, the current is hollowing out a gallery on its way to the spring."
  draining       | "The river is cutting its valley deeper, and the hill is draining."
  dripping       | "Where a drop meets the air it gives a little stone back: some above, and some below."
  ice_age        | "An ice age. The woods die back and less rain falls, but the dripping goes on."
  bands          | "Look closely at the dripstone. It's laid down in bands, like the rings of a tree."
  columns        | "A stalactite that meets its mound is a column. A sloping roof hangs a curtain."
  ending         | "A hundred thousand years, and not a grain has been lost. It has only moved."
}

pub fn remark_on(now: World) -> Remark {
  if now.hill.water_level < now.base_level { return :draining }
  if now.climate().cold > 0.5 { :ice_age } else { remark_in(now.year) }
}

table remark_in(year: Int) -> Remark {
  0..=9_999         => :rain
  10_000..=27_999   => :gallery
  28_000..=59_999   => :dripping
  60_000..=85_999   => :bands
  100_000..=119_999 => :ending
  else              => :columns
}
