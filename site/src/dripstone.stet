// Water that seeps out into the air loses its acid, and gives back some of its stone. It coats what
// it runs over, lengthens the tip that it hangs from, and builds a mound where it lands.
import shading { noise, sin, vec2 }
import ./cell { full }
import ./dice { Dice }
import ./drop { Drop }
import ./grid { Side, Spot }
import ./hill { Hill }

const first_surplus = 2600

// Each is the share of a drop's surplus that's left at one place. Less is left by the time that it
// reaches the tip of a long stalactite, so growth slows with length.
const flank_share = 0.021
const splash_share = 0.09
const floor_share = 0.03

// What a drop drips from, and the share that it leaves there. A hem is a curtain's lower edge.
pub table Tip | share: F32 {
  stalactite  | 0.1
  hem         | 0.6
}

const splashes = 8
const widest_flank = 7

// The drop has just come out of the roof. Where that slopes, it creeps some way along before it
// drips, and so many drops together hang a curtain.
pub fn emerge(edit drop: Drop, hill: Hill, edit dice: Dice) {
  drop.surplus = first_surplus
  if roof_slope(hill, drop.spot) is some(downhill) {
    // A thin film loses more of its acid than a round drop does.
    drop.surplus *= 1.5
    drop.begin(:creeping)
    drop.tip = :hem
    (drop.heading, drop.range) = (downhill, dice.below(10) + dice.below(7))
  } else {
    drip_from_here(edit drop)
  }
}

// Which way the roof goes down, unless it's nearly level.
fn roof_slope(hill: Hill, under_roof: Spot) -> Side? {
  sides: [Side; 2] = [-1, 1]
  sides.first_where(side => {
    hill.cell(under_roof.offset(side * 9, 2)).is_bedrock()
      and not hill.cell(under_roof.offset(side * -7, -2)).is_bedrock()
  })
}

pub fn creep(edit drop: Drop, hill: Hill, edit dice: Dice) {
  ahead = drop.spot.beside(drop.heading)
  next = [ahead, ahead.below()].first_where(spot => not hill.cell(spot).is_bedrock())

  // Drops tend to let go at ripples in the roof, which scallops the hem.
  if drop.range == 0 or dice.chance(sin(F32(drop.spot.x) * 1.2) * 0.06) {
    return drop.begin(:clinging)
  }

  if next is some(spot) and hill.cell(spot.above()).is_bedrock() {
    drop.move_to(hill, spot)
    drop.range -= 1
  } else {
    drip_from_here(edit drop)
  }
}

// Many drops gather at this one place, so they make a stalactite and not a hem.
fn drip_from_here(edit drop: Drop) {
  drop.begin(:clinging)
  drop.tip = :stalactite
}

// Runs down a stalactite, a curtain, a column or a mound.
pub fn cling(edit drop: Drop, edit hill: Hill, edit dice: Dice, year: Int) {
  claim drop.goes_on_from(old drop, old hill, hill)

  coat_flank(edit drop, edit hill, dice.side(), year)
  if hill.is_air(drop.spot.below()) {
    end = if hill.cell(drop.spot).space() > 0 { drop.spot } else { drop.spot.below() }
    share = drop.tip.share
    give_back(edit drop, edit hill, end, share, year)
    drop.begin(:hanging)
    drop.move_to(hill, drop.spot.below())
  } else {
    drop.enter(hill, drop.spot.below())
  }
}

// The tip may have grown past the drop while it hung there, and it mustn't feed the tip twice.
pub fn let_go(edit drop: Drop, hill: Hill) {
  tip = [0, 1, 2, 3].first_where(down => hill.is_air(drop.spot.offset(0, down + 1)))
  drop.begin(:falling)
  drop.move_to(hill, drop.spot.offset(0, tip else 0))
}

// A thick column gains less and less, and unevenly, which gives it knots and waists.
fn coat_flank(edit drop: Drop, edit hill: Hill, side: Int, year: Int) {
  reach = 2 + noise(drop.spot.center() * vec2(0.05, 0.11)) * (widest_flank - 2)
  flank = first_unfilled(hill, drop.spot, vec2(F32(side), 0), reach) else return
  give_back(edit drop, edit hill, flank, flank_share, year)
}

// The drop has landed. Spray that spreads from a point just inside the mound keeps its top round.
pub fn splash(edit drop: Drop, edit hill: Hill, edit dice: Dice, year: Int) {
  claim drop.goes_on_from(old drop, old hill, hill)

  core = drop.spot.offset(0, 2)
  for _ in 0..splashes {
    upward = shading.direction(dice.between(-3, -0.14))
    if first_unfilled(hill, core, upward, 6) is some(spot) {
      give_back(edit drop, edit hill, spot, splash_share, year)
    }
  }

  if not hill.cell(drop.spot.below()).is_bedrock() { drop.enter(hill, drop.spot.below()) }
}

// What runs away over the floor glazes it with flowstone.
pub fn glaze(edit drop: Drop, edit hill: Hill, year: Int) {
  give_back(edit drop, edit hill, drop.spot, floor_share, year)
}

// The first cell in one direction that's beside the air and has room for more stone.
fn first_unfilled(hill: Hill, from: Spot, toward: shading.Vec2, reach: F32) -> Spot? {
  for distance in 0..reach.to_int_clamped(0, widest_flank) {
    spot = grid.spot_at(from.center() + toward * F32(distance))
    if hill.cell(spot).space() > 0 and hill.cell(spot).seam != :clay and hill.is_beside_air(spot) {
      return spot
    }
  }

  none
}

fn give_back(edit drop: Drop, edit hill: Hill, spot: Spot, share: F32, year: Int) {
  claim drop.goes_on_from(old drop, old hill, hill)

  drop.deposit(edit hill, spot, (drop.surplus * share).to_int_clamped(0, full), year)
  drop.surplus *= 1 - share
}
