// The guide leads a few visitors along the floor of one dry gallery after another.
import shading { Vec2 }
import ./dice { Dice }
import ./grid { Spot }
import ./hill { Hill }
import ./lamps
import ./land

const steps_per_pace = 9
const steps_per_visit = 1800
const steps_to_fade = 40
const paces_apart = 8
const party_size = 4

// `path` has the places where the guide has trodden, latest first, and the visitors follow it. It's
// empty between visits.
pub type Tour { path: List<Spot> = [], heading: Int = 1, age: Int = 0 }

// The guide is number 0. `presence` fades from 0 to 1 as they arrive.
pub data Walker { number: Int, foot: Vec2, heading: F32, presence: F32 }

pub fn Tour.new() -> Tour { Tour {} }

pub fn Tour.step(edit self, hill: Hill, edit dice: Dice) {
  @age += 1
  if @age >= steps_per_visit or not @path.all(spot => can_stand(hill, spot)) { @path.clear() }
  if @path.is_empty() {
    floor = lamps.random_floor(hill, edit dice) else return
    if can_stand(hill, floor) { self = Tour { path: [floor], heading: dice.side() } }
  } else if @age % steps_per_pace == 0 {
    @take_a_pace(hill)
  }
}

// She turns back at a pit, a wall or the water's edge.
fn Tour.take_a_pace(edit self, hill: Hill) {
  choices = [2, 1, 0, -1, -2].map(down => @path[0].offset(@heading, down))
  next = choices.first_where(spot => can_stand(hill, spot))
  if next is none { @heading = -@heading }
  @path.insert(0, next else @path[0])
  @path.truncate(party_size * paces_apart)
}

// They pass in front of the dripstone.
fn can_stand(hill: Hill, spot: Spot) -> Bool {
  not hill.is_flooded(spot)
    and spot.x < land.cliff_top
    and hill.cell(spot.offset(0, 2)).is_bedrock()
    and not hill.cell(spot).is_bedrock()
    and not hill.cell(spot.offset(0, -11)).is_bedrock()
}

pub fn Tour.walkers(self) -> List<Walker> {
  var walkers = List<Walker>()
  for number in 0..party_size {
    behind = number * paces_apart
    if behind + 1 >= @path.size { break }

    (from, to) = (@path[behind + 1].center(), @path[behind].center())
    steps_from_an_end = min(@age - (behind + 1) * steps_per_pace, steps_per_visit - @age)
    walkers.push(Walker {
      number,
      foot: from.mix(to, F32(@age % steps_per_pace) / steps_per_pace),
      heading: if to.x < from.x { -1 } else { 1 },
      presence: min(F32(steps_from_an_end) / steps_to_fade, 1),
    })
  }

  walkers
}
