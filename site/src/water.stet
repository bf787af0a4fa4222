// All the drops that are on their way.
import ./dice { Dice }
import ./drop { Drop, Era, Motion }
import ./grid { Spot }
import ./hill { DropId, Hill, most_drops }

pub type Water { pub readonly drops: List<Drop> = [], spare_ids: List<DropId> }

pub fn Water.new() -> Water { Water { spare_ids: List.filled_by(most_drops, id => id) } }

// Adds a drop, unless the place is clay or there are already as many as there can be.
pub fn Water.add(edit self, hill: Hill, spot: Spot, motion: Motion) {
  if hill.is_clay(spot) { return }
  id = @spare_ids.pop() else return
  @drops.push(Drop(id, spot, motion))
}

pub fn Water.step(edit self, edit hill: Hill, edit dice: Dice, era: Era) {
  for edit drop in @drops {
    drop.step(edit hill, edit dice, era)
    if drop.motion == :gone { @spare_ids.push(drop.id) }
  }

  @drops.retain(drop => drop.motion != :gone)
}
