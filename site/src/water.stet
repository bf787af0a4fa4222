// All the drops that are on their way.
import ./dice { Dice }
import ./drainage { Drainage }
import ./drop { Drop, Era, Motion }
import ./grid { Spot }
import ./hill { DropId, Hill, Load, most_drops }
import ./clay

pub type Water {
  pub readonly drops: List<Drop> = [],
  spare_ids: List<DropId>,
  drainage: Drainage = Drainage(),
}
  // Each id is either spare or belongs to just one drop.
  claim every id in 0..most_drops { times_listed(id, @drops, @spare_ids) == 1 }
  claim every drop in @drops { drop.motion != :gone }

spec fn times_listed(id: Int, drops: [Drop], spare_ids: [DropId]) -> Int {
  drops.count(drop => drop.id == id) + spare_ids.count(spare => spare == id)
}

// All of the hill's dissolved stone is in drops that are on their way.
pub spec fn Water.carries_all_of(self, loads: [Load]) -> Bool {
  (every id in @spare_ids { loads.get(id) == 0 })
    and (every drop in @drops { drop.can_hold_stone() or loads.get(drop.id) == 0 })
}

pub fn Water.new() -> Water { Water { spare_ids: List.filled_by(most_drops, id => id) } }

// Adds a drop, unless the place is clay or there are already as many as there can be.
pub fn Water.add(edit self, hill: Hill, spot: Spot, motion: Motion) {
  proved require motion != :gone and @carries_all_of(hill.loads)
  claim @carries_all_of(hill.loads)

  claim @drops.size == old @drops.size + Int(not (hill.is_clay(spot) or old @spare_ids.is_empty()))

  // A new drop starts out empty, and outside the clay.
  claim every k in old @drops.size..@drops.size {
    hill.loads[@drops[k].id] == 0 and clay.is_free(hill, @drops[k].spot.x, @drops[k].spot.y)
  }

  if hill.is_clay(spot) { return }
  id = @spare_ids.pop() else return
  @drops.push(Drop(id, spot, motion))
}

pub fn Water.step(edit self, edit hill: Hill, edit dice: Dice, era: Era) {
  proved require @carries_all_of(hill.loads)
  claim @carries_all_of(hill.loads)

  @drainage.update(hill)

  // A drop changes only the load that has its id, so it can't fill a spare one or another drop.
  proof no_two_drops_share_an_id(self)
  for at, edit drop in @drops {
    invariant every k in at..@drops.size { not @spare_ids.has(@drops[k].id) }

    drop.step(edit hill, @drainage, edit dice, era)
    if drop.motion == :gone { @spare_ids.push(drop.id) }
  }

  @drops.retain(drop => drop.motion != :gone)
}

pub proof fn no_two_drops_share_an_id(water: Water) {
  claim have_distinct_ids(water.drops)
  claim every drop in water.drops { not water.spare_ids.has(drop.id) }

  drops = water.drops
  prove every j in 0..drops.size {
    (every i in 0..j { drops[i].id != drops[j].id }) and not water.spare_ids.has(drops[j].id)
  } by {
    has_its_own_id(water, j)
  }
}

proof fn has_its_own_id(water: Water, j: Int) {
  require 0 <= j < water.drops.size
  claim every i in 0..j { water.drops[i].id != water.drops[j].id }
  claim not water.spare_ids.has(water.drops[j].id)

  drops = water.drops
  id = drops[j].id
  prove times_listed(id, drops, water.spare_ids) == 1
}

spec fn have_distinct_ids(drops: [Drop]) -> Bool {
  every j in 0..drops.size {
    every i in 0..j { drops[i].id != drops[j].id }
  }
}

pub proof fn drops_hold_all_dissolved_stone(water: Water, hill: Hill) {
  require water.carries_all_of(hill.loads)
  claim water.drops.sum(drop => hill.loads[drop.id]) == hill.loads.sum()

  no_two_drops_share_an_id(water)
  sum_by_drop(water.drops, hill.loads, hill.loads)
}

// `left` is `loads` with all but these drops emptied.
proof fn sum_by_drop(drops: [Drop], loads: [Load], left: [Load]) {
  require loads.size == most_drops and left.size == most_drops and have_distinct_ids(drops)
  require every drop in drops { left[drop.id] == loads[drop.id] }
  require every id in 0..most_drops {
    left[id] == 0 or any drop in drops { drop.id == id }
  }

  claim drops.sum(drop => loads[drop.id]) == left.sum()

  if drops.last() is some(last) {
    sum_by_drop(drops[..drops.size - 1], loads, left.with_item_at(last.id, 0))
  }
}
