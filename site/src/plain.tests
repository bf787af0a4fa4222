// Plain models, which the tests hold the page against. None may call the code that it checks.
import ./grid { Spot }
import ./story { Story }
import ./world { World }

// A story's cave. It starts from nothing, and keeps no snapshots.
pub fn cave_in(story: Story, year: Int) -> World {
  var world = World(story.start)
  loop {
    for entry in story.entries {
      if entry.year == world.year { world.apply(entry.act) }
    }

    if world.year >= year { return world }
    world.step()
  }
}

// They're alike in all but what the painter has yet to be told.
pub fn are_alike(take a: World, take b: World) -> Bool {
  _ = (a.drain_changes(), b.drain_changes())
  a == b
}

// Whether a lamp in one place would be near one in the other. lamps.stet has its own measure.
pub fn are_near(a: Spot, b: Spot) -> Bool { (a.center() - b.center()).length() <= 40 }
