// The cave that a story makes. It only runs forward, so it goes back by way of a snapshot.
import ./album { Album, Snapshot }
import ./grid { Index }
import ./story { Story }
import ./world { Act, World, years_per_step }

// Effort is counted in about tenths of a millisecond, as a browser would take.
const step_effort = 20

// With more drops than this, a step takes longer in proportion.
const drops_in_a_step = 6000

// There's a snapshot after this much. That's about half a second, which leaves room for a slow
// computer within the two seconds that she's promised.
const steps_between_snapshots = 150
const effort_between_snapshots = steps_between_snapshots * step_effort
pub const years_between_snapshots = steps_between_snapshots * years_per_step

// A hurrying page stops to draw a frame after this much.
const effort_per_frame = 40 * step_effort

// `done` and `effort` are as in a Snapshot. `jumps` counts the times that the world was replaced.
pub type Replay {
  pub readonly world: World,
  done: Size = 0,
  effort: Int = 0,
  album: Album = Album(),
  pub readonly jumps: Int = 0,
}

pub fn Replay.new(story: Story) -> Replay {
  var replay = Replay { world: World(story.start) }
  replay.take_snapshot()
  replay.catch_up(story)
  replay
}

pub fn Replay.furthest_year(self) -> Int { @album.furthest_year }
pub fn Replay.drain_changes(edit self) -> List<Index> { @world.drain_changes() }

// Does all that the story has up to and including this year.
pub fn Replay.catch_up(edit self, story: Story) {
  while story.entries.get(@done) is some(entry) and entry.year <= @world.year {
    @world.apply(entry.act)
    @done += 1
    @spend(effort_of(entry.act))
  }
}

fn effort_of(act: Act) -> Int {
  :stroke(brush, from, to) = act else return 1
  1 + ((to - from).length() * brush.radius * brush.radius / 50).to_int_clamped(0, effort_per_frame)
}

pub fn Replay.step(edit self, story: Story) {
  // After an act, the water may have to search the whole hill for its way out.
  follows_act = story.entries[..@done].last()?.year == @world.year
  @world.step()
  @album.furthest_year = max(@album.furthest_year, @world.year)
  moving = step_effort * max(@world.water.drops.size, drops_in_a_step) / drops_in_a_step
  @spend(moving + (if follows_act { 2 * step_effort } else { 0 }))
  @catch_up(story)
}

fn Replay.spend(edit self, effort: Int) {
  @effort += effort
  if @album.effort_unsaved(@effort) is some(unsaved) and unsaved < effort_between_snapshots {
    return
  }

  @take_snapshot()
}

fn Replay.take_snapshot(edit self) {
  @album.add(Snapshot { world: @world.pack(), done: @done, effort: @effort })
}

// Does one frame's share of the way to a later year.
pub fn Replay.hurry(edit self, story: Story, year: Int) {
  limit = @effort + effort_per_frame
  while @world.year < year and @effort < limit { @step(story) }
}

// Jumps to the best place from which to hurry to a year, unless it's there already.
pub fn Replay.make_for(edit self, story: Story, year: Int) {
  is_shorter = @album.last_by(story.start, year) is some(snapshot) and snapshot.effort > @effort
  if is_shorter or year < @world.year { @jump(story, year) }
}

fn Replay.jump(edit self, story: Story, year: Int) {
  if @album.last_by(story.start, year) is some(snapshot) {
    (@world, @done, @effort) = (snapshot.world.unpack(), snapshot.done, snapshot.effort)
  } else {
    // The album has none of this story, so it needs a first snapshot to come back to.
    (@world, @done, @effort) = (World(story.start), 0, 0)
    @take_snapshot()
  }

  @jumps += 1
  @catch_up(story)
}

// A new deed has been added to the story in this year.
pub fn Replay.branch(edit self, story: Story) {
  @album.shelve(@effort, @world.year)
  @catch_up(story)
}

pub fn Replay.start_again(edit self, story: Story) {
  // The new story doesn't share even its first snapshot with the old one.
  @album.shelve(-1, 0)
  @jump(story, 0)
}

// The story is again as it was before the last `branch` or `start_again`, which was in this year.
pub fn Replay.go_back(edit self, story: Story, year: Int) {
  @album.unshelve()
  @jump(story, year)
}
