// Plays her story, and changes it or moves about in it as she asks.
import ./climate
import ./deeds { Doings, Grip, Means }
import ./grid { Index }
import ./hillside { Start }
import ./history { History, Version }
import ./replay { Replay, years_between_snapshots }
import ./story { Story }
import ./tools { Pace }
import ./world { Act, years_per_step }

pub type Order =
  | act(Act, Means)
  | let_go(Grip)
  | toggle_cloud(x: F32, Means)
  | end_cloud
  | toggle_woods
  | set_pace(Pace)
  | go_to(year: Int)
  | skip(years: Int)
  | undo
  | start_again(Start)

// `goal` is the year that she's in, or is on her way to. It's as she chose it and may be between
// two steps, so that Left and then Right bring her back to the very same one.
// `edition` counts the changes to the story. `has_trails` is whether she has watched the drops come
// to where they are, and hasn't just been brought here.
pub type Player {
  pub readonly history: History,
  pub readonly replay: Replay,
  pub readonly pace: Pace = :steady,
  pub readonly goal: Int = 0,
  pub readonly edition: Int = 0,
  pub readonly has_trails: Bool = false,
  doings: Doings = Doings(),
}
  // However she got here, the cave has all the stone that her story began with.
  claim @replay.world.start == @history.story.start
  claim if hillside.total_of(@history.story.start) returns total {
    @replay.world.hill.total == total
  }

pub fn Player.new(take story: Story) -> Player {
  Player { replay: Replay(story), history: History(story) }
}

pub fn Player.year(self) -> Int { @replay.world.year }
pub fn Player.is_on_the_way(self) -> Bool { @year() < @goal }
pub fn Player.drain_changes(edit self) -> List<Index> { @replay.drain_changes() }

// How many years the timeline has.
pub fn Player.span(self) -> Int {
  max(max(climate.cycle_years, @goal), max(@replay.furthest_year(), @history.story.last_year()))
}

fn Player.is_holding_cloud(self) -> Bool {
  @replay.world.cloudburst is not none and @history.story.ends_under_cloud()
}

// Whether a deed is changing the story from one frame to the next.
pub fn Player.is_mid_deed(self) -> Bool {
  @pace != :paused and @is_holding_cloud() or @doings.is_dragging()
}

// The story, with any cloud that she's holding let go at this moment.
pub fn Player.story_so_far(self) -> Story {
  var history = History(@history.story)
  history.end_cloud(@year())
  history.story
}

pub fn Player.obey(edit self, order: Order) {
  // Only a deed or a fresh start gives her more to undo, and Undo then gives back the story that
  // she had, paused and on her way to that year.
  spec past = old @history.past()
  spec now = (old self).history.version_in(old @year())
  claim match order {
    :act(_, _) | :toggle_cloud(_, _) | :toggle_woods =>
      identical(@history.past(), past) or identical(@history.past(), past + [now])
    :start_again(_) => @history.past().size == past.size + 1
      and identical(@history.past()[..past.size], past)
      and is_but_for_cloud(@history.past()[past.size], now)
    :undo => past.is_empty()
      or (identical(@history.past(), past[..past.size - 1])
        and @pace == :paused
        and is_but_for_cloud(@history.version_in(@goal), past[past.size - 1]))
    else => identical(@history.past(), past)
  }

  // Looking at another year, or changing pace, can't harm her story.
  claim if order is :go_to(_) | :skip(_) | :set_pace(_)
      and not old @history.story.ends_under_cloud() {
    identical(@history.story, old @history.story)
  }

  // Each felling and each planting is a deed of its own, which leaves her pace alone.
  claim if order is :toggle_woods and not old @is_on_the_way() {
    identical(@history.past(), past + [now])
      and @pace == old @pace
      and @history.story.entries.last() is some(last)
      and (last.year, last.begins_deed) == (old @year(), true)
      and last.act is :set_woods(woods)
      and woods != old @replay.world.hill.woods
  }

  // What's in vain begins no deed, and so drops none.
  claim if order is :act(act, _) and deeds.is_in_vain(act, old @replay.world) {
    identical(@history.past(), past)
      and identical(@history.story.entries[..now.entries.size], now.entries[..])
  }

  // On the way, she can do no deed.
  claim if old @is_on_the_way() and order is :act(_, _) | :toggle_cloud(_, _) | :toggle_woods {
    identical(self, old self)
  }

  match order {
    :act(act, means) => @act(act, means)
    :let_go(grip) => @doings.let_go(grip)
    :toggle_cloud(x, means) =>
      @act(if @is_holding_cloud() { :end_cloud } else { :hold_cloud(x) }, means)
    :end_cloud => @end_cloud()
    :toggle_woods => @act(:set_woods(@replay.world.hill.woods.other()), :switch)
    :set_pace(pace) => @set_pace(pace)
    :go_to(year) => @go_to(year)
    :skip(years) => @go_to(@goal + years)
    :undo => @undo()
    :start_again(start) => @start_again(start)
  }
}

// The later is the earlier, except that it may end a cloudburst that she was holding.
spec fn is_but_for_cloud(later: Version, earlier: Version) -> Bool {
  size = earlier.entries.size
  (later.year, later.start) == (earlier.year, earlier.start)
    and (identical(later.entries, earlier.entries)
      or (later.entries.size == size + 1
        and identical(later.entries[..size], earlier.entries[..])
        and later.entries[size].year == later.year
        and later.entries[size].act is :end_cloud))
}

// Takes this many steps, or else goes on with her journey.
pub fn Player.pass_frame(edit self, steps: Int) {
  claim identical(@history, old @history)

  if @is_on_the_way() { return @replay.hurry(@history.story, @goal) }
  if steps == 0 { return }

  // The longer she holds a cloud, the longer the cloudburst in her story.
  if @is_holding_cloud() { @edition += 1 }
  for _ in 0..steps { @replay.step(@history.story) }
  (@goal, @has_trails) = (@year(), true)
}

fn Player.act(edit self, act: Act, means: Means) {
  match @doings.judge(act, means, @replay.world, is_on_the_way: @is_on_the_way()) {
    :no_deed => return
    :new_deed => {
      @history.begin_deed(@year(), act)
      @replay.branch(@history.story)
    }
    :same_deed => {
      @history.go_on(@year(), act)
      @replay.catch_up(@history.story)
    }
  }

  @doings.record(act, means)
  @edition += 1
}

// This is for her own cloud, and leaves alone one that's being replayed.
fn Player.end_cloud(edit self) {
  if not @is_holding_cloud() { return }
  @history.end_cloud(@year())
  @replay.catch_up(@history.story)
  @edition += 1
}

fn Player.stop_her_deeds(edit self) {
  @end_cloud()
  @doings.cut_off()
}

fn Player.set_pace(edit self, pace: Pace) {
  // A journey that's all but over is finished, or a quick Play would leave her short of an Undo.
  if @goal - @year() > years_between_snapshots { @goal = @year() }
  while @is_on_the_way() { @replay.hurry(@history.story, @goal) }
  @pace = pace
}

fn Player.go_to(edit self, year: Int) {
  @stop_her_deeds()
  (@pace, @goal, @has_trails) = (:paused, max(year, 0), false)
  @replay.make_for(@history.story, @goal.ceil_div(years_per_step) * years_per_step)
}

fn Player.undo(edit self) {
  year = @history.undo() else return
  @doings.cut_off()

  // If she was holding a cloud then, she isn't now.
  @history.end_cloud(year)
  @replay.go_back(@history.story, year)
  (@pace, @goal, @has_trails) = (:paused, year, false)
  @edition += 1
}

fn Player.start_again(edit self, start: Start) {
  @stop_her_deeds()
  @history.start_again(@year(), start)
  @replay.start_again(@history.story)
  (@goal, @has_trails) = (0, false)
  @edition += 1
}
