// Snapshots of a story's cave, from which any year that it has shown is soon reached again.
import ./climate
import ./hillside { Start }
import ./world { PackedWorld }

// `done` is how many of the story's entries have happened. `effort` is the work that it took to get
// here from the start. It grows with each step and each act, so it also puts snapshots in order.
pub data Snapshot { world: PackedWorld, done: Size, effort: Int }

// What a deed or a fresh start took out of the album, for Undo to put back. The two stories part
// just after `effort`.
data Shelf { effort: Int, furthest_year: Int, snapshots: List<Frozen<Snapshot>> }

// There's a shelf for each thing that she can undo.
pub type Album {
  snapshots: List<Frozen<Snapshot>> = [],
  pub furthest_year: Int = 0,
  shelves: List<Shelf> = [],
}

// A snapshot takes over a megabyte, so these two are what make the page's memory level off. The
// first is for the years after 100,000, and the second is room for two whole stories.
const most_late = 24
const most_shelved = 200

pub fn Album.new() -> Album { Album {} }

fn Album.count_up_to(self, effort: Int) -> Size {
  @snapshots.partition_point(snapshot => snapshot.effort <= effort)
}

// How much work has been done since the last snapshot, if there is one.
pub fn Album.effort_unsaved(self, effort: Int) -> Int? {
  effort - (try @snapshots[..@count_up_to(effort)].last()).effort
}

pub fn Album.last_by(self, start: Start, year: Int) -> Frozen<Snapshot>? {
  @snapshots.last_where(snapshot => snapshot.world.start == start and snapshot.world.year <= year)
}

pub fn Album.add(edit self, take snapshot: Snapshot) {
  now = snapshot.effort
  @snapshots.insert(@count_up_to(now), Frozen.of(snapshot))

  first_late = @snapshots.partition_point(one => one.world.year <= climate.cycle_years)
  if @snapshots.size - first_late > most_late {
    _ = @snapshots.remove(@least_missed(first_late, now))
  }
}

// Late snapshots thin out the further they are from now. The last is spared, and so is the one from
// which her latest deed would be undone.
fn Album.least_missed(self, first_late: Size, now: Int) -> Int {
  for_undo = @count_up_to(@shelves.last()?.effort else -1) - 1
  var choices = List<(Int, F64)>()
  for k in max(first_late, 1)..@snapshots.size - 1 {
    gap = @snapshots[k + 1].effort - @snapshots[k - 1].effort
    distance = (@snapshots[k].effort - now).abs()
    if k != for_undo { choices.push((k, F64(distance) / F64(gap))) }
  }

  (choices.max_by(choice => choice.1) else panic("there are more than three late snapshots")).0
}

// The story takes a new turn in this year, so all that came after this much effort is put aside.
pub fn Album.shelve(edit self, effort: Int, year: Int) {
  kept = @count_up_to(effort)
  @shelves.push(Shelf { effort, furthest_year: @furthest_year, snapshots: @snapshots[kept..] })
  @snapshots.truncate(kept)
  @furthest_year = year

  // The oldest shelves are cleared first, and never the newest.
  var room = most_shelved
  for k in reverse 0..@shelves.size {
    if k < @shelves.size - 1 { @shelves[k].snapshots.truncate(room) }
    room = max(room - @shelves[k].snapshots.size, 0)
  }
}

pub fn Album.unshelve(edit self) {
  shelf = @shelves.pop() else panic("there's a shelf for each thing that she can undo")
  @snapshots.truncate(@count_up_to(shelf.effort))
  @snapshots.extend(shelf.snapshots)
  @furthest_year = shelf.furthest_year
}
