// Her story, and the way back to each one that she has had since the page opened.
import ./hillside { Start }
import ./story { Entry, Story, Year }
import ./world { Act }

// How things stood before a deed or a fresh start. Whole copies of a long story would fill the
// memory, so this has how many entries were kept, and those that were dropped.
data Before { year: Year, start: Start, kept: Size, dropped: List<Entry> }

pub type History { pub readonly story: Story, befores: List<Before> = [] }

pub fn History.new(take story: Story) -> History { History { story } }

pub fn History.can_undo(self) -> Bool { not @befores.is_empty() }

// Drops all that came later, and ends a cloudburst that was being replayed.
pub fn History.begin_deed(edit self, year: Year, act: Act) {
  kept = @story.entries.find_where(entry => entry.year > year) else @story.entries.size
  had_more = kept < @story.entries.size
  @cut(year, kept)
  if had_more { @end_cloud(year) }
  @story.entries.push(Entry { year, act, begins_deed: true })
}

// Adds to a deed that she's still doing.
pub fn History.go_on(edit self, year: Year, act: Act) {
  require @story.last_year() <= year

  @story.entries.push(Entry { year, act })
}

pub fn History.end_cloud(edit self, year: Year) {
  if @story.ends_under_cloud() { @go_on(year, :end_cloud) }
}

pub fn History.start_again(edit self, year: Year, start: Start) {
  @cut(year, 0)
  @story.start = start
}

fn History.cut(edit self, year: Year, kept: Size) {
  @befores.push(Before { year, start: @story.start, kept, dropped: @story.entries[kept..] })
  @story.entries.truncate(kept)
}

// Returns the year in which she did what's now undone, or none if there's nothing to undo.
pub fn History.undo(edit self) -> Year? {
  before = try @befores.pop()
  @story.start = before.start
  @story.entries.truncate(before.kept)
  @story.entries.extend(before.dropped)
  before.year
}
