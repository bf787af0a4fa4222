// Her story, and the way back to each one that she has had since the page opened.
import ./hillside { Start }
import ./story { Entry, Story, Year }
import ./world { Act }

// How things stood before a deed or a fresh start. Whole copies of a long story would fill the
// memory, so this has how many entries were kept, and those that were dropped.
data Before { year: Year, start: Start, kept: Size, dropped: List<Entry> }

pub type History { pub readonly story: Story, befores: List<Before> = [] }
  // Each Before's kept entries are still there when its turn comes.
  claim (@befores.last()?.kept else 0) <= @story.entries.size
  claim every k in 1..@befores.size {
    @befores[k - 1].kept <= @befores[k].kept + @befores[k].dropped.size
  }
  // Nothing else changes what Undo will give back.
  claim every pub method except [begin_deed, start_again, undo] { identical(@past(), old @past()) }

// A whole story that she once had, and the year in which she changed it.
pub spec data Version { year: Int, start: Start, entries: List<Entry> }

// All that Undo can give back, oldest first.
pub spec fn History.past(self) -> [Version] { versions(@story.entries, @befores) }

spec fn versions(entries: [Entry], befores: [Before]) -> [Version] {
  claim result.size == befores.size

  last = befores.last() else return []
  then = entries[..min(last.kept, entries.size)] + last.dropped
  versions(then, befores[..befores.size - 1])
    + [Version { year: last.year, start: last.start, entries: then }]
}

pub spec fn History.version_in(self, year: Int) -> Version {
  Version { year, start: @story.start, entries: @story.entries }
}

pub fn History.new(take story: Story) -> History { History { story } }

pub fn History.can_undo(self) -> Bool {
  claim result == not @past().is_empty()

  not @befores.is_empty()
}

// Drops all that came later, and ends a cloudburst that was being replayed.
pub fn History.begin_deed(edit self, year: Year, act: Act) {
  claim identical(@past(), old @past() + [old @version_in(year)])
  claim every entry in @story.entries { entry.year <= year }
  claim if old @story.is_in_order() {
    every k, entry in old @story.entries {
      entry.year > year or identical(@story.entries.get(k), entry)
    }
  }

  kept = @story.entries.find_where(entry => entry.year > year) else @story.entries.size
  had_more = kept < @story.entries.size
  @cut(year, kept)
  if had_more { @end_cloud(year) }
  @story.entries.push(Entry { year, act, begins_deed: true })
}

// Adds to a deed that she's still doing.
pub fn History.go_on(edit self, year: Year, act: Act) {
  require @story.last_year() <= year

  @story.entries.push(Entry { year, act })
}

pub fn History.end_cloud(edit self, year: Year) {
  if @story.ends_under_cloud() { @go_on(year, :end_cloud) }
}

pub fn History.start_again(edit self, year: Year, start: Start) {
  claim identical(@past(), old @past() + [old @version_in(year)])
  claim @story.start == start and @story.entries.is_empty()

  @cut(year, 0)
  @story.start = start
}

fn History.cut(edit self, year: Year, kept: Size) {
  @befores.push(Before { year, start: @story.start, kept, dropped: @story.entries[kept..] })
  @story.entries.truncate(kept)
}

// Returns the year in which she did what's now undone, or none if there's nothing to undo.
pub fn History.undo(edit self) -> Year? {
  claim match result {
    some(year) => identical(old @past(), @past() + [@version_in(year)])
    none => old @past().is_empty() and identical(self, old self)
  }

  before = try @befores.pop()
  @story.start = before.start
  @story.entries.truncate(before.kept)
  @story.entries.extend(before.dropped)
  before.year
}
