// A story is its start and the guide's deeds, each at its moment. The cave follows from those
// alone.
import json { Json }
import ./hillside { Start }
import ./world { Act, years_per_step }

// A year in which a step ends.
pub type Year = Int where it >= 0 and it % years_per_step == 0

// A deed is its first act and all that it goes on to do. Two deeds may overlap, as when she moves
// the water under a cloud, so the acts of all of them are in one list, in the order that she did
// them.
pub data Entry { year: Year, act: Act, begins_deed: Bool = false }

pub data Story { start: Start, entries: List<Entry> = [] }
pub Story is Json { is_saved = true }

// The year in which each deed begins.
pub fn Story.marks(self) -> List<Int> {
  @entries.filter_map(entry => if entry.begins_deed { Int(entry.year) } else { none })
}

pub fn Story.last_year(self) -> Year { @entries.last()?.year else 0 }

pub fn Story.is_in_order(self) -> Bool {
  every k in 1..@entries.size { @entries[k - 1].year <= @entries[k].year }
}

// A story only ends under a cloud while she's still holding it.
pub fn Story.ends_under_cloud(self) -> Bool {
  @entries.last_where(entry => entry.act is :hold_cloud(_) | :end_cloud)?.act
    is some(:hold_cloud(_))
}
