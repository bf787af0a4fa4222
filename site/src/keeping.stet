// The story as it's kept in her browser. It's read only as the page opens, so no tab disturbs
// another.
import json
import ./story { Story }

const key = "story"

// No page could have run this long, and the timeline couldn't count much further.
const beyond_belief = 1_000_000_000_000_000

// A first visit gets the old gallery, and so does one that finds something it can't read.
pub fn recall() -> Story {
  if Storage.get(:local, key) is some(text) and story_from(text) is some(story) { return story }
  Story { start: :old_gallery }
}

// Returns false if the browser wouldn't keep it.
pub fn keep(story: Story) -> Bool { Storage.set(:local, key, json.encode(story)) }

fn story_from(text: Str) -> Story? {
  story = try json.try_decode<Story>(text)
  could_be_hers = story.is_in_order()
    and story.entries.first()?.begins_deed != false
    and story.last_year() < beyond_belief
    and not story.ends_under_cloud()
  if could_be_hers { story } else { none }
}
