// The story as it's kept in her browser. It's read only as the page opens, so no tab disturbs
// another.
import json
import ./player { Player }
import ./story { Story }

const key = "story"

// No page could have run this long, and the timeline couldn't count much further.
const beyond_belief = 1_000_000_000_000_000

// A first visit gets the old gallery, and so does one that finds something it can't read.
pub fn recall() -> Story {
  if Storage.get(:local, key) is some(text) and story_from(text) is some(story) { return story }
  Story { start: :old_gallery }
}

fn story_from(text: Str) -> Story? {
  story = try json.try_decode<Story>(text)
  could_be_hers = story.is_in_order()
    and story.entries.first()?.begins_deed != false
    and story.last_year() < beyond_belief
    and not story.ends_under_cloud()
  if could_be_hers { story } else { none }
}

// The story can be kept at a frame, whose time is in milliseconds, or as she leaves the tab.
pub type Occasion = frame(now: F64) | leaving

// `edition_kept` is the edition of the story that the browser was last asked to keep, and
// `has_failed` is whether it refused. `kept_at` is the time of the last frame that asked.
pub type Keeper { edition_kept: Int = 0, kept_at: F64 = 0.0, pub readonly has_failed: Bool = false }

pub fn Keeper.new() -> Keeper { Keeper {} }

fn Keeper.is_due(self, player: Player, occasion: Occasion) -> Bool {
  // A tab that has changed nothing leaves alone what another has kept.
  if player.edition == @edition_kept { return false }

  match occasion {
    // A long story is slow to write out, so during a deed that's only done once a second.
    :frame(now) => not player.is_mid_deed() or now - @kept_at >= 1000.0
    // There may be no next frame.
    :leaving => true
  }
}

pub fn Keeper.keep_if_due(edit self, player: Player, occasion: Occasion) {
  if not @is_due(player, occasion) { return }
  @has_failed = not Storage.set(:local, key, json.encode(player.story_so_far()))
  @edition_kept = player.edition
  if occasion is :frame(now) { @kept_at = now }
}
