import shading { vec2 }
import ./known
import ./plain { are_alike, cave_in }
import ./story { Entry }
import ./tally { Tally }

// Returns how many frames it took.
fn Replay.go(edit self, story: Story, year: Int) -> Int {
  @make_for(story, year)
  var frames = 0
  while @world.year < year {
    @hurry(story, year)
    frames += 1
  }

  frames
}

test "the old gallery is the same at years 21,000 and 70,000, whichever she has seen first" {
  set_time_limit(4m)
  story = Story { start: :old_gallery }
  var replay = Replay(story)
  _ = replay.go(story, 70_000)
  first = copy replay.world

  expect replay.go(story, 21_000) <= 5
  expect Tally.of(replay.world.hill) == known.gallery_in_21_000
  expect replay.world.hill.water_level == 204 and replay.world.lamps.all.size == 10

  expect replay.go(story, 70_000) <= 5
  expect Tally.of(replay.world.hill) == known.gallery_in_70_000
  expect replay.world.hill.water_level == 289 and are_alike(replay.world, first)
  for k in 0..20 { expect replay.go(story, k * 7919 % 10_000 * 7) <= 5 }
}

test "a year that's crowded with strokes has snapshots of its own, and is the same from any" {
  set_time_limit(4m)
  story = Story {
    start: :bare,
    entries: List.filled_by(200, k => Entry {
      year: 14,
      act: :stroke(
        if k % 2 == 0 { :clay } else { :eraser },
        vec2(100, F32(k) + 90),
        vec2(300, 200),
      ),
    }),
  }

  var replay = Replay(story)
  _ = replay.go(story, 70)
  expect replay.album.last_by(:bare, 14)?.done is some(150..=200)
  for year in [14, 7, 70] {
    _ = replay.go(story, year)
    expect are_alike(replay.world, cave_in(story, year))
  }
}

test "however many drops a wall holds back, a year that has been shown takes no more moves of a drop" {
  set_time_limit(4m)
  acts: List<Act> = [:stroke(:clay, vec2(380, 60), vec2(380, 399)), :set_woods(:felled)]
  story = Story { start: :old_gallery, entries: acts.map(act => Entry { year: 0, act }) }
  var replay = Replay(story)
  _ = replay.go(story, 42_000)
  for k in 1..=12 {
    year = 42_000 - k * 217
    replay.make_for(story, year)
    drops = replay.world.water.drops.size
    expect drops > 9000 and (year - replay.world.year) / 7 * drops < 1_000_000
    expect replay.go(story, year) <= 5
  }
}
