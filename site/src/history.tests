import ./dice { Dice }

fn acts_of(history: History) -> List<(Int, Act)> {
  history.story.entries.map(entry => (Int(entry.year), entry.act))
}

// A drag of the water from year 70 to 140, and a cloudburst from 700 to 1,400.
fn two_deeds() -> History {
  var history = History(Story { start: :bare })
  history.begin_deed(70, :set_level(200))
  history.go_on(140, :set_level(190))
  history.begin_deed(700, :hold_cloud(300))
  history.end_cloud(1400)
  history
}

test "a new deed drops all later deeds, and keeps one of the same year" {
  (year, marks) = each((0, [0]), (70, [70, 70]), (693, [70, 693]), (2100, [70, 700, 2100]))
  var history = two_deeds()
  history.begin_deed(year, :set_level(300))
  expect history.story.marks() == marks
}

test "a new deed ends a drag or a cloudburst that's being replayed" {
  var in_drag = two_deeds(), in_cloudburst = two_deeds()
  in_drag.begin_deed(77, :set_level(300))
  expect acts_of(in_drag) == [(70, :set_level(200)), (77, :set_level(300))]

  in_cloudburst.begin_deed(770, :set_level(300))
  expect acts_of(in_cloudburst)[2..]
    == [(700, :hold_cloud(300)), (770, :end_cloud), (770, :set_level(300))]
}

test "a new deed doesn't end a cloudburst that she's still holding" {
  var history = two_deeds()
  history.begin_deed(2100, :hold_cloud(100))
  history.begin_deed(2800, :set_level(300))
  expect history.story.ends_under_cloud()
}

test "undo gives back each story that she had, as whole copies would" (seed: u32) {
  var history = two_deeds(), dice = Dice(seed), copies = List<(Story, Year)>()
  history = History(history.story)
  for _ in 0..40 {
    year = dice.below(300) * 7
    match dice.below(8) {
      0 => {
        copies.push((history.story, year))
        history.start_again(year, if dice.chance(0.5) { :bare } else { :old_gallery })
        expect history.story.marks().is_empty()
      }
      1..=4 => {
        copies.push((history.story, year))
        history.begin_deed(year, :hold_cloud(dice.between(0, 700)))
        history.end_cloud(year + dice.below(50) * 7)
      }
      else => {
        expect history.can_undo() == not copies.is_empty()
        undone = history.undo()
        expect undone.map(then => (history.story, then)) == copies.pop()
      }
    }
  }
}
