import shading { vec2 }
import test_tabs { BrowserTab, css, open_blank_tab, role, wait }
import ./camera { Camera }
import ./grid { Spot }
import ./known
import ./plain { are_alike, cave_in }
import ./player { Order }
import ./presses { drag, drag_water }
import ./story { Entry }
import ./tabs { arrive, figures, go_to, handle_y, marks, open_playing, start_again, year }
import ./tally { Tally }
import ./world { Act, World, years_per_step }

const kept = `
  {"start":"bare","entries":[
  {"year":0,"act":{"stroke":["crack",{"x":200,"y":60},{"x":200.5,"y":230}]},"begins_deed":true},
  {"year":7,"act":{"hold_cloud":300},"begins_deed":true},
  {"year":14,"act":"end_cloud"}]}
  `

test "a story that was kept is read, unless it couldn't be hers" {
  expect story_from(kept)?.marks() == [0, 7]
  for (good, bad) in [
    (kept, "nonsense"),
    (kept, "\{}"),
    ("]}", ""),
    ("bare", "moon"),
    (":14", ":15"),
    (":14", ":0"),
    (":0,", ":-7,"),
    (":14", ":7000000000000000000"),
    ("true", "false"),
    (`"end_cloud"`, `{"set_level":200}`),
  ] {
    expect story_from(kept.replace(good, bad)) is none
  }
}

// The page wrote this before its woods could be felled.
const kept_before_felling = `
  {"start":"old_gallery","entries":[
  {"year":0,"act":{"stroke":["crack",{"x":200,"y":60},{"x":200,"y":230}]},"begins_deed":true},
  {"year":7,"act":{"hold_cloud":300},"begins_deed":true},
  {"year":140,"act":{"set_level":180},"begins_deed":true},
  {"year":700,"act":"end_cloud","begins_deed":false},
  {"year":707,"act":{"toggle_lamp":{"x":330,"y":160}},"begins_deed":true}]}
  `

test "a story that an older page kept opens with all its marks, and plays" {
  set_time_limit(4m)
  story = story_from(kept_before_felling) else panic("it can't be read")
  hill = cave_in(story, 3500).hill
  expect story.marks() == [0, 7, 140, 707] and hill.woods == :standing
  expect Tally.of(hill) == Tally {
    solid: 1_376_583_467,
    dissolved: 76_242_173,
    carried_out: 64_585_011,
    total: known.gallery_total,
  }
}

// A deed of every kind but a lamp, just as the page writes them.
const six_deeds = `{"start":"old_gallery","entries":[`
  + `{"year":0,"act":{"stroke":["crack",{"x":260,"y":60},{"x":440,"y":145}]},"begins_deed":true},`
  + `{"year":0,"act":{"stroke":["clay",{"x":500,"y":60},{"x":500,"y":340}]},"begins_deed":true},`
  + `{"year":7000,"act":{"hold_cloud":300},"begins_deed":true},`
  + `{"year":8400,"act":"end_cloud","begins_deed":false},`
  + `{"year":14000,"act":{"set_level":260},"begins_deed":true},`
  + `{"year":21000,"act":{"set_woods":"felled"},"begins_deed":true},`
  + `{"year":28000,"act":{"stroke":["eraser",{"x":500,"y":280},{"x":500,"y":320}]},`
  + `"begins_deed":true}]}`

test "six deeds are kept as this text, which opens as the same cave to the grain" {
  set_time_limit(4m)
  var player = Player(Story { start: :old_gallery })
  deeds: List<(Int, Order)> = [
    (0, :act(:stroke(:crack, vec2(260, 60), vec2(440, 145)), :pointer(:tool))),
    (0, :act(:stroke(:clay, vec2(500, 60), vec2(500, 340)), :pointer(:tool))),
    (7000, :act(:hold_cloud(300), :pointer(:tool))),
    (8400, :end_cloud),
    (14_000, :act(:set_level(260), :pointer(:handle))),
    (21_000, :toggle_woods),
    (28_000, :act(:stroke(:eraser, vec2(500, 280), vec2(500, 320)), :pointer(:tool))),
  ]

  for (then, order) in deeds {
    player.pass_frame((then - player.year()) / years_per_step)
    player.obey(order)
  }

  player.pass_frame((35_000 - player.year()) / years_per_step)
  expect json.encode(player.story_so_far()) == six_deeds

  cave = cave_in(story_from(six_deeds) else panic("it can't be read"), 35_000)
  expect are_alike(player.replay.world, cave)
  expect Tally.of(cave.hill) == Tally {
    solid: 1_085_277_429,
    dissolved: 7_245_011,
    carried_out: 424_888_211,
    total: known.gallery_total,
  }

  expect cave.hill.dripstone == 10_515_506 and cave.water.drops.size == 4413
}

test "a felling and a planting are read as they're kept" {
  text = `{"start":"bare","entries":[{"year":0,"act":{"set_woods":"felled"},"begins_deed":true},`
    + `{"year":14,"act":{"set_woods":"standing"},"begins_deed":true}]}`
  story = story_from(text) else panic("it can't be read")
  expect json.encode(story) == text
  expect [7, 14].map(at => cave_in(story, at).hill.woods) == [:felled, :standing]
}

test "a deed comes back exactly as it was kept" (x: u32, y: u32) {
  at = vec2(F32(x) / 1234.5, -F32(y) / 7e6)
  story = Story {
    start: :bare,
    entries: [Entry { year: 7, act: :stroke(:clay, at, at * 3), begins_deed: true }],
  }

  expect story_from(json.encode(story)) == story
}

test "a kept story can't stop the page, however far off the hill its deeds are" {
  var world = World(:bare)
  for far in [F32(3e38), -3e38, 1e19, -1e10] {
    acts: List<Act> = [
      :stroke(:clay, vec2(far, far), vec2(-far, 100)),
      :stroke(:crack, vec2(100, far), vec2(100, 100)),
      :toggle_lamp(vec2(far, 150)),
      :toggle_lamp(vec2(300, far)),
      :hold_cloud(far),
      :set_level(Int.max_value()),
    ]

    for act in acts {
      world.apply(act)
      world.step()
    }
  }

  expect world.year == 24 * 7
}

test "a changed story is due to be kept at once, but in mid-deed once a second or as she leaves" {
  keeper = Keeper { kept_at: 5000.0 }
  occasions: List<Occasion> = [:frame(5999.0), :frame(6000.0), :leaving]
  var player = Player(Story { start: :bare })
  expect occasions.map(occasion => keeper.is_due(player, occasion)) == [false, false, false]
  player.obey(:act(:set_level(250), :pointer(:handle)))
  expect occasions.map(occasion => keeper.is_due(player, occasion)) == [false, true, true]
  player.obey(:let_go(:handle))
  expect occasions.map(occasion => keeper.is_due(player, occasion)) == [true, true, true]
}

fn kept_by(tab: BrowserTab) -> Story {
  story_from(tab.stored(:local, key) else "") else panic("no story is kept")
}

// She lays the clay and moves the cloud while time runs.
fn do_four_deeds(tab: BrowserTab) {
  tab.click("Pause")
  start_again(tab, :bare)
  drag(tab, (200.0, 75.0), (200.0, 230.0))
  for (tool, from, y) in [("Clay", 700, 120.3), ("Rain", 1400, 150.0)] {
    tab.click(tool)
    go_to(tab, from)
    tab.click("Play")
    tab.point_at(css("canvas"), 260.0, y)
    tab.pointer_down()
    for x in [293.3, 326.6, 360.0] { tab.point_at(css("canvas"), x, y + x / 20.0) }
    tab.pointer_up()
  }

  go_to(tab, 2800)
  drag_water(tab, [(680.0, 300.0)])
  tab.click("Fast")
  wait(1s)
  tab.click("Pause")
  wait(200ms)
}

test "a reload plays her story from year 0, and it makes the same cave" with test_tabs {
  set_time_limit(20m)
  tab = open_playing()
  expect tab.stored(:local, key) is none
  do_four_deeds(tab)
  (last_year, last_figures) = (tab.value("Timeline").to_int() else 0, figures(tab))
  expect marks(tab) == 4
  expect last_figures == Tally.of(cave_in(kept_by(tab), last_year).hill)

  tab.reload()
  wait(500ms)
  expect 0 < year(tab) < 700 and marks(tab) == 4 and tab.is_disabled("Undo")
  go_to(tab, last_year)
  expect figures(tab) == last_figures and handle_y(tab) == 300

  start_again(tab, :old_gallery)
  expect marks(tab) == 0 and kept_by(tab) == Story { start: :old_gallery }
  tab.click("Undo")
  arrive(tab)
  expect marks(tab) == 4 and figures(tab) == last_figures
  tab.reload()
  wait(500ms)
  expect marks(tab) == 4

  tab.store(:local, key, "nonsense")
  tab.reload()
  wait(500ms)
  expect marks(tab) == 0 and figures(tab).total == known.gallery_total
}

test "the page says when it can't keep the story, plays on, and keeps it once it can"
    with test_tabs {
  set_time_limit(20m)
  tab = open_playing()
  tab.set_storage_full(true)
  tab.press("down")
  wait(200ms)
  then = year(tab)
  wait(1s)
  expect tab.has_text(role(:alert), "can't keep your story")
    and marks(tab) == 1
    and year(tab) > then

  // A cloud that she's still holding is kept as far as it has got.
  tab.set_storage_full(false)
  tab.press("4")
  tab.press("e")
  wait(1s)
  tab.press("p")
  wait(200ms)
  expect not tab.is_visible(role(:alert)) and kept_by(tab).marks().size == 2
  expect "{kept_by(tab).last_year()}" == tab.value("Timeline")
}

test "of two tabs, the last to change its story is kept, and neither disturbs the other"
    with test_tabs {
  set_time_limit(20m)
  (first, second) = (open_playing(), open_playing())
  for tab in [first, second] { tab.press("p") }
  first.press("down")
  wait(200ms)
  expect kept_by(second).marks().size == 1 and marks(second) == 0 and handle_y(second) == 204

  start_again(second, :bare)
  first.press("home")
  first.press("p")
  wait(2s)
  expect marks(first) == 1 and figures(first).total == known.gallery_total
  first.close()
  expect kept_by(second) == Story { start: :bare }
}

test "a felling under a cloud is kept if she reloads or goes to another tab just after it"
    with test_tabs {
  set_time_limit(20m)
  (pause, does_reload) = each((2s, true), (2400ms, true), (2700ms, false))
  var tab = open_playing()
  for name in ["4", "e"] { tab.press(name) }
  wait(pause)
  tab.press("t")
  wait(100ms)
  if does_reload {
    tab.reload()
  } else {
    tab.hide()
    tab = open_playing()
  }

  wait(200ms)
  expect marks(tab) == 2
  felled_in = kept_by(tab).marks()[1]
  for (chosen, label) in [(felled_in - 7, "Fell the woods"), (felled_in, "Plant the woods")] {
    go_to(tab, chosen)
    expect tab.is_visible(label)
  }
}

test "a bed of clay is kept whole if she reloads without letting go" with test_tabs {
  set_time_limit(20m)
  tab = open_playing()
  tab.click("Clay")
  tab.point_at(css("canvas"), 250.0, 100.0)
  tab.pointer_down()
  for k in 1..=4 {
    tab.point_at(css("canvas"), F64(250 + k * 25), 100.0 + F64(k) * 2.5)
    wait(100ms)
  }

  tab.reload()
  wait(200ms)
  story = kept_by(tab)
  hill = cave_in(story, story.last_year()).hill
  expect marks(tab) == 1
  for x in 252..348 { expect hill.is_clay(Spot { x, y: 100 + (x - 250) / 10 }) }
}

type Leaving = reload | close | hide

// Each deed overlaps the ones before it, and the last of them comes after the last frame.
test "however she leaves, all that she has done is kept, even what no frame has shown"
    with test_tabs {
  set_time_limit(20m)
  (leaving, has_gpu) = each(
    (Leaving.reload, true),
    (Leaving.close, true),
    (Leaving.hide, true),
    (Leaving.reload, false),
  )
  (tab, witness) = (open_playing(), open_blank_tab())
  witness.visit("/")
  for name in ["4", "e"] { tab.press(name) }
  wait(1200ms)
  if not has_gpu {
    tab.lose_gpu()
    wait(300ms)
  }

  for name in ["down", "t", "2"] { tab.press(name) }
  tab.point_at(css("canvas"), 250.0, 100.0)
  tab.pointer_down()
  tab.point_at(css("canvas"), 350.0, 110.0)
  tab.press("t")
  match leaving {
    :reload => tab.reload()
    :close => tab.close()
    :hide => tab.hide()
  }

  (story, eye) = (kept_by(witness), Camera(grid.width, grid.height))
  expect story.entries.map(entry => entry.act)[1..] == [
    Act.set_level(208),
    :set_woods(:felled),
    :end_cloud,
    :stroke(:clay, eye.place_at(250.0, 100.0), eye.place_at(350.0, 110.0)),
    :set_woods(:standing),
  ]

  expect story.marks().size == 5
}
