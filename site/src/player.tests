import shading { vec2 }
import ./brush { Brush }
import ./dice { Dice }
import ./hill { Woods }
import ./known
import ./plain { are_alike, are_near, cave_in }
import ./scenes { cells_in }
import ./tally { Tally }
import ./world { World }

// Returns how many frames it took.
fn Player.arrive(edit self, order: Order) -> ignorable Int {
  @obey(order)
  var frames = 0
  while @is_on_the_way() {
    @pass_frame(0)
    frames += 1
  }

  frames
}

fn Player.run_to(edit self, year: Int, steps_a_frame: Int = 1) {
  @obey(:set_pace(:steady))
  while @year() < year {
    @pass_frame(min(steps_a_frame, (year - @year()).ceil_div(7)))
  }
}

fn Player.marks(self) -> List<Int> { @history.story.marks() }
fn Player.figures(self) -> Tally { Tally.of(@replay.world.hill) }

fn Player.drag_water(edit self, to: Int) {
  while @replay.world.hill.water_level != to {
    level = @replay.world.hill.water_level
    @obey(:act(:set_level(level + (to - level).clamp(-3, 3)), :pointer(:handle)))
  }

  @obey(:let_go(:handle))
}

fn Player.scratch(edit self, x: F32) {
  @obey(:act(:stroke(:crack, vec2(x, 60), vec2(x, 230)), :pointer(:tool)))
  @obey(:let_go(:tool))
}

test "undo mends a slip with the water, and the story goes on as if it had never been" {
  set_time_limit(4m)
  var player = Player(Story { start: :old_gallery })
  player.run_to(49_000)
  expect player.replay.world.hill.dripstone == 14_387_667
  player.drag_water(120)
  player.run_to(52_500)
  expect player.marks() == [49_000] and player.replay.world.hill.dripstone == 4_119_463

  expect player.arrive(:undo) <= 5
  expect (player.year(), player.pace) == (49_000, :paused) and player.marks().is_empty()
  expect player.replay.world.hill.water_level == 288
  expect player.replay.world.hill.dripstone == 14_387_667

  player.run_to(70_000)
  expect player.figures() == known.gallery_in_70_000
  expect player.replay.world.hill.water_level == 289
}

// A crack, a bed of clay, a cloudburst and a drag of the water, with the caves that she saw.
fn four_deeds() -> (Player, List<World>) {
  var player = Player(Story { start: :bare }), seen = List<World>()
  player.scratch(200)
  for k in 0..=100 {
    player.run_to(7000 + k * 7)
    (from, to) = (F32(max(k - 1, 0)), F32(k))
    ends = (vec2(260 + from, 120 + from * 0.15), vec2(260 + to, 120 + to * 0.15))
    player.obey(:act(:stroke(:clay, ends.0, ends.1), :pointer(:tool)))
    if player.year() == 7350 { seen.push(player.replay.world) }
  }

  player.obey(:let_go(:tool))
  for k in 0..=200 {
    player.run_to(14_000 + k * 7)
    player.obey(:act(:hold_cloud(300 + F32(k) / 2), :pointer(:tool)))
    if player.year() == 14_700 { seen.push(player.replay.world) }
  }

  player.obey(:end_cloud)
  player.obey(:let_go(:tool))
  player.run_to(28_000)
  player.drag_water(300)
  player.run_to(42_000, steps_a_frame: 4)
  seen.push(player.replay.world)
  (player, seen)
}

test "four deeds make the same cave when they're played again, gone to, undone to or reloaded" {
  set_time_limit(4m)
  var (player, seen) = four_deeds()
  story = copy player.history.story
  expect player.marks() == [0, 7000, 14_000, 28_000] and seen[1].cloudburst == 350

  player.arrive(:go_to(0))
  for cave in seen {
    player.run_to(cave.year)
    expect are_alike(player.replay.world, cave)
  }

  for k in [1, 0, 2, 0, 1, 2] {
    expect player.arrive(:go_to(seen[k].year)) <= 5 and are_alike(player.replay.world, seen[k])
  }

  // Another crack drops the cloudburst and the drag.
  player.arrive(:go_to(10_500))
  player.scratch(400)
  expect player.marks() == [0, 7000, 10_500]
  while player.year() < 42_000 {
    player.run_to(player.year() + 7)
    expect player.replay.world.cloudburst is none
  }

  expect player.replay.world.hill.water_level == 288
  expect player.arrive(:undo) <= 5 and player.year() == 10_500 and player.history.story == story
  expect player.arrive(:go_to(42_000)) <= 5 and are_alike(player.replay.world, seen[2])

  player = Player(story)
  expect not player.history.can_undo() and player.pace == :steady
  player.arrive(:go_to(42_000))
  expect are_alike(player.replay.world, seen[2])
  player.obey(:start_again(:old_gallery))
  expect player.marks().is_empty() and are_alike(player.replay.world, World(:old_gallery))
  expect player.arrive(:undo) <= 5 and player.history.story == story
  expect are_alike(player.replay.world, seen[2])
}

test "a lamp is there until the year in which she took it, and stays away after that" {
  set_time_limit(4m)
  var player = Player(Story { start: :old_gallery })
  first = player.replay.world.lamps.all[0].flame()
  player.run_to(4200)
  taken = copy player.replay.world.lamps.all[0]
  expect (taken.flame() - first).length() < 20
  player.obey(:act(:toggle_lamp(taken.flame()), :pointer(:tool)))

  player.arrive(:go_to(2100))
  while player.year() <= 21_000 {
    is_there = player.replay.world.lamps.all.any(lamp => are_near(lamp.spot, taken.spot))
    expect is_there == (player.year() < 4200)
    player.run_to(player.year() + 7)
  }
}

test "a year between two steps means the later one, and Left and Right don't drift" {
  var player = Player(Story { start: :bare })
  orders: List<Order> = [
    :go_to(1), :go_to(2100), :skip(-1000), :skip(1000), :go_to(0), :skip(-1000),
  ]
  expect orders.map(order => {
    player.arrive(order)
    player.year()
  }) == [7, 2100, 1106, 2100, 0, 0]
}

test "on the way she can do no deed, and another year or a pace ends the journey" {
  var player = Player(Story { start: :bare })
  player.obey(:go_to(150_000))
  player.pass_frame(0)
  player.scratch(200)
  player.obey(:toggle_cloud(300, :key(0.0)))
  player.obey(:toggle_woods)
  expect player.year() == 280 and player.marks().is_empty() and player.span() == 150_000

  player.obey(:set_pace(:fast))
  expect player.year() == 280 and not player.is_on_the_way() and player.span() == 100_000

  player.obey(:go_to(150_000))
  player.arrive(:go_to(700))
  expect (player.year(), player.pace) == (700, :paused)

  // This one is short enough to be finished first.
  player.obey(:go_to(1400))
  player.obey(:set_pace(:steady))
  expect player.year() == 1400
}

test "what's no deed drops no later one, and doesn't end a cloudburst that's being replayed" {
  var player = Player(Story { start: :bare })
  player.obey(:toggle_cloud(300, :key(0.0)))
  player.run_to(140)
  player.scratch(200)
  player.arrive(:go_to(70))
  story = copy player.history.story

  player.obey(:end_cloud)
  player.obey(:act(:toggle_lamp(vec2(100, 200)), :pointer(:tool)))
  player.run_to(77)
  expect player.history.story == story and player.replay.world.cloudburst == 300
  player.run_to(140)
  expect player.replay.world.cloudburst is none
}

test "a tap or a stroke is a deed if it makes or removes a crack or clay, and otherwise does nothing" {
  set_time_limit(4m)
  var player = Player(Story { start: :bare }), dice = Dice(3), deeds = 0
  player.arrive(:go_to(7))
  player.obey(:toggle_woods)
  player.arrive(:go_to(0))
  for k in 0..300 {
    // These crowd round the top of the hill and the shale, so that many go over one another.
    from = vec2(dice.between(-20, 60), dice.between(0, 60) + F32(if k % 2 == 0 { 40 } else { 340 }))
    to = from + dice.direction() * F32(dice.below(3) * 10)
    act = Act.stroke(Brush.all[dice.below(3)], from, to)
    var marked = copy player.replay.world
    marked.apply(act)
    does_mark = marked.hill.cells != player.replay.world.hill.cells

    before = copy player.history
    player.obey(:act(act, if dice.chance(0.5) { :key(F64(k * 1000)) } else { :pointer(:tool) }))
    player.obey(:let_go(:tool))
    deeds += Int(does_mark)
    if does_mark { expect player.marks().size == deeds } else { expect player.history == before }
  }

  expect 75 < deeds < 225
}

test "a stroke by the keys is one deed from its first mark, however long it then marks nothing" {
  var player = Player(Story { start: :bare })
  for k, y in [F32(10), 100, 10, 10, 10, 120] {
    player.obey(:act(:stroke(:crack, vec2(300, y), vec2(310, y)), :key(F64(k * 600))))
    expect player.marks().size == min(k, 1)
  }
}

test "undoing a long deed is quick long after year 100,000, and the timeline has grown" {
  set_time_limit(4m)
  var player = Player(Story { start: :bare })
  player.run_to(105_000, steps_a_frame: 24)
  player.obey(:toggle_cloud(300, :key(0.0)))
  player.run_to(175_000, steps_a_frame: 24)
  expect player.span() == 175_000
  expect player.arrive(:undo) <= 5 and player.year() == 105_000 and player.span() == 105_000
  expect player.replay.world.cloudburst is none
}

fn Player.woods(self) -> Woods { @replay.world.hill.woods }
fn Player.fullest_drop(self) -> Int? { @replay.world.hill.loads.max() }

fn Player.has_carried_out_about(self, grains: Int) -> Bool {
  (@replay.world.hill.carried_out - grains).abs() <= grains / 20
}

fn Player.gallery_size(self) -> Int {
  cells_in(@replay.world.hill, 100, 215, 560, 275).count(here => here.is_open())
}

// Solid rock, paused at year 0, whose woods she has just felled.
fn felled_rock() -> Player {
  var player = Player(Story { start: :bare })
  player.obey(:set_pace(:paused))
  player.obey(:toggle_woods)
  player
}

test "the cave grows slowly with the woods down, and as ever if they're planted again at once" {
  set_time_limit(4m)
  var wooded = Player(Story { start: :bare })
  wooded.arrive(:go_to(21_000))
  expect wooded.figures() == known.rock_in_21_000

  var felled = felled_rock()
  expect (felled.woods(), felled.pace) == (:felled, :paused) and felled.marks() == [0]
  felled.arrive(:go_to(7000))
  expect felled.fullest_drop() == 5000
  felled.arrive(:go_to(21_000))
  expect felled.has_carried_out_about(37_000_000)
  expect 0 < felled.gallery_size() < wooded.gallery_size() / 3

  var planted = felled_rock()
  planted.obey(:toggle_woods)
  expect (planted.woods(), planted.pace) == (:standing, :paused) and planted.marks() == [0, 0]
  planted.arrive(:go_to(21_000))
  expect are_alike(planted.replay.world, wooded.replay.world)
}

test "a felling and a planting happen again, are dropped by an earlier deed, and are undone" {
  set_time_limit(4m)
  var player = felled_rock()
  player.arrive(:go_to(7000))
  early = copy player.replay.world
  player.arrive(:go_to(14_000))
  player.obey(:toggle_woods)
  expect player.woods() == :standing and player.marks() == [0, 14_000]
  player.arrive(:go_to(21_000))
  late = copy player.replay.world
  expect player.fullest_drop() == 25_000 and player.has_carried_out_about(85_000_000)

  expect player.arrive(:go_to(7000)) <= 5 and player.woods() == :felled
  expect are_alike(player.replay.world, early)
  player.scratch(200)
  player.arrive(:go_to(21_000))
  expect player.marks() == [0, 7000] and player.woods() == :felled

  player.arrive(:undo)
  expect player.arrive(:go_to(21_000)) <= 5 and player.woods() == :standing
  expect are_alike(player.replay.world, late)
  player.arrive(:undo)
  expect (player.year(), player.woods()) == (14_000, :felled)
  player.arrive(:undo)
  expect (player.year(), player.woods()) == (0, :standing) and player.marks().is_empty()
}

test "a fresh start has its woods, and undoing it brings back the stumps" {
  set_time_limit(4m)
  var player = felled_rock()
  player.obey(:start_again(:old_gallery))
  expect player.woods() == :standing
  player.arrive(:go_to(21_000))
  expect player.figures() == known.gallery_in_21_000
  player.arrive(:undo)
  expect are_alike(player.replay.world, felled_rock().replay.world)
}

test "a felling leaves her pace and the cloud that she holds, but ends one that's being replayed" {
  means = each(Means.key(0.0), Means.pointer(:tool))
  var player = Player(Story { start: :bare })
  player.obey(:act(:hold_cloud(300), means))
  player.run_to(70)
  player.obey(:toggle_woods)
  expect player.pace == :steady
  player.run_to(140)
  expect player.replay.world.cloudburst == 300
  player.obey(:toggle_cloud(300, means))
  expect player.replay.world.cloudburst is none and player.marks() == [0, 70]

  player.arrive(:go_to(35))
  player.obey(:toggle_woods)
  expect player.replay.world.cloudburst is none and player.marks() == [0, 35]
  expect player.woods() == :felled
}

fn random_order(edit dice: Dice, time: F64) -> Order {
  from = vec2(dice.between(0, 720), dice.between(60, 300))
  grip: Grip = if dice.chance(0.5) { :tool } else { :handle }
  means: Means = if dice.chance(0.5) { :key(time) } else { :pointer(grip) }
  match dice.below(20) {
    0..=2 => :act(:stroke(Brush.all[dice.below(3)], from, from + dice.direction() * 150), means)
    3 => :act(:toggle_lamp(vec2(from.x, 155)), means)
    4 => :act(:set_level(dice.below(400)), means)
    5 => :act(:hold_cloud(from.x), means)
    6..=7 => :toggle_cloud(from.x, means)
    8 => :end_cloud
    9..=10 => :let_go(grip)
    11..=12 => :set_pace(:steady)
    13..=14 => :go_to(dice.below(4000))
    15 => :skip(dice.side() * 1000)
    16..=18 => :undo
    else => :start_again(if dice.chance(0.2) { :old_gallery } else { :bare })
  }
}

test "whatever she asks for, the cave is the one that her story makes when it's played plainly" {
  set_time_limit(4m)

  // In the last three, she also fells and plants.
  seed = each(1..=9)
  var dice = Dice(u32(seed)), player = Player(Story { start: :old_gallery })
  for k in 1..=120 {
    player.obey(random_order(edit dice, F64(k * 400)))
    if seed > 6 and dice.chance(0.4) { player.obey(:toggle_woods) }
    for _ in 0..dice.below(4) {
      player.pass_frame(if player.pace == :paused { 0 } else { 24 })
    }

    if k % 12 == 0 {
      expect are_alike(player.replay.world, cave_in(player.history.story, player.year()))
    }
  }

  while player.history.can_undo() { player.obey(:undo) }
  expect player.history.story == Story { start: :old_gallery }
  expect are_alike(player.replay.world, cave_in(player.history.story, player.year()))
}
