import shading { vec2 }
import ./dice { Dice }

const crack = Act.stroke(:crack, vec2(100, 150), vec2(110, 150))
const clay = Act.stroke(:clay, vec2(100, 150), vec2(110, 150))

// The world is left as it is, so each act is judged on solid rock.
fn verdicts(acts: [(Act, Means)]) -> List<Verdict> {
  rock = World(:bare)
  var doings = Doings()
  acts.map(((act, means)) => {
    verdict = doings.judge(act, means, rock, is_on_the_way: false)
    if verdict != :no_deed { doings.record(act, means) }
    verdict
  })
}

test "key presses make one deed while each is under a second after the last" {
  presses = [0.0, 999.0, 1998.0, 2998.0].map(time => (Act.set_level(200), Means.key(time)))
  expect verdicts(presses) == [:new_deed, :same_deed, :same_deed, :new_deed]
}

test "a key that does another kind of thing begins a deed, but one that ends a cloudburst doesn't" {
  acts: List<Act> = [
    crack,
    crack,
    clay,
    :set_level(1),
    :set_level(2),
    :hold_cloud(1),
    :set_level(3),
    :end_cloud,
  ]
  expect verdicts(acts.map(act => (act, Means.key(0.0))))
    == [:new_deed, :same_deed, :new_deed, :new_deed, :same_deed, :new_deed, :new_deed, :same_deed]
}

test "each felling and planting begins a deed, and parts the key presses on either side of it" {
  expect verdicts([
    (:set_level(1), :key(0.0)),
    (:set_woods(:felled), :switch),
    (:set_woods(:standing), :switch),
    (:set_level(2), :key(1.0)),
  ]) == [:new_deed, :new_deed, :new_deed, :new_deed]
}

test "a drag is one deed whatever else she does meanwhile, unless she changes its tool" {
  expect verdicts([
    (crack, :pointer(:tool)),
    (:set_level(1), :key(0.0)),
    (:set_level(2), :pointer(:handle)),
    (:set_level(3), :key(1.0)),
    (crack, :pointer(:tool)),
    (:set_level(4), :pointer(:handle)),
    (clay, :pointer(:tool)),
  ]) == [:new_deed, :new_deed, :new_deed, :new_deed, :same_deed, :same_deed, :new_deed]
}

test "a drag that's cut off stays so until it's let go, and the next is a new deed" {
  rock = World(:bare)
  var doings = Doings()
  doings.record(crack, :pointer(:tool))
  doings.cut_off()
  expect doings.judge(crack, :pointer(:tool), rock, is_on_the_way: false) == :no_deed
  expect doings.judge(:set_level(1), :pointer(:handle), rock, is_on_the_way: false) == :new_deed
  doings.let_go(:tool)
  expect doings.judge(crack, :pointer(:tool), rock, is_on_the_way: false) == :new_deed
}

test "a stroke is no deed until its first mark, and is then the same deed even in the sky" {
  means = each(Means.key(0.0), Means.pointer(:tool))
  in_the_sky = Act.stroke(:crack, vec2(100, 10), vec2(110, 10))
  expect verdicts([in_the_sky, crack, in_the_sky].map(act => (act, means)))
    == [:no_deed, :new_deed, :same_deed]
}

test "a tap with the lamp or a move of the water is in vain just when it would change nothing" {
  var world = World(:old_gallery), dice = Dice(7), in_vain = 0
  for _ in 0..300 {
    act: Act = match dice.below(8) {
      0 => :set_level(dice.below(4) * 300 - 200)
      1 => :toggle_lamp(world.lamps.all.last()?.flame() else vec2(0, 0))
      else => :toggle_lamp(vec2(dice.between(0, 720), dice.between(60, 220)))
    }

    (before, was_in_vain) = (copy (world.lamps, world.base_level), is_in_vain(act, world))
    world.apply(act)
    expect was_in_vain == (before == (world.lamps, world.base_level))
    in_vain += Int(was_in_vain)
  }

  expect 50 < in_vain < 250
}
