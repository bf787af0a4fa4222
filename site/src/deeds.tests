import shading { vec2 }
import ./dice { Dice }
import ./world { World }

const crack = Act.stroke(:crack, vec2(1, 1), vec2(2, 2))
const clay = Act.stroke(:clay, vec2(1, 1), vec2(2, 2))

fn beginnings(acts: [(Act, Means)]) -> List<Bool> {
  var doings = Doings()
  acts.map(((act, means)) => doings.begins_deed(act, means))
}

test "key presses make one deed while each is under a second after the last" {
  presses = [0.0, 999.0, 1998.0, 2998.0].map(time => (Act.set_level(200), Means.key(time)))
  expect beginnings(presses) == [true, false, false, true]
}

test "a key that does another kind of thing begins a deed, but one that ends a cloudburst doesn't" {
  acts: List<Act> = [
    crack,
    crack,
    clay,
    :set_level(1),
    :set_level(2),
    :hold_cloud(1),
    :set_level(3),
    :end_cloud,
  ]
  expect beginnings(acts.map(act => (act, Means.key(0.0))))
    == [true, false, true, true, false, true, true, false]
}

test "each felling and planting begins a deed, and parts the key presses on either side of it" {
  expect beginnings([
    (:set_level(1), :key(0.0)),
    (:set_woods(:felled), :switch),
    (:set_woods(:standing), :switch),
    (:set_level(2), :key(1.0)),
  ]) == [true, true, true, true]
}

test "a drag is one deed whatever else she does meanwhile, unless she changes its tool" {
  expect beginnings([
    (crack, :pointer(:tool)),
    (:set_level(1), :key(0.0)),
    (:set_level(2), :pointer(:handle)),
    (:set_level(3), :key(1.0)),
    (crack, :pointer(:tool)),
    (:set_level(4), :pointer(:handle)),
    (clay, :pointer(:tool)),
  ]) == [true, true, true, true, false, false, true]
}

test "a drag that's cut off stays so until it's let go, and the next is a new deed" {
  var doings = Doings()
  _ = doings.begins_deed(crack, :pointer(:tool))
  doings.cut_off()
  expect doings.is_cut_off(:pointer(:tool)) and not doings.is_cut_off(:pointer(:handle))
  doings.let_go(:tool)
  expect not doings.is_cut_off(:pointer(:tool)) and doings.begins_deed(crack, :pointer(:tool))
}

test "a tap with the lamp or a move of the water is in vain just when it would change nothing" {
  var world = World(:old_gallery), dice = Dice(7), in_vain = 0
  for _ in 0..300 {
    act: Act = match dice.below(8) {
      0 => :set_level(dice.below(4) * 300 - 200)
      1 => :toggle_lamp(world.lamps.all.last()?.flame() else vec2(0, 0))
      else => :toggle_lamp(vec2(dice.between(0, 720), dice.between(60, 220)))
    }

    (before, is_in_vain) = (copy (world.lamps, world.base_level), world.is_in_vain(act))
    world.apply(act)
    expect is_in_vain == (before == (world.lamps, world.base_level))
    in_vain += Int(is_in_vain)
  }

  expect 50 < in_vain < 250
}
