// What counts as a deed, and where one ends and the next begins.
import ./world { Act, World, highest_water, lowest_water }

// A pointer holds the tool or the water's handle, and two fingers may hold one each.
pub type Grip = tool | handle

// A key's `time` is in milliseconds. A `switch` makes a whole deed each time that it's thrown.
pub type Means = pointer(Grip) | key(time: F64) | switch

// A drag is cut off if the story is taken from under it, and does no more until it's let go.
type Drag = idle | doing(Act) | cut_off

data Press { act: Act, time: F64 }

// The deeds that she's in the middle of.
pub type Doings { drags: [Drag; 2] = [:idle, :idle], last_press: Press? = none }

pub fn Doings.new() -> Doings { Doings {} }

pub fn Doings.is_dragging(self) -> Bool { @drags.any(drag => drag is :doing(_)) }

// An act may be no deed, begin one, or be more of one that she's still doing.
pub type Verdict = no_deed | new_deed | same_deed

// This alone decides what counts as a deed. `is_on_the_way` is whether she's hurrying to a year.
pub fn Doings.judge(self, act: Act, means: Means, world: World, is_on_the_way: Bool) -> Verdict {
  if is_on_the_way or @is_cut_off(means) { return :no_deed }
  goes_on = @goes_on(act, means)

  // A stroke that has made its mark stays one deed, whatever it then passes over.
  if goes_on and act is :stroke(_, _, _) { return :same_deed }
  if is_in_vain(act, world) { return :no_deed }

  // The key that ends a cloudburst belongs to it, however much later it's pressed.
  if goes_on or (means is :key(_) and act is :end_cloud) { :same_deed } else { :new_deed }
}

// A stroke is in vain if it marks nothing. So is a tap that neither stands nor takes a lamp, and
// holding the water where it's held.
pub fn is_in_vain(act: Act, world: World) -> Bool {
  match act {
    :stroke(brush, from, to) => not brush.would_mark(world.hill, from, to)
    :toggle_lamp(at) => not world.lamps.can_toggle(world.hill, at)
    :set_level(row) =>
      world.is_level_held and row.clamp(highest_water, lowest_water) == world.base_level
    else => false
  }
}

fn Doings.is_cut_off(self, means: Means) -> Bool {
  means is :pointer(grip) and @drags[Int(grip)] is :cut_off
}

// Whether an act carries on the same drag, or the same run of key presses.
fn Doings.goes_on(self, act: Act, means: Means) -> Bool {
  match means {
    :pointer(grip) => @drags[Int(grip)] is :doing(earlier) and are_of_a_kind(earlier, act)
    :key(time) =>
      @last_press is some(last) and time - last.time < 1000.0 and are_of_a_kind(last.act, act)
    :switch => false
  }
}

fn are_of_a_kind(a: Act, b: Act) -> Bool {
  match a {
    :stroke(brush, _, _) => b is :stroke(other, _, _) and other == brush
    :toggle_lamp(_) => b is :toggle_lamp(_)
    :set_level(_) => b is :set_level(_)
    :hold_cloud(_) | :end_cloud => b is :hold_cloud(_) | :end_cloud
    :set_woods(_) => false
  }
}

// Takes note of an act that was judged to be part of a deed. A new deed by other means ends a run
// of key presses.
pub fn Doings.record(edit self, act: Act, means: Means) {
  match means {
    :pointer(grip) => {
      if not @goes_on(act, means) { @last_press = none }
      @drags[Int(grip)] = :doing(act)
    }
    :key(time) => @last_press = Press { act, time }
    :switch => @last_press = none
  }
}

pub fn Doings.let_go(edit self, grip: Grip) { @drags[Int(grip)] = :idle }

pub fn Doings.cut_off(edit self) {
  for edit drag in @drags {
    if drag is :doing(_) { drag = :cut_off }
  }

  @last_press = none
}
