// Where one deed ends and the next begins.
import ./world { Act }

// A pointer holds the tool or the water's handle, and two fingers may hold one each.
pub type Grip = tool | handle

// A key's `time` is in milliseconds. A `switch` makes a whole deed each time that it's thrown.
pub type Means = pointer(Grip) | key(time: F64) | switch

// A drag is cut off if the story is taken from under it, and does no more until it's let go.
type Drag = idle | doing(Act) | cut_off

data Press { act: Act, time: F64 }

// The deeds that she's in the middle of.
pub type Doings { drags: [Drag; 2] = [:idle, :idle], last_press: Press? = none }

pub fn Doings.new() -> Doings { Doings {} }

pub fn Doings.is_dragging(self) -> Bool { @drags.any(drag => drag is :doing(_)) }

pub fn Doings.is_cut_off(self, means: Means) -> Bool {
  means is :pointer(grip) and @drags[Int(grip)] is :cut_off
}

// Whether an act is more of a deed that she's in the middle of.
pub fn Doings.goes_on(self, act: Act, means: Means) -> Bool {
  match means {
    :pointer(grip) => @drags[Int(grip)] is :doing(earlier) and are_of_a_kind(earlier, act)
    :key(time) =>
      @last_press is some(last) and time - last.time < 1000.0 and are_of_a_kind(last.act, act)
    :switch => false
  }
}

// Takes note of an act, and returns whether it begins a deed.
pub fn Doings.begins_deed(edit self, act: Act, means: Means) -> Bool {
  goes_on = @goes_on(act, means)
  match means {
    :pointer(grip) => {
      @drags[Int(grip)] = :doing(act)
      if not goes_on { @last_press = none }
      not goes_on
    }
    :key(time) => {
      @last_press = Press { act, time }
      not goes_on and act is not :end_cloud
    }
    :switch => {
      @last_press = none
      true
    }
  }
}

fn are_of_a_kind(a: Act, b: Act) -> Bool {
  match a {
    :stroke(brush, _, _) => b is :stroke(other, _, _) and other == brush
    :toggle_lamp(_) => b is :toggle_lamp(_)
    :set_level(_) => b is :set_level(_)
    :hold_cloud(_) | :end_cloud => b is :hold_cloud(_) | :end_cloud
    :set_woods(_) => false
  }
}

pub fn Doings.let_go(edit self, grip: Grip) { @drags[Int(grip)] = :idle }

pub fn Doings.cut_off(edit self) {
  for edit drag in @drags {
    if drag is :doing(_) { drag = :cut_off }
  }

  @last_press = none
}
