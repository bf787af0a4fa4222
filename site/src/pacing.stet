// How many steps each frame takes. Steps are all the same length, however often frames come.
import ./tools { Pace }

const step_seconds = 1.0 / 60.0

// A hidden tab gets no frames, so only this many seconds between two of them count.
const longest_gap = 0.1

// `unspent` is the seconds that no step has used yet. It starts part of the way into a step, so
// that frames which come a little early or late still take one step each.
pub type Pacer { last_frame: F64, unspent: F64 = step_seconds / 4.0 }

// A frame's time is in milliseconds.
pub fn Pacer.new(now: F64) -> Pacer { Pacer { last_frame: now } }

pub fn Pacer.take_steps(edit self, now: F64, pace: Pace) -> Int {
  @unspent += min((now - @last_frame) / 1000.0, longest_gap) * pace.rate
  @last_frame = now
  var steps = 0
  while @unspent >= step_seconds {
    steps += 1
    @unspent -= step_seconds
  }

  steps
}

test "a second has as many steps as the pace asks for, at any frame rate" {
  (pace, steps) = each((Pace.paused, 0), (Pace.steady, 60), (Pace.fast, 240))
  frames = each(10, 60, 144)
  var pacer = Pacer(0.0), taken = 0
  for k in 1..=frames { taken += pacer.take_steps(F64(k * 1000) / F64(frames), pace) }
  expect taken == steps
}

test "an hour in a hidden tab counts as a tenth of a second" {
  var pacer = Pacer(0.0)
  expect pacer.take_steps(3_600_000.0, :steady) == 6
}
