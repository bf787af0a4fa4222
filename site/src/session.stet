// The page's state, and the loop that steps and draws the world.
import browser
import gpu
import graphics
import shading { Vec2 }
import extra/gestures { Motion }
import ./camera { Camera }
import ./draw/painter { Painter }
import ./hillside { Start }
import ./remarks { Remark }
import ./tally { Tally }
import ./tools { Pace, Tool }
import ./world { Act, World, highest_water, lowest_water }

const step_seconds = 1.0 / 60.0

pub var has_gpu: Bool? = none
pub var eye = Camera(Window.size().0, Window.size().1)
pub var tool = Tool.crack
pub var pace = Pace.steady

// These are copied from the world at each frame.
pub var water_level = hillside.first_water_level
pub var year = 0
pub var remark = Remark.rain
pub var stone = Tally {}

var screen: HTMLCanvasElement? = none
var gpus_found = 0
var torch: Vec2? = none
var cloud: F32? = none

// Handlers leave these for the next frame, since the world belongs to the task that plays it.
var acts: List<Act> = []
var next_start: Start? = none

pub fn draw_on(canvas: HTMLCanvasElement) { @screen = canvas }
pub fn move_eye(motion: Motion) { @eye.follow(motion) }
pub fn zoom_by(scale: F64) { @eye.zoom_by(scale) }

pub fn pick(chosen: Tool) { (@tool, @cloud) = (chosen, none) }
pub fn set_pace(chosen: Pace) { @pace = chosen }
pub fn start_again(start: Start) { @next_start = start }
fn ask(act: Act) { @acts.push(act) }
pub fn hold_torch(at: Vec2?) { @torch = at }

pub fn hold_cloud(at: Vec2?) {
  @cloud = if @tool == :rain { at?.x } else { none }
}

pub fn toggle_cloud(at: Vec2) {
  hold_cloud(if @cloud is none { at } else { none })
}

pub fn set_water_level(row: Int) {
  @water_level = row.clamp(highest_water, lowest_water)
  ask(:set_level(row))
}

pub fn drag_tool(from: Vec2, to: Vec2) {
  match @tool {
    :crack => ask(:stroke(:crack, from, to))
    :clay => ask(:stroke(:clay, from, to))
    :eraser => ask(:stroke(:eraser, from, to))
    :rain | :lamp | :look => {}
  }
}

pub fn tap_tool(at: Vec2) {
  if @tool == :lamp { ask(:toggle_lamp(at)) } else { drag_tool(at, at) }
}

// A browser may take its GPU away, as after a long sleep, and then have none for a while.
task find_gpu {
  loop {
    @has_gpu = await gpu.start()
    if @has_gpu == true {
      @gpus_found += 1
      await gpu.lost()
      @has_gpu = none
    }

    await sleep(2s)
  }
}

// The world outlives any one GPU, so a cave is still there after the computer has slept.
task play {
  run while @gpus_found > 0 and @screen is some(canvas)

  var world = World(:old_gallery)
  loop {
    if @has_gpu == true { await play_on_this_gpu(edit world, canvas) }
    await sleep(100ms)
  }
}

fn play_on_this_gpu(edit world: World, canvas: HTMLCanvasElement) {
  this_gpu = @gpus_found
  var painter = Painter(world)
  var last_frame = await Window.next_frame(), unspent = step_seconds / 4.0
  loop {
    now = await Window.next_frame()
    if @has_gpu != true or @gpus_found != this_gpu { return }

    if @next_start.take() is some(start) {
      world = World(start)
      painter = Painter(world)
    }

    for act in replace(edit @acts, []) { world.apply(act) }
    world.apply(if @cloud is some(x) { :hold_cloud(x) } else { :end_cloud })

    // Steps are all the same length. A hidden tab gets no frames, so the gap is limited.
    unspent += min((now - last_frame) / 1000.0, 0.1) * @pace.rate
    last_frame = now
    while unspent >= step_seconds {
      world.step()
      unspent -= step_seconds
    }

    fit_window(canvas)
    report(world)
    changed = world.drain_changes()
    painter.catch_up(world, changed)
    painter.draw(canvas, world, @eye.shown(), F32(now / 1000.0), @torch)
  }
}

fn report(world: World) {
  (@year, @water_level) = (world.year, world.hill.water_level)
  (@remark, @stone) = (remarks.remark_on(world), Tally.of(world.hill))
}

fn fit_window(canvas: HTMLCanvasElement) {
  graphics.resize_to_display(canvas, most_pixels: 2_600_000)
  (width, height) = Window.size()
  @eye.resize(width, height)
}
