// The page's state, and the loop that steps and draws the world.
import browser
import gpu
import graphics
import shading { Vec2 }
import extra/gestures { Motion }
import ./camera { Camera }
import ./climate
import ./deeds { Grip, Means }
import ./draw/easel { Easel }
import ./hill { Woods }
import ./hillside { Start }
import ./keeping { Keeper, Occasion }
import ./pacing { Pacer }
import ./player { Order, Player }
import ./remarks { Remark }
import ./tally { Tally }
import ./tools { Pace, Tool }
import ./world { highest_water, lowest_water }

pub var has_gpu: Bool? = none
pub var eye = Camera(Window.size().0, Window.size().1)
pub var tool = Tool.crack

// These are copied from the player at each frame.
pub var pace = Pace.steady
pub var water_level = hillside.first_water_level
pub var woods = Woods.standing
pub var year = 0
pub var goal = 0
pub var span = climate.cycle_years
pub var marks: List<Int> = []
pub var remark = Remark.rain
pub var stone = Tally {}
pub var can_undo = false

// Which edition of the story `marks` is from.
var edition_marked: Int? = none

pub var has_failed_to_keep = false

var screen: HTMLCanvasElement? = none
var gpus_found = 0
var torch: Vec2? = none

// Handlers leave these for the next frame, since the world belongs to the task that plays it.
var orders: List<Order> = []

pub fn draw_on(canvas: HTMLCanvasElement) { @screen = canvas }
pub fn move_eye(motion: Motion) { @eye.follow(motion) }
pub fn zoom_by(scale: F64) { @eye.zoom_by(scale) }
pub fn hold_torch(at: Vec2?) { @torch = at }

fn ask(order: Order) { @orders.push(order) }
pub fn start_again(start: Start) { ask(:start_again(start)) }
pub fn go_to(chosen: Int) { ask(:go_to(chosen)) }
pub fn skip(years: Int) { ask(:skip(years)) }
pub fn undo() { ask(:undo) }
pub fn let_go(grip: Grip) { ask(:let_go(grip)) }
pub fn end_cloud() { ask(:end_cloud) }
pub fn toggle_woods() { ask(:toggle_woods) }
pub fn toggle_cloud(at: Vec2, means: Means) { ask(:toggle_cloud(at.x, means)) }

pub fn pick(chosen: Tool) {
  @tool = chosen
  end_cloud()
}

pub fn set_pace(chosen: Pace) {
  @pace = chosen
  ask(:set_pace(chosen))
}

pub fn hold_cloud(at: Vec2) {
  if @tool == :rain { ask(:act(:hold_cloud(at.x), :pointer(:tool))) }
}

pub fn set_water_level(row: Int, means: Means) {
  @water_level = row.clamp(highest_water, lowest_water)
  ask(:act(:set_level(@water_level), means))
}

pub fn drag_tool(from: Vec2, to: Vec2, means: Means) {
  match @tool {
    :crack => ask(:act(:stroke(:crack, from, to), means))
    :clay => ask(:act(:stroke(:clay, from, to), means))
    :eraser => ask(:act(:stroke(:eraser, from, to), means))
    :rain | :lamp | :look => {}
  }
}

pub fn tap_tool(at: Vec2, means: Means) {
  if @tool == :lamp { ask(:act(:toggle_lamp(at), means)) } else { drag_tool(at, at, means) }
}

// A browser may take its GPU away, as after a long sleep, and then have none for a while.
task find_gpu {
  loop {
    @has_gpu = await gpu.start()
    if @has_gpu == true {
      @gpus_found += 1
      await gpu.lost()
      @has_gpu = none
    }

    await sleep(2s)
  }
}

// Which of the GPUs that were found is working, if any is.
live working_gpu: Int? = if @has_gpu == true { @gpus_found } else { none }

// What's made afresh for each GPU. No time passes while there's none.
data Show { gpu_number: Int, easel: Easel, pacer: Pacer }

// The world outlives any one GPU, so a cave is still there after the computer has slept.
task play {
  run while @gpus_found > 0 and @screen is some(canvas)

  var player = Player(keeping.recall()), keeper = Keeper(), show: Show? = none
  loop {
    match await next_occasion() {
      :leaving => {
        pass_on_orders(edit player)
        keep_story(edit keeper, player, :leaving)
      }
      :frame(now) => if edit show is some(running) and running.gpu_number == @working_gpu {
        play_frame(edit player, edit keeper, edit running, canvas, now)
      } else {
        show = @working_gpu.map(gpu_number => Show {
          gpu_number,
          easel: Easel(player.replay),
          pacer: Pacer(now),
        })
      }
    }
  }
}

fn next_occasion() -> Occasion {
  await race(
    () => Occasion.frame(await Window.next_frame()),
    () => {
      await Window.wait_for(["pagehide", "visibilitychange", "blur"])
      Occasion.leaving
    },
  )
}

fn play_frame(
  edit player: Player,
  edit keeper: Keeper,
  edit show: Show,
  canvas: HTMLCanvasElement,
  now: F64,
) {
  pass_on_orders(edit player)

  // This is read first, so that a jump wipes the trails even if she plays on in the same frame.
  has_trails = player.has_trails
  player.pass_frame(show.pacer.take_steps(now, player.pace))
  keep_story(edit keeper, player, :frame(now))
  report(player)
  draw(edit show.easel, edit player, canvas, now, has_trails)
}

fn pass_on_orders(edit player: Player) {
  for order in replace(edit @orders, []) { player.obey(order) }
}

fn keep_story(edit keeper: Keeper, player: Player, occasion: Occasion) {
  keeper.keep_if_due(player, occasion)
  @has_failed_to_keep = keeper.has_failed
}

fn draw(
  edit easel: Easel,
  edit player: Player,
  canvas: HTMLCanvasElement,
  now: F64,
  has_trails: Bool,
) {
  fit_window(canvas)
  changed = player.drain_changes()
  easel.catch_up(player.replay, changed)
  easel.painter.draw(
    canvas,
    player.replay.world,
    @eye.shown(),
    F32(now / 1000.0),
    @torch,
    has_trails,
  )
}

fn report(player: Player) {
  world = player.replay.world
  (@year, @water_level, @woods) = (world.year, world.hill.water_level, world.hill.woods)
  (@remark, @stone) = (remarks.remark_on(world), Tally.of(world.hill))
  (@pace, @can_undo) = (player.pace, player.history.can_undo())
  (@goal, @span) = (player.goal, player.span())

  // A long story's marks are slow to list, so that's only done when it has changed.
  if @edition_marked != player.edition {
    (@marks, @edition_marked) = (player.history.story.marks(), player.edition)
  }
}

fn fit_window(canvas: HTMLCanvasElement) {
  graphics.resize_to_display(canvas, most_pixels: 2_600_000)
  (width, height) = Window.size()
  @eye.resize(width, height)
}
