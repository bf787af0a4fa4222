// Draws the world from back to front. All that it keeps can be made again from the world.
import browser
import gpu
import graphics as g
import shading { Camera2d, Quad, Vec2, black }
import ../grid { Index }
import ../world { World }
import ./calcite
import ./cavern
import ./droplets { Droplet }
import ./figures
import ./ground { Ground }
import ./light { Light, Source }
import ./rock
import ./sky
import ./stage { Stage }
import ./woods { Tree }

pub type Painter { ground: Ground, trees: gpu.Buffer<Tree> }

pub fn Painter.new(world: World) -> Painter {
  Painter { ground: Ground(world.hill), trees: gpu.Buffer.of(woods.plant()) }
}

pub fn Painter.catch_up(edit self, world: World, changed: [Index]) {
  @ground.update(world.hill, changed)
}

// `torch` is where the pointer is. Without `has_trails`, nothing is left of the frames before.
pub fn Painter.draw(
  self,
  canvas: HTMLCanvasElement,
  world: World,
  camera: Camera2d,
  time: F32,
  torch: Vec2?,
  has_trails: Bool,
) {
  var frame = g.Frame.new(canvas)
  stage = Stage {
    pixel: camera.size.y / F32(frame.height),
    time,
    water_level: F32(world.hill.water_level),
    climate: world.climate(),
    woods: world.hill.woods,
  }

  drops = gpu.Buffer.of(world.water.drops.map(drop => Droplet.of(drop, world.hill)))
  trails = draw_trails(edit frame, drops, if has_trails { 0.988 } else { 0 })
  sources = gpu.Buffer.of(light.sources_in(world, torch, stage))
  lighting = Light(edit frame, @ground, sources)
  frame.render_to_screen(black, (edit pass) => {
    pass.camera = camera
    @draw_outdoors(edit pass, stage, world.cloudburst)
    @draw_hill(edit pass, stage, lighting)
    draw_drops(edit pass, stage, drops, trails)
    draw_figures(edit pass, stage, world)
    draw_glare(edit pass, sources)
  })
}

// Each drop leaves a wet trace that slowly dries, which shows the veins in the rock.
fn draw_trails(edit frame: g.Frame, drops: gpu.Buffer<Droplet>, still_wet: F32) -> g.Texture {
  frame.render_to_persistent_texture(0, grid.width, grid.height, (edit pass, before) => {
    pass.camera = Camera2d { top_left: Vec2.zero(), size: grid.size }
    pass.fill(pixel => before.sample(pixel.uv).rgb() * still_wet)
    pass.draw_quads(
      drops,
      :max,
      drop => drop.quad(1.2),
      (pixel, drop) => drop.trace_at(pixel.position_2d(), 1.2),
    )
  })
}

fn Painter.draw_outdoors(self, edit pass: g.RenderPass, stage: Stage, cloudburst: F32?) {
  pass.fill(pixel => sky.color_at(pixel.position_2d(), stage))
  pass.draw_quads(
    @trees,
    :alpha,
    tree => tree.quad(),
    (pixel, tree) => tree.color_at(pixel.position_2d(), stage),
  )
  if cloudburst is some(x) {
    pass.fill_with_alpha(:alpha, pixel => sky.cloudburst_at(pixel.position_2d(), x, stage))
  }
}

fn Painter.draw_hill(self, edit pass: g.RenderPass, stage: Stage, lit: Light) {
  pass.fill_with_alpha(:alpha, pixel => cavern.wall_at(pixel.position_2d(), @ground, lit, stage))
  pass.fill_with_alpha(:alpha, pixel => calcite.color_at(pixel.position_2d(), @ground, lit, stage))
  pass.fill_with_alpha(:alpha, pixel => rock.color_at(pixel.position_2d(), @ground, lit, stage))
  pass.fill_with_alpha(:alpha, pixel => woods.turf_at(pixel.position_2d(), @ground, stage))
  pass.fill_with_alpha(:alpha, pixel => cavern.water_at(pixel.position_2d(), @ground, lit, stage))
}

fn draw_drops(
  edit pass: g.RenderPass,
  stage: Stage,
  drops: gpu.Buffer<Droplet>,
  trails: g.Texture,
) {
  radius = 0.4 + stage.pixel * 0.8

  pass.fill_with_alpha(
    :add,
    pixel => trails.sample(pixel.position_2d() / grid.size).rgb().with_alpha(0.2),
  )
  pass.draw_quads(
    drops,
    :alpha,
    drop => drop.quad(radius),
    (pixel, drop) => drop.color_at(pixel.position_2d(), radius),
  )
}

fn draw_figures(edit pass: g.RenderPass, stage: Stage, world: World) {
  pass.draw_quads(
    gpu.Buffer.of(figures.all_in(world)),
    :alpha,
    figure => figure.quad(),
    (pixel, figure) => figure.color_at(pixel.position_2d(), stage),
  )
}

fn draw_glare(edit pass: g.RenderPass, sources: gpu.Buffer<Source>) {
  pass.draw_quads(
    sources,
    :add,
    source => Quad.square(source.at, 20),
    (pixel, source) => source.glare_at(pixel.position_2d()),
  )
}
