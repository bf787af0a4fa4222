// Draws the world from back to front. All that it keeps can be made again from the world.
import browser
import gpu
import graphics as g
import shading { Camera2d, black }
import ../grid { Index }
import ../world { World }
import ./calcite
import ./cavern
import ./ground { Ground }
import ./rock
import ./sky
import ./stage { Stage }
import ./woods { Tree }

pub type Painter { ground: Ground, trees: gpu.Buffer<Tree> }

pub fn Painter.new(world: World) -> Painter {
  Painter { ground: Ground(world.hill), trees: gpu.Buffer.of(woods.plant()) }
}

pub fn Painter.catch_up(edit self, world: World, changed: [Index]) {
  @ground.update(world.hill, changed)
}

pub fn Painter.draw(self, canvas: HTMLCanvasElement, world: World, camera: Camera2d, time: F32) {
  frame = g.Frame.new(canvas)
  stage = Stage {
    pixel: camera.size.y / F32(frame.height),
    time,
    water_level: F32(world.hill.water_level),
    climate: world.climate(),
  }

  frame.render_to_screen(black, (edit pass) => {
    pass.camera = camera
    pass.fill(pixel => sky.color_at(pixel.position_2d(), stage))
    pass.draw_quads(
      @trees,
      :alpha,
      tree => tree.quad(),
      (pixel, tree) => tree.color_at(pixel.position_2d(), stage),
    )
    pass.fill_with_alpha(:alpha, pixel => cavern.wall_at(pixel.position_2d(), @ground, stage))
    pass.fill_with_alpha(:alpha, pixel => calcite.color_at(pixel.position_2d(), @ground, stage))
    pass.fill_with_alpha(:alpha, pixel => rock.color_at(pixel.position_2d(), @ground, stage))
    pass.fill_with_alpha(:alpha, pixel => woods.turf_at(pixel.position_2d(), stage))
    pass.fill_with_alpha(:alpha, pixel => cavern.water_at(pixel.position_2d(), @ground, stage))
  })
}
