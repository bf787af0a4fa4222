// Draws the world from back to front. All that it keeps can be made again from the world.
import browser
import graphics as g
import shading { Camera2d, black, srgb }
import ../land
import ../world { World }
import ./ground { Ground }
import ./rock

pub type Painter { ground: Ground }

pub fn Painter.new(world: World) -> Painter { Painter { ground: Ground(world.hill) } }

pub fn Painter.draw(self, canvas: HTMLCanvasElement, camera: Camera2d) {
  frame = g.Frame.new(canvas)
  pixel_width = camera.size.y / F32(frame.height)
  (sky, darkness) = (srgb(0x8fbbe0), srgb(0x10101c))
  frame.render_to_screen(black, (edit pass) => {
    pass.camera = camera
    pass.fill(pixel => if land.is_outdoors(pixel.position_2d()) { sky } else { darkness })
    pass.fill_with_alpha(:alpha, pixel => rock.color_at(pixel.position_2d(), @ground, pixel_width))
  })
}
