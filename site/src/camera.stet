// Which part of the hillside the window shows.
import shading { Camera2d, Vec2, vec2 }
import extra/gestures { Motion }
import extra/zoomable/zoom { Extent, Zoom }
import ./grid

const closest = 8.0

// `window` is in CSS pixels.
pub type Camera { window: Vec2, zoom: Zoom }

// A tall window starts closer in, or the hill would be a thin strip across it.
pub fn Camera.new(width: Int, height: Int) -> Camera {
  window = vec2(F32(max(width, 1)), F32(max(height, 1)))
  Camera { window, zoom: Zoom(scale: (F64(window.y / window.x) * 1.25).clamp(1.0, 3.0)) }
}

pub fn Camera.resize(edit self, width: Int, height: Int) { @window = Camera(width, height).window }

// All the way out, the whole hill fits. A wide window gets more of the river.
fn Camera.fitted_scale(self) -> F32 { min(@window.x / grid.size.x, @window.y / grid.size.y) }

fn Camera.across(self) -> Extent { Extent(@window.x, @window.x) }
fn Camera.down(self) -> Extent { Extent(@window.y, grid.size.y * @fitted_scale()) }

pub fn Camera.follow(edit self, motion: Motion) {
  (across, down) = (@across(), @down())
  @zoom.follow(motion, across, down, closest)
}

pub fn Camera.zoom_by(edit self, scale: F64) {
  @follow(Motion { x: @window.x / 2, y: @window.y / 2, scale })
}

pub fn Camera.can_zoom_in(self) -> Bool { @zoom.scale < closest }
pub fn Camera.can_zoom_out(self) -> Bool { @zoom.scale > 1.0 }

// The place on the hillside that's under a pixel of the window.
pub fn Camera.place_at(self, x: F64, y: F64) -> Vec2 {
  vec2(
    F32(zoom.point_at(x, @zoom.x, @zoom.scale, @across())) * @window.x / @fitted_scale(),
    F32(zoom.point_at(y, @zoom.y, @zoom.scale, @down())) * grid.size.y,
  )
}

// How many pixels down the window a row is.
pub fn Camera.top_of_row(self, row: Int) -> F64 {
  zoom.drawn_at(F64(row) / F64(grid.height), @zoom.y, @zoom.scale, @down())
}

pub fn Camera.shown(self) -> Camera2d {
  top_left = @place_at(0.0, 0.0)
  Camera2d { top_left, size: @place_at(@window.x, @window.y) - top_left }
}
