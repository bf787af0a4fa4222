// Which part of the hillside the window shows.
import shading { Camera2d, vec2 }
import ./grid

// The whole hillside. A wide window gets more of the river, and a tall one more sky and shale.
pub fn whole(aspect: F32) -> Camera2d {
  height = max(grid.size.y, grid.size.x / aspect)
  Camera2d { top_left: vec2(0, (grid.size.y - height) * 0.6), size: vec2(height * aspect, height) }
}
