// What every shader knows about the moment that's being drawn.
import shading { Vec2, sin, smoothstep }
import ../climate { Climate }
import ../hill { Woods }

// `pixel` is the width of one pixel, in cells. `time` is in seconds, and runs on during a pause.
pub data Stage { pixel: F32, time: F32, water_level: F32, climate: Climate, woods: Woods }

// How much of a pixel a shape covers, given how far inside the shape the pixel's center is.
pub fn Stage.cover(self, depth: F32) -> F32 { smoothstep(-0.7, 0.7, depth / @pixel) }

// How far under the rippling surface of the water a place is.
pub fn Stage.depth_in_water(self, at: Vec2) -> F32 {
  at.y - @water_level + sin(at.x * 0.5 - @time * 2.2) * 0.14 + sin(at.x * 0.19 + @time) * 0.18
}
