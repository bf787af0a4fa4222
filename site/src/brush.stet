// The marks that the guide makes on the hillside. None of them adds or removes stone.
import shading { Vec2, noise, vec2 }
import ./cell { Seam }
import ./grid { Spot }
import ./hill { Hill }
import ./land

pub table Brush | radius: F32 | leaves: Seam {
  crack         | 0.9         | :crack
  clay          | 3.6         | :clay
  eraser        | 8           | :plain
}

pub fn Brush.stroke(self, edit hill: Hill, from: Vec2, to: Vec2) {
  dabs = ((to - from).length() * 2).to_int_clamped(1, 4 * grid.width)
  for k in 0..=dabs { @dab(edit hill, roughen(from.mix(to, F32(k) / F32(dabs)))) }
}

// Rock doesn't break in straight lines. The offset depends on the place alone, so strokes that meet
// stay joined.
fn roughen(at: Vec2) -> Vec2 {
  at + vec2(
    (noise(at * 0.07) - 0.5) * 7 + (noise(at * 0.25) - 0.5) * 2,
    (noise(at * 0.05 + 9) - 0.5) * 2,
  )
}

fn Brush.dab(self, edit hill: Hill, at: Vec2) {
  reach = @radius.ceil().to_int_clamped(0, 8)
  for down in -reach..=reach {
    for across in -reach..=reach {
      spot = grid.spot_at(at).offset(across, down)
      if (spot.center() - at).length() <= @radius { @mark(edit hill, spot) }
    }
  }
}

fn Brush.mark(self, edit hill: Hill, spot: Spot) {
  at = spot.center()
  if land.surface(at.x) <= at.y <= land.basement(at.x) { hill.set_seam(spot, @leaves) }
}
