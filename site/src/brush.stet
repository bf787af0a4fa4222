// The marks that the guide makes on the hillside. None of them adds or removes stone.
import shading { Vec2, noise, vec2 }
import ./cell { Seam }
import ./grid { Spot }
import ./hill { Hill }
import ./land

pub table Brush | radius: F32 | leaves: Seam {
  crack         | 0.9         | :crack
  clay          | 3.6         | :clay
  eraser        | 8           | :plain
}

pub fn Brush.stroke(self, edit hill: Hill, from: Vec2, to: Vec2) {
  @visit_cells(from, to, spot => hill.set_seam(spot, @leaves))
}

// Whether the stroke would make or remove any crack or clay.
pub fn Brush.would_mark(self, hill: Hill, from: Vec2, to: Vec2) -> Bool {
  var marks = false
  @visit_cells(from, to, spot => {
    if hill.cell(spot).seam != @leaves and not (self == :crack and is_open_cave(hill, spot)) {
      marks = true
    }
  })

  marks
}

// There's nothing here to crack. The mouth of a shaft doesn't count, since runoff looks for its
// crack there.
fn is_open_cave(hill: Hill, spot: Spot) -> Bool {
  at = spot.center()
  hill.cell(spot).stone() == 0 and not hill.is_clay(spot) and at.y > land.surface(at.x) + 4
}

fn Brush.visit_cells(self, from: Vec2, to: Vec2, visit: fn(Spot)) {
  dabs = ((to - from).length() * 2).to_int_clamped(1, 4 * grid.width)
  for k in 0..=dabs { @dab(roughen(from.mix(to, F32(k) / F32(dabs))), visit) }
}

// Rock doesn't break in straight lines. The offset depends on the place alone, so strokes that meet
// stay joined.
fn roughen(at: Vec2) -> Vec2 {
  at + vec2(
    (noise(at * 0.07) - 0.5) * 7 + (noise(at * 0.25) - 0.5) * 2,
    (noise(at * 0.05 + 9) - 0.5) * 2,
  )
}

fn Brush.dab(self, at: Vec2, visit: fn(Spot)) {
  reach = @radius.ceil().to_int_clamped(0, 8)
  for down in -reach..=reach {
    for across in -reach..=reach {
      spot = grid.spot_at(at).offset(across, down)
      if (spot.center() - at).length() <= @radius and can_be_marked(spot) { visit(spot) }
    }
  }
}

fn can_be_marked(spot: Spot) -> Bool {
  at = spot.center()
  spot.index() is not none and land.surface(at.x) <= at.y <= land.basement(at.x)
}
