// The drops themselves. Fresh rain is blue, and turns gold as it fills with stone.
import shading { Quad, Rgb, Rgba, Vec2, saturate, sin, smoothstep, srgb, vec2 }
import ../drop { Drop, Motion }
import ../hill { Hill, saturation }
import ../river

const fresh = srgb(0x58c8ff)
const laden = srgb(0xffd04e)
const saturated = srgb(0xffb000)

// A drop is as gold as `laden` once it holds this many grains, which is about what a drip does.
const laden_at = 4000

pub data Droplet { at: Vec2, tail: Vec2, grains: F32, brightness: F32 }

// The river and the turf are crowded, so each drop there is faint.
table brightness_of(motion: Motion) -> F32 {
  :hanging or :falling     => 0.9
  :seeping                 => 0.75
  :swimming                => 0.26
  :raining or :running_off => 0.06
  else                     => 0.6
}

pub fn Droplet.of(drop: Drop, hill: Hill) -> Droplet {
  // Drips keep to the tip that they came from, but a stream sprays out.
  spray: F32 = if drop.motion == :falling and not drop.is_aired() {
    sin(F32(drop.id)) * drop.speed * 0.6
  } else {
    0
  }

  step = (drop.spot.center() - drop.last_spot.center()) * drop.speed
  travel = if drop.motion == :swimming { step * vec2(1, 0.3) } else { step }
  Droplet {
    at: drop.position() + vec2(spray, 0),
    tail: travel * -1.7 - vec2(0, 0.01),
    grains: F32(hill.loads[drop.id]),
    brightness: brightness_of(drop.motion)
      * (if drop.motion == :leaving { F32(drop.range) / F32(river.plume_length) } else { 1 }),
  }
}

pub fn Droplet.quad(self, radius: F32) -> Quad { Quad.stroke(@at, @at + @tail, radius) }

// Blue and gold mix to grey, so a drop turns slowly at first and then quickly. That also keeps the
// stream from a crack blue.
fn color_of(grains: F32) -> Rgb {
  share = grains / laden_at
  fresh
    .mix(laden, smoothstep(0, 1, share * share))
    .mix(saturated, saturate((grains - laden_at) / (saturation - laden_at)))
}

pub fn Droplet.color_at(self, at: Vec2, radius: F32) -> Rgba {
  along = saturate((at - @at).dot(@tail) / @tail.length_squared())
  distance = (at - @at - @tail * along).length()
  color_of(@grains)
    .with_alpha(smoothstep(radius, radius * 0.3, distance) * (1 - along * 0.85) * @brightness)
}

// A trace is as bright as the brightest drop to pass, so a crowd of faint ones doesn't add up.
pub fn Droplet.trace_at(self, at: Vec2, radius: F32) -> Rgba {
  color = @color_at(at, radius)
  color * color.a
}
