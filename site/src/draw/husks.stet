// The dots of husk that mark each handover. They scatter across the trail but hardly along it, so a
// settled relay draws a sharp line, which joins up with its neighbors'.
import gpu
import graphics { RenderPass }
import shading { Quad, Rgba, Vec2, direction, exp, random, smoothstep, vec2, white }
import ../meadow/husk { Husk, husk_seconds }
import ./light { Shot }
import ./palette

const flake_count = 6
const half_depth: F32 = 5

pub fn draw(edit pass: RenderPass, husks: List<Husk>, shot: Shot) {
  pass.draw_quads(
    gpu.Buffer.of(husks),
    :premultiplied,
    pinch => quad(pinch),
    (pixel, pinch) => color_at(pinch, pixel.position_2d(), shot),
  )
}

fn half_width(pinch: Husk) -> F32 { pinch.spot.across.length() }

fn quad(pinch: Husk) -> Quad {
  across = pinch.spot.across.normalize_or_zero()
  Quad {
    center: pinch.spot.at,
    across: across * (half_width(pinch) * 1.4 + 2),
    down: across.perpendicular() * half_depth,
  }
}

// The result is premultiplied. Under the flakes is a faint dust, which builds up in a band.
fn color_at(pinch: Husk, at: Vec2, shot: Shot) -> Rgba {
  age = shot.time - pinch.time
  here = light.relative_to(at - pinch.spot.at, pinch.spot.across.normalize_or_zero())
  tint = palette.caste_color(pinch.taker)
  dust = smoothstep(1.4, 0.6, here.x.abs() / half_width(pinch))
    * smoothstep(half_depth, 0, here.y.abs()) * smoothstep(0, 1, age)
    * smoothstep(husk_seconds, 0, age)
  var color = light.over(shading.transparent, tint, dust * 0.17)

  // Flakes spring out from the jaws, and each blows away in its own time.
  seed = (pinch.time * 977 + pinch.spot.at.x * 131).to_int_clamped() *% 24
  spread = vec2(half_width(pinch) * 2.2, 4.4) * (1 - exp(-age * 7))
  for flake in 0..flake_count {
    (x, y) = (random(seed +% flake), random(seed +% flake +% 8))
    life = husk_seconds * (F32(flake) + 1) / flake_count
    grain = random(seed +% flake +% 16)
    radius = (0.6 + grain * 0.4) * smoothstep(life, life - 5, age)
    on_flake = (here - vec2(x - 0.5, y - 0.5) * spread).rotate(direction(grain * 90))
    coverage = shot.line_coverage((on_flake * vec2(0.6, 1)).length(), radius)

    // A flake is a curled shell, with a paler lining along one side.
    lining = smoothstep(0, 1.4, on_flake.y) * 0.45
    color = light.over(color, (tint * (0.65 + x * 0.5)).mix(white, lining), coverage)
  }

  color
}
