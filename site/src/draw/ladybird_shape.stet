// The ladybird, cut out of a quad. Its shape is measured in radii of its shell, with x ahead.
import gpu
import graphics { RenderPass }
import shading { Quad, Rgb, Rgba, Vec2, abs, sign, sin, smoothstep, srgb, vec2, white }
import ../meadow/ladybird { Ladybird, radius }
import ./light { Shot, distance_to_line }

data Shape { at: Vec2, forward: Vec2, gait: F32 }

const ink = srgb(0x17121a)

// Each is a place on one wing, and a radius.
const spots: [(Vec2, F32); 4] = [
  (vec2(0.62, 0), 0.2),
  (vec2(0.36, 0.62), 0.13),
  (vec2(-0.02, 0.32), 0.19),
  (vec2(-0.52, 0.54), 0.15),
]

pub fn draw(edit pass: RenderPass, walker: Ladybird, shot: Shot) {
  pass.draw_quads(
    gpu.Buffer.of([Shape { at: walker.at, forward: walker.forward, gait: walker.walked * 0.6 }]),
    :premultiplied,
    shape => shape.quad(),
    (pixel, shape) => shape.color_at(pixel.position_2d(), shot),
  )
}

fn Shape.quad(self) -> Quad { Quad.square(@at, radius * 1.9) }

// The result is premultiplied, and includes the shadow.
fn Shape.color_at(self, at: Vec2, in_meadow: Shot) -> Rgba {
  shot = Shot { time: in_meadow.time, pixel: in_meadow.pixel / radius }
  offset = (at - @at) / radius
  here = light.relative_to(offset, @forward)
  mirrored = vec2(here.x, abs(here.y))
  shadow = smoothstep(1.25, 0.8, (offset - light.shadow_offset * 0.3).length())
  var color = light.over(shading.transparent, light.shadow_color, shadow * 0.6)
  color = light.over(color, ink, shot.line_coverage(distance_to_legs(here, @gait), 0.04))

  head = (here - vec2(0.84, 0)) / vec2(0.5, 0.56)
  cheeks = shot.coverage((mirrored - vec2(1.04, 0.38)).length() - 0.14)
  color = @add_dome(color, head, ink.mix(white, cheeks * 0.8), shot)

  // The wing cases are cut off square behind the head.
  with_wings = @add_dome(color, here / vec2(1.08, 0.95), wing_color(mirrored, shot), shot)
  color.mix(with_wings, shot.coverage(here.x - 0.82 + here.y * here.y * 0.1))
}

fn Shape.add_dome(self, under: Rgba, within: Vec2, color: Rgb, shot: Shot) -> Rgba {
  normal = light.dome(within.rotate(@forward))
  lit = light.shade(color, normal) + white * (light.glint(normal).powi(3) * 0.7)
  light.over(under, lit, shot.coverage(within.length() - 1))
}

fn wing_color(at: Vec2, shot: Shot) -> Rgb {
  var outside = at.y - 0.012
  for (center, size) in spots { outside = min(outside, (at - center).length() - size) }
  srgb(0xf02a14).mix(ink, shot.coverage(outside))
}

fn distance_to_legs(at: Vec2, gait: F32) -> F32 {
  mirrored = vec2(at.x, abs(at.y))
  swing = vec2(sin(gait) * sign(at.y) * 0.2, 0)
  front = distance_to_line(mirrored, vec2(0.4, 0.5), vec2(0.92, 1) + swing)
  middle = distance_to_line(mirrored, vec2(0, 0.5), vec2(-0.05, 1.27) - swing)
  hind = distance_to_line(mirrored, vec2(-0.3, 0.5), vec2(-0.92, 1.02) + swing)
  feeler = distance_to_line(mirrored, vec2(1.2, 0.1), vec2(1.55, 0.36))
  min(min(front, middle), min(hind, feeler))
}
