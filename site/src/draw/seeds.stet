// A seed, whether it's carried, lying on the ground or rolling into a nest.
import gpu
import graphics { RenderPass }
import shading {
  Quad, Rgb, Rgba, Vec2, abs, cos, direction, saturate, smoothstep, srgb, vec2, white,
}
import ../meadow/husk { Delivery }
import ../meadow/map
import ../rules/pace { Seed }
import ./light { Shot }

// `lengthwise` has length 1.0. `height` is in millimeters, and only moves the shadow. `depth` goes
// from 0.0 to 1.0 as the seed sinks out of sight.
pub data Grain { seed: Seed, at: Vec2, lengthwise: Vec2, height: F32 = 0.8, depth: F32 = 0 }

// A delivered seed spirals down the nest's funnel, faster as it goes.
pub fn Grain.rolling(delivery: Delivery, now: F32) -> Grain {
  progress = saturate((now - delivery.time) / husk.rolling_seconds)
  center = map.clearings[delivery.nest].center
  offset = (delivery.spot.at - center).rotate(direction(progress * progress * 2.6))
  Grain {
    seed: delivery.seed,
    at: center + offset * (0.86 - progress * 0.74),
    lengthwise: delivery.spot.outward.perpendicular().rotate(direction(progress * 7)),
    depth: smoothstep(0.55, 1, progress),
  }
}

pub fn draw(edit pass: RenderPass, grains: List<Grain>, shot: Shot) {
  pass.draw_quads(
    gpu.Buffer.of(grains),
    :premultiplied,
    grain => grain.quad(),
    (pixel, grain) => grain.color_at(pixel.position_2d(), shot),
  )
}

table radii(seed: Seed) -> Vec2 {
  :poppy     => vec2(1.8, 1.6)
  :millet    => vec2(2.5, 2.2)
  :wheat     => vec2(4.2, 2.2)
  :sunflower => vec2(5.8, 3)
}

// `within` runs from -1.0 to 1.0 along and across the seed.
fn coat(seed: Seed, within: Vec2) -> Rgb {
  match seed {
    :poppy => srgb(0x5c6f9e)
    :millet => srgb(0xffe14a)
    :wheat => srgb(0xd98e32) * (0.5 + 0.5 * smoothstep(0.03, 0.22, abs(within.y)))
    :sunflower => srgb(0x2b2630).mix(srgb(0xf2ead8), smoothstep(0.2, 0.6, -cos(within.y * 8)))
  }
}

fn Grain.quad(self) -> Quad { Quad.square(@at, radii(@seed).x + @height + 1.5) }

// A long seed tapers toward one end.
fn Grain.within(self, at: Vec2) -> Vec2 {
  size = radii(@seed)
  offset = light.relative_to(at - @at, @lengthwise) / size
  vec2(offset.x, offset.y * (1 + offset.x.clamp(-1, 1) * (size.x - size.y) * 0.12))
}

// The result is premultiplied, and includes the seed's shadow.
fn Grain.color_at(self, at: Vec2, shot: Shot) -> Rgba {
  shadow = smoothstep(1.3, 0.7, @within(at - light.shadow_offset * @height).length())
  within = @within(at)
  normal = light.dome(within.rotate(@lengthwise) * 0.92)
  lit = light.shade(coat(@seed, within), normal) + white * (light.glint(normal) * 0.25)
  under = light.over(shading.transparent, light.shadow_color, shadow * 0.5)
  light.over(under, lit, shot.coverage((within.length() - 1) * radii(@seed).y)) * (1 - @depth)
}
