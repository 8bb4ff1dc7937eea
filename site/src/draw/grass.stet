// The grass between the clearings, and the wind that moves it.
import gpu
import graphics { RenderPass }
import math { tau }
import shading {
  Camera2d, Quad, Rgb, Rgba, Vec2, abs, direction, noise, random, sin, smoothstep, srgb, vec2,
}
import ../meadow/map { Path, Spot, meadow_size }
import ./dodging { OpenCard, view_beside }
import ./framing { Framing }
import ./layout { is_phone }
import ./light { Shot }

const tuft_spacing: F32 = 36
const blades_per_tuft = 9
const growth_step: F32 = 300

// `span` goes from the root to the tip, and `curl` bends the blade to one side.
pub data Blade { root: Vec2, span: Vec2, color: Rgb, curl: F32 }

// Gusts roll across the meadow from the left. The result is how far they bend a stalk, for its
// length.
pub fn wind(at: Vec2, time: F32) -> Vec2 {
  gust = noise(at * 0.004 - vec2(time * 0.3, time * 0.08))
  flutter = sin(time * 2.3 + at.x * 0.05 + at.y * 0.031)
  vec2(0.26, 0.08) * (gust * gust * (1.4 + flutter * 0.35) - 0.2)
}

// How much grass has to grow around the middle of the meadow for its edge not to show in a window.
// All of it grows afresh when this changes, so it goes up in steps, and allows for any card.
pub fn size_for(window: Vec2) -> Vec2 {
  var farthest = farthest_in(Framing.of(window).bounds)
  if is_phone(window) {
    for nest, clearing in map.clearings {
      for side in [F32(-1), 1] {
        card = OpenCard { nest, about: clearing.center + vec2(side * clearing.radius, 0) }
        farthest = farthest.max(farthest_in(view_beside(card, window)))
      }
    }
  }

  ((farthest * 2 / growth_step).map(steps => steps.ceil()) * growth_step).max(meadow_size)
}

fn farthest_in(shown: Camera2d) -> Vec2 { (-shown.top_left).max(shown.top_left + shown.size) }

// Low blades come first, so that the tall ones of every tuft lie over them.
pub fn all_blades(paths: [Path], size: Vec2) -> List<Blade> {
  tufts = wild_tufts(size) + paths.map(path => leaves_under(path.plant()))
  var blades = List<Blade>()
  for layer in 0..blades_per_tuft {
    for index, tuft in tufts {
      blades.push(tuft.blade(layer, (index * blades_per_tuft + layer) * 4))
    }
  }

  blades
}

data Tuft { at: Vec2, size: F32, color: Rgb }

fn leaves_under(end: Spot) -> Tuft {
  Tuft { at: end.at + end.outward * 27, size: 27, color: srgb(0x6fa548) }
}

fn wild_tufts(size: Vec2) -> List<Tuft> {
  columns = (size.x / tuft_spacing).to_int_clamped() + 1
  rows = (size.y / tuft_spacing).to_int_clamped() + 1
  var found = List<Tuft>()
  for cell in 0..columns * rows {
    within =
      vec2(F32(cell % columns) + random(cell * 2), F32(cell / columns) + random(cell * 2 + 1))
    at = within * tuft_spacing - size / 2
    from_sand = -map.depth_in_any_clearing(at)
    if from_sand < 20 { continue }

    // The grass is cropped short near a clearing, and is lusher in some places than in others.
    lush = noise(at * 0.006) * 0.7 + random(cell) * 0.3
    color = srgb(0x2f7a62).mix(srgb(0x8aa843), smoothstep(0.2, 0.9, lush))
    found.push(Tuft { at, size: min(from_sand * 0.9, 40 + lush * 26), color })
  }

  found
}

fn Tuft.blade(self, layer: Int, seed: Int) -> Blade {
  height = F32(layer + 1) / blades_per_tuft
  heading = direction((F32(layer) * 0.382 + random(seed) * 0.12) * tau + @at.x)
  Blade {
    root: @at,
    span: heading * (@size * (1.1 - height * 0.3 - random(seed + 1) * 0.25)),
    color: @color * (0.22 + height * height * 0.7),
    curl: random(seed + 2) * 1.6 - 0.8,
  }
}

pub fn draw(edit pass: RenderPass, blades: gpu.Buffer<Blade>, shot: Shot) {
  pass.draw_quads(
    blades,
    :premultiplied,
    blade => blade.quad(shot.time),
    (pixel, blade) => blade.color_at(pixel.uv, shot),
  )
}

fn Blade.quad(self, time: F32) -> Quad {
  half = (@span + wind(@root, time) * @span.length()) / 2
  Quad { center: @root + half, across: half, down: half.perpendicular() * 0.26 }
}

// The result is premultiplied. A blade darkens what's just around it, which gives the grass depth.
fn Blade.color_at(self, uv: Vec2, shot: Shot) -> Rgba {
  along = uv.x
  across = uv.y * 2 - 1 - @curl * ((along - 0.5).powi(2) * 4 - 0.5)
  half_width = 0.46 * (1 - along * along * along) * smoothstep(-0.3, 0.3, along)
  outside = abs(across) - half_width
  shadow = smoothstep(0.3, -0.1, outside) * smoothstep(1, 0.8, along) * smoothstep(0, 0.2, along)
  fold = 0.9 + smoothstep(-0.04, 0.04, across) * 0.25
  under = light.over(shading.transparent, srgb(0x06140f), shadow * 0.35)
  coverage = shot.coverage(outside * @span.length() * 0.13) * smoothstep(0, 0.12, along)
  light.over(under, @color * ((0.35 + along * 0.95) * fold), coverage)
}
