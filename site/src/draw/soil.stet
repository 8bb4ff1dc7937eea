// The sand, the worn trails and the nests. The broad colors never change, so they're painted once.
import gpu
import graphics as g
import shading { Camera2d, Quad, Rgb, Rgba, Vec2, Vec3, exp, noise, smoothstep, srgb, vec2 }
import ../meadow/map { Path, meadow_size }
import ./light { Shot }

const pale_sand = srgb(0xf0d9ad)
const warm_sand = srgb(0xdfb583)
const undergrowth = srgb(0x1d3a2c)
const moss = srgb(0x44602f)

// One stretch of a trail, which many feet have worn paler than the sand around it.
data Footpath { start: Vec2, end: Vec2 }

pub fn paint(paths: [Path]) -> g.Texture {
  depths = depth_grid()
  pieces = paths.flat_map(footpaths_of)
  g.create_texture_by_drawing(1920, 1200, shading.transparent, (edit pass) => {
    pass.camera = Camera2d { top_left: meadow_size / -2, size: meadow_size }
    pass.fill(pixel => {
      depth = depths.sample(pixel.uv, (a, b, t) => a + (b - a) * t)
      broad_color(pixel.position_2d(), depth)
    })

    pass.draw_quads(
      gpu.Buffer.of(pieces),
      :alpha,
      piece => piece.quad(3),
      (pixel, _) => srgb(0xfff0d0).with_alpha(smoothstep(0.5, 0, (pixel.uv.y - 0.5).abs()) * 0.4),
    )
  }, format: :rgba16_float)
}

pub fn draw(edit pass: g.RenderPass, painted: g.Texture, shot: Shot) {
  pass.fill(pixel => color_at(pixel, painted, shot))
  pass.draw_quads(
    gpu.Buffer.of(nests()),
    :alpha,
    nest => nest.quad(),
    (pixel, nest) => nest.color_at(pixel.position_2d()),
  )
}

// A white ribbon with dark edges shows up on any ground.
pub fn highlight(edit pass: g.RenderPass, path: Path) {
  pass.draw_quads(
    gpu.Buffer.of(footpaths_of(path)),
    :alpha,
    piece => piece.quad(7),
    (pixel, _) => {
      aside = (pixel.uv.y * 2 - 1).abs()
      color = shading.white.mix(light.shadow_color, smoothstep(0.62, 0.72, aside))
      color.with_alpha(smoothstep(1, 0.7, aside) * 0.85)
    },
  )
}

fn footpaths_of(path: Path) -> List<Footpath> {
  List.filled_by(path.spots.size - 1, k => Footpath {
    start: path.spots[k].at,
    end: path.spots[k + 1].at,
  })
}

fn Footpath.quad(self, half_width: F32) -> Quad {
  half = (@end - @start) / 2
  sideways = half.normalize_or_zero().perpendicular() * half_width
  Quad { center: @start + half, across: half, down: sideways }
}

// How far inside a clearing each part of the meadow is.
fn depth_grid() -> g.Grid<F32> {
  (width, height) = (160, 100)
  var grid = g.Grid.filled(width, height, F32(0))
  grid.cells = gpu.Buffer.of(List.filled_by(width * height, cell => {
    uv = vec2((F32(cell % width) + 0.5) / F32(width), (F32(cell / width) + 0.5) / F32(height))
    map.depth_in_any_clearing((uv - vec2(0.5, 0.5)) * meadow_size)
  }))

  grid
}

fn broad_color(at: Vec2, depth: F32) -> Rgb {
  blotches = noise(at * 0.008) * 0.6 + noise(at * 0.031) * 0.3 + noise(at * 0.11) * 0.1
  sand = warm_sand.mix(pale_sand, blotches * 0.9 + smoothstep(0, 90, depth) * 0.25)
  green = undergrowth.mix(moss, blotches * smoothstep(-90, 0, depth))
  ragged = depth + (noise(at * 0.06) + noise(at * 0.19) * 0.5) * 9
  green.mix(sand * (1 - 0.4 * exp(-max(ragged + 8, 0) * 0.07)), smoothstep(-16, -6, ragged))
}

// Single grains show once they're larger than a pixel.
fn color_at(pixel: g.Fragment, painted: g.Texture, shot: Shot) -> Rgb {
  at = pixel.position_2d()
  (coarse, fine) = (at.rotate(vec2(0.4, 0.3)), at.rotate(vec2(0.9, 1.4)))
  relief = (noise(coarse) - noise(coarse - vec2(0.1, 0.4))) * 0.13 * smoothstep(3, 0.8, shot.pixel)
  grains = (noise(fine) - noise(fine + vec2(0.1, -0.45))) * 0.26 * smoothstep(0.8, 0.15, shot.pixel)

  // A phone sees beyond what's painted, where the undergrowth goes on.
  uv = (at / meadow_size + vec2(0.5, 0.5)).max(Vec2.zero()).min(vec2(1, 1))
  pixel.sample(painted, uv).rgb() * (1 + relief + grains)
}

// ## Nests

data Nest { center: Vec2, radius: F32 }

fn nests() -> List<Nest> {
  map.clearings.map(clearing => Nest { center: clearing.center, radius: clearing.nest_radius() })
}

fn Nest.quad(self) -> Quad { Quad.square(@center, @radius * 1.7) }

// A nest is a crater of red earth. The trails end on its rim, and a funnel leads down into the
// dark.
fn Nest.color_at(self, at: Vec2) -> Rgba {
  offset = (at - @center) / @radius
  crumbs = noise(at * 0.45) + noise(at * 1.1) * 0.5
  out = offset.length() + (noise(at * 0.09) - 0.5) * 0.1
  slope = smoothstep(0.72, 0.98, out) * (0.75 + smoothstep(1.7, 1, out) * 0.6) - 0.75
  bumps = vec2(crumbs - 0.75, noise(at * 0.5 + vec2(9, 9)) - 0.5) * 0.35
  normal = Vec3.of(offset.normalize_or_zero() * slope + bumps, 1).normalize_or_zero()
  earth = srgb(0xb8693f).mix(srgb(0xdba36f), smoothstep(0.5, 1.3, out))
  color = light.shade(earth, normal) * smoothstep(0.16, 0.7, out)
  color.with_alpha(smoothstep(1.6, 1.1, out + (crumbs - 0.75) * 0.25))
}
