// Gravel and straw. They're drawn from the trails' own ground, so they're just where ants feel
// them.
import gpu
import graphics { RenderPass }
import shading { Quad, Rgba, Vec2, abs, direction, noise, random, sin, smoothstep, srgb, vec2 }
import ../meadow/map { Path }
import ../meadow/meadow { Meadow }
import ../rules/pace { Ground }
import ../rules/trail { stretch_count }
import ./light { Shot }

// About this many square millimeters of rough ground go to each pebble or straw.
const area_per_piece: F32 = 30

// `variety` is from 0.0 to 1.0.
pub data Piece { is_straw: Bool, at: Vec2, forward: Vec2, radii: Vec2, variety: F32 }

pub fn all_pieces(meadow: Meadow) -> List<Piece> {
  var pieces = List<Piece>()
  for on, trail in meadow.colony.trails {
    for stretch, ground in trail.ground {
      if ground == :bare { continue }
      strew(edit pieces, meadow.paths[on], stretch, ground, (on * stretch_count + stretch) * 64)
    }
  }

  pieces
}

fn strew(edit pieces: List<Piece>, path: Path, stretch: Int, ground: Ground, seed: Int) {
  // However small a stretch is, ants never feel rough ground that can't be seen.
  claim pieces.size > old pieces.size

  spot = path.spot_at(path.middle_of(stretch))
  depth = path.length / stretch_count
  count = (spot.across.length() * 2 * depth / area_per_piece + random(seed)).to_int_clamped(1, 15)
  for piece in 0..count {
    own = seed + 1 + piece * 4
    aside = (F32(piece) + random(own)) / F32(count) * 2 - 1
    at = spot.at + spot.across * aside + spot.outward * (depth * (random(own + 1) - 0.5))
    (size, variety) = (random(own + 2), random(own + 3))
    radii = if ground == :straw {
      vec2(7 + size * 8, 0.7 + variety * 0.5)
    } else {
      vec2(1.25, 1) * (1.8 + size * size * 2.4)
    }

    pieces.push(Piece {
      is_straw: ground == :straw,
      at,
      forward: direction(variety * 99),
      radii,
      variety,
    })
  }
}

pub fn draw(edit pass: RenderPass, pieces: gpu.Buffer<Piece>, shot: Shot) {
  pass.draw_quads(
    pieces,
    :premultiplied,
    piece => piece.quad(),
    (pixel, piece) => piece.color_at(pixel.position_2d(), shot),
  )
}

fn Piece.quad(self) -> Quad {
  Quad {
    center: @at,
    across: @forward * (@radii.x + 3),
    down: @forward.perpendicular() * (@radii.y + 3),
  }
}

// The point is less than 1.0 from the origin inside the piece. A straw is a tube with blunt ends,
// and a pebble is a lumpy dome.
fn Piece.within(self, at: Vec2) -> Vec2 {
  here = light.relative_to(at - @at, @forward)
  if @is_straw {
    return vec2(max(abs(here.x) - @radii.x + @radii.y, 0), here.y) / @radii.y
  }

  scaled = here / @radii
  scaled * (1.04 + sin(scaled.x * 2.6 + @variety * 70) * sin(scaled.y * 2.3 + @variety * 40) * 0.13)
}

// The result is premultiplied, and includes the piece's shadow.
fn Piece.color_at(self, at: Vec2, shot: Shot) -> Rgba {
  within = @within(at)
  shadow = smoothstep(1.4, 0.7, @within(at - light.shadow_offset * (0.5 + @radii.y * 0.2)).length())
  color = if @is_straw {
    srgb(0x9c6a26).mix(srgb(0xf3cf6a), @variety)
  } else {
    srgb(0x66707f).mix(srgb(0xcfc8c0), @variety * @variety) * (0.85 + noise(at * 1.3) * 0.3)
  }

  lit = light.shade(color, light.dome(within.rotate(@forward) * 0.85))
  under = light.over(shading.transparent, light.shadow_color, shadow * 0.6)
  light.over(under, lit, shot.coverage((within.length() - 1) * @radii.y))
}
