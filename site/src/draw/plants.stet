// The flower or the ears of grain at the end of each trail, which show what its ants will harvest.
import gpu
import graphics { RenderPass }
import shading {
  Quad, Rgb, Rgba, Vec2, abs, cos, direction, fract, mix, random, sign, sin, smoothstep, srgb, vec2,
}
import ../meadow/map { Spot }
import ../meadow/meadow { Meadow }
import ../rules/pace { Seed }
import ./grass
import ./light { Shot }

// One flower, or one ear that points along `forward`. Its shape is measured in units of `size`.
data Head { seed: Seed, at: Vec2, forward: Vec2, size: F32 }

pub fn draw(edit pass: RenderPass, meadow: Meadow, shot: Shot) {
  pass.draw_quads(
    gpu.Buffer.of(all_heads(meadow)),
    :premultiplied,
    head => head.quad(shot.time),
    (pixel, head) => head.color_at(pixel.uv, shot),
  )
}

fn all_heads(meadow: Meadow) -> List<Head> {
  var heads = List<Head>()
  for on, plot in meadow.plots {
    end = meadow.paths[on].plant()
    grown = mix(0.6, 1, smoothstep(0, 0.5, meadow.seconds() - plot.sown))
    match plot.crop {
      :only(seed) => add_plant(edit heads, end, seed, random(on), grown)
      :mixed => add_posy(edit heads, end, on, grown)
    }
  }

  heads
}

// A small plant of each kind, with the ears behind the flowers.
fn add_posy(edit heads: List<Head>, end: Spot, on: Int, grown: F32) {
  places: [(Seed, Vec2); 4] = [
    (:wheat, vec2(12, 4)), (:millet, vec2(10, -6)), (:sunflower, vec2(2, 5)),
    (:poppy, vec2(-2, -6)),
  ]
  for (seed, offset) in places {
    shifted = Spot { ..end, at: end.at + offset.rotate(end.outward) }
    add_plant(edit heads, shifted, seed, random(on * 4 + Int(seed)), grown * 0.6)
  }
}

// `variety` is from 0.0 to 1.0, and `grown` scales the whole plant.
fn add_plant(edit heads: List<Head>, end: Spot, seed: Seed, variety: F32, grown: F32) {
  match seed {
    :poppy | :sunflower => {
      size = (if seed == :poppy { 12.5 } else { 17 }) * (0.88 + variety * 0.3) * grown
      at = end.at + end.outward * (size + 10 + variety * 5)
      heads.push(Head { seed, at, forward: direction(variety * 50), size })
    }
    :millet | :wheat => for lean in [F32(-0.42), 0.42, 0] {
      forward = end.outward.rotate(direction(lean + (variety - 0.5) * 0.4))
      size = (18 + variety * 4 - abs(lean) * 8) * grown
      heads.push(Head { seed, at: end.at + end.outward * 9 + forward * size, forward, size })
    }
  }
}

fn Head.quad(self, time: F32) -> Quad {
  center = @at + grass.wind(@at, time) * (@size * 0.6)
  ahead = @forward * (@size * 1.4)
  Quad { center, across: ahead, down: ahead.perpendicular() }
}

// `outside` is the distance to the head's outline, which is negative inside it.
data Surface { color: Rgb, outside: F32 }

// The result is premultiplied, and includes the head's shadow.
fn Head.color_at(self, uv: Vec2, shot: Shot) -> Rgba {
  here = (uv * 2 - vec2(1, 1)) * 1.4
  sunward = light.relative_to(-light.shadow_offset, @forward)
  slimness: F32 = if @seed is :millet | :wheat { 3.4 } else { 1 }
  shadow = smoothstep(1.15, 0.6, ((here + sunward * 0.2) * vec2(1, slimness)).length())
  surface = match @seed {
    :poppy => poppy(here)
    :millet => millet(here)
    :wheat => wheat(here)
    :sunflower => sunflower(here)
  }

  under = light.over(shading.transparent, light.shadow_color * 0.4, shadow * 0.55)
  lit = surface.color * (1 + here.dot(sunward) * 0.18 * slimness.sqrt())
  light.over(under, lit, shot.coverage(surface.outside * @size))
}

fn poppy(at: Vec2) -> Surface {
  (out, angle) = (at.length(), at.y.atan2(at.x))
  petal = abs(cos(angle * 2 + out * 0.5)).sqrt()
  creases = sin(angle * 17 + sin(angle * 5) * 3)
  red = srgb(0xb3121f).mix(srgb(0xff5a36), out * petal) * (0.92 + creases * 0.08)
  stamens = smoothstep(0.36, 0.3, out + sin(angle * 14) * 0.03)
  color = red.mix(srgb(0x1c1226), stamens).mix(srgb(0x9fb58a), smoothstep(0.16, 0.13, out))
  Surface { color, outside: out - 0.74 - petal * 0.26 - creases * 0.012 }
}

fn sunflower(at: Vec2) -> Surface {
  (out, angle) = (at.length(), at.y.atan2(at.x))
  petal = 1 - abs(sin(angle * 8))
  yellow = srgb(0xe08a0a).mix(srgb(0xffd52e), smoothstep(0.4, 0.9, out + petal * 0.2))
  florets = cos(angle * 8 + out * 30) * cos(angle * 13 - out * 36)
  brown = srgb(0x2c170c).mix(srgb(0x75431a), out * 1.5 + florets * out * 0.7 + 0.05)
  color = (yellow * (0.7 + 0.3 * petal.sqrt())).mix(brown, smoothstep(0.48, 0.45, out))
  Surface { color, outside: (out - 0.68 - petal.sqrt() * 0.34) * 0.6 }
}

// A plume of round beads, in staggered rows.
fn millet(at: Vec2) -> Surface {
  across = at.y - at.x * at.x * 0.1
  row = across * 7 + 0.5
  bead = vec2(fract(at.x * 7 + row.floor() * 0.5), fract(row)) - vec2(0.5, 0.5)
  color = srgb(0x8f8a24).mix(srgb(0xffe767), smoothstep(0.62, 0.15, bead.length()))
  Surface { color, outside: abs(across) - (1 - at.x * at.x) * 0.26 + bead.length() * 0.08 }
}

// Two rows of kernels in a herringbone, with whiskers beyond the tip.
fn wheat(at: Vec2) -> Surface {
  kernel = fract(at.x * 3.6 - abs(at.y) * 5 + sign(at.y) * 0.25)
  color = srgb(0x9a5a1c).mix(srgb(0xf7cd7c), sin(kernel * 3.1) * smoothstep(-0.05, 0.08, abs(at.y)))
  ear = abs(at.y) - (1 - ((at.x + 0.12) / 0.88).powi(4)) * (0.15 + kernel * 0.08)
  whisker = abs(fract(at.y / max(at.x + 0.9, 0.1) * 11 + 0.5) - 0.5) * 0.15 - 0.008
  fan = max(abs(at.y) - (at.x + 0.9) * 0.21, abs(at.x - 0.5) - 0.8)
  Surface { color, outside: min(ear, max(whisker, fan)) }
}
