// The glass jar in the corner of the window, where plucked ants run around. It's measured in CSS
// pixels, and doesn't move with the camera.
import gpu
import graphics { RenderPass }
import shading { Camera2d, Quad, Rgba, Vec2, abs, direction, random, sin, smoothstep, srgb, white }
import ../meadow/map { millimeters }
import ../meadow/pose { Pose }
import ../rules/colony { Captive }
import ./ants { Figure }
import ./bars { jar_radius }
import ./camera { Camera }
import ./light { Shot }
import ./palette

const magnification: F32 = 1.5

// With any more than this, the newest ants hide the rest.
const most_shown = 120

pub fn draw(edit pass: RenderPass, captives: [Captive], camera: Camera, in_meadow: Shot) {
  if captives.is_empty() { return }
  place = bars.jar(camera.window)
  pass.camera = Camera2d { top_left: Vec2.zero(), size: camera.window / place.scale }
  shot = Shot { time: in_meadow.time, pixel: in_meadow.pixel * camera.scale() / place.scale }
  center = place.center / place.scale
  pass.draw_quads(
    gpu.Buffer.of([center]),
    :premultiplied,
    middle => Quad.square(middle, jar_radius + 16),
    (pixel, middle) => color_at(pixel.position_2d() - middle, shot),
  )
  ants.draw(edit pass, figures(captives, center, shot.time), shot)
}

pub fn figures(captives: [Captive], center: Vec2, time: F32) -> List<Figure> {
  var shown = List<Figure>()
  for index in max(captives.size - most_shown, 0)..captives.size {
    worker = captives[index].worker
    at = wander(index, time)
    pose = Pose {
      at: center + at,
      forward: (wander(index, time + 0.1) - at).normalize_or_zero(),
      reach: millimeters(worker.caste.reach) * magnification,
      gait: time * 22 + F32(index),
    }

    shown.push(Figure { pose, color: palette.caste_color(worker.caste), habit: worker.habit })
  }

  shown
}

// Each ant circles at its own speed, weaving between the middle and the glass.
fn wander(index: Int, time: F32) -> Vec2 {
  turns = (0.7 + random(index) * 0.6) * (if index % 2 == 0 { 1 } else { -1 })
  out = 0.46 + sin(time * (0.4 + random(index + 999)) + F32(index) * 2.4) * 0.26
  direction(time * turns + F32(index) * 2.4) * (jar_radius * out)
}

// The result is premultiplied. `offset` is from the middle of the jar.
fn color_at(offset: Vec2, shot: Shot) -> Rgba {
  outside = offset.length() - jar_radius
  shadow = smoothstep(10, -6, (offset - light.shadow_offset * 6).length() - jar_radius)
  under = light.over(shading.transparent, srgb(0x040a08), shadow * 0.7)
  floor = srgb(0xdfece4).mix(srgb(0x86b3a8), smoothstep(-26, -4, outside))
  facing = offset.normalize_or_zero().dot(light.shadow_offset.normalize_or_zero())
  rim = srgb(0x5d948c).mix(white, abs(facing).powi(6) * smoothstep(3, 1, abs(outside + 3)))
  light.over(under, floor.mix(rim, shot.coverage(-6 - outside)), shot.coverage(outside))
}
