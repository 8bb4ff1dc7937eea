// An ant, cut out of a quad. Its shape is measured in reaches, with x ahead and the jaws at 1.0.
import gpu
import graphics { RenderPass }
import shading {
  Quad, Rgb, Rgba, Vec2, abs, cos, rgb, saturate, sign, sin, smoothstep, vec2, white,
}
import ../meadow/pose { Pose }
import ../rules/ant { Habit }
import ./light { Shot, distance_to_line }

pub data Figure { pose: Pose, color: Rgb, habit: Habit }

const chitin = rgb(0.03, 0.011, 0.008)

pub fn draw(edit pass: RenderPass, figures: List<Figure>, shot: Shot) {
  pass.draw_quads(
    gpu.Buffer.of(figures),
    :premultiplied,
    figure => figure.quad(),
    (pixel, figure) => figure.color_at(pixel.position_2d(), shot),
  )
}

fn Figure.quad(self) -> Quad {
  ahead = @pose.forward * @pose.reach
  Quad { center: @pose.at + ahead * 0.1, across: ahead * 1.5, down: ahead.perpendicular() * 1.1 }
}

fn Figure.local(self, at: Vec2) -> Vec2 {
  light.relative_to(at - @pose.at, @pose.forward) / @pose.reach
}

// The result is premultiplied, and includes the ant's shadow.
fn Figure.color_at(self, at: Vec2, shot: Shot) -> Rgba {
  here = @local(at)
  close_up = Shot { time: shot.time, pixel: shot.pixel / @pose.reach }
  shadow = body_shadow(@local(at - light.shadow_offset * (@pose.reach * 0.16)))
  var color = light.over(shading.transparent, light.shadow_color, shadow * 0.4)

  limbs = min(distance_to_legs(here, @pose.gait), distance_to_feelers(here, shot.time, @pose.gait))
  color = light.over(color, chitin * 1.6, close_up.line_coverage(limbs, 0.022))
  color = light.over(color, chitin, close_up.line_coverage(distance_to_jaws(here), 0.036))

  // Big workers have big heads.
  head = vec2(0.24, 0.15 + @pose.reach * 0.014)
  dark = chitin.mix(@color, 0.06)
  color = @add_part(color, here - vec2(-0.17, 0), vec2(0.12, 0.07), dark, close_up)
  color = @add_part(color, here - vec2(0.13, 0), vec2(0.27, 0.145), dark, close_up)
  color = @add_part(color, here - vec2(0.58, 0), head, dark, close_up)
  stripes = 0.36 + 0.14 * smoothstep(-0.9, -0.3, cos(here.x * 30 + here.y * here.y * 26))
  color = @add_part(color, here - vec2(-0.63, 0), vec2(0.39, 0.28), @color * stripes, close_up)
  light.over(color, white, close_up.coverage(distance_to_mark(here, @habit)))
}

// A habit is a dab of white paint, which leaves the abdomen's color clear. A Loner has a dot on its
// back, and a Planner has an arrowhead on its head.
fn distance_to_mark(at: Vec2, habit: Habit) -> F32 {
  match habit {
    :helper => 100
    :loner => (at - vec2(0.13, 0)).length() - 0.14
    :planner => distance_to_line(vec2(at.x, abs(at.y)), vec2(0.68, 0), vec2(0.46, 0.17)) - 0.06
  }
}

// Lays a glossy oval over what's there.
fn Figure.add_part(self, under: Rgba, offset: Vec2, radii: Vec2, color: Rgb, shot: Shot) -> Rgba {
  within = offset / radii
  normal = light.dome(within.rotate(@pose.forward))
  lit = light.shade(color, normal) + white * (light.glint(normal) * 0.4)
  light.over(under, lit, shot.coverage((within.length() - 1) * radii.y))
}

fn body_shadow(at: Vec2) -> F32 {
  gaster = ((at - vec2(-0.6, 0)) / vec2(1.4, 1)).length() - 0.26
  smoothstep(0.1, -0.08, min(gaster, distance_to_line(at, vec2(0, 0), vec2(0.6, 0)) - 0.16))
}

// An ant walks on two tripods in turn: the outer legs of one side, with the middle leg of the
// other.
fn distance_to_legs(at: Vec2, gait: F32) -> F32 {
  mirrored = vec2(at.x, abs(at.y))
  swing = vec2(sin(gait) * sign(at.y) * 0.2, 0)
  front = distance_to_leg(mirrored, vec2(0.25, 0), vec2(0.44, 0.38), vec2(0.74, 0.58), swing)
  middle = distance_to_leg(mirrored, vec2(0.12, 0), vec2(0.1, 0.46), vec2(-0.1, 0.82), -swing)
  hind = distance_to_leg(mirrored, vec2(0.03, 0), vec2(-0.3, 0.46), vec2(-0.86, 0.72), swing)
  min(front, min(middle, hind))
}

fn distance_to_leg(at: Vec2, hip: Vec2, knee: Vec2, foot: Vec2, swing: Vec2) -> F32 {
  bent = knee + swing * 0.5
  min(distance_to_line(at, hip, bent), distance_to_line(at, bent, foot + swing))
}

fn distance_to_feelers(at: Vec2, time: F32, gait: F32) -> F32 {
  wave = vec2(0, sin(time * 5 + gait * 0.3 + sign(at.y)) * 0.12)
  distance_to_leg(vec2(at.x, abs(at.y)), vec2(0.7, 0.08), vec2(0.92, 0.38), vec2(1.32, 0.32), wave)
}

fn distance_to_jaws(at: Vec2) -> F32 {
  mirrored = vec2(at.x, abs(at.y))
  distance_to_leg(mirrored, vec2(0.72, 0.12), vec2(0.9, 0.13), vec2(1, 0.04), Vec2.zero())
}
