// Which part of the meadow the window shows.
import shading { Camera2d, Vec2, clamp, vec2 }
import extra/gestures
import ../meadow/map { meadow_size }

// All five clearings fit in this, with room for the bars above and below.
const overview = vec2(1760, 1100)
const home = vec2(0, 40)

pub const closest_zoom: F32 = 10

// `window` is in CSS pixels, and a `zoom` of 1.0 is the widest view.
pub type Camera { pub window: Vec2 = overview, pub readonly zoom: F32 = 1, center: Vec2 = home }

pub fn Camera.new() -> Camera { Camera {} }

// Pixels to a millimeter. A narrow window shows fewer clearings, and never the meadow's edge.
pub fn Camera.scale(self) -> F32 {
  (fitted, filled) = (@window / overview, @window / meadow_size)
  max(min(fitted.x, fitted.y), max(filled.x, filled.y)) * @zoom
}

pub fn Camera.view(self) -> Camera2d {
  size = @window / @scale()
  slack = (meadow_size - size) / 2
  Camera2d { top_left: @center.min(slack).max(-slack) - size / 2, size }
}

pub fn Camera.to_window(self, at: Vec2) -> Vec2 { (at - @view().top_left) * @scale() }
pub fn Camera.to_meadow(self, pixel: Vec2) -> Vec2 { @view().top_left + pixel / @scale() }

// What was under the gesture stays under it. A scale of 0 goes back to the opening view.
pub fn Camera.follow(edit self, motion: gestures.Motion) {
  if motion.scale == 0.0 {
    (@zoom, @center) = (1, home)
    return
  }

  now = vec2(F32(motion.x), F32(motion.y))
  held = @to_meadow(now - vec2(F32(motion.dx), F32(motion.dy)))
  @zoom = clamp(@zoom * F32(motion.scale), 1, closest_zoom)
  @center = held + (@window / 2 - now) / @scale()
}
