// Which part of the meadow the window shows.
import shading { Camera2d, Vec2, vec2 }
import ../meadow/map { meadow_size }

// All five clearings fit in this, with room for the bars above and below.
const overview = vec2(1760, 1100)

// `window` is in CSS pixels.
pub type Camera { pub window: Vec2 = overview, center: Vec2 = vec2(0, 20) }

pub fn Camera.new() -> Camera { Camera {} }

// Pixels to a millimeter. A narrow window shows fewer clearings, and never the meadow's edge.
pub fn Camera.scale(self) -> F32 {
  (fitted, filled) = (@window / overview, @window / meadow_size)
  max(min(fitted.x, fitted.y), max(filled.x, filled.y))
}

pub fn Camera.view(self) -> Camera2d {
  size = @window / @scale()
  slack = (meadow_size - size) / 2
  Camera2d { top_left: @center.min(slack).max(-slack) - size / 2, size }
}

pub fn Camera.to_window(self, at: Vec2) -> Vec2 { (at - @view().top_left) * @scale() }
