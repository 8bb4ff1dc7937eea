// Where the page's controls lie over the picture, in CSS pixels. The style sheets put them there,
// and a test checks that the two agree.
import shading { Vec2, vec2 }

pub data Area { from: Vec2, to: Vec2 }

pub fn Area.overlaps(self, other: Area) -> Bool {
  shared_size = @to.min(other.to) - @from.max(other.from)
  shared_size.x > 0 and shared_size.y > 0
}

pub fn masthead(window: Vec2) -> Area {
  Area { from: Vec2.zero(), to: vec2(window.x, if window.x < 1120 { 100 } else { 68 }) }
}

// This has the hint, but not the row of choices that some tools add.
pub fn toolbar(window: Vec2) -> Area {
  height: F32 = if window.x < 600 { 176 } else { 108 }
  Area { from: vec2(window.x / 2 - 360, window.y - height), to: vec2(window.x / 2 + 360, window.y) }
}

pub fn zoom_buttons(window: Vec2) -> Area {
  to = window - vec2(0, if window.x <= 960 { 256 } else { 0 })
  Area { from: to - vec2(120, 46), to }
}

// The most that a card can cover. In a narrow window it has the whole width.
pub fn card(window: Vec2, is_left: Bool) -> Area {
  if window.x <= 540 {
    return Area { from: vec2(0, 100), to: vec2(window.x, 104 + window.y * 0.35) }
  }

  (left, top) =
    (if is_left { 0 } else { window.x - 340 }, if window.x <= 960 { F32(100) } else { 72 })
  Area { from: vec2(left, top), to: vec2(left + 340, top + window.y - 188) }
}
