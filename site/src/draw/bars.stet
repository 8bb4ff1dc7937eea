// Where the page's controls lie over the picture, in CSS pixels. The style sheets put them there,
// and a test checks that the two agree.
import shading { Vec2, vec2 }

pub data Area { from: Vec2, to: Vec2 }

pub fn Area.overlaps(self, other: Area) -> Bool {
  shared_size = @to.min(other.to) - @from.max(other.from)
  shared_size.x > 0 and shared_size.y > 0
}

// All but the first are phones. The style sheets' media queries have the same limits.
pub type Layout = roomy | upright | short_upright | sideways

pub fn layout_of(window: Vec2) -> Layout {
  if window.x <= 540 {
    return if window.y <= 624 { :short_upright } else { :upright }
  }

  if window.y <= 480 { :sideways } else { :roomy }
}

pub fn masthead(window: Vec2) -> Area {
  height: F32 = if layout_of(window) == :sideways { 50 } else if window.x < 1120 { 100 } else { 68 }
  Area { from: Vec2.zero(), to: vec2(window.x, height) }
}

// This has any hint, but not the row of choices that some tools add.
pub fn toolbar(window: Vec2) -> Area {
  height: F32 = match layout_of(window) {
    :sideways => if window.y < 360 { 58 } else { 108 }
    else => if window.x < 600 { 176 } else { 108 }
  }

  Area { from: vec2(window.x / 2 - 360, window.y - height), to: vec2(window.x / 2 + 360, window.y) }
}

pub fn zoom_buttons(window: Vec2) -> Area {
  raised: F32 = match layout_of(window) {
    :sideways => 56
    :short_upright => 176
    :upright | :roomy => if window.x <= 960 { 256 } else { 0 }
  }

  to = window - vec2(0, raised)
  Area { from: to - vec2(120, 46), to }
}

// The most that a card can cover. In a narrow window it has the whole width, and leaves room for
// its nest.
pub fn card(window: Vec2, is_left: Bool) -> Area {
  if window.x <= 540 {
    height = min(window.y * 0.35, window.y - 368)
    return Area { from: vec2(0, 100), to: vec2(window.x, 104 + height) }
  }

  left = if is_left { 0 } else { window.x - 340 }
  if layout_of(window) == :sideways {
    return Area { from: vec2(left, 50), to: vec2(left + 340, window.y - 108) }
  }

  top: F32 = if window.x <= 960 { 100 } else { 72 }
  Area { from: vec2(left, top), to: vec2(left + 340, top + window.y - 188) }
}
