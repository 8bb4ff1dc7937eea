// The widest view of a window, which fits all five nests between the bars.
import shading { Camera2d, Vec2, clamp, vec2 }
import ../meadow/map { meadow_size }
import ./bars
import ./layout { is_phone, shape_of }

// All five clearings fit in this many millimeters around `home`, with room for the bars above and
// below.
pub const overview_size = vec2(1760, 1100)
pub const home = vec2(0, 40)

// In millimeters, without any room for the bars.
const clearings_height: F32 = 900

// No window shows more millimeters than this, which limits the grass that has to be drawn.
pub const longest_view: F32 = 5400

// In CSS pixels: for a label above or below the clearings, their plants, and a label beside them.
const label_room: F32 = 40
const plant_room: F32 = 12
const side_room: F32 = 70

// The scale that fits the overview into the window, or else fills the window with the meadow.
pub fn usual_scale(window: Vec2) -> F32 {
  (fitted, filled) = (window / overview_size, window / meadow_size)
  max(min(fitted.x, fitted.y), max(filled.x, filled.y))
}

// At the usual scale, a phone's bars would cover nests, and any window that's tall enough, such as
// an upright tablet's, would cut some off.
fn is_cramped(window: Vec2) -> Bool {
  is_phone(window) or window.x / overview_size.x < window.y / meadow_size.y
}

pub fn smallest_scale(window: Vec2) -> F32 { window.max_abs_component() / longest_view }

// The widest view has this `scale`, and has the clearings at `focus` in the window. `bounds` is all
// that can be seen by panning.
pub data Framing { scale: F32, focus: Vec2, bounds: Camera2d }

const whole_meadow = Camera2d { top_left: meadow_size / -2, size: meadow_size }

pub fn Framing.of(window: Vec2) -> Framing {
  if not is_cramped(window) {
    return Framing { scale: usual_scale(window), focus: window / 2, bounds: whole_meadow }
  }

  (width, top, bottom) = room(window)
  fitted = min(width / overview_size.x, (bottom - top) / clearings_height)
  scale = max(fitted, smallest_scale(window))

  // The clearings are in the middle, unless they need to be higher.
  half_height = clearings_height / 2 * scale
  lowest = max(bottom - half_height, top + half_height)
  focus = vec2(window.x / 2, clamp(lowest, 0, window.y / 2))

  // There's nothing to pan to beyond this view, so that zooming out always shows every nest.
  Framing {
    scale,
    focus,
    bounds: Camera2d { top_left: home - focus / scale, size: window / scale },
  }
}

// The width, the top and the bottom of the part of a cramped window that the clearings have to
// themselves. In a wide one, the zoom buttons and the upper nests' labels are beside them.
fn room(window: Vec2) -> (F32, F32, F32) {
  (top, bottom) = (bars.masthead(window).to.y, bars.toolbar(window).from.y)
  if shape_of(window) == :wide {
    return (window.x - 2 * side_room, top + plant_room, bottom - label_room)
  }

  (window.x, top + label_room, min(bottom, bars.zoom_buttons(window).from.y) - label_room)
}
