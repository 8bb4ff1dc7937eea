// The widest view of a window, which fits all five nests between the bars.
import shading { Camera2d, Vec2, clamp, vec2 }
import ../meadow/map { meadow_size }
import ./bars
import ./layout { is_phone, shape_of }

// All five clearings fit in this many millimeters around `home`, with room for the bars above and
// below.
pub const overview_size = vec2(1760, 1100)
pub const home = vec2(0, 40)

// In millimeters, without any room for the bars.
const clearings_height: F32 = 900

// No window shows more millimeters than this, which limits the grass that has to be drawn.
pub const longest_view: F32 = 5400

// In CSS pixels: for a label above or below the clearings, their plants, and a label beside them.
const label_room: F32 = 40
const plant_room: F32 = 12
const side_room: F32 = 70

// The scale that fits the overview into the window, or else fills the window with the meadow.
pub fn usual_scale(window: Vec2) -> F32 {
  (fitted, filled) = (window / overview_size, window / meadow_size)
  max(min(fitted.x, fitted.y), max(filled.x, filled.y))
}

// At the usual scale, a phone's bars would cover nests, and any window that's tall enough, such as
// an upright tablet's, would cut some off.
fn is_cramped(window: Vec2) -> Bool {
  is_phone(window) or window.x / overview_size.x < window.y / meadow_size.y
}

// The top and the bottom of the part of a cramped window that the clearings have to themselves. In
// a wide one, the zoom buttons and the upper nests' labels are beside them.
fn room(window: Vec2) -> (F32, F32) {
  (top, bottom) = (bars.masthead(window).to.y, bars.toolbar(window).from.y)
  if shape_of(window) == :wide { return (top + plant_room, bottom - label_room) }
  (top + label_room, min(bottom, bars.zoom_buttons(window).from.y) - label_room)
}

pub fn widest_scale(window: Vec2) -> F32 {
  if not is_cramped(window) { return usual_scale(window) }
  (top, bottom) = room(window)
  width = if shape_of(window) == :wide { window.x - 2 * side_room } else { window.x }
  fitted = min(width / overview_size.x, (bottom - top) / clearings_height)
  max(fitted, smallest_scale(window))
}

pub fn smallest_scale(window: Vec2) -> F32 { window.max_abs_component() / longest_view }

// Where in the window the widest view has the clearings. It's the middle, unless they need to be
// higher.
pub fn focus(window: Vec2) -> Vec2 {
  if not is_cramped(window) { return window / 2 }
  (top, bottom) = room(window)
  half_height = clearings_height / 2 * widest_scale(window)
  lowest = max(bottom - half_height, top + half_height)
  vec2(window.x / 2, clamp(lowest, 0, window.y / 2))
}

// All that can be seen by panning. In a cramped window that's just the widest view, so that zooming
// out always shows every nest.
pub fn bounds(window: Vec2) -> Camera2d {
  if not is_cramped(window) {
    return Camera2d { top_left: meadow_size / -2, size: meadow_size }
  }

  scale = widest_scale(window)
  Camera2d { top_left: home - focus(window) / scale, size: window / scale }
}
