// Which part of the meadow the window shows.
import shading { Camera2d, Vec2, clamp, vec2 }
import extra/gestures
import ../meadow/map { meadow_size }
import ./bars

// All five clearings fit in this, with room for the bars above and below.
const overview = vec2(1760, 1100)
const home = vec2(0, 40)

// In millimeters, without any room for the bars.
const clearings_height: F32 = 900

// No window shows more millimeters than this, which limits the grass that has to be drawn.
const longest_view: F32 = 5400

// In CSS pixels.
const label_room: F32 = 40

// `window` is in CSS pixels, and a `zoom` of 1.0 is the widest view.
pub type Camera { pub window: Vec2 = overview, pub readonly zoom: F32 = 1, center: Vec2 = home }

pub fn Camera.new() -> Camera { Camera {} }

// The scale that fits the overview into the window, or else fills the window with the meadow.
fn Camera.usual_scale(self) -> F32 {
  (fitted, filled) = (@window / overview, @window / meadow_size)
  max(min(fitted.x, fitted.y), max(filled.x, filled.y))
}

// At the usual scale, a tall window such as a phone's would cut nests off, and in a short one the
// bars would cover them.
fn Camera.is_cramped(self) -> Bool {
  @window.x / overview.x < @window.y / meadow_size.y or @window.y <= 480
}

// The top and the bottom of the part of a cramped window that the clearings have to themselves. In
// a short one, the zoom buttons are beside them.
fn Camera.room(self) -> (F32, F32) {
  (top, bottom) = (bars.masthead(@window).to.y, bars.toolbar(@window).from.y)
  if @window.x > @window.y { return (top, bottom - label_room) }
  (top + label_room, min(bottom, bars.zoom_buttons(@window).from.y) - label_room)
}

fn Camera.widest_scale(self) -> F32 {
  if not @is_cramped() { return @usual_scale() }
  (top, bottom) = @room()
  fitted = min(@window.x / overview.x, (bottom - top) / clearings_height)
  max(fitted, @window.max_abs_component() / longest_view)
}

// Where in the window the widest view has the clearings. It's the middle, unless they need to be
// higher.
pub fn Camera.focus(self) -> Vec2 {
  if not @is_cramped() { return @window / 2 }
  (top, bottom) = @room()
  lowest = max(bottom - clearings_height / 2 * @widest_scale(), (top + bottom) / 2)
  vec2(@window.x / 2, clamp(lowest, 0, @window.y / 2))
}

// All that can be seen by panning. In a cramped window that's just the widest view, so that zooming
// out always shows every nest.
fn Camera.bounds(self) -> Camera2d {
  if not @is_cramped() {
    return Camera2d { top_left: meadow_size / -2, size: meadow_size }
  }

  Camera2d { top_left: home - @focus() / @widest_scale(), size: @window / @widest_scale() }
}

// How much grass has to grow around the middle of the meadow for its edge not to show. It goes up
// in steps, so that it seldom changes.
pub fn Camera.grass_size(self) -> Vec2 {
  Camera2d { top_left, size } = @bounds()
  (((-top_left).max(top_left + size) / 150).map(steps => steps.ceil()) * 300).max(meadow_size)
}

// However far out a window starts, it can come as close.
pub fn Camera.closest_zoom(self) -> F32 { 10 * (@usual_scale() / @widest_scale()) }

// Pixels to a millimeter.
pub fn Camera.scale(self) -> F32 { @widest_scale() * @zoom }

pub fn Camera.view(self) -> Camera2d {
  (size, bounds) = (@window / @scale(), @bounds())
  last = bounds.top_left + bounds.size - size
  Camera2d { top_left: (@center - size / 2).min(last).max(bounds.top_left), size }
}

pub fn Camera.to_window(self, at: Vec2) -> Vec2 { (at - @view().top_left) * @scale() }
pub fn Camera.to_meadow(self, pixel: Vec2) -> Vec2 { @view().top_left + pixel / @scale() }

// What was under the gesture stays under it. A scale of 0 goes back to the opening view.
pub fn Camera.follow(edit self, motion: gestures.Motion) {
  if motion.scale == 0.0 {
    (@zoom, @center) = (1, home)
    return
  }

  now = vec2(F32(motion.x), F32(motion.y))
  held = @to_meadow(now - vec2(F32(motion.dx), F32(motion.dy)))
  @zoom = clamp(@zoom * F32(motion.scale), 1, @closest_zoom())
  @center = held + (@window / 2 - now) / @scale()
}
