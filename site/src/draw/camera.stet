// Which part of the meadow the window shows.
import shading { Camera2d, Vec2, clamp, saturate, vec2 }
import extra/gestures
import ../meadow/map { meadow_size }
import ./bars { Area }
import ./layout { is_phone, layout_of, shape_of }

// All five clearings fit in this, with room for the bars above and below.
const overview = vec2(1760, 1100)
const home = vec2(0, 40)

// In millimeters, without any room for the bars.
const clearings_height: F32 = 900

// No window shows more millimeters than this, which limits the grass that has to be drawn.
const longest_view: F32 = 5400

// In CSS pixels: for a label above or below the clearings, their plants, and a label beside them.
const label_room: F32 = 40
const plant_room: F32 = 12
const side_room: F32 = 70

// An open card is `about` a place on the map, which is in the clearing of this `nest`.
pub data OpenCard { nest: Size, about: Vec2 }

// `window` is in CSS pixels, and a `zoom` of 1.0 is the widest view.
pub type Camera {
  pub window: Vec2 = overview,
  pub card: OpenCard? = none,
  pub readonly zoom: F32 = 1,
  center: Vec2 = home,
}

pub fn Camera.new() -> Camera { Camera {} }

// The scale that fits the overview into the window, or else fills the window with the meadow.
fn Camera.usual_scale(self) -> F32 {
  (fitted, filled) = (@window / overview, @window / meadow_size)
  max(min(fitted.x, fitted.y), max(filled.x, filled.y))
}

// At the usual scale, a tall window such as a phone's would cut nests off, and in a short one the
// bars would cover them.
fn Camera.is_cramped(self) -> Bool {
  is_phone(@window) or @window.x / overview.x < @window.y / meadow_size.y
}

// The top and the bottom of the part of a cramped window that the clearings have to themselves. In
// a short one, the zoom buttons and the upper nests' labels are beside them.
fn Camera.room(self) -> (F32, F32) {
  (top, bottom) = (bars.masthead(@window).to.y, bars.toolbar(@window).from.y)
  if shape_of(@window) == :wide { return (top + plant_room, bottom - label_room) }
  (top + label_room, min(bottom, bars.zoom_buttons(@window).from.y) - label_room)
}

fn Camera.widest_scale(self) -> F32 {
  if not @is_cramped() { return @usual_scale() }
  (top, bottom) = @room()
  width = if shape_of(@window) == :wide { @window.x - 2 * side_room } else { @window.x }
  fitted = min(width / overview.x, (bottom - top) / clearings_height)
  max(fitted, @smallest_scale())
}

fn Camera.smallest_scale(self) -> F32 { @window.max_abs_component() / longest_view }

// Where in the window the widest view has the clearings. It's the middle, unless they need to be
// higher.
fn Camera.focus(self) -> Vec2 {
  if not @is_cramped() { return @window / 2 }
  (top, bottom) = @room()
  half_height = clearings_height / 2 * @widest_scale()
  lowest = max(bottom - half_height, top + half_height)
  vec2(@window.x / 2, clamp(lowest, 0, @window.y / 2))
}

// All that can be seen by panning. In a cramped window that's just the widest view, so that zooming
// out always shows every nest.
fn Camera.usual_bounds(self) -> Camera2d {
  if not @is_cramped() {
    return Camera2d { top_left: meadow_size / -2, size: meadow_size }
  }

  Camera2d { top_left: home - @focus() / @widest_scale(), size: @window / @widest_scale() }
}

// A phone is cramped whichever way it's held, so a nest can't be dragged out from under its card.
fn Camera.phone_card(self) -> OpenCard? {
  if is_phone(@window) { @card } else { none }
}

// What an open card may cover on a phone.
pub fn Camera.card_area(self) -> Area? {
  card = try @phone_card()
  bars.card(@window, @to_window(card.about).x > @window.x / 2)
}

// The part of a phone's window that the card, the controls and the jar leave free.
fn Camera.room_beside(self, card: OpenCard) -> Area {
  is_left = card.about.x > home.x
  covered = bars.card(@window, is_left)
  jar = bars.jar(@window)
  jar_edge = jar.center.x + jar.radius()
  if layout_of(@window) != :sideways {
    to = vec2(bars.zoom_buttons(@window).from.x, bars.toolbar(@window).from.y)
    return Area { from: vec2(jar_edge, covered.to.y), to }
  }

  (left, right) = if is_left { (covered.to.x, @window.x) } else { (jar_edge, covered.from.x) }
  Area { from: vec2(left, covered.from.y), to: vec2(right, covered.to.y) }
}

// The widest view, moved and shrunk just enough to have the card's nest and its plants in that
// room.
fn Camera.view_beside(self, card: OpenCard) -> Camera2d {
  (clearing, room) = (map.clearings[card.nest], @room_beside(card))
  half_room = (room.to - room.from) / 2
  if min(half_room.x, half_room.y) <= 0 { return @usual_bounds() }

  reach = clearing.radius * 1.1 + 40
  scale = clamp(min(half_room.x, half_room.y) / reach, @smallest_scale(), @widest_scale())
  half = half_room.min(vec2(reach, reach) * scale)
  place = (@focus() + (clearing.center - home) * scale).min(room.to - half).max(room.from + half)
  Camera2d { top_left: clearing.center - place / scale, size: @window / scale }
}

// A card moves the view less and less on the way in, so that close up it can be panned as usual.
fn Camera.bounds(self) -> Camera2d {
  card = @phone_card() else return @usual_bounds()
  (beside, usual, closeness) = (@view_beside(card), @usual_bounds(), saturate(@zoom - 1))
  Camera2d {
    top_left: beside.top_left.mix(usual.top_left, closeness),
    size: beside.size.mix(usual.size, closeness),
  }
}

// The place in the window that the zoom buttons close in on, which is never under a phone's card.
pub fn Camera.zoom_target(self) -> Vec2 {
  card = @phone_card() else return @focus()
  beside = @view_beside(card)
  (map.clearings[card.nest].center - beside.top_left) / beside.size * @window
}

// How much grass has to grow around the middle of the meadow for its edge not to show. All of it
// grows afresh when this changes, so it goes up in steps, and allows for any card.
pub fn Camera.grass_size(self) -> Vec2 {
  var farthest = farthest_in(@usual_bounds())
  if is_phone(@window) {
    for nest, clearing in map.clearings {
      for side in [F32(-1), 1] {
        card = OpenCard { nest, about: clearing.center + vec2(side * clearing.radius, 0) }
        farthest = farthest.max(farthest_in(@view_beside(card)))
      }
    }
  }

  ((farthest / 150).map(steps => steps.ceil()) * 300).max(meadow_size)
}

fn farthest_in(shown: Camera2d) -> Vec2 { (-shown.top_left).max(shown.top_left + shown.size) }

// However far out a window starts, it can come as close.
pub fn Camera.closest_zoom(self) -> F32 { 10 * (@usual_scale() / @widest_scale()) }

// Pixels to a millimeter.
pub fn Camera.scale(self) -> F32 {
  @zoom * if @phone_card() is none { @widest_scale() } else { @window.x / @bounds().size.x }
}

pub fn Camera.view(self) -> Camera2d {
  (size, bounds) = (@window / @scale(), @bounds())
  last = bounds.top_left + bounds.size - size
  Camera2d { top_left: (@center - size / 2).min(last).max(bounds.top_left), size }
}

pub fn Camera.to_window(self, at: Vec2) -> Vec2 { (at - @view().top_left) * @scale() }
pub fn Camera.to_meadow(self, pixel: Vec2) -> Vec2 { @view().top_left + pixel / @scale() }

// What was under the gesture stays under it. A scale of 0 goes back to the opening view.
pub fn Camera.follow(edit self, motion: gestures.Motion) {
  if motion.scale == 0.0 {
    (@zoom, @center) = (1, home)
    return
  }

  now = vec2(F32(motion.x), F32(motion.y))
  held = @to_meadow(now - vec2(F32(motion.dx), F32(motion.dy)))
  @zoom = clamp(@zoom * F32(motion.scale), 1, @closest_zoom())
  @center = held + (@window / 2 - now) / @scale()
}
