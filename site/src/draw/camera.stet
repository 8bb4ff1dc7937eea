// Which part of the meadow the window shows, as the viewer pans and zooms. framing.stet has the
// view that it starts from, and dodging.stet the one for a phone with a card open.
import shading { Camera2d, Vec2, clamp, saturate, vec2 }
import extra/gestures
import ../meadow/map
import ./bars { Area, Side }
import ./dodging { OpenCard, view_beside }
import ./framing { Framing, home }
import ./layout { is_phone }

// `window` is in CSS pixels, and a `zoom` of 1.0 is the widest view.
pub type Camera {
  pub window: Vec2 = framing.overview_size,
  pub card: OpenCard? = none,
  pub readonly zoom: F32 = 1,
  center: Vec2 = home,
}

pub fn Camera.new() -> Camera { Camera {} }

fn Camera.phone_card(self) -> OpenCard? {
  if is_phone(@window) { @card } else { none }
}

// The side of the window that the open card is on. It follows the view, so that panning doesn't
// leave the card over what it's about.
pub fn Camera.card_side(self) -> Side? {
  card = try @card
  bars.side_away_from(@to_window(card.about).x, @window.x / 2)
}

// What an open card may cover on a phone.
pub fn Camera.card_area(self) -> Area? {
  if not is_phone(@window) { return none }
  bars.card(@window, try @card_side())
}

// The scale at a zoom of 1.0, and all that can be seen by panning. A card moves the view less and
// less on the way in, so that close up it can be panned as usual.
fn Camera.limits(self) -> (F32, Camera2d) {
  usual = Framing.of(@window)
  card = @phone_card() else return (usual.scale, usual.bounds)
  (beside, closeness) = (view_beside(card, @window), saturate(@zoom - 1))
  bounds = Camera2d {
    top_left: beside.top_left.mix(usual.bounds.top_left, closeness),
    size: beside.size.mix(usual.bounds.size, closeness),
  }

  (@window.x / bounds.size.x, bounds)
}

// The place in the window that the zoom buttons close in on, which is never under a phone's card.
pub fn Camera.zoom_target(self) -> Vec2 {
  card = @phone_card() else return Framing.of(@window).focus
  beside = view_beside(card, @window)
  (map.clearings[card.nest].center - beside.top_left) / beside.size * @window
}

// However far out a window starts, it can come as close.
pub fn Camera.closest_zoom(self) -> F32 {
  10 * (framing.usual_scale(@window) / Framing.of(@window).scale)
}

// Pixels to a millimeter.
pub fn Camera.scale(self) -> F32 { @zoom * @limits().0 }

pub fn Camera.view(self) -> Camera2d { @view_and_scale().0 }

// Placing the labels converts hundreds of places, so each conversion asks for the limits just once.
fn Camera.view_and_scale(self) -> (Camera2d, F32) {
  (widest_scale, bounds) = @limits()
  scale = @zoom * widest_scale
  size = @window / scale
  last = bounds.top_left + bounds.size - size
  (Camera2d { top_left: (@center - size / 2).min(last).max(bounds.top_left), size }, scale)
}

pub fn Camera.to_window(self, at: Vec2) -> Vec2 {
  (shown, scale) = @view_and_scale()
  (at - shown.top_left) * scale
}

pub fn Camera.to_meadow(self, pixel: Vec2) -> Vec2 {
  (shown, scale) = @view_and_scale()
  shown.top_left + pixel / scale
}

// What was under the gesture stays under it. A scale of 0 goes back to the opening view.
pub fn Camera.follow(edit self, motion: gestures.Motion) {
  if motion.scale == 0.0 {
    (@zoom, @center) = (1, home)
    return
  }

  now = vec2(F32(motion.x), F32(motion.y))
  held = @to_meadow(now - vec2(F32(motion.dx), F32(motion.dy)))
  @zoom = clamp(@zoom * F32(motion.scale), 1, @closest_zoom())
  @center = held + (@window / 2 - now) / @scale()
}
